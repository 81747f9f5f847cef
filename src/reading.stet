// Reads an inscription as sentences, in the way that strains the grammar least, and punctuates it.
import ./grammar { Pause, Stage, Step, joint }
import ./vocabulary { Vocabulary }
import ./word { Word, is_prose, letters_in, spelled }

pub data Part { word: Word, step: Step, follows_comma: Bool }
pub data Sentence { parts: List<Part> }
pub data Reading { sentences: List<Sentence>, strain: Int }

pub spec fn Sentence.letters(self) -> [u8] { @parts.flat_map(part => part.word.letters) }
pub spec fn Reading.letters(self) -> [u8] { @sentences.flat_map(sentence => sentence.letters()) }

// The cheapest reading that ends with this step, and its place in the previous word's trails.
data Trail { step: Step, cost: Int, previous: Size }

pub fn read_words(known: Vocabulary, words: [Word]) -> Reading {
  require not words.is_empty()
  claim result.letters() == spelled(words)

  var trails = List<List<Trail>>()
  for word in words {
    next = grammar.steps(known.senses(word)).map(step => cheapest_trail(trails.last(), step))
    trails.push(next)
  }

  last = trails[trails.size - 1]
  var at = last.find_min_by(trail => trail.cost + trail.step.to.end_cost) else panic("no step")
  var strain = last[at].cost + last[at].step.to.end_cost
  for i in 1..words.size {
    strain += grammar.neighbor_cost(words[i - 1].letters, words[i].letters)
  }

  var steps = List<Step>()
  for _, choices in reverse trails {
    steps.push(choices[at].step)
    at = choices[at].previous
  }

  Reading { sentences: split_sentences(words, steps.reversed()), strain }
}

fn cheapest_trail(before: read List<Trail>?, step: Step) -> Trail {
  trails = before else return Trail { step, cost: step.from.begin_cost + step.cost, previous: 0 }
  costs = trails.map(trail => trail.cost + joint(trail.step.to, step.from).cost)
  previous = costs.find_min_by(cost => cost) else panic("every word has a step")
  Trail { step, cost: costs[previous] + step.cost, previous }
}

fn split_sentences(words: [Word], steps: [Step]) -> List<Sentence> {
  proved require steps.size == words.size
  claim result.flat_map(sentence => sentence.letters()) == spelled(words)

  var sentences = List<Sentence>()
  for at, step in steps {
    invariant sentences.flat_map(sentence => sentence.letters()) == spelled(words[..at])

    pause: Pause = if at == 0 { :full_stop } else { joint(steps[at - 1].to, step.from).pause }
    if pause == :full_stop { sentences.push(Sentence { parts: [] }) }
    follows_comma = pause == :comma or (pause == :no_pause and step.job == :aside)
    sentences[sentences.size - 1].parts.push(Part { word: words[at], step, follows_comma })
  }

  sentences
}

pub fn Reading.text(self) -> Text {
  claim letters_in(result) == @letters() and is_prose(result)

  @sentences.map(sentence => sentence.text()).join(" ")
}

pub type Mood = statement | command | question | invocation

pub fn Sentence.mood(self) -> Mood {
  if @parts.any(part => part.step.job == :question) { return :question }
  for at, part in @parts {
    follows_helper = at > 0 and @parts[at - 1].step.to == Stage.verb
    if part.step.from == :verb and not follows_helper { return :command }
    if part.step.job == :action or part.step.to == :complement { return :statement }
  }

  :invocation
}

pub fn Sentence.text(self) -> Text {
  claim letters_in(result) == @letters() and is_prose(result)

  var text = ""
  for at, part in @parts {
    invariant letters_in(text) == @parts[..at].flat_map(each => each.word.letters)
    invariant is_prose(text)

    if at > 0 {
      text.add(if part.follows_comma { ", " } else { " " })
    }

    text.add(part.text())
  }

  capitalized(text) + match @mood() {
    :question => "?"
    :command => "!"
    :statement | :invocation => "."
  }
}

// The word as it's written inside a sentence.
pub fn Part.text(self) -> Text {
  claim letters_in(result) == @word.letters and is_prose(result)

  lower = @word.spelling.lower_ascii()
  if @step.sense.class == :name { return capitalized(lower) }
  if lower is "i" | "o" or lower.starts_with("i'") { capitalized(lower) } else { lower }
}

// For text that begins with an ASCII character.
pub fn capitalized(text: Str) -> Text {
  claim letters_in(result) == letters_in(text)

  text[..1].upper_ascii() + text[1..]
}
