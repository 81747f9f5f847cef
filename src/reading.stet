// Reads an inscription as sentences, in the way that strains the grammar least, and punctuates it.
import ./grammar { Pause, Stage, Step, joint }
import ./senses { Class }
import ./vocabulary { Vocabulary }
import ./word { Word, is_prose, key_keeps_letters, letters_in, spelled }

// `word` is as it was cut, and `text` is how it's written inside a sentence.
pub type Part {
  pub readonly word: Word,
  pub readonly text: Text,
  pub readonly step: Step,
  pub readonly follows_comma: Bool,
}
  claim letters_in(@text) == @word.letters and is_prose(@text)

pub data Sentence { parts: List<Part> }
pub data Reading { sentences: List<Sentence> }

pub spec fn Sentence.letters(self) -> [u8] { @parts.flat_map(part => part.word.letters) }
pub spec fn Reading.letters(self) -> [u8] { @sentences.flat_map(sentence => sentence.letters()) }

// Whether each taught word is written as it was taught, and each unknown one as it was cut.
pub spec fn keeps_capitals(known: Vocabulary, sentences: [Sentence]) -> Bool {
  every sentence in sentences {
    every part in sentence.parts {
      if known.find(part.word.key()) is some(entry) {
        if known.is_taught(part.word) { part.text == entry.word.spelling }
      } else {
        part.text == part.word.spelling
      }
    }
  }
}

// The cheapest reading that ends with this step, and its place in the previous word's trails.
data Trail { step: Step, cost: Int, previous: Size }

pub fn read_words(known: Vocabulary, words: [Word]) -> Reading {
  require not words.is_empty()
  claim result.letters() == spelled(words)
  claim keeps_capitals(known, result.sentences)

  var trails = List<List<Trail>>()
  for word in words {
    next = grammar.steps(known.senses(word)).map(step => cheapest_trail(trails.last(), step))
    trails.push(next)
  }

  last = trails[trails.size - 1]
  var at = last.find_min_by(trail => trail.cost + trail.step.to.end_cost) else panic("no step")
  var steps = List<Step>()
  for _, choices in reverse trails {
    steps.push(choices[at].step)
    at = choices[at].previous
  }

  Reading { sentences: split_sentences(known, words, steps.reversed()) }
}

fn cheapest_trail(before: read List<Trail>?, step: Step) -> Trail {
  trails = before else return Trail { step, cost: step.from.begin_cost + step.cost, previous: 0 }
  costs = trails.map(trail => trail.cost + joint(trail.step.to, step.from).cost)
  previous = costs.find_min_by(cost => cost) else panic("every word has a step")
  Trail { step, cost: costs[previous] + step.cost, previous }
}

fn split_sentences(known: Vocabulary, words: [Word], steps: [Step]) -> List<Sentence> {
  proved require steps.size == words.size
  claim result.flat_map(sentence => sentence.letters()) == spelled(words)
  claim keeps_capitals(known, result)

  var sentences = List<Sentence>()
  for at, step in steps {
    invariant sentences.flat_map(sentence => sentence.letters()) == spelled(words[..at])
    invariant keeps_capitals(known, sentences)

    pause: Pause = if at == 0 { :full_stop } else { joint(steps[at - 1].to, step.from).pause }
    if pause == :full_stop { sentences.push(Sentence { parts: [] }) }
    follows_comma = pause == :comma or (pause == :no_pause and step.job == :aside)
    text = written(known, words[at], step.sense.class)
    sentences[sentences.size - 1].parts.push(Part { word: words[at], text, step, follows_comma })
  }

  sentences
}

pub fn Reading.text(self) -> Text {
  claim letters_in(result) == @letters() and is_prose(result)

  @sentences.map(sentence => sentence.text()).join(" ")
}

pub type Mood = statement | command | question | invocation

pub fn Sentence.mood(self) -> Mood {
  if @parts.any(part => part.step.job == :question) { return :question }
  for at, part in @parts {
    follows_helper = at > 0 and @parts[at - 1].step.to == Stage.verb
    if part.step.from == :verb and not follows_helper { return :command }
    if part.step.job == :action or part.step.to == :complement { return :statement }
  }

  :invocation
}

pub fn Sentence.text(self) -> Text {
  claim letters_in(result) == @letters() and is_prose(result)

  var text = ""
  for at, part in @parts {
    invariant letters_in(text) == @parts[..at].flat_map(each => each.word.letters)
    invariant is_prose(text)

    if at > 0 {
      text.add(if part.follows_comma { ", " } else { " " })
    }

    text.add(part.text)
  }

  capitalized(text) + match @mood() {
    :question => "?"
    :command => "!"
    :statement | :invocation => "."
  }
}

// How a word is written inside a sentence, when it's read as this class.
fn written(known: Vocabulary, word: Word, class: Class) -> Text {
  claim letters_in(result) == word.letters and is_prose(result)

  entry = known.find(word.key()) else return word.spelling
  proof key_keeps_letters(word)
  if known.is_taught(word) or not entry.senses.any(sense => sense.class == :name) {
    return entry.word.spelling
  }

  // One of his own, such as "Pat", may be both a name and an ordinary word.
  if class == :name { capitalized(word.key()) } else { word.key() }
}

// For text that begins with an ASCII character.
pub fn capitalized(text: Str) -> Text {
  claim letters_in(result) == letters_in(text)

  text[..1].upper_ascii() + text[1..]
}
