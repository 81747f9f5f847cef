// The engraver's solemn account of a closed inscription, composed from his reading of it.
import ./grammar { Job }
import ./reading { Part, Reading, Sentence, capitalized }
import ./senses { Theme }
import ./symbols { deed, meaning, pick, pick_position }
import ./word { spell }

// Returns paragraphs. In a long inscription he expounds the first, middle and last sentences.
pub fn explain(reading: Reading) -> List<Text> {
  sentences = reading.sentences
  parts = sentences.flat_map(sentence => sentence.parts)
  letters = spell(parts.map(part => part.word))
  var expounded: List<Int> = [0, sentences.size / 2, sentences.size - 1]
  expounded.dedup()

  [introduction(parts, letters)]
    + expounded.map(at => expound(sentences[at]))
    + ["{about_the_middle(parts, letters)} {moral(parts, letters)}"]
}

fn is_thing(part: Part) -> Bool {
  part.step.job is :subject | :object or part.step.sense.class == :name
}

fn introduction(parts: [Part], letters: [u8]) -> Text {
  themes = parts.filter(is_thing).filter_map(part => part.step.sense.theme)
  commonest = Theme.all
    .filter(theme => themes.has(theme))
    .max_by(theme => themes.count(other => other == theme))
  gesture = pick(
    "takes off his cap|blows the dust from it|wipes his spectacles|lays down his chisel",
    letters,
  )
  "The engraver stills the plate, {gesture}, and speaks. What we have here, he says, is "
    + "{pick(symbols.monument(commonest), letters)}, in {letters.size.with_noun("letter", "letters")}."
}

// The words of a sentence's first clause that he builds its lesson on.
data Clause { subject: Part?, verb: Part?, object: Part?, quality: Part?, is_denied: Bool }

fn Clause.of(sentence: Sentence) -> Clause {
  size = sentence.parts.find_where(part => part.step.sense.class == :conjunction)
  parts = sentence.parts[..size else sentence.parts.size]
  Clause {
    subject: first_with(parts, :subject),
    verb: first_with(parts, :action),
    object: first_with(parts, :object),
    quality: first_with(parts, :quality),
    is_denied: parts.any(is_denial),
  }
}

fn first_with(parts: [Part], job: Job) -> Part? { parts.first_where(part => part.step.job == job) }

fn is_denial(part: Part) -> Bool {
  part.step.sense.class == :negation
    or part.word.key().ends_with("n't")
    or (part.step.sense.class == :determiner and part.word.key() == "no")
}

fn expound(sentence: Sentence) -> Text {
  clause = Clause.of(sentence)
  letters = spell(sentence.parts.map(part => part.word))
  lesson = match sentence.mood() {
    :statement => pick("Thus we learn that|The lesson is that|It follows that", letters)
      + " {clause.statement()}."
    :command => pick(
      "We are therefore bidden|The reader is charged|It falls to each of us",
      letters,
    ) + " {if clause.is_denied { "never " } else { "" }}to {clause.predicate()}."
    :question => "The plate asks whether {clause.statement()}, and "
      + pick("it can wait for the answer.|no one has yet dared reply.|it asks twice.", letters)
    :invocation => pick(
      "Nothing is done here, for eternal things have no need of verbs.|"
        + "This is not said to anyone. It is intoned.|The mourners would repeat this, kneeling.",
      letters,
    )
  }

  // What the lesson is built on comes first, and then any other things that are named.
  var things = [clause.subject, clause.object].filter_map(part => part)
  things += sentence.parts.filter(part => is_thing(part) and not things.has(part))

  "\"{sentence.text()}\" {glossary(things)}{lesson}"
}

// The ways to say what a word means. `echo` stands in for the verb after "and so".
table Gloss    | verb: Str             | echo: Str {
  stands_for   | "stands for"          | "does"
  old_sign     | "is the old sign for" | "is"
  only_meaning | "can only mean"       | "does"
}

// Says what the first two things mean.
fn glossary(things: [Part]) -> Text {
  first = things.first() else return ""
  gloss = Gloss.all[pick_position(Gloss.all.size, first.word.letters)]
  opening = "Here '{first.text}' {gloss.verb} {meaning(first)}"
  second = things.get(1) else return "{opening}. "
  if meaning(second) == meaning(first) { return "{opening}, and so {gloss.echo} '{second.text}'. " }
  "{opening}, and '{second.text}' is {meaning(second)}. "
}

// What is done, with its verb in the plain form.
fn Clause.predicate(self) -> Text {
  verb = @verb else return "be still"
  action = deed(verb, has_object: @object is not none)
  object = @object else return action
  is_reflexive = @subject is some(subject) and meaning(subject) == meaning(object)
  "{action} {if is_reflexive { "itself" } else { meaning(object) }}"
}

fn Clause.statement(self) -> Text {
  subject = @subject.map(meaning) else "the speaker"
  denial = if @is_denied { "never " } else { "" }
  if @verb is not none {
    (verb, rest) = @predicate().cut(' ')
    return "{subject} {denial}{verb}s" + (rest.map(words => " {words}") else "")
  }

  state = @quality.map(part => part.text)
    else @object.map(part => "{meaning(part)} in disguise")
    else "nearer than we think"
  "{subject} is {denial}{state}"
}

fn about_the_middle(parts: [Part], letters: [u8]) -> Text {
  at = letters.size / 2
  letter = Char(letters[at].upper_ascii())
  if letters.size % 2 == 0 {
    return "At the middle, {letter} meets {letter} with nothing between them, and that nothing is "
      + pick("the present moment.|where the author lies buried.|the part worth knowing.", letters)
  }

  var passed = 0
  for part in parts {
    passed += part.word.letters.size
    if passed > at {
      return "All turns on the {letter} of '{part.text}', the only letter without a twin, "
        + pick("as each of us is.|and it does not complain.|which bears the whole weight.", letters)
    }
  }

  panic("the middle letter is in a word")
}

fn moral(parts: [Part], letters: [u8]) -> Text {
  meanings = parts.filter(is_thing).map(meaning)
  if meanings.first() is some(first) and meanings.last() is some(last) and first != last {
    return capitalized(
      pick(
        "the road from {first} to {last} is the road back, and not a step shorter.|"
          + "whoever flees {first} for {last} will find that he has only turned around.|"
          + "we begin in {first} and end in {last}, and the plate cannot tell them apart.",
        letters,
      )
    )
  }

  pick(
    "It ends as it began, and so shall we.|Read it backward, and you are none the wiser.",
    letters,
  )
}
