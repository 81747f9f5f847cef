// A small grammar of English, as steps between the stages of a sentence. Any words can be read
// somehow, but each strain on the grammar has a cost. Steps can be followed in both directions,
// which suits a text that grows at both ends.
import ./plate { End }
import ./senses { Class, Sense }

const sentence_cost = 3
const broken_cost = 14

// How far a sentence has got, and what it costs to begin or to end one there.
pub table Stage   | begin_cost: Int | end_cost: Int {
  start           | 0               | broken_cost
  hailed          | broken_cost     | 2  // Alas,
  subject_article | broken_cost     | broken_cost  // A
  subject_bare    | broken_cost     | broken_cost  // Red
  one             | broken_cost     | 5  // A rat
  many            | broken_cost     | 5  // Red rats
  myself          | broken_cost     | broken_cost  // I
  asked_is        | broken_cost     | broken_cost  // Was
  asked_am        | broken_cost     | broken_cost  // Am
  asked_are       | broken_cost     | broken_cost  // Are
  asked_modal     | broken_cost     | broken_cost  // Can
  verb            | 1               | broken_cost  // I can. A sentence that begins here is a command.
  complement      | broken_cost     | broken_cost  // I am
  object          | broken_cost     | broken_cost  // I saw
  object_article  | broken_cost     | broken_cost  // I saw a
  object_bare     | broken_cost     | broken_cost  // I saw red
  relative        | broken_cost     | broken_cost  // It was a rat I
  done            | broken_cost     | 0
}

// What a word does in its sentence.
pub type Job = subject | action | object | quality | question | address | aside | other

// One way to read a word.
pub data Step { sense: Sense, from: Stage, to: Stage, job: Job, cost: Int }

type Rule = (Stage, Stage, Job, Int)

// Each rule is the stage before, the stage after, the job and the cost.
fn rules(class: Class) -> List<Rule> {
  match class {
    :name => subject_rules(:one, :asked_is)
      + [(:object, :done, :object, 0), (:start, :hailed, :address, 2), (:done, :done, :aside, 3)]
    :singular => [(:subject_article, :one, :subject, 0), (:object_article, :done, :object, 0)]
    :mass => bare_noun_rules(:one)
    :plural => bare_noun_rules(:many)
    :adjective => [
      (:subject_article, :subject_article, :other, 1),
      (:start, :subject_bare, :other, 1),
      (:subject_bare, :subject_bare, :other, 2),
      (:object_article, :object_article, :other, 1),
      (:object, :object_bare, :other, 1),
      (:object_bare, :object_bare, :other, 2),
      (:complement, :done, :quality, 0),
    ]
    :article => [(:start, :subject_article, :other, 0), (:object, :object_article, :other, 0)]
    :numeral => [(:start, :subject_bare, :other, 1), (:object, :object_bare, :other, 1)]
    :determiner => rules(:article) + rules(:numeral)
    :i => subject_rules(:myself, :asked_am) + [(:done, :relative, :other, 2)]
    :we => subject_rules(:many, :asked_are)
    :he => subject_rules(:one, :asked_is)
    :me => [(:object, :done, :object, 0)]
    :plain_transitive => verb_rules([:many, :myself, :verb], :object)
    :plain_intransitive => verb_rules([:many, :myself, :verb], :done)
    :present_transitive => verb_rules([:one], :object)
    :present_intransitive => verb_rules([:one], :done)
    :past_transitive =>
      verb_rules([:one, :many, :myself], :object) + [(:relative, :done, :other, 0)]
    :past_intransitive => verb_rules([:one, :many, :myself], :done)
    :am => [(:myself, :complement, :other, 0), (:start, :asked_am, :question, 1)]
    :copula => [(:one, :complement, :other, 0), (:start, :asked_is, :question, 1)]
    :are => [(:many, :complement, :other, 0), (:start, :asked_are, :question, 1)]
    :subject_is => [(:start, :complement, :other, 0)]
    :modal => [
      (:one, :verb, :other, 0),
      (:many, :verb, :other, 0),
      (:myself, :verb, :other, 0),
      (:start, :asked_modal, :question, 1),
    ]
    :subject_modal => [(:start, :verb, :other, 0)]
    :negation => [(:complement, :complement, :other, 1), (:done, :done, :other, 4)]
    :conjunction => [(:done, :start, :other, 1)]
    :preposition => [
      (:done, :object, :other, 1),
      (:complement, :object, :other, 1),
      (:one, :object, :other, 4),
      (:many, :object, :other, 4),
    ]
    :adverb => [(:done, :done, :other, 1), (:complement, :done, :other, 2)]
    :cry => [(:start, :hailed, :address, 3), (:done, :done, :aside, 5)]
  }
}

fn subject_rules(agreeing: Stage, asked: Stage) -> List<Rule> {
  [
    (:start, agreeing, :subject, 0),
    (asked, :complement, :subject, 0),
    (:asked_modal, :verb, :subject, 0),
  ]
}

fn bare_noun_rules(agreeing: Stage) -> List<Rule> {
  [
    (:start, agreeing, :subject, 0),
    (:subject_bare, agreeing, :subject, 0),
    (:object, :done, :object, 0),
    (:object_bare, :done, :object, 0),
  ]
}

fn verb_rules(after: [Stage], to: Stage) -> List<Rule> {
  after.map(from => (from, to, Job.action, 0))
}

// Every way to read a word that has these senses.
pub fn steps(meanings: [Sense]) -> List<Step> {
  meanings.flat_map(sense => rules(sense.class).map(((from, to, job, cost)) => {
    is_lifeless = job is :subject | :address | :aside
      and sense.theme is some(theme)
      and theme is not :person | :beast
    Step { sense, from, to, job, cost: cost + if is_lifeless { 1 } else { 0 } }
  }))
}

pub type Pause = no_pause | comma | full_stop
pub data Joint { pause: Pause, cost: Int }

// How a word that leaves the sentence at one stage is followed by a word that needs another.
pub fn joint(left: Stage, right: Stage) -> Joint {
  if left == right { return Joint { pause: :no_pause, cost: 0 } }
  match (left, right) {
    (:complement, :object) => Joint { pause: :no_pause, cost: 0 }
    (:start, :verb) => Joint { pause: :no_pause, cost: right.begin_cost }
    (:hailed, :start | :verb) => Joint { pause: :comma, cost: right.begin_cost }
    (:one | :many, :start) => Joint { pause: :comma, cost: 6 }  // A man, a plan.
    else => Joint { pause: :full_stop, cost: sentence_cost + left.end_cost + right.begin_cost }
  }
}

// The cost of two neighbors, given by their letters, however they're read.
pub fn neighbor_cost(left: [u8], right: [u8]) -> Int {
  starts_with_vowel = "aeiou".has(right[0])
  is_wrong_article = left == (if starts_with_vowel { "a" } else { "an" }).bytes
  if is_wrong_article or left == right { broken_cost } else { 0 }
}

// A reading of some words, as far as it matters to the words that are added around them.
pub data Span { left: Stage, right: Stage, cost: Int }

pub fn Span.extended(self, end: End, step: Step) -> Span {
  cost = @cost + step.cost
  match end {
    :left => Span { ..self, left: step.from, cost: cost + joint(step.to, @left).cost }
    :right => Span { ..self, right: step.to, cost: cost + joint(@right, step.from).cost }
  }
}

// The cost if no more words are added.
pub fn Span.closed_cost(self) -> Int { @cost + @left.begin_cost + @right.end_cost }

// The cheapest reading for each pair of outer stages, given each word's steps.
pub fn spans(words: [List<Step>]) -> List<Span> {
  require not words.is_empty()

  var found = words[0].map(step => Span { left: step.from, right: step.to, cost: step.cost })
  for choices in words[1..] {
    var cheapest = Map<(Stage, Stage), Span>()
    for span in found {
      for step in choices {
        next = span.extended(:right, step)
        edit best = cheapest.get_or_insert((next.left, next.right), next)
        if next.cost < best.cost { best = next }
      }
    }

    found = cheapest.values()
  }

  found
}
