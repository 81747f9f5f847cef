// The words that the player has taught the engraver, and the words of his own that are banned.
import ./senses { Sense }
import ./vocabulary { Entry, Vocabulary }
import ./word { Phrase, Word }

pub type Change = teach(Phrase) | ban(Phrase) | no_names

// Each word is under its key, and is spelled as he spells it.
pub type Lists { taught: Map<Text, Word>, banned: Map<Text, Word> }

// The lists that these changes make, in order. Here and below, `own` is his own vocabulary.
pub fn Lists.new(own: Vocabulary, changes: [Change]) -> Lists {
  var lists = Lists { taught: Map(), banned: Map() }
  for change in changes { _ = lists.apply(own, change) }
  lists
}

// Returns how many different words changed.
pub fn Lists.apply(edit self, own: Vocabulary, change: Change) -> Int {
  words: List<Word> = match change {
    :teach(typed) | :ban(typed) => typed
    :no_names => own.entries.filter(is_only_a_name).map(entry => entry.word)
  }

  var changed = 0
  for word in words {
    has_changed = if change is :teach(_) { @teach(own, word) } else { @ban(own, word) }
    if has_changed { changed += 1 }
  }

  changed
}

fn is_only_a_name(entry: Entry) -> Bool { entry.senses == [Sense { class: :name, theme: :person }] }

fn Lists.teach(edit self, own: Vocabulary, word: Word) -> Bool {
  key = word.key()
  if own.find(key) is not none { return @banned.swap_remove(key) is not none }
  if @taught.has(key) { return false }
  @taught[key] = word
  true
}

fn Lists.ban(edit self, own: Vocabulary, word: Word) -> Bool {
  key = word.key()
  entry = own.find(key) else return @taught.swap_remove(key) is not none
  if @banned.has(key) { return false }
  @banned[key] = entry.word
  true
}

pub fn Lists.taught_words(self) -> List<Word> { alphabetical(@taught) }
pub fn Lists.banned_words(self) -> List<Word> { alphabetical(@banned) }

fn alphabetical(words: Map<Text, Word>) -> List<Word> {
  words.keys().sorted().map(key => words[key])
}

// The words that he has now. They don't depend on the order in which the lists were made.
pub fn Lists.vocabulary(self, own: Vocabulary) -> Vocabulary {
  own.revised(Set.of(@banned.keys()), @taught_words())
}
