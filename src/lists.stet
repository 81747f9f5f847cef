// The words that the player has taught the engraver, and the words of his own that are banned.
import ./senses { Theme }
import ./vocabulary { Entry, Vocabulary }
import ./word { Phrase, Word }

pub type Change = teach(Phrase) | ban(Phrase) | no_names

// Each word is under its key, and is spelled as he spells it.
pub type Lists { taught: Map<Text, Word>, banned: Map<Text, Word> }
  claim every key, word in @taught { word.key() == key }

// Whether he may use the word with this key, once these changes have been made. The last change
// that names it decides. If none does, he may if it's his own.
pub spec fn is_allowed(own: Vocabulary, changes: [Change], key: Text) -> Bool {
  last = changes.last() else return own.find(key) is not none
  if names(own, last, key) {
    last is :teach(_)
  } else {
    is_allowed(own, changes[..changes.size - 1], key)
  }
}

pub spec fn names(own: Vocabulary, change: Change, key: Text) -> Bool {
  match change {
    :teach(words) | :ban(words) => any word in words { word.key() == key }
    :no_names => any entry in own.entries {
      entry.word.key() == key
        and every sense in entry.senses { sense.class == :name and sense.theme == Theme.person }
    }
  }
}

pub spec fn Lists.allows(self, own: Vocabulary, key: Text) -> Bool {
  if own.find(key) is none { @taught.has(key) } else { not @banned.has(key) }
}

// Whether none of the taught words is one of his own.
pub spec fn Lists.suits(self, own: Vocabulary) -> Bool {
  every key, _ in @taught { own.find(key) is none }
}

// The lists that these changes make, in order. Here and below, `own` is his own vocabulary.
pub fn Lists.new(own: Vocabulary, changes: [Change]) -> Lists {
  claim result.suits(own)
  claim every key: Text { result.allows(own, key) == is_allowed(own, changes, key) }

  var lists = Lists { taught: Map(), banned: Map() }
  for change in changes { _ = lists.apply(own, change) }

  lists
}

// Returns how many different words changed.
pub fn Lists.apply(edit self, own: Vocabulary, change: Change) -> Int {
  spec before = old self
  proved require @suits(own)
  claim @suits(own)
  claim every key: Text {
    @allows(own, key)
      == if names(own, change, key) { change is :teach(_) } else { before.allows(own, key) }
  }

  claim if result == 0 {
    every key: Text { @allows(own, key) == before.allows(own, key) }
  }

  words: List<Word> = match change {
    :teach(typed) | :ban(typed) => typed
    :no_names => own.entries.filter(is_only_a_name).map(entry => entry.word)
  }

  var changed = 0
  for at, word in words {
    invariant @suits(own) and changed >= 0
    invariant every key: Text {
      @allows(own, key)
        == if words[..at].any(done => done.key() == key) {
          change is :teach(_)
        } else {
          before.allows(own, key)
        }
    }

    invariant if changed == 0 {
      every key: Text { @allows(own, key) == before.allows(own, key) }
    }

    has_changed = if change is :teach(_) { @teach(own, word) } else { @ban(own, word) }
    if has_changed { changed += 1 }
  }

  changed
}

fn is_only_a_name(entry: Entry) -> Bool {
  entry.senses.all(sense => sense.class == :name and sense.theme == Theme.person)
}

fn Lists.teach(edit self, own: Vocabulary, word: Word) -> Bool {
  key = word.key()
  if own.find(key) is not none { return @banned.swap_remove(key) is not none }
  if @taught.has(key) { return false }
  @taught[key] = word
  true
}

fn Lists.ban(edit self, own: Vocabulary, word: Word) -> Bool {
  key = word.key()
  entry = own.find(key) else return @taught.swap_remove(key) is not none
  if @banned.has(key) { return false }
  @banned[key] = entry.word
  true
}

pub fn Lists.taught_words(self) -> List<Word> { alphabetical(@taught) }
pub fn Lists.banned_words(self) -> List<Word> { alphabetical(@banned) }

fn alphabetical(words: Map<Text, Word>) -> List<Word> {
  words.keys().sorted().map(key => words[key])
}

// The words that he has now. They don't depend on the order in which the lists were made.
pub fn Lists.vocabulary(self, own: Vocabulary) -> Vocabulary {
  proved require @suits(own)
  claim every entry in result.entries { @allows(own, entry.word.key()) }
  claim every entry in own.entries {
    if @allows(own, entry.word.key()) { result.has(entry.word) }
  }

  claim every _, word in @taught { result.has(word) }
  claim every word: Word {
    result.is_taught(word) == (own.is_taught(word) or @taught.has(word.key()))
  }

  own.revised(Set.of(@banned.keys()), @taught_words())
}
