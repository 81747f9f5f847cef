// The words that the engraver knows.
import ./senses { Class, Sense, Theme }
import ./word { Word }

// A word of his own has its position in his listing, which counts the banned ones too.
pub type Source = listed(at: Size) | taught

pub data Entry { word: Word, senses: List<Sense>, source: Source }

pub fn Entry.is_taught(self) -> Bool { @source == :taught }

pub type Vocabulary {
  pub readonly entries: List<Entry>,  // The words that he may use.
  by_key: Map<Text, Entry>,           // Those, and the banned ones, which he still reads.
}
  claim every entry in @entries { @by_key.has(entry.word.key()) }
  claim is_keyed(@by_key)

spec fn is_keyed(by_key: Map<Text, Entry>) -> Bool {
  opaque
  every key, entry in by_key { entry.word.key() == key }
}

pub spec fn Vocabulary.has(self, word: Word) -> Bool {
  any entry in @entries { entry.word == word }
}

const listing: [u8] = embed "vocabulary.txt"

pub fn standard() -> Vocabulary {
  Vocabulary.parse(listing.utf8() else panic("it isn't UTF-8"))
}

// The format is described in vocabulary.txt. A listing is part of the program, so a mistake in one
// is a panic.
pub fn Vocabulary.parse(text: Str) -> Vocabulary {
  claim every word: Word { not result.is_taught(word) }

  var by_key = Map<Text, Entry>()
  for line in text.lines() {
    if line.is_blank() or line.starts_with("#") { continue }
    (heading, some(items)) = line.cut(':') else panic("a line has no colon")
    (kind, theme_name) = heading.cut(' ')
    theme = theme_name.map(name => Theme.from_name(name) else panic("a theme is unknown"))
    for item in items.words() {
      for (spelling, class) in forms(kind, item) {
        learn(edit by_key, spelling, Sense { class, theme })
      }
    }
  }

  Vocabulary { entries: by_key.values(), by_key }
}

spec fn is_listed(by_key: Map<Text, Entry>) -> Bool {
  every key, entry in by_key { entry.word.key() == key and not entry.is_taught() }
}

fn learn(edit by_key: Map<Text, Entry>, spelling: Str, sense: Sense) {
  proved require is_listed(by_key)
  claim is_listed(by_key)

  word = Word.of(spelling) else panic("a word has more than letters")
  source = Source.listed(by_key.size)
  edit known = by_key.get_or_insert(word.key(), Entry { word, senses: [], source }).senses

  // Where a class is listed under two themes, the first stands.
  if not known.any(other => other.class == sense.class) { known.push(sense) }
}

// Each form of a listed item, with its class.
fn forms(kind: Str, item: Str) -> List<(Text, Class)> {
  (plain, irregular) = item.cut('/')
  match kind {
    "noun" => [(plain, :singular), (irregular else with_s(plain), :plural)]
    "verb" => forms("transitive", item) + forms("intransitive", item)
    "transitive" => [
      (plain, :plain_transitive),
      (present(plain), :present_transitive),
      (irregular else with_ed(plain), :past_transitive),
    ]
    "intransitive" => [
      (plain, :plain_intransitive),
      (present(plain), :present_intransitive),
      (irregular else with_ed(plain), :past_intransitive),
    ]
    else => [(item, Class.from_name(kind) else panic("a kind is unknown"))]
  }
}

fn with_s(plain: Str) -> Text {
  if ["s", "x", "z", "sh", "ch"].any(ending => plain.ends_with(ending)) { return "{plain}es" }
  if stem_before_y(plain) is some(stem) { "{stem}ies" } else { "{plain}s" }
}

fn present(plain: Str) -> Text {
  if plain == "have" { return "has" }
  if plain.ends_with("do") or plain == "go" { "{plain}es" } else { with_s(plain) }
}

fn with_ed(plain: Str) -> Text {
  if plain.ends_with("e") { return "{plain}d" }
  if stem_before_y(plain) is some(stem) { "{stem}ied" } else { "{plain}ed" }
}

// The part before a final y that follows a consonant.
fn stem_before_y(plain: Str) -> Str? {
  stem = try plain.strip_suffix("y")
  if "aeiou".has(try stem.bytes.last()) { none } else { stem }
}

pub fn Vocabulary.find(self, key: Str) -> read Entry? { @by_key.get(key) }

pub fn Vocabulary.is_taught(self, word: Word) -> Bool {
  @find(word.key()) is some(entry) and entry.is_taught()
}

// His words without those that have these keys, and with the taught ones after them.
pub fn Vocabulary.revised(self, banned: Set<Text>, taught: [Word]) -> Vocabulary {
  claim every word: Word {
    result.has(word) == ((@has(word) and not banned.has(word.key())) or taught.has(word))
  }

  claim every word: Word {
    result.is_taught(word)
      == (@is_taught(word) or any other in taught { other.key() == word.key() })
  }

  added = taught.map(word => Entry { word, senses: @senses(word), source: :taught })
  var by_key = @by_key
  for at, entry in added {
    invariant every key: Text {
      if any other in taught[..at] { other.key() == key } {
        by_key.get(key) is some(found) and found.is_taught()
      } else {
        by_key.get(key) == @by_key.get(key)
      }
    }

    by_key[entry.word.key()] = entry
  }

  Vocabulary { entries: @entries.filter(entry => not banned.has(entry.word.key())) + added, by_key }
}

// What a word can be. For one that he doesn't know, he guesses from its shape.
pub fn Vocabulary.senses(self, word: Word) -> List<Sense> {
  spelling = word.key()
  if @find(spelling) is some(entry) { return entry.senses }
  classes: List<Class> = if spelling != word.spelling {
    [:name]
  } else if spelling.ends_with("ly") {
    [:adverb]
  } else if spelling.ends_with("ed") {
    [:adjective, :past_transitive, :past_intransitive]
  } else if spelling.ends_with("s") {
    [:plural, :present_transitive, :present_intransitive]
  } else {
    [:singular, :mass, :adjective]
  }

  classes.map(class => Sense { class })
}
