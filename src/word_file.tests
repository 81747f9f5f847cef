import ./helpers { phrase }
import ./vocabulary { Vocabulary }

fn contents_of(lines: [Text]) -> Contents {
  var contents = Contents {}
  for line in lines { contents.add(line) }
  contents
}

expect contents_of(["a, b", " ", "/BAN b", "/nonames", "/teach C"]) == Contents {
  changes: [:teach(phrase("a b")), :ban(phrase("b")), :no_names, :teach(phrase("C"))],
}

test "any other line is skipped whole, and counted" {
  line = each("ok café", "3", "?!", "/teach", "/left a", "/undo", "/words", "/keep x", "/nonames a")
  expect contents_of([line, line]) == Contents { skipped_lines: 2 }
}

const spellings: List<Text> = ["rat", "RATS", "reg", "Esu", "ESU", "we'll", "well", "ban", "o'o''o"]

test "a kept file gives back the same lists" (steps: List<(Bool, u8)>) {
  own = Vocabulary.parse("noun: rat\nname person: Reg\nmodal: we'll")
  var changes = List<Change>()
  for (teaches, at) in steps {
    words = phrase(spellings[Int(at) % spellings.size])
    changes.push(if teaches { :teach(words) } else { :ban(words) })
  }

  kept = Lists(own, changes)
  contents = contents_of(text(kept).lines().map(line => copy line))
  expect Lists(own, contents.changes) == kept and contents.skipped_lines == 0
}

const pieces: List<Text> = ["", " ", "\r", "rat", "/ban rat", "/teach ", "/nonames", "é", "7", ","]

fn pieced(picks: [u8]) -> Text { picks.map(at => pieces[Int(at) % pieces.size]).join("") }

// A comment has pieces that would mean something outside it, and then any bytes at all.
data Comment { picks: [u8; 2], bytes: List<u8> }

test "comments change nothing in a file, except that it isn't read wholly" (
  lines: List<([u8; 2], Comment?)>,
) {
  var plain = List<u8>(), commented = List<u8>()
  for (picks, comment) in lines {
    plain.extend("{pieced(picks)}\n")
    commented.extend(pieced(picks))
    if comment is some(added) {
      commented += concat(["#", pieced(added.picks), added.bytes.filter(byte => byte != '\n')])
    }

    commented.push('\n')
  }

  var expected = parse(plain)
  if commented != plain { expected.whole_text = none }
  expect parse(commented) == expected
}
