// The file that gives the lists, as lines that the player could have typed, and comments.
import file_changes { Snapshot }
import io
import system
import ./command
import ./lists { Change, Lists }

pub data Contents {
  changes: List<Change> = [],
  skipped_lines: Int = 0,
  whole_text: List<u8>? = none,  // The file's bytes, if the changes leave none of them out.
}

pub fn load(path: Path) -> Contents { parse(io.reader(path).read_all()) }

fn parse(bytes: [u8]) -> Contents {
  claim result.whole_text is none or result.whole_text == bytes
  claim (result.whole_text is not none) == (result.skipped_lines == 0 and not bytes.has('#'))

  var contents = Contents {}
  for line in (bytes.strip_prefix("\u{feff}") else bytes).split('\n') { contents.add(line) }
  if contents.skipped_lines == 0 and not bytes.has('#') { contents.whole_text = copy bytes }
  contents
}

fn Contents.add(edit self, line: [u8]) {
  (before_comment, _) = line.cut('#')
  typed = command.parse(before_comment) catch _ {
    @skipped_lines += 1
    return
  }

  match typed {
    :change(change) => @changes.push(change)
    :offer(words, none) => @changes.push(:teach(words))
    :look => {}
    else => @skipped_lines += 1
  }
}

// The texts that /keep may replace, in whatever file it finds them.
pub type Keeper { replaceable: Set<List<u8>> }

pub type HoldsSomethingElse {}

pub fn Keeper.new(given: Contents) -> Keeper {
  claim every held: List<u8> {
    result.replaceable.has(held) == (held.is_empty() or given.whole_text == held)
  }

  Keeper { replaceable: Set.of([[], given.whole_text else []]) }
}

// Replaces the file whole or not at all. The player types its name, and may choose any.
pub fn Keeper.save(edit self, name: Str, kept: Lists) {
  spec earlier = old @replaceable

  // He writes only over what he has just read there, and only if it's a text that he may replace.
  claim never uses files except [files.read, Snapshot.replace_if_unchanged]
  claim before Snapshot.replace_if_unchanged(seen, path, _, _) {
    any file_changes.snapshot(from, _) returned found { from == path and found == seen }
      and if seen.bytes is some(held) { earlier.has(held) }
  }

  // A text joins those once he has written it, and in no other way.
  claim every held: List<u8> {
    @replaceable.has(held) == (earlier.has(held) or (succeeds and held == text(kept).bytes))
  }

  claim if succeeds {
    any Snapshot.replace_if_unchanged(_, _, written, _) returned _ { written == text(kept).bytes }
  }

  path = system.any_path(name)
  bytes = text(kept).into_bytes()
  @read_replaceable(path)
      .replace_if_unchanged(path, bytes) catch io.Error { reason: :changed, .. } {
    fail HoldsSomethingElse {}
  }

  @replaceable.add(bytes)
}

fn Keeper.read_replaceable(self, path: Path) -> Snapshot {
  // Reading a pipe or a device could wait forever, or take what was meant for someone else.
  if io.stat(path) is some(found) and found.kind != :file { fail io.error(path, :not_file) }

  // A longer file can't be one of the texts, and might not fit in memory.
  longest = @replaceable.map(held => held.size).max() else 0
  seen = file_changes.snapshot(path, longest) catch io.Error { reason: :too_large, .. } {
    fail HoldsSomethingElse {}
  }

  if seen.bytes is some(held) and not @replaceable.has(held) { fail HoldsSomethingElse {} }
  seen
}

fn text(kept: Lists) -> Text {
  lines = kept.taught_words().map(word => "/teach {word.spelling}\n")
    + kept.banned_words().map(word => "/ban {word.spelling}\n")
  lines.join("")
}
