// The file that gives the lists, as lines that the player could have typed.
import io
import system
import ./command
import ./lists { Change, Lists }

pub data Contents { changes: List<Change> = [], skipped_lines: Int = 0 }

pub fn load(path: Path) -> Contents {
  var contents = Contents {}
  io.reader(path).each_line(line => contents.add(line))
  contents
}

fn Contents.add(edit self, line: [u8]) {
  typed = command.parse(line) catch _ {
    @skipped_lines += 1
    return
  }

  match typed {
    :change(change) => @changes.push(change)
    :offer(words, none) => @changes.push(:teach(words))
    :look => {}
    else => @skipped_lines += 1
  }
}

// Replaces the file whole or not at all. The player types its name, and may choose any.
pub fn save(name: Str, kept: Lists) { io.save(system.any_path(name), text(kept)) }

fn text(kept: Lists) -> Text {
  lines = kept.taught_words().map(word => "/teach {word.spelling}\n")
    + kept.banned_words().map(word => "/ban {word.spelling}\n")
  lines.join("")
}
