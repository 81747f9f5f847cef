// Checks /keep against a model of which texts this run has kept or read.
import server/scenarios { HostProcess, becomes_true, read_file, start_command, write_file }
import /src/main { greeting, on_machine }

// What a file may hold, and whether --words reads all of that into the lists.
table Sample | content: Str              | is_read_wholly: Bool {
  empty      | ""                        | true
  blank      | "\n"                      | true
  kept       | "/teach zebu\n"           | true
  longer     | "/teach zebu\n/ban rat\n" | true
  windows    | "\u{feff}/teach zebu\r\n" | true
  skipped    | "/teach zebu\nJosé\n"     | false
  comment    | "/teach zebu # hers\n"    | false
  prose      | "My thesis, chapter 1.\n" | false
}

type FileName = one | two

// The last two are done by someone else, while the game is running.
type FilePlay =
  | teach
  | ban
  | undo
  | new
  | keep(FileName)
  | keep_both
  | overwrite(FileName, Sample)
  | copy_to(FileName)

// Types a line, and waits for the reply.
fn say(game: HostProcess, line: Str) -> Text {
  seen = game.stdout().size
  game.type_text("{line}\n")
  expect becomes_true(5s, () => game.stdout()[seen..].ends_with("\n\n"))
  game.stdout()[seen..].trim_end()
}

fn check_keep(game: HostProcess, file: FileName, edit expendable: List<Text>) {
  before = read_file(file.name)
  reply = say(game, "/keep {file.name}")
  after = read_file(file.name) else panic("there's no file")
  if before is some(text) and not expendable.has(text) {
    expect (reply, after) == ("That file holds something else. Choose another name.", text)
    return
  }

  lists = say(game, "/words")
  expect reply == "The lists are kept."
  expect ["zebu", "rat"].all(word => after.contains(word) == lists.contains(word))
  expendable.push(after)
}

test "whatever happens to the files, /keep replaces just the texts that this run kept or read" (
  first: Sample,
  second: Sample?,
  reads_first: Bool,
  plays: [FilePlay; 8],
) with scenarios {
  on_machine([("one", first.content)], () => {
    if second is some(sample) { write_file("two", sample.content) }
    var expendable: List<Text> = [""]
    if reads_first and first.is_read_wholly { expendable.push(first.content) }
    game = start_command(if reads_first { "--words one" } else { "" })
    expect becomes_true(5s, () => game.stdout() == "{greeting}\n\n")
    for play in plays {
      match play {
        :teach => _ = say(game, "/teach zebu")
        :ban => _ = say(game, "/ban rat")
        :undo | :new => _ = say(game, if play == :undo { "/undo" } else { "/new" })
        :keep(file) => check_keep(game, file, edit expendable)
        :keep_both => for file in FileName.all { check_keep(game, file, edit expendable) }
        :overwrite(file, sample) => write_file(file.name, sample.content)
        :copy_to(file) => if read_file(if file == :one { "two" } else { "one" }) is some(text) {
          write_file(file.name, text)
        }
      }
    }

    game.close_input()
    expect game.wait_for_exit(5s) == 0
  })
}
