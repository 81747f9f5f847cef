// Starting with the lists that a --words file gives.
import server/scenarios { CommandResult, read_file, run_command }
import /src/main { on_machine, play, run, sitting }

test "a file gives the first lists, and /keep writes one that gives them back" with scenarios {
  mine = "rete\ncafé\n\n/teach Crete quokka\n/ban reg NITA rat well quokka\n/finish\nReg\n"
  input = "/words\n/undo\n/teach zebu\n/ban crete\n/keep nowhere/kept.txt\n/keep\n/keep kept.txt\n"
    + "/undo\n/words\n"
  replies = """
    Taught (2): Crete, rete
    Banned (3): Nita, rat, well

    There is nothing to take back.

    He learns 1 word.
    The plate is blank. Offer any word.

    He gives up 1 word.
    The plate is blank. Offer any word.

    He can't write that file.

    He can't write that file.

    That file holds something else. Choose another name.

    He burnishes the last turn away.
    The plate is blank. Offer any word.

    Taught (3): Crete, rete, zebu
    Banned (3): Nita, rat, well
    """
  warning = "inscription: mine.txt: skipped 2 lines\n"
  on_machine([("mine.txt", mine), ("kept.txt", "stale\n")], () => {
    expect run("--seed 1 --words mine.txt", input, warning) == sitting(replies)
    expect read_file("mine.txt") == mine
    expect run("--seed 1 --words kept.txt", "/words\n") == sitting("Taught (0):\nBanned (0):")

    _ = run("--words mine.txt", input.replace("kept.txt", "new.txt"), warning)
    expect run("--seed 1 --words new.txt", "/words\n")
      == sitting("Taught (2): rete, zebu\nBanned (3): Nita, rat, well")
  })
}

test "a file may have a byte-order mark, CR LF and no last newline" with scenarios {
  expect play("/words", words: ("w", "\u{feff}zebu\r\n\r\n/ban rat"))
    == sitting("Taught (1): zebu\nBanned (1): rat")
}

test "a file that can't be read is named, and nothing else is printed" with scenarios {
  on_machine([("folder/w", "")], () => {
    expect run_command("--words absent.txt", input: "wolf\n") == CommandResult {
      exit_code: 1,
      stderr: "inscription: \"absent.txt\": no such file or folder\n",
    }

    expect run_command("--words folder", input: "wolf\n")
      == CommandResult { exit_code: 1, stderr: "inscription: \"folder\": it's a folder\n" }
  })
}

test "a file's comments are ignored and never replaced, but a typed # starts none" with scenarios {
  gift = "# Words for the plate\nThomas # José's friend since 1999\n"
    + "/ban rat  # too rude for a gift\n/teach zebu#quokka\n  # /nonames\n"
  input = "/words\n/keep gift.txt\n/keep other.txt\n/ban sup # sups\n/words\n"
  replies = """
    Taught (2): Thomas, zebu
    Banned (1): rat

    That file holds something else. Choose another name.

    The lists are kept.

    He gives up 2 words.
    The plate is blank. Offer any word.

    Taught (2): Thomas, zebu
    Banned (3): rat, sup, sups
    """
  on_machine([("gift.txt", gift)], () => {
    expect run("--seed 1 --words gift.txt", input) == sitting(replies)
    expect read_file("gift.txt") == gift
  })
}

test "only the last --words is read, so /keep leaves the earlier file" with scenarios {
  replies = """
    Taught (2): O'Neil, zebu
    Banned (1): rat

    That file holds something else. Choose another name.

    The lists are kept.

    He can't write that file.
    """
  files: [(Str, [u8])] = [
    ("first.txt", "Thomas\n"),
    ("second.txt", "\u{feff}zebu\r\n\r\n/ban rat\r\nO’Neil"),
  ]
  input = "/words\n/keep first.txt\n/keep second.txt\n/keep .\n"
  on_machine(files, () => {
    expect run("--seed 1 --words first.txt --words second.txt", input) == sitting(replies)
    expect read_file("first.txt") == "Thomas\n"
    expect read_file("second.txt") == "/teach O'Neil\n/teach zebu\n/ban rat\n"
  })
}
