// Which files /keep replaces. keep_model.tests checks that on generated sittings.
import server/scenarios { read_file }
import /src/main { on_machine, run, sitting }

test "/keep replaces only an empty file, or a text that this run kept or read" with scenarios {
  files: [(Str, [u8])] = [
    ("mine.txt", "/teach Thomas\n/ban rat\n"),
    ("thesis.txt", "My thesis, chapter one.\n"),
    ("empty.txt", ""),
  ]
  input = "/keep mine.txt\n/teach zebu\n/keep thesis.txt\n/keep empty.txt\n/teach quokka\n"
    + "/keep new.txt\n/undo\n/teach rete\n/keep empty.txt\n/keep new.txt\n/keep mine.txt\n/undo\n"
    + "/words\n"
  replies = """
    That file holds something else. Choose another name.

    He learns 1 word.
    The plate is blank. Offer any word.

    That file holds something else. Choose another name.

    The lists are kept.

    He learns 1 word.
    The plate is blank. Offer any word.

    The lists are kept.

    He burnishes the last turn away.
    The plate is blank. Offer any word.

    He learns 1 word.
    The plate is blank. Offer any word.

    The lists are kept.

    The lists are kept.

    That file holds something else. Choose another name.

    He burnishes the last turn away.
    The plate is blank. Offer any word.

    Taught (1): zebu
    Banned (0):
    """
  next_input =
    "/words\n/teach Silas\n/keep new.txt\n/keep ./mine.txt\n/ban Thomas\n/keep mine.txt\n"
  next_replies = """
    Taught (1): Thomas
    Banned (1): rat

    He learns 1 word.
    The plate is blank. Offer any word.

    That file holds something else. Choose another name.

    The lists are kept.

    He gives up 1 word.
    The plate is blank. Offer any word.

    The lists are kept.
    """
  on_machine(files, () => {
    expect run("--seed 1", input) == sitting(replies)
    expect read_file("thesis.txt") == "My thesis, chapter one.\n"
    expect run("--seed 1 --words mine.txt", next_input) == sitting(next_replies)
    expect read_file("new.txt") == "/teach rete\n/teach zebu\n"
    expect run("--seed 1 --words mine.txt", "/words\n")
      == sitting("Taught (1): Silas\nBanned (1): rat")
  })
}

test "of two games that keep under one name, the later leaves the earlier one's file"
    with scenarios {
  on_machine([], () => {
    scenarios.check_concurrent(
      "--seed 1",
      "--seed 2",
      first_input: "/teach zebu\n/keep kept\n",
      second_input: "/ban rat\n/keep kept\n",
    )
  })
}
