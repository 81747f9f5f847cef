// These tests run the real main on a simulated machine.
import server/scenarios { CommandResult, read_file, run_command }

// What the program prints for these lines.
fn play(input: Str, seed: Int = 1) -> Text {
  var output = ""
  scenarios.run(main, autostart: false, () => {
    result = run_command("--seed {seed}", input: input)
    expect (result.exit_code, result.stderr) == (0, "")
    output = result.stdout
  })

  output
}

test "a palindrome closes at once, and is explained" with scenarios {
  output = play("never odd or even\n")
  expect output.contains("The inscription is closed.") and output.contains("D meets D")
}

test "nothing is read after /quit" with scenarios {
  expect play("/quit\nlevel\n").ends_with("The plate spins down.\n\n")
}

test "a seed repeats a game, and another seed changes it" with scenarios {
  game = "banana\n/finish\n"
  expect play(game, seed: 1) == play(game, seed: 1)
  expect play(game, seed: 1) != play(game, seed: 2)
}

const greeting = """
  THE TWO-WAY INSCRIPTION

  A blank plate spins on the engraver's bench. Whatever is cut on its rim must
  read the same in both directions. Offer a word, and he will answer at the
  opposite end. He is fond of words such as star, devil, banana and wolf. /help
  lists the commands.
  """

// The whole output of a sitting with these replies.
fn sitting(replies: Str) -> Text { "{greeting}\n\n{replies}\n\n" }

test "a taught word opens a dead end, until it's taken back" with scenarios {
  replies = """
    He sees no ending from here, and holds his chisel. Go on by yourself, or
    /undo.

        ... (P)[eter]

    Hanging on the right: ETER. The left end wants -RETE
    He has no word for it.

    He learns 1 word.

        ... (P)[eter]

    Hanging on the right: ETER. The left end wants -RETE
    He proposes:
      1. rete       closes the inscription

    He burnishes the last turn away.

        ... (P)[eter]

    Hanging on the right: ETER. The left end wants -RETE
    He has no word for it.

    Taught (0):
    Banned (0):

    He learns 1 word.

        ... (P)[eter]

    Hanging on the right: ETER. The left end wants -RETE
    He proposes:
      1. rete       closes the inscription

    The plate is blank. Offer any word.

    Taught (1): rete
    Banned (0):
    """
  expect play("Peter\n/teach rete RETE star\n/undo\n/words\n/teach rete\n/new\n/words\n")
    == sitting(replies)
}

test "he doesn't count on a forgotten or a banned word" with scenarios {
  replies = """
    He sees no ending from here, and holds his chisel. Go on by yourself, or
    /undo.

        ... (H)[ouse]

    Hanging on the right: OUSE. The left end wants -ESUO
    He has no word for it.

    He learns 1 word.

        ... (H)[ouse]

    Hanging on the right: OUSE. The left end wants -ESUO
    He proposes:
      1. O          leaves USE on the right, 1 word from an ending

    He gives up 1 word.

        ... (H)[ouse]

    Hanging on the right: OUSE. The left end wants -ESUO
    He has no word for it.

    Taught (0):
    Banned (0):

    He burnishes the last turn away.

        ... (H)[ouse]

    Hanging on the right: OUSE. The left end wants -ESUO
    He proposes:
      1. O          leaves USE on the right, 1 word from an ending

    He gives up 1 word.

        ... (H)[ouse]

    Hanging on the right: OUSE. The left end wants -ESUO
    He has no word for it.

    He has made no proposal with that number.

    He has no ending in mind.

    Taught (1): Esu
    Banned (1): O

    He learns 1 word.

        ... (H)[ouse]

    Hanging on the right: OUSE. The left end wants -ESUO
    He proposes:
      1. O          leaves USE on the right, 1 word from an ending

    Letters still hang at his end, so he waits for you.

        ... O. (H)o[use]

    Hanging on the right: USE. The left end wants -ESU
    He proposes:
      1. Esu        closes the inscription

    Your word closes it.

            O H O
          U       U
              +
          S       S
            E   E

        Esu, O. House.

    The inscription is closed.

    The engraver stills the plate, lays down his chisel, and speaks. What we have
    here, he says, is a pilgrim's itinerary, in 9 letters.

    "Esu, O." Here 'Esu' can only mean a thing too old to translate. The mourners
    would repeat this, kneeling.

    "House." Here 'house' can only mean the last resting place. The mourners would
    repeat this, kneeling.

    All turns on the H of 'house', the only letter without a twin, as each of us
    is. The road from a thing too old to translate to the last resting place is
    the road back, and not a step shorter.

    Offer a word to build on outward, or type /new or /quit.
    """
  expect play(
    "house\n/teach Esu\n/ban esu\n/words\n/undo\n/ban o\n1\n/hint\n/words\n/teach O\n1\n1\n"
  ) == sitting(replies)
}

test "the player may cut a banned word, and an undo brings the proposals back" with scenarios {
  replies = """
    He answers on the left: "push Tia".

        [Pus]h Tia! (F)aith ...

    Hanging on the left: PUS. The right end wants SUP-
    He proposes:
      1. sups       leaves S on the right, 2 words from an ending
      2. sup        closes the inscription

    He gives up 3 words.

        [Pus]h Tia! (F)aith ...

    Hanging on the left: PUS. The right end wants SUP-
    He has no word for it.

    He sees no ending from here. Go on by yourself, or /undo.

    Your word closes it.

              A F A
            I       I
          T           T
          H     +     H
          S           S
            U       U
              P   P

        Push Tia! Faith. Sup!

    The inscription is closed.

    The engraver stills the plate, lays down his chisel, and speaks. What we have
    here, he says, is the record of a family quarrel, in 15 letters.

    "Push Tia!" Here 'Tia' is the old sign for ambition. It falls to each of us to
    wander in search of ambition.

    "Faith." Here 'faith' stands for the divided heart. Nothing is done here, for
    eternal things have no need of verbs.

    "Sup!" It falls to each of us to endure.

    All turns on the F of 'faith', the only letter without a twin, and it does not
    complain. Whoever flees ambition for the divided heart will find that he has
    only turned around.

    Offer a word to build on outward, or type /new or /quit.

    He burnishes the last turn away.

        [Pus]h Tia! (F)aith ...

    Hanging on the left: PUS. The right end wants SUP-
    He has no word for it.

    He burnishes the last turn away.

        [Pus]h Tia! (F)aith ...

    Hanging on the left: PUS. The right end wants SUP-
    He proposes:
      1. sups       leaves S on the right, 2 words from an ending
      2. sup        closes the inscription
    """
  expect play("faith\n/ban sup, sups, Tia\n/finish\nsup\n/undo\n/undo\n") == sitting(replies)
}

test "/nonames leaves taught words, and what changes nothing isn't a turn" with scenarios {
  replies = """
    He learns 1 word.
    The plate is blank. Offer any word.

    He gives up 231 words.
    The plate is blank. Offer any word.

    That changes nothing.

    That changes nothing.

    That changes nothing.

    He has punches only for the letters A to Z.

    There is no word in that.

    He sees no ending from here, and holds his chisel. Go on by yourself, or
    /undo.

        ... (R)[iver]

    Hanging on the right: IVER. The left end wants -REVI
    He has no word for it.

    He burnishes the last turn away.
    The plate is blank. Offer any word.

    He burnishes the last turn away.
    The plate is blank. Offer any word.

    Taught (1): Crete
    Banned (0):
    """
  expect play(
    "/teach Crete\n/nonames\n/nonames\n/ban Reg quokka\n/teach crete star\n/teach zebu r2d2\n/ban\nriver\n/undo\n/undo\n/words\n"
  ) == sitting(replies)
}

test "a file gives the first lists, and /keep writes one that gives them back" with scenarios {
  mine = "rete\ncafé\n\n/teach Crete quokka\n/ban reg NITA rat well quokka\n/finish\nReg\n"
  input = "/words\n/undo\n/teach zebu\n/ban crete\n/keep nowhere/kept.txt\n/keep\n/keep kept.txt\n"
    + "/undo\n/words\n"
  replies = """
    Taught (2): Crete, rete
    Banned (3): Nita, rat, well

    There is nothing to take back.

    He learns 1 word.
    The plate is blank. Offer any word.

    He gives up 1 word.
    The plate is blank. Offer any word.

    He can't write that file.

    He can't write that file.

    The lists are kept.

    He burnishes the last turn away.
    The plate is blank. Offer any word.

    Taught (3): Crete, rete, zebu
    Banned (3): Nita, rat, well
    """
  scenarios.run(
    main,
    autostart: false,
    files: [("mine.txt", mine), ("kept.txt", "stale\n")],
    () => {
      expect run_command("--seed 1 --words mine.txt", input: input) == CommandResult {
        stdout: sitting(replies),
        stderr: "inscription: mine.txt: skipped 2 lines\n",
      }

      expect read_file("mine.txt") == mine
      expect run_command("--seed 1 --words kept.txt", input: "/words\n")
        == CommandResult { stdout: sitting("Taught (2): rete, zebu\nBanned (3): Nita, rat, well") }
    },
  )
}

test "a file may have a byte-order mark, CR LF and no last newline" with scenarios {
  scenarios.run(main, autostart: false, files: [("w", "\u{feff}zebu\r\n\r\n/ban rat")], () => {
    expect run_command("--words w", input: "/words")
      == CommandResult { stdout: sitting("Taught (1): zebu\nBanned (1): rat") }
  })
}

test "a file that can't be read is named, and nothing else is printed" with scenarios {
  scenarios.run(main, autostart: false, files: [("folder/w", "")], () => {
    expect run_command("--words absent.txt", input: "wolf\n") == CommandResult {
      exit_code: 1,
      stderr: "inscription: \"absent.txt\": no such file or folder\n",
    }

    expect run_command("--words folder", input: "wolf\n")
      == CommandResult { exit_code: 1, stderr: "inscription: \"folder\": it's a folder\n" }
  })
}
