// These tests run the real main on a simulated machine.
import server/scenarios {
  CommandResult, HostProcess, becomes_true, read_file, run_command, start_command, write_file,
}

// Runs a scene on a machine whose disk starts with these files, each a name and what it holds.
fn on_machine(files: [(Str, [u8])], scene: fn()) {
  scenarios.run(main, autostart: false, files: files, scene)
}

// What one run in a scene prints. It has to succeed, with just this warning.
fn run(options: Str, input: Str, warning: Str = "") -> Text {
  result = run_command(options, input: input)
  expect (result.exit_code, result.stderr) == (0, warning)
  result.stdout
}

// What the program prints for these lines, on a machine of its own. `words` is a file for --words.
fn play(input: Str, seed: Int = 1, words: (Str, Str)? = none, warning: Str = "") -> Text {
  var options = "--seed {seed}", files = List<(Str, [u8])>(), output = ""
  if words is some((name, text)) {
    options += " --words {name}"
    files.push((name, text.bytes))
  }

  on_machine(files, () => { output = run(options, input, warning) })
  output
}

test "a palindrome closes at once, and is explained" with scenarios {
  output = play("never odd or even\n")
  expect output.contains("The inscription is closed.") and output.contains("D meets D")
}

test "nothing is read after /quit" with scenarios {
  expect play("/quit\nlevel\n").ends_with("The plate spins down.\n\n")
}

test "a seed repeats a game, and another seed changes it" with scenarios {
  game = "banana\n/finish\n"
  expect play(game, seed: 1) == play(game, seed: 1)
  expect play(game, seed: 1) != play(game, seed: 2)
}

const greeting = """
  THE TWO-WAY INSCRIPTION

  A blank plate spins on the engraver's bench. Whatever is cut on its rim must
  read the same in both directions. Offer a word, and he will answer at the
  opposite end. He is fond of words such as star, devil, banana and wolf. /help
  lists the commands.
  """

// The whole output of a sitting with these replies.
fn sitting(replies: Str) -> Text { "{greeting}\n\n{replies}\n\n" }

test "a taught word opens a dead end, until it's taken back" with scenarios {
  replies = """
    He sees no ending from here, and holds his chisel. Go on by yourself, or
    /undo.

        ... (P)[eter]

    Hanging on the right: ETER. The left end wants -RETE
    He has no word for it.

    He learns 1 word.

        ... (P)[eter]

    Hanging on the right: ETER. The left end wants -RETE
    He proposes:
      1. rete       closes the inscription

    He burnishes the last turn away.

        ... (P)[eter]

    Hanging on the right: ETER. The left end wants -RETE
    He has no word for it.

    Taught (0):
    Banned (0):

    He learns 1 word.

        ... (P)[eter]

    Hanging on the right: ETER. The left end wants -RETE
    He proposes:
      1. rete       closes the inscription

    The plate is blank. Offer any word.

    Taught (1): rete
    Banned (0):
    """
  expect play("Peter\n/teach rete RETE star\n/undo\n/words\n/teach rete\n/new\n/words\n")
    == sitting(replies)
}

test "he doesn't count on a forgotten or a banned word" with scenarios {
  replies = """
    He sees no ending from here, and holds his chisel. Go on by yourself, or
    /undo.

        ... (H)[ouse]

    Hanging on the right: OUSE. The left end wants -ESUO
    He has no word for it.

    He learns 1 word.

        ... (H)[ouse]

    Hanging on the right: OUSE. The left end wants -ESUO
    He proposes:
      1. O          leaves USE on the right, 1 word from an ending

    He gives up 1 word.

        ... (H)[ouse]

    Hanging on the right: OUSE. The left end wants -ESUO
    He has no word for it.

    Taught (0):
    Banned (0):

    He burnishes the last turn away.

        ... (H)[ouse]

    Hanging on the right: OUSE. The left end wants -ESUO
    He proposes:
      1. O          leaves USE on the right, 1 word from an ending

    He gives up 1 word.

        ... (H)[ouse]

    Hanging on the right: OUSE. The left end wants -ESUO
    He has no word for it.

    He has made no proposal with that number.

    He has no ending in mind.

    Taught (1): Esu
    Banned (1): O

    He learns 1 word.

        ... (H)[ouse]

    Hanging on the right: OUSE. The left end wants -ESUO
    He proposes:
      1. O          leaves USE on the right, 1 word from an ending

    Letters still hang at his end, so he waits for you.

        ... O. (H)o[use]

    Hanging on the right: USE. The left end wants -ESU
    He proposes:
      1. Esu        closes the inscription

    Your word closes it.

            O H O
          U       U
              +
          S       S
            E   E

        Esu, O. House.

    The inscription is closed.

    The engraver stills the plate, lays down his chisel, and speaks. What we have
    here, he says, is a pilgrim's itinerary, in 9 letters.

    "Esu, O." Here 'Esu' can only mean a thing too old to translate. The mourners
    would repeat this, kneeling.

    "House." Here 'house' can only mean the last resting place. The mourners would
    repeat this, kneeling.

    All turns on the H of 'house', the only letter without a twin, as each of us
    is. The road from a thing too old to translate to the last resting place is
    the road back, and not a step shorter.

    Offer a word to build on outward, or type /new or /quit.
    """
  expect play(
    "house\n/teach Esu\n/ban esu\n/words\n/undo\n/ban o\n1\n/hint\n/words\n/teach O\n1\n1\n"
  ) == sitting(replies)
}

test "the player may cut a banned word, and an undo brings the proposals back" with scenarios {
  replies = """
    He answers on the left: "push Tia".

        [Pus]h Tia! (F)aith ...

    Hanging on the left: PUS. The right end wants SUP-
    He proposes:
      1. sups       leaves S on the right, 2 words from an ending
      2. sup        closes the inscription

    He gives up 3 words.

        [Pus]h Tia! (F)aith ...

    Hanging on the left: PUS. The right end wants SUP-
    He has no word for it.

    He sees no ending from here. Go on by yourself, or /undo.

    Your word closes it.

              A F A
            I       I
          T           T
          H     +     H
          S           S
            U       U
              P   P

        Push Tia! Faith. Sup!

    The inscription is closed.

    The engraver stills the plate, lays down his chisel, and speaks. What we have
    here, he says, is the record of a family quarrel, in 15 letters.

    "Push Tia!" Here 'Tia' is the old sign for ambition. It falls to each of us to
    wander in search of ambition.

    "Faith." Here 'faith' stands for the divided heart. Nothing is done here, for
    eternal things have no need of verbs.

    "Sup!" It falls to each of us to endure.

    All turns on the F of 'faith', the only letter without a twin, and it does not
    complain. Whoever flees ambition for the divided heart will find that he has
    only turned around.

    Offer a word to build on outward, or type /new or /quit.

    He burnishes the last turn away.

        [Pus]h Tia! (F)aith ...

    Hanging on the left: PUS. The right end wants SUP-
    He has no word for it.

    He burnishes the last turn away.

        [Pus]h Tia! (F)aith ...

    Hanging on the left: PUS. The right end wants SUP-
    He proposes:
      1. sups       leaves S on the right, 2 words from an ending
      2. sup        closes the inscription
    """
  expect play("faith\n/ban sup, sups, Tia\n/finish\nsup\n/undo\n/undo\n") == sitting(replies)
}

test "/nonames leaves taught words, and what changes nothing isn't a turn" with scenarios {
  replies = """
    He learns 1 word.
    The plate is blank. Offer any word.

    He gives up 231 words.
    The plate is blank. Offer any word.

    That changes nothing.

    That changes nothing.

    That changes nothing.

    He has punches only for the letters A to Z.

    There is no word in that.

    He sees no ending from here, and holds his chisel. Go on by yourself, or
    /undo.

        ... (R)[iver]

    Hanging on the right: IVER. The left end wants -REVI
    He has no word for it.

    He burnishes the last turn away.
    The plate is blank. Offer any word.

    He burnishes the last turn away.
    The plate is blank. Offer any word.

    Taught (1): Crete
    Banned (0):
    """
  expect play(
    "/teach Crete\n/nonames\n/nonames\n/ban Reg quokka\n/teach crete star\n/teach zebu r2d2\n/ban\nriver\n/undo\n/undo\n/words\n"
  ) == sitting(replies)
}

test "a file gives the first lists, and /keep writes one that gives them back" with scenarios {
  mine = "rete\ncafé\n\n/teach Crete quokka\n/ban reg NITA rat well quokka\n/finish\nReg\n"
  input = "/words\n/undo\n/teach zebu\n/ban crete\n/keep nowhere/kept.txt\n/keep\n/keep kept.txt\n"
    + "/undo\n/words\n"
  replies = """
    Taught (2): Crete, rete
    Banned (3): Nita, rat, well

    There is nothing to take back.

    He learns 1 word.
    The plate is blank. Offer any word.

    He gives up 1 word.
    The plate is blank. Offer any word.

    He can't write that file.

    He can't write that file.

    That file holds something else. Choose another name.

    He burnishes the last turn away.
    The plate is blank. Offer any word.

    Taught (3): Crete, rete, zebu
    Banned (3): Nita, rat, well
    """
  warning = "inscription: mine.txt: skipped 2 lines\n"
  on_machine([("mine.txt", mine), ("kept.txt", "stale\n")], () => {
    expect run("--seed 1 --words mine.txt", input, warning) == sitting(replies)
    expect read_file("mine.txt") == mine
    expect run("--seed 1 --words kept.txt", "/words\n") == sitting("Taught (0):\nBanned (0):")

    _ = run("--words mine.txt", input.replace("kept.txt", "new.txt"), warning)
    expect run("--seed 1 --words new.txt", "/words\n")
      == sitting("Taught (2): rete, zebu\nBanned (3): Nita, rat, well")
  })
}

test "a file may have a byte-order mark, CR LF and no last newline" with scenarios {
  expect play("/words", words: ("w", "\u{feff}zebu\r\n\r\n/ban rat"))
    == sitting("Taught (1): zebu\nBanned (1): rat")
}

test "a file that can't be read is named, and nothing else is printed" with scenarios {
  on_machine([("folder/w", "")], () => {
    expect run_command("--words absent.txt", input: "wolf\n") == CommandResult {
      exit_code: 1,
      stderr: "inscription: \"absent.txt\": no such file or folder\n",
    }

    expect run_command("--words folder", input: "wolf\n")
      == CommandResult { exit_code: 1, stderr: "inscription: \"folder\": it's a folder\n" }
  })
}

const wolf_plate = """
      ... Wolf |flow[s]

  Hanging on the right: S. The left end wants -S
  """

const wolf_screen = """
  {wolf_plate}
  He proposes:
    1. his        leaves HI on the left, 3 words from an ending
    2. its        leaves IT on the left, 3 words from an ending
    3. rots       leaves ROT on the left, 3 words from an ending
    4. wars       leaves WAR on the left, 3 words from an ending
    5. wades      leaves WADE on the left, 3 words from an ending
  """

const wolf_screen_with_thomas = """
  {wolf_plate}
  He proposes:
    1. Thomas     leaves THOMA on the left, 4 words from an ending
    2. his        leaves HI on the left, 3 words from an ending
    3. its        leaves IT on the left, 3 words from an ending
    4. rots       leaves ROT on the left, 3 words from an ending
    5. wars       leaves WAR on the left, 3 words from an ending
  """

const reply_to_wolf = """
  He answers on the right: "flows".

  {wolf_screen}
  """

const reply_to_thomas = """
  He answers on the right: "am oh Tod".

      ... Thomas. Wolf |flows. Am? Oh, T[od]

  Hanging on the right: OD. The left end wants -DO
  He proposes:
    1. do         closes the inscription
    2. redo       leaves RE on the left, 3 words from an ending
    3. ado        leaves A on the left, 5 words from an ending
    4. undo       leaves UN on the left, 4 words from an ending
    5. dodo       leaves DO on the left, 7 words from an ending
  """

test "a taught word that fits is proposed first, until it's taken back" with scenarios {
  replies = """
    {reply_to_wolf}

    He learns 2 words.

    {wolf_screen_with_thomas}

    He has these endings in mind:
      1. Thomas     Do Thomas! Wolf flows. Am? Oh, Tod.
      2. his        Delia, his wolf flows I hailed.
      3. its        Madam, its wolf flows, Tim, Adam.
      4. rots       Space rots. Wolf flows to recaps.
      5. wars       Delia wars. Wolf flows. Ra wailed.

    {reply_to_thomas}

    He burnishes the last turn away.

    {wolf_screen_with_thomas}

    He burnishes the last turn away.

    {wolf_screen}
    """
  expect play("wolf\n/teach Thomas zebu\n/hint\n1\n/undo\n/undo\n", seed: 3) == sitting(replies)
}

test "taught words go in his order of taste, and /finish cuts the first one's ending"
    with scenarios {
  replies = """
    He answers on the left: "push Tia".

        [Pus]h Tia! (F)aith ...

    Hanging on the left: PUS. The right end wants SUP-
    He proposes:
      1. sups       leaves S on the right, 2 words from an ending
      2. sup        closes the inscription

    He learns 3 words.

        [Pus]h Tia! (F)aith ...

    Hanging on the left: PUS. The right end wants SUP-
    He proposes:
      1. supine     leaves INE on the right, 5 words from an ending
      2. supra      leaves RA on the right, 3 words from an ending
      3. super      leaves ER on the right, 4 words from an ending
      4. sups       leaves S on the right, 2 words from an ending
      5. sup        closes the inscription

    He has these endings in mind:
      1. supine     Nina, Ren, I push Tia. Faith, supine ran in.
      2. supra      Delia, war! Push Tia! Faith, supra wailed.
      3. super      Ma, stare! Push Tia! Faith, super at Sam.
      4. sups       Dads push Tia. Faith sups, Dad.
      5. sup        Push Tia! Faith. Sup!

    He bends to the plate, and cuts the ending.

                 I  A F A  I
               T             T
              H               H
            S                   S
           U                     U
          P                       P
          I           +           I
          N                       N
           E                     E
            R                   R
              A               A
               N             N
                 I  N   N  I

        Nina, Ren, I push Tia. Faith, supine ran in.

    The inscription is closed.

    The engraver stills the plate, blows the dust from it, and speaks. What we
    have here, he says, is the record of a family quarrel, in 31 letters.

    "Nina, Ren, I push Tia." Here 'I' stands for the conscience, and 'Tia' is
    ambition. The lesson is that the conscience wanders in search of ambition.

    "Faith, supine ran in." Here 'faith' stands for the divided heart, and
    'supine' is a mystery of the guild. It follows that the divided heart departs
    before dawn.

    All turns on the F of 'faith', the only letter without a twin, and it does not
    complain. Whoever flees lost youth for a mystery of the guild will find that
    he has only turned around.

    Offer a word to build on outward, or type /new or /quit.
    """
  expect play("faith\n/teach super supra supine\n/hint\n/finish\n", seed: 1) == sitting(replies)
}

test "his own word that closes takes fifth place, and its number cuts it" with scenarios {
  replies = """
    {reply_to_wolf}

    {reply_to_thomas}

    He learns 6 words.

        ... Thomas. Wolf |flows. Am? Oh, T[od]

    Hanging on the right: OD. The left end wants -DO
    He proposes:
      1. Nardo      leaves NAR on the left, 1 word from an ending
      2. Dido       leaves DI on the left, 2 words from an ending
      3. Waldo      leaves WAL on the left, 4 words from an ending
      4. Fido       leaves FI on the left, 3 words from an ending
      5. do         closes the inscription

    He gives up 1 word.

        ... Thomas. Wolf |flows. Am? Oh, T[od]

    Hanging on the right: OD. The left end wants -DO
    He proposes:
      1. Dido       leaves DI on the left, 2 words from an ending
      2. Waldo      leaves WAL on the left, 4 words from an ending
      3. Fido       leaves FI on the left, 3 words from an ending
      4. Aldo       leaves AL on the left, 5 words from an ending
      5. do         closes the inscription

    Your word closes it.

                L  F F  L
              O           O
            W               W
           S                 S
          A                   A
          M         +         M

          O                   O
            H               H
             T O         O T
                  D   D

        Do Thomas! Wolf flows. Am? Oh, Tod.

    The inscription is closed.

    The engraver stills the plate, blows the dust from it, and speaks. What we
    have here, he says, is the record of a family quarrel, in 24 letters.

    "Do Thomas!" Here 'Thomas' can only mean a thing too old to translate. The
    reader is charged to make something of a thing too old to translate.

    "Am?" The plate asks whether the speaker is nearer than we think, and it can
    wait for the answer.

    "Oh, Tod." Here 'Tod' can only mean the pilgrim soul. Nothing is done here,
    for eternal things have no need of verbs.

    At the middle, F meets F with nothing between them, and that nothing is where
    the author lies buried. Whoever flees a thing too old to translate for the
    pilgrim soul will find that he has only turned around.

    Offer a word to build on outward, or type /new or /quit.
    """
  expect play("wolf\nThomas\n/teach Aldo Dido Fido Laredo Nardo Waldo\n/ban Nardo\n5\n", seed: 3)
    == sitting(replies)
}

test "a file's words are taught ones, and a word whose ban is lifted isn't" with scenarios {
  replies = """
    He answers on the right: "flows".

    {wolf_plate}
    He proposes:
      1. Silas      leaves SILA on the left, 3 words from an ending
      2. Texas      leaves TEXA on the left, 5 words from an ending
      3. his        leaves HI on the left, 3 words from an ending
      4. its        leaves IT on the left, 3 words from an ending
      5. rots       leaves ROT on the left, 3 words from an ending

    He gives up 1 word.

    {wolf_plate}
    He proposes:
      1. Silas      leaves SILA on the left, 3 words from an ending
      2. Texas      leaves TEXA on the left, 5 words from an ending
      3. his        leaves HI on the left, 3 words from an ending
      4. its        leaves IT on the left, 3 words from an ending
      5. wars       leaves WAR on the left, 3 words from an ending

    He learns 1 word.

    {wolf_plate}
    He proposes:
      1. Silas      leaves SILA on the left, 3 words from an ending
      2. Texas      leaves TEXA on the left, 5 words from an ending
      3. his        leaves HI on the left, 3 words from an ending
      4. its        leaves IT on the left, 3 words from an ending
      5. rots       leaves ROT on the left, 3 words from an ending
    """
  expect play("wolf\n/ban rots\n/teach rots\n", seed: 3, words: ("mine.txt", "Texas\nSilas\n"))
    == sitting(replies)
}

test "/hint and /finish skip a taught word with no ending in sight" with scenarios {
  replies = """
    {reply_to_wolf}

    He learns 2 words.

    {wolf_plate}
    He proposes:
      1. Thomas     leaves THOMA on the left, 4 words from an ending
      2. tralalalalalalalalas leaves TRALALALALALALALALA on the left, with no ending in sight
      3. his        leaves HI on the left, 3 words from an ending
      4. its        leaves IT on the left, 3 words from an ending
      5. rots       leaves ROT on the left, 3 words from an ending

    He has these endings in mind:
      1. Thomas     Do Thomas! Wolf flows. Am? Oh, Tod.
      3. his        Delia, his wolf flows I hailed.
      4. its        Madam, its wolf flows, Tim, Adam.
      5. rots       Space rots. Wolf flows to recaps.

    He gives up 1 word.

    {wolf_plate}
    He proposes:
      1. tralalalalalalalalas leaves TRALALALALALALALALA on the left, with no ending in sight
      2. his        leaves HI on the left, 3 words from an ending
      3. its        leaves IT on the left, 3 words from an ending
      4. rots       leaves ROT on the left, 3 words from an ending
      5. wars       leaves WAR on the left, 3 words from an ending

    He bends to the plate, and cuts the ending.

                L  F F  L
              O           O
            W               W
           S                 S
          I                   I
          H         +         H

          A                   A
            I               I
             L E         E L
                  D   D

        Delia, his wolf flows I hailed.

    The inscription is closed.

    The engraver stills the plate, lays down his chisel, and speaks. What we have
    here, he says, is an epitaph, in 24 letters.

    "Delia, his wolf flows I hailed." Here 'wolf' can only mean the fear of
    winter, and 'Delia' is ambition. Thus we learn that the fear of winter departs
    before dawn.

    At the middle, F meets F with nothing between them, and that nothing is the
    present moment. The road from ambition to the fear of winter is the road back,
    and not a step shorter.

    Offer a word to build on outward, or type /new or /quit.
    """
  expect play("wolf\n/teach tralalalalalalalalas Thomas\n/hint\n/ban Thomas\n/finish\n", seed: 3)
    == sitting(replies)
}

test "his answer has no preference for a taught word" with scenarios {
  replies = """
    He learns 1 word.
    The plate is blank. Offer any word.

    He answers on the left: "wears".

        [Wear]s le(v)els ...

    Hanging on the left: WEAR. The right end wants RAEW-
    He proposes:
      1. Rae        leaves W on the left, 2 words from an ending
      2. Ra         leaves WE on the left, 3 words from an ending
    """
  expect play("/teach Thomas\nlevels\n", seed: 3) == sitting(replies)
}

test "/keep replaces only an empty file, or a text that this run kept or read" with scenarios {
  files: [(Str, [u8])] = [
    ("mine.txt", "/teach Thomas\n/ban rat\n"),
    ("thesis.txt", "My thesis, chapter one.\n"),
    ("empty.txt", ""),
  ]
  input = "/keep mine.txt\n/teach zebu\n/keep thesis.txt\n/keep empty.txt\n/teach quokka\n"
    + "/keep new.txt\n/undo\n/teach rete\n/keep empty.txt\n/keep new.txt\n/keep mine.txt\n/undo\n"
    + "/words\n"
  replies = """
    That file holds something else. Choose another name.

    He learns 1 word.
    The plate is blank. Offer any word.

    That file holds something else. Choose another name.

    The lists are kept.

    He learns 1 word.
    The plate is blank. Offer any word.

    The lists are kept.

    He burnishes the last turn away.
    The plate is blank. Offer any word.

    He learns 1 word.
    The plate is blank. Offer any word.

    The lists are kept.

    The lists are kept.

    That file holds something else. Choose another name.

    He burnishes the last turn away.
    The plate is blank. Offer any word.

    Taught (1): zebu
    Banned (0):
    """
  next_input =
    "/words\n/teach Silas\n/keep new.txt\n/keep ./mine.txt\n/ban Thomas\n/keep mine.txt\n"
  next_replies = """
    Taught (1): Thomas
    Banned (1): rat

    He learns 1 word.
    The plate is blank. Offer any word.

    That file holds something else. Choose another name.

    The lists are kept.

    He gives up 1 word.
    The plate is blank. Offer any word.

    The lists are kept.
    """
  on_machine(files, () => {
    expect run("--seed 1", input) == sitting(replies)
    expect read_file("thesis.txt") == "My thesis, chapter one.\n"
    expect run("--seed 1 --words mine.txt", next_input) == sitting(next_replies)
    expect read_file("new.txt") == "/teach rete\n/teach zebu\n"
    expect run("--seed 1 --words mine.txt", "/words\n")
      == sitting("Taught (1): Silas\nBanned (1): rat")
  })
}

// Types a line, and waits for the reply.
fn say(game: HostProcess, line: Str) -> Text {
  seen = game.stdout().size
  game.type_text("{line}\n")
  expect becomes_true(5s, () => game.stdout()[seen..].ends_with("\n\n"))
  game.stdout()[seen..].trim_end()
}

// What a file may hold, and whether --words reads all of that into the lists.
table Sample | content: Str              | is_read_wholly: Bool {
  empty      | ""                        | true
  blank      | "\n"                      | true
  kept       | "/teach zebu\n"           | true
  longer     | "/teach zebu\n/ban rat\n" | true
  windows    | "\u{feff}/teach zebu\r\n" | true
  skipped    | "/teach zebu\nJosé\n"     | false
  comment    | "/teach zebu # hers\n"    | false
  prose      | "My thesis, chapter 1.\n" | false
}

type FileName = one | two

// The last two are done by someone else, while the game is running.
type FilePlay =
  | teach
  | ban
  | undo
  | new
  | keep(FileName)
  | keep_both
  | overwrite(FileName, Sample)
  | copy_to(FileName)

test "whatever happens to the files, /keep replaces just the texts that this run kept or read" (
  first: Sample,
  second: Sample?,
  reads_first: Bool,
  plays: [FilePlay; 8],
) with scenarios {
  on_machine([("one", first.content)], () => {
    if second is some(sample) { write_file("two", sample.content) }
    var expendable: List<Text> = [""]
    if reads_first and first.is_read_wholly { expendable.push(first.content) }
    game = start_command(if reads_first { "--words one" } else { "" })
    expect becomes_true(5s, () => game.stdout() == "{greeting}\n\n")
    for play in plays {
      match play {
        :teach => _ = say(game, "/teach zebu")
        :ban => _ = say(game, "/ban rat")
        :undo | :new => _ = say(game, if play == :undo { "/undo" } else { "/new" })
        :keep(file) => check_keep(game, file, edit expendable)
        :keep_both => for file in FileName.all { check_keep(game, file, edit expendable) }
        :overwrite(file, sample) => write_file(file.name, sample.content)
        :copy_to(file) => if read_file(if file == :one { "two" } else { "one" }) is some(text) {
          write_file(file.name, text)
        }
      }
    }

    game.close_input()
    expect game.wait_for_exit(5s) == 0
  })
}

fn check_keep(game: HostProcess, file: FileName, edit expendable: List<Text>) {
  before = read_file(file.name)
  reply = say(game, "/keep {file.name}")
  after = read_file(file.name) else panic("there's no file")
  if before is some(text) and not expendable.has(text) {
    expect (reply, after) == ("That file holds something else. Choose another name.", text)
    return
  }

  lists = say(game, "/words")
  expect reply == "The lists are kept."
  expect ["zebu", "rat"].all(word => after.contains(word) == lists.contains(word))
  expendable.push(after)
}

test "of two games that keep under one name, the later leaves the earlier one's file"
    with scenarios {
  on_machine([], () => {
    scenarios.check_concurrent(
      "--seed 1",
      "--seed 2",
      first_input: "/teach zebu\n/keep kept\n",
      second_input: "/ban rat\n/keep kept\n",
    )
  })
}

test "a file's comments are ignored and never replaced, but a typed # starts none" with scenarios {
  gift = "# Words for the plate\nThomas # José's friend since 1999\n"
    + "/ban rat  # too rude for a gift\n/teach zebu#quokka\n  # /nonames\n"
  input = "/words\n/keep gift.txt\n/keep other.txt\n/ban sup # sups\n/words\n"
  replies = """
    Taught (2): Thomas, zebu
    Banned (1): rat

    That file holds something else. Choose another name.

    The lists are kept.

    He gives up 2 words.
    The plate is blank. Offer any word.

    Taught (2): Thomas, zebu
    Banned (3): rat, sup, sups
    """
  on_machine([("gift.txt", gift)], () => {
    expect run("--seed 1 --words gift.txt", input) == sitting(replies)
    expect read_file("gift.txt") == gift
  })
}

test "Greek and Roman have their capitals, however they were typed" with scenarios {
  replies = """
    He answers on the left: "Greek".

        [Gre]ek, (I)ke ...

    Hanging on the left: GRE. The right end wants ERG-
    He proposes:
      1. ergs       leaves S on the right, 4 words from an ending
      2. erg        closes the inscription

    He bends to the plate, and cuts the ending.

                   K  I  K
               E E         E E
             R                 R
           G                     G

          S                       S
          T           +           T
          O                       O

           P                     P
             S                 S
               K I         I K
                   N     N

        Nik spots Greek. Ike, ergs top skin.

    The inscription is closed.

    The engraver stills the plate, takes off his cap, and speaks. What we have
    here, he says, is an epitaph, in 27 letters.

    "Nik spots Greek." Here 'Nik' stands for lost youth, and 'Greek' is the
    unspoken truth. Thus we learn that lost youth looks squarely upon the unspoken
    truth.

    "Ike, ergs top skin." Here 'ergs' stands for the burden of ownership, and
    'skin' is the memory of pain. It follows that the burden of ownership puts a
    patient hand to the memory of pain.

    All turns on the I of 'Ike', the only letter without a twin, as each of us is.
    The road from lost youth to the memory of pain is the road back, and not a
    step shorter.

    Offer a word to build on outward, or type /new or /quit.

    The plate is blank. Offer any word.

    Your word closes it.

             A  N  A
           M         M
          O           O
                +
          R           R
           O         O
             N     N

        No Roman. A moron.

    The inscription is closed.

    The engraver stills the plate, lays down his chisel, and speaks. What we have
    here, he says, is a fragment of a lost philosophy, in 13 letters.

    "No Roman." This is not said to anyone. It is intoned.

    "A moron." Here 'moron' can only mean a thing too old to translate. The
    mourners would repeat this, kneeling.

    All turns on the N of 'Roman', the only letter without a twin, as each of us
    is. Read it backward, and you are none the wiser.

    Offer a word to build on outward, or type /new or /quit.
    """
  expect play("Ike\n/finish\n/new\nno ROMAN a moron\n", seed: 2) == sitting(replies)
}

test "a taught word and an unknown one keep their inner capitals" with scenarios {
  replies = """
    He learns 1 word.
    The plate is blank. Offer any word.

    Your word closes it.

                 D D
              L       L
            A           A
          N               N
          O       +       O

           D             D
             C         C
               M     M

        McDonald, dlanodcm.

    The inscription is closed.

    The engraver stills the plate, lays down his chisel, and speaks. What we have
    here, he says, is a fragment of a lost philosophy, in 16 letters.

    "McDonald, dlanodcm." Here 'dlanodcm' can only mean a thing too old to
    translate, and 'McDonald' is a mystery of the guild. This is not said to
    anyone. It is intoned.

    At the middle, D meets D with nothing between them, and that nothing is where
    the author lies buried. Whoever flees a mystery of the guild for a thing too
    old to translate will find that he has only turned around.

    Offer a word to build on outward, or type /new or /quit.

    The plate is blank. Offer any word.

    Your word closes it.

               E E
            R       R
          E           E
          V     +     V

           E         E
             D     D

        DeVere ereved.

    The inscription is closed.

    The engraver stills the plate, blows the dust from it, and speaks. What we
    have here, he says, is a fragment of a lost philosophy, in 12 letters.

    "DeVere ereved." Here 'DeVere' is the old sign for the unknown. The lesson is
    that the unknown works unseen.

    At the middle, E meets E with nothing between them, and that nothing is where
    the author lies buried. Read it backward, and you are none the wiser.

    Offer a word to build on outward, or type /new or /quit.
    """
  expect play("/teach McDonald\nmcdonald dlanodcm\n/new\nDeVere ereved\n", seed: 3)
    == sitting(replies)
}

test "after \"is the old sign for\" comes \"and so is\"" with scenarios {
  replies = """
    He sees no ending from here, and holds his chisel. Go on by yourself, or
    /undo.

        ... (P)[eter]

    Hanging on the right: ETER. The left end wants -RETE
    He has no word for it.

    Your word closes it.

            E P E
          T       T
              +
          E       E
            R   R

        Rete, Peter.

    The inscription is closed.

    The engraver stills the plate, lays down his chisel, and speaks. What we have
    here, he says, is a fragment of a lost philosophy, in 9 letters.

    "Rete, Peter." Here 'rete' is the old sign for the unknown, and so is 'Peter'.
    This is not said to anyone. It is intoned.

    All turns on the P of 'Peter', the only letter without a twin, and it does not
    complain. Read it backward, and you are none the wiser.

    Offer a word to build on outward, or type /new or /quit.
    """
  expect play("Peter\nrete\n", seed: 3) == sitting(replies)
}

test "he knows lochs and not loches, and leaves a file that had a skipped line" with scenarios {
  input = "/keep friends.txt\n/teach lochs\n/ban loches\n/ban lochs\n/words\n"
  replies = """
    That file holds something else. Choose another name.

    That changes nothing.

    That changes nothing.

    He gives up 1 word.
    The plate is blank. Offer any word.

    Taught (1): Silas
    Banned (1): lochs
    """
  warning = "inscription: friends.txt: skipped 1 line\n"
  expect play(input, words: ("friends.txt", "José, Thomas\nSilas\n"), warning: warning)
    == sitting(replies)
}

test "he doesn't answer with loches" with scenarios {
  expect not play("aha\n/right sehcol\n", seed: 3).contains("loches")
}
