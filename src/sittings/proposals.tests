// His proposals, where taught words go among them, and what /hint and /finish make of them.
import server/scenarios
import /src/main { play, sitting }

const wolf_plate = """
      ... Wolf |flow[s]

  Hanging on the right: S. The left end wants -S
  """

const wolf_screen = """
  {wolf_plate}
  He proposes:
    1. his        leaves HI on the left, 3 words from an ending
    2. its        leaves IT on the left, 3 words from an ending
    3. rots       leaves ROT on the left, 3 words from an ending
    4. wars       leaves WAR on the left, 3 words from an ending
    5. wades      leaves WADE on the left, 3 words from an ending
  """

const wolf_screen_with_thomas = """
  {wolf_plate}
  He proposes:
    1. Thomas     leaves THOMA on the left, 4 words from an ending
    2. his        leaves HI on the left, 3 words from an ending
    3. its        leaves IT on the left, 3 words from an ending
    4. rots       leaves ROT on the left, 3 words from an ending
    5. wars       leaves WAR on the left, 3 words from an ending
  """

const reply_to_wolf = """
  He answers on the right: "flows".

  {wolf_screen}
  """

const reply_to_thomas = """
  He answers on the right: "am oh Tod".

      ... Thomas. Wolf |flows. Am? Oh, T[od]

  Hanging on the right: OD. The left end wants -DO
  He proposes:
    1. do         closes the inscription
    2. redo       leaves RE on the left, 3 words from an ending
    3. ado        leaves A on the left, 5 words from an ending
    4. undo       leaves UN on the left, 4 words from an ending
    5. dodo       leaves DO on the left, 7 words from an ending
  """

test "the game that README.md shows is closed by his first proposal" with scenarios {
  output = play("wolf\nThomas\n1\n", seed: 3)
  expect output.starts_with(sitting("{reply_to_wolf}\n\n{reply_to_thomas}"))
  expect output.contains("    Do Thomas! Wolf flows. Am? Oh, Tod.\n\nThe inscription is closed.")
}

test "a taught word that fits is proposed first, until it's taken back" with scenarios {
  replies = """
    {reply_to_wolf}

    He learns 2 words.

    {wolf_screen_with_thomas}

    He has these endings in mind:
      1. Thomas     Do Thomas! Wolf flows. Am? Oh, Tod.
      2. his        Delia, his wolf flows I hailed.
      3. its        Madam, its wolf flows, Tim, Adam.
      4. rots       Space rots. Wolf flows to recaps.
      5. wars       Delia wars. Wolf flows. Ra wailed.

    {reply_to_thomas}

    He burnishes the last turn away.

    {wolf_screen_with_thomas}

    He burnishes the last turn away.

    {wolf_screen}
    """
  expect play("wolf\n/teach Thomas zebu\n/hint\n1\n/undo\n/undo\n", seed: 3) == sitting(replies)
}

test "taught words go in his order of taste, and /finish cuts the first one's ending"
    with scenarios {
  replies = """
    He answers on the left: "push Tia".

        [Pus]h Tia! (F)aith ...

    Hanging on the left: PUS. The right end wants SUP-
    He proposes:
      1. sups       leaves S on the right, 2 words from an ending
      2. sup        closes the inscription

    He learns 3 words.

        [Pus]h Tia! (F)aith ...

    Hanging on the left: PUS. The right end wants SUP-
    He proposes:
      1. supine     leaves INE on the right, 5 words from an ending
      2. supra      leaves RA on the right, 3 words from an ending
      3. super      leaves ER on the right, 4 words from an ending
      4. sups       leaves S on the right, 2 words from an ending
      5. sup        closes the inscription

    He has these endings in mind:
      1. supine     Nina, Ren, I push Tia. Faith, supine ran in.
      2. supra      Delia, war! Push Tia! Faith, supra wailed.
      3. super      Ma, stare! Push Tia! Faith, super at Sam.
      4. sups       Dads push Tia. Faith sups, Dad.
      5. sup        Push Tia! Faith. Sup!

    He bends to the plate, and cuts the ending.

                 I  A F A  I
               T             T
              H               H
            S                   S
           U                     U
          P                       P
          I           +           I
          N                       N
           E                     E
            R                   R
              A               A
               N             N
                 I  N   N  I

        Nina, Ren, I push Tia. Faith, supine ran in.

    The inscription is closed.

    The engraver stills the plate, blows the dust from it, and speaks. What we
    have here, he says, is the record of a family quarrel, in 31 letters.

    "Nina, Ren, I push Tia." Here 'I' stands for the conscience, and 'Tia' is
    ambition. The lesson is that the conscience wanders in search of ambition.

    "Faith, supine ran in." Here 'faith' stands for the divided heart, and
    'supine' is a mystery of the guild. It follows that the divided heart departs
    before dawn.

    All turns on the F of 'faith', the only letter without a twin, and it does not
    complain. Whoever flees lost youth for a mystery of the guild will find that
    he has only turned around.

    Offer a word to build on outward, or type /new or /quit.
    """
  expect play("faith\n/teach super supra supine\n/hint\n/finish\n", seed: 1) == sitting(replies)
}

test "his own word that closes takes fifth place, and its number cuts it" with scenarios {
  replies = """
    {reply_to_wolf}

    {reply_to_thomas}

    He learns 6 words.

        ... Thomas. Wolf |flows. Am? Oh, T[od]

    Hanging on the right: OD. The left end wants -DO
    He proposes:
      1. Nardo      leaves NAR on the left, 1 word from an ending
      2. Dido       leaves DI on the left, 2 words from an ending
      3. Waldo      leaves WAL on the left, 4 words from an ending
      4. Fido       leaves FI on the left, 3 words from an ending
      5. do         closes the inscription

    He gives up 1 word.

        ... Thomas. Wolf |flows. Am? Oh, T[od]

    Hanging on the right: OD. The left end wants -DO
    He proposes:
      1. Dido       leaves DI on the left, 2 words from an ending
      2. Waldo      leaves WAL on the left, 4 words from an ending
      3. Fido       leaves FI on the left, 3 words from an ending
      4. Aldo       leaves AL on the left, 5 words from an ending
      5. do         closes the inscription

    Your word closes it.

                L  F F  L
              O           O
            W               W
           S                 S
          A                   A
          M         +         M

          O                   O
            H               H
             T O         O T
                  D   D

        Do Thomas! Wolf flows. Am? Oh, Tod.

    The inscription is closed.

    The engraver stills the plate, blows the dust from it, and speaks. What we
    have here, he says, is the record of a family quarrel, in 24 letters.

    "Do Thomas!" Here 'Thomas' can only mean a thing too old to translate. The
    reader is charged to make something of a thing too old to translate.

    "Am?" The plate asks whether the speaker is nearer than we think, and it can
    wait for the answer.

    "Oh, Tod." Here 'Tod' can only mean the pilgrim soul. Nothing is done here,
    for eternal things have no need of verbs.

    At the middle, F meets F with nothing between them, and that nothing is where
    the author lies buried. Whoever flees a thing too old to translate for the
    pilgrim soul will find that he has only turned around.

    Offer a word to build on outward, or type /new or /quit.
    """
  expect play("wolf\nThomas\n/teach Aldo Dido Fido Laredo Nardo Waldo\n/ban Nardo\n5\n", seed: 3)
    == sitting(replies)
}

test "a file's words are taught ones, and a word whose ban is lifted isn't" with scenarios {
  replies = """
    He answers on the right: "flows".

    {wolf_plate}
    He proposes:
      1. Silas      leaves SILA on the left, 3 words from an ending
      2. Texas      leaves TEXA on the left, 5 words from an ending
      3. his        leaves HI on the left, 3 words from an ending
      4. its        leaves IT on the left, 3 words from an ending
      5. rots       leaves ROT on the left, 3 words from an ending

    He gives up 1 word.

    {wolf_plate}
    He proposes:
      1. Silas      leaves SILA on the left, 3 words from an ending
      2. Texas      leaves TEXA on the left, 5 words from an ending
      3. his        leaves HI on the left, 3 words from an ending
      4. its        leaves IT on the left, 3 words from an ending
      5. wars       leaves WAR on the left, 3 words from an ending

    He learns 1 word.

    {wolf_plate}
    He proposes:
      1. Silas      leaves SILA on the left, 3 words from an ending
      2. Texas      leaves TEXA on the left, 5 words from an ending
      3. his        leaves HI on the left, 3 words from an ending
      4. its        leaves IT on the left, 3 words from an ending
      5. rots       leaves ROT on the left, 3 words from an ending
    """
  expect play("wolf\n/ban rots\n/teach rots\n", seed: 3, words: ("mine.txt", "Texas\nSilas\n"))
    == sitting(replies)
}

test "/hint and /finish skip a taught word with no ending in sight" with scenarios {
  replies = """
    {reply_to_wolf}

    He learns 2 words.

    {wolf_plate}
    He proposes:
      1. Thomas     leaves THOMA on the left, 4 words from an ending
      2. tralalalalalalalalas leaves TRALALALALALALALALA on the left, with no ending in sight
      3. his        leaves HI on the left, 3 words from an ending
      4. its        leaves IT on the left, 3 words from an ending
      5. rots       leaves ROT on the left, 3 words from an ending

    He has these endings in mind:
      1. Thomas     Do Thomas! Wolf flows. Am? Oh, Tod.
      3. his        Delia, his wolf flows I hailed.
      4. its        Madam, its wolf flows, Tim, Adam.
      5. rots       Space rots. Wolf flows to recaps.

    He gives up 1 word.

    {wolf_plate}
    He proposes:
      1. tralalalalalalalalas leaves TRALALALALALALALALA on the left, with no ending in sight
      2. his        leaves HI on the left, 3 words from an ending
      3. its        leaves IT on the left, 3 words from an ending
      4. rots       leaves ROT on the left, 3 words from an ending
      5. wars       leaves WAR on the left, 3 words from an ending

    He bends to the plate, and cuts the ending.

                L  F F  L
              O           O
            W               W
           S                 S
          I                   I
          H         +         H

          A                   A
            I               I
             L E         E L
                  D   D

        Delia, his wolf flows I hailed.

    The inscription is closed.

    The engraver stills the plate, lays down his chisel, and speaks. What we have
    here, he says, is an epitaph, in 24 letters.

    "Delia, his wolf flows I hailed." Here 'wolf' can only mean the fear of
    winter, and 'Delia' is ambition. Thus we learn that the fear of winter departs
    before dawn.

    At the middle, F meets F with nothing between them, and that nothing is the
    present moment. The road from ambition to the fear of winter is the road back,
    and not a step shorter.

    Offer a word to build on outward, or type /new or /quit.
    """
  expect play("wolf\n/teach tralalalalalalalalas Thomas\n/hint\n/ban Thomas\n/finish\n", seed: 3)
    == sitting(replies)
}

test "his answer has no preference for a taught word" with scenarios {
  replies = """
    He learns 1 word.
    The plate is blank. Offer any word.

    He answers on the left: "wears".

        [Wear]s le(v)els ...

    Hanging on the left: WEAR. The right end wants RAEW-
    He proposes:
      1. Rae        leaves W on the left, 2 words from an ending
      2. Ra         leaves WE on the left, 3 words from an ending
    """
  expect play("/teach Thomas\nlevels\n", seed: 3) == sitting(replies)
}
