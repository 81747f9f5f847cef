// Changing the lists by /teach, /ban and /nonames.
import server/scenarios
import /src/main { play, sitting }

test "a taught word opens a dead end, until it's taken back" with scenarios {
  replies = """
    He sees no ending from here, and holds his chisel. Go on by yourself, or
    /undo.

        ... (P)[eter]

    Hanging on the right: ETER. The left end wants -RETE
    He has no word for it.

    He learns 1 word.

        ... (P)[eter]

    Hanging on the right: ETER. The left end wants -RETE
    He proposes:
      1. rete       closes the inscription

    He burnishes the last turn away.

        ... (P)[eter]

    Hanging on the right: ETER. The left end wants -RETE
    He has no word for it.

    Taught (0):
    Banned (0):

    He learns 1 word.

        ... (P)[eter]

    Hanging on the right: ETER. The left end wants -RETE
    He proposes:
      1. rete       closes the inscription

    The plate is blank. Offer any word.

    Taught (1): rete
    Banned (0):
    """
  expect play("Peter\n/teach rete RETE star\n/undo\n/words\n/teach rete\n/new\n/words\n")
    == sitting(replies)
}

test "he doesn't count on a forgotten or a banned word" with scenarios {
  replies = """
    He sees no ending from here, and holds his chisel. Go on by yourself, or
    /undo.

        ... (H)[ouse]

    Hanging on the right: OUSE. The left end wants -ESUO
    He has no word for it.

    He learns 1 word.

        ... (H)[ouse]

    Hanging on the right: OUSE. The left end wants -ESUO
    He proposes:
      1. O          leaves USE on the right, 1 word from an ending

    He gives up 1 word.

        ... (H)[ouse]

    Hanging on the right: OUSE. The left end wants -ESUO
    He has no word for it.

    Taught (0):
    Banned (0):

    He burnishes the last turn away.

        ... (H)[ouse]

    Hanging on the right: OUSE. The left end wants -ESUO
    He proposes:
      1. O          leaves USE on the right, 1 word from an ending

    He gives up 1 word.

        ... (H)[ouse]

    Hanging on the right: OUSE. The left end wants -ESUO
    He has no word for it.

    He has made no proposal with that number.

    He has no ending in mind.

    Taught (1): Esu
    Banned (1): O

    He learns 1 word.

        ... (H)[ouse]

    Hanging on the right: OUSE. The left end wants -ESUO
    He proposes:
      1. O          leaves USE on the right, 1 word from an ending

    Letters still hang at his end, so he waits for you.

        ... O. (H)o[use]

    Hanging on the right: USE. The left end wants -ESU
    He proposes:
      1. Esu        closes the inscription

    Your word closes it.

            O H O
          U       U
              +
          S       S
            E   E

        Esu, O. House.

    The inscription is closed.

    The engraver stills the plate, lays down his chisel, and speaks. What we have
    here, he says, is a pilgrim's itinerary, in 9 letters.

    "Esu, O." Here 'Esu' can only mean a thing too old to translate. The mourners
    would repeat this, kneeling.

    "House." Here 'house' can only mean the last resting place. The mourners would
    repeat this, kneeling.

    All turns on the H of 'house', the only letter without a twin, as each of us
    is. The road from a thing too old to translate to the last resting place is
    the road back, and not a step shorter.

    Offer a word to build on outward, or type /new or /quit.
    """
  expect play(
    "house\n/teach Esu\n/ban esu\n/words\n/undo\n/ban o\n1\n/hint\n/words\n/teach O\n1\n1\n"
  ) == sitting(replies)
}

test "the player may cut a banned word, and an undo brings the proposals back" with scenarios {
  replies = """
    He answers on the left: "push Tia".

        [Pus]h Tia! (F)aith ...

    Hanging on the left: PUS. The right end wants SUP-
    He proposes:
      1. sups       leaves S on the right, 2 words from an ending
      2. sup        closes the inscription

    He gives up 3 words.

        [Pus]h Tia! (F)aith ...

    Hanging on the left: PUS. The right end wants SUP-
    He has no word for it.

    He sees no ending from here. Go on by yourself, or /undo.

    Your word closes it.

              A F A
            I       I
          T           T
          H     +     H
          S           S
            U       U
              P   P

        Push Tia! Faith. Sup!

    The inscription is closed.

    The engraver stills the plate, lays down his chisel, and speaks. What we have
    here, he says, is the record of a family quarrel, in 15 letters.

    "Push Tia!" Here 'Tia' is the old sign for ambition. It falls to each of us to
    wander in search of ambition.

    "Faith." Here 'faith' stands for the divided heart. Nothing is done here, for
    eternal things have no need of verbs.

    "Sup!" It falls to each of us to endure.

    All turns on the F of 'faith', the only letter without a twin, and it does not
    complain. Whoever flees ambition for the divided heart will find that he has
    only turned around.

    Offer a word to build on outward, or type /new or /quit.

    He burnishes the last turn away.

        [Pus]h Tia! (F)aith ...

    Hanging on the left: PUS. The right end wants SUP-
    He has no word for it.

    He burnishes the last turn away.

        [Pus]h Tia! (F)aith ...

    Hanging on the left: PUS. The right end wants SUP-
    He proposes:
      1. sups       leaves S on the right, 2 words from an ending
      2. sup        closes the inscription
    """
  expect play("faith\n/ban sup, sups, Tia\n/finish\nsup\n/undo\n/undo\n") == sitting(replies)
}

test "/nonames leaves taught words, and what changes nothing isn't a turn" with scenarios {
  replies = """
    He learns 1 word.
    The plate is blank. Offer any word.

    He gives up 231 words.
    The plate is blank. Offer any word.

    That changes nothing.

    That changes nothing.

    That changes nothing.

    He has punches only for the letters A to Z.

    There is no word in that.

    He sees no ending from here, and holds his chisel. Go on by yourself, or
    /undo.

        ... (R)[iver]

    Hanging on the right: IVER. The left end wants -REVI
    He has no word for it.

    He burnishes the last turn away.
    The plate is blank. Offer any word.

    He burnishes the last turn away.
    The plate is blank. Offer any word.

    Taught (1): Crete
    Banned (0):
    """
  expect play(
    "/teach Crete\n/nonames\n/nonames\n/ban Reg quokka\n/teach crete star\n/teach zebu r2d2\n/ban\nriver\n/undo\n/undo\n/words\n"
  ) == sitting(replies)
}
