// How he writes: capitals, spelling and the explanation.
import server/scenarios
import /src/main { play, sitting }

test "Greek and Roman have their capitals, however they were typed" with scenarios {
  replies = """
    He answers on the left: "Greek".

        [Gre]ek, (I)ke ...

    Hanging on the left: GRE. The right end wants ERG-
    He proposes:
      1. ergs       leaves S on the right, 4 words from an ending
      2. erg        closes the inscription

    He bends to the plate, and cuts the ending.

                   K  I  K
               E E         E E
             R                 R
           G                     G

          S                       S
          T           +           T
          O                       O

           P                     P
             S                 S
               K I         I K
                   N     N

        Nik spots Greek. Ike, ergs top skin.

    The inscription is closed.

    The engraver stills the plate, takes off his cap, and speaks. What we have
    here, he says, is an epitaph, in 27 letters.

    "Nik spots Greek." Here 'Nik' stands for lost youth, and 'Greek' is the
    unspoken truth. Thus we learn that lost youth looks squarely upon the unspoken
    truth.

    "Ike, ergs top skin." Here 'ergs' stands for the burden of ownership, and
    'skin' is the memory of pain. It follows that the burden of ownership puts a
    patient hand to the memory of pain.

    All turns on the I of 'Ike', the only letter without a twin, as each of us is.
    The road from lost youth to the memory of pain is the road back, and not a
    step shorter.

    Offer a word to build on outward, or type /new or /quit.

    The plate is blank. Offer any word.

    Your word closes it.

             A  N  A
           M         M
          O           O
                +
          R           R
           O         O
             N     N

        No Roman. A moron.

    The inscription is closed.

    The engraver stills the plate, lays down his chisel, and speaks. What we have
    here, he says, is a fragment of a lost philosophy, in 13 letters.

    "No Roman." This is not said to anyone. It is intoned.

    "A moron." Here 'moron' can only mean a thing too old to translate. The
    mourners would repeat this, kneeling.

    All turns on the N of 'Roman', the only letter without a twin, as each of us
    is. Read it backward, and you are none the wiser.

    Offer a word to build on outward, or type /new or /quit.
    """
  expect play("Ike\n/finish\n/new\nno ROMAN a moron\n", seed: 2) == sitting(replies)
}

test "a taught word and an unknown one keep their inner capitals" with scenarios {
  replies = """
    He learns 1 word.
    The plate is blank. Offer any word.

    Your word closes it.

                 D D
              L       L
            A           A
          N               N
          O       +       O

           D             D
             C         C
               M     M

        McDonald, dlanodcm.

    The inscription is closed.

    The engraver stills the plate, lays down his chisel, and speaks. What we have
    here, he says, is a fragment of a lost philosophy, in 16 letters.

    "McDonald, dlanodcm." Here 'dlanodcm' can only mean a thing too old to
    translate, and 'McDonald' is a mystery of the guild. This is not said to
    anyone. It is intoned.

    At the middle, D meets D with nothing between them, and that nothing is where
    the author lies buried. Whoever flees a mystery of the guild for a thing too
    old to translate will find that he has only turned around.

    Offer a word to build on outward, or type /new or /quit.

    The plate is blank. Offer any word.

    Your word closes it.

               E E
            R       R
          E           E
          V     +     V

           E         E
             D     D

        DeVere ereved.

    The inscription is closed.

    The engraver stills the plate, blows the dust from it, and speaks. What we
    have here, he says, is a fragment of a lost philosophy, in 12 letters.

    "DeVere ereved." Here 'DeVere' is the old sign for the unknown. The lesson is
    that the unknown works unseen.

    At the middle, E meets E with nothing between them, and that nothing is where
    the author lies buried. Read it backward, and you are none the wiser.

    Offer a word to build on outward, or type /new or /quit.
    """
  expect play("/teach McDonald\nmcdonald dlanodcm\n/new\nDeVere ereved\n", seed: 3)
    == sitting(replies)
}

test "a forgotten word goes back to the capitals that it was cut with" with scenarios {
  replies = """
    He learns 1 word.
    The plate is blank. Offer any word.

    Your word closes it.

             Y Y
           A     A
          B   +   B

           E     E

        EBay, yabe.

    The inscription is closed.

    The engraver stills the plate, takes off his cap, and speaks. What we have
    here, he says, is an oracle, in 8 letters.

    "EBay, yabe." Here 'yabe' stands for a mystery of the guild, and so does
    'eBay'. This is not said to anyone. It is intoned.

    At the middle, Y meets Y with nothing between them, and that nothing is where
    the author lies buried. It ends as it began, and so shall we.

    Offer a word to build on outward, or type /new or /quit.

    The plate is blank. Offer any word.

    Your word closes it.

             E E
           B     B
          A   +   A

           Y     Y

        Yabe, eBay.

    The inscription is closed.

    The engraver stills the plate, lays down his chisel, and speaks. What we have
    here, he says, is a fragment of a lost philosophy, in 8 letters.

    "Yabe, eBay." Here 'yabe' stands for a mystery of the guild, and so does
    'eBay'. This is not said to anyone. It is intoned.

    At the middle, E meets E with nothing between them, and that nothing is where
    the author lies buried. Read it backward, and you are none the wiser.

    Offer a word to build on outward, or type /new or /quit.

    He gives up 1 word.

             E E
           B     B
          A   +   A

           Y     Y

        Yabe, EBAY.

    The inscription is closed.

    He burnishes the last turn away.

             E E
           B     B
          A   +   A

           Y     Y

        Yabe, eBay.

    The inscription is closed.
    """
  expect play("/teach eBay\nebay yabe\n/new\nyabe EBAY\n/ban ebay\n/undo\n", seed: 3)
    == sitting(replies)
}

test "after \"is the old sign for\" comes \"and so is\"" with scenarios {
  replies = """
    He sees no ending from here, and holds his chisel. Go on by yourself, or
    /undo.

        ... (P)[eter]

    Hanging on the right: ETER. The left end wants -RETE
    He has no word for it.

    Your word closes it.

            E P E
          T       T
              +
          E       E
            R   R

        Rete, Peter.

    The inscription is closed.

    The engraver stills the plate, lays down his chisel, and speaks. What we have
    here, he says, is a fragment of a lost philosophy, in 9 letters.

    "Rete, Peter." Here 'rete' is the old sign for the unknown, and so is 'Peter'.
    This is not said to anyone. It is intoned.

    All turns on the P of 'Peter', the only letter without a twin, and it does not
    complain. Read it backward, and you are none the wiser.

    Offer a word to build on outward, or type /new or /quit.
    """
  expect play("Peter\nrete\n", seed: 3) == sitting(replies)
}

test "he knows lochs and not loches, and leaves a file that had a skipped line" with scenarios {
  input = "/keep friends.txt\n/teach lochs\n/ban loches\n/ban lochs\n/words\n"
  replies = """
    That file holds something else. Choose another name.

    That changes nothing.

    That changes nothing.

    He gives up 1 word.
    The plate is blank. Offer any word.

    Taught (1): Silas
    Banned (1): lochs
    """
  warning = "inscription: friends.txt: skipped 1 line\n"
  expect play(input, words: ("friends.txt", "José, Thomas\nSilas\n"), warning: warning)
    == sitting(replies)
}

test "he doesn't answer with loches" with scenarios {
  expect not play("aha\n/right sehcol\n", seed: 3).contains("loches")
}
