// Offers, his answers, undoing and closing.
import server/scenarios
import /src/main { play, sitting }

test "a palindrome closes at once, and is explained" with scenarios {
  output = play("never odd or even\n")
  expect output.contains("The inscription is closed.") and output.contains("D meets D")
}

test "a seed repeats a game, and another seed changes it" with scenarios {
  game = "banana\n/finish\n"
  expect play(game, seed: 1) == play(game, seed: 1)
  expect play(game, seed: 1) != play(game, seed: 2)
}

test "a refused word isn't a turn, and a word at the hanging end is" with scenarios {
  star_screen = """
        ... Sta(r) at s[ap]

    Hanging on the right: AP. The left end wants -PA
    He proposes:
      1. a          leaves P on the right, 4 words from an ending
      2. Papa       leaves PA on the left, 3 words from an ending
      3. spa        leaves S on the left, 4 words from an ending
      4. Pa         closes the inscription
    """
  replies = """
    He answers on the right: "at sap".

    {star_screen}

    That does not mirror the hanging letters, so it is not cut.

    {star_screen}


    {star_screen}

    He sees no ending from here, and holds his chisel. Go on by yourself, or
    /undo.

        ... Sta(r) at s[ap. Zq]

    Hanging on the right: APZQ. The left end wants -QZPA
    He has no word for it.

    He burnishes the last turn away.

    {star_screen}

    He burnishes the last turn away.
    The plate is blank. Offer any word.

    There is nothing to take back.
    """
  expect play("star\nxqx\n\n/right zq\n/undo\n/undo\n/undo\n", seed: 3) == sitting(replies)
}

test "a closed plate is built on at the end that's named, or at one that he chooses"
    with scenarios {
  level_screen = """
              V
           E     E
              +
           L     L

        Level.

    The inscription is closed.
    """
  replies = """
    Your word closes it.

    {level_screen}

    The engraver stills the plate, lays down his chisel, and speaks. What we have
    here, he says, is a pilgrim's itinerary, in 5 letters.

    "Level." Here 'level' stands for the long way home. Nothing is done here, for
    eternal things have no need of verbs.

    All turns on the V of 'level', the only letter without a twin, as each of us
    is. Read it backward, and you are none the wiser.

    Offer a word to build on outward, or type /new or /quit.

    No letters are hanging.

    He answers on the right: "live dates".

        ... Devil. Le(v)el live d[ates]

    Hanging on the right: ATES. The left end wants -SETA
    He proposes:
      1. a          leaves TES on the right, 1 word from an ending

    He burnishes the last turn away.

    {level_screen}

    He answers on the left: "naif low".

        [Nai]f low le(v)el wolf ...

    Hanging on the left: NAI. The right end wants IAN-
    He proposes:
      1. I          leaves NA on the left, 5 words from an ending
      2. Ian        closes the inscription

    He burnishes the last turn away.

    {level_screen}

    He answers on the right: "Ana nabs".

        ... Banana. Le(v)el. Ana nab[s]

    Hanging on the right: S. The left end wants -S
    He proposes:
      1. its        leaves IT on the left, 3 words from an ending
      2. lass       leaves LAS on the left, 3 words from an ending
      3. sons       leaves SON on the left, 3 words from an ending
      4. gyms       leaves GYM on the left, 3 words from an ending
      5. cats       leaves CAT on the left, 3 words from an ending
    """
  expect play("level\n/finish\n/left devil\n/undo\n/right wolf\n/undo\nbanana\n", seed: 3)
    == sitting(replies)
}

test "a closed plate is drawn unless it's too long, and three sentences at most are expounded"
    with scenarios {
  long = "rats live on ".repeat(5) + "no evil star ".repeat(5)
  replies = """
    Your word closes it.

             A  R  A
           T         T
          I           I
                +
          S           S
           A         A
             W     W

        Was it a rat I saw?

    The inscription is closed.

    The engraver stills the plate, lays down his chisel, and speaks. What we have
    here, he says, is a warning from a menagerie gate, in 13 letters.

    "Was it a rat I saw?" Here 'it' is the old sign for the one who must not be
    named, and 'rat' is blind loyalty. The plate asks whether the one who must not
    be named is blind loyalty in disguise, and no one has yet dared reply.

    All turns on the R of 'rat', the only letter without a twin, and it does not
    complain. Whoever flees the one who must not be named for blind loyalty will
    find that he has only turned around.

    Offer a word to build on outward, or type /new or /quit.

    The plate is blank. Offer any word.

    Your word closes it.

               N N
            O       O
          P           P
          E     +     E

           T         T
             S     S

        Step on no pets!

    The inscription is closed.

    The engraver stills the plate, lays down his chisel, and speaks. What we have
    here, he says, is a warning from a menagerie gate, in 12 letters.

    "Step on no pets!" Here 'pets' can only mean humble labor. The reader is
    charged never to outrun humble labor.

    At the middle, N meets N with nothing between them, and that nothing is where
    the author lies buried. Read it backward, and you are none the wiser.

    Offer a word to build on outward, or type /new or /quit.

    The plate is blank. Offer any word.

    Your word closes it.

        Rats live on. Rats live on. Rats live on. Rats live on. Rats live on no evil star. No evil star, no evil star, no evil star, no evil star.

    The inscription is closed.

    The engraver stills the plate, takes off his cap, and speaks. What we have
    here, he says, is a herdsman's charm, in 100 letters.

    "Rats live on." Here 'rats' stands for cunning. Thus we learn that cunning
    waits for better days.

    "Rats live on." Here 'rats' stands for cunning. Thus we learn that cunning
    waits for better days.

    "No evil star, no evil star, no evil star, no evil star." Here 'star' stands
    for fate. Nothing is done here, for eternal things have no need of verbs.

    At the middle, N meets N with nothing between them, and that nothing is the
    part worth knowing. We begin in cunning and end in fate, and the plate cannot
    tell them apart.

    Offer a word to build on outward, or type /new or /quit.
    """
  expect play("Was it a rat I saw?\n/new\nStep on no pets\n/new\n{long}\n", seed: 1)
    == sitting(replies)
}
