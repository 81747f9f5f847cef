// How commands are told from offers, /help and /quit.
import server/scenarios
import /src/main { play, sitting }

test "nothing is read after /quit" with scenarios {
  expect play("/quit\nlevel\n").ends_with("The plate spins down.\n\n")
}

test "/help lists the commands, and each has a reply for a blank plate" with scenarios {
  replies = """
      WORDS         offer a word or a phrase for the end that wants letters
      NUMBER        take one of his proposals
      /left WORDS   offer words for the left end
      /right WORDS  offer words for the right end
      /teach WORDS  teach him words, or lift your ban on them
      /ban WORDS    ban words of his own, or have him forget taught ones
      /nonames      ban every word that he knows only as a person's name
      /words        list the words that you have taught and banned
      /keep FILE    save those lists, to start with them next time by --words FILE
      /hint         see the ending that he has in mind for each proposal
      /finish       have him cut the first of those endings
      /undo         take back your last turn, and his answer to it
      /new          start a blank plate
      /help         show this list
      /quit         leave the workshop
    [Brackets] hold the hanging letters, and (a) or | marks the middle.
    Taught words come first in his proposals, ahead of his own.
    /keep replaces a file only if it's empty, or holds exactly what /keep wrote in
    this run, or what --words read with no skipped line and no comment.
    In a --words file, # and the rest of its line are a comment.

    There is no such command. /help lists them.

    No letters are hanging.

    He has no ending in mind.

    The plate is blank. Offer any word.

    The plate spins down.
    """
  expect play("/help\n/undo twice\n/finish\n/hint\n\n/quit\nlevel\n", seed: 1) == sitting(replies)
}

test "a command's name without its slash is an offer, and some get a reminder" with scenarios {
  replies = """
    He sees no ending from here, and holds his chisel. Go on by yourself, or
    /undo.

        ... (U)[ndo]

    Hanging on the right: NDO. The left end wants -ODN
    He has no word for it.
    (That was taken as a word. For the command, type /undo.)

    The plate is blank. Offer any word.

    He answers on the right: "drowned".

        ... Word(s) drow[ned]

    Hanging on the right: NED. The left end wants -DEN
    He proposes:
      1. olden      leaves OL on the left, 2 words from an ending
      2. Eden       leaves E on the left, 2 words from an ending
      3. golden     leaves GOL on the left, 3 words from an ending
      4. hidden     leaves HID on the left, 3 words from an ending
      5. den        closes the inscription

    The plate is blank. Offer any word.

    He answers on the left: "apple".

        [Ap]ple. (H)elp ...

    Hanging on the left: AP. The right end wants PA-
    He proposes:
      1. Panama     leaves NAMA on the right, 4 words from an ending
      2. pay        leaves Y on the right, 3 words from an ending
      3. pats       leaves TS on the right, 5 words from an ending
      4. pared      leaves RED on the right, 7 words from an ending
      5. Pa         closes the inscription
    (That was taken as a word. For the command, type /help.)

    He burnishes the last turn away.
    The plate is blank. Offer any word.
    """
  expect play("undo\n/new\nwords\n/new\nhelp\n/undo\n", seed: 1) == sitting(replies)
}
