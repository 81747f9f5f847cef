# The Two-Way Inscription

Build a palindrome outward from its middle, in a terminal. You offer a word, and an engraver answers at the opposite end. He tracks the letters that are left hanging, looks eight words ahead for an ending that reads as grammar, and proposes words for your next turn. When the inscription closes, he draws the plate and solemnly explains it.

    stet build
    tmp/main --seed 3

Type `wolf`:

    He answers on the right: "flows".

        ... Wolf |flow[s]

    Hanging on the right: S. The left end wants -S
    He proposes:
      1. his        leaves HI on the left, 3 words from an ending
      2. its        leaves IT on the left, 3 words from an ending
      ...

The bar marks the middle, and the brackets hold the hanging letters. Now type any word or phrase that ends in S, or the number of a proposal. `/hint` shows the endings that he has in mind, `/finish` has him cut one, `/undo` takes back a turn, and `/help` lists the rest. Without `--seed`, his taste varies from game to game.

Many English words can't be spelled backward by others, such as "house". He says so, and you can go on by yourself or undo. His own words are in src/vocabulary.txt.

## Choosing his words
There are two lists: words that you have taught him, and words of his own that you have banned.

| Type | To |
|-|-|
| `/teach WORDS` | teach him the words that he doesn't know, and lift the ban on any that are banned |
| `/ban WORDS` | ban words of his own, and have him forget taught ones |
| `/nonames` | ban every word of his own that he knows only as a person's name |
| `/words` | see both lists |
| `/keep FILE` | save both lists |

So after `Peter`, `/teach rete` gives him a word that closes it. Capitals don't tell words apart, but apostrophes do, and each form is its own word: banning "rat" leaves "rats". A change is one turn, which cuts nothing and which `/undo` takes back. `/new` keeps the lists. A banned word stays on the plate, and you may still cut one yourself.

A taught word is written with the capitals that you taught it with, however you type it later, and a word that he doesn't know keeps those that it was cut with. A sentence still begins with a capital.

Taught words come first. When one fits the hanging letters and can lead to an ending, he proposes it ahead of his own words, which get the places that are left. So after `wolf`, `/teach Thomas` makes "Thomas" proposal 1. One whose ending is further off than he looks comes after the other taught words, and `/hint` skips its number. If any word would close the inscription, one of the five does. His answers, and the later words of his endings, don't favor taught words.

    tmp/main --words mine.txt

That starts with the lists that a file gives, and `/undo` can't take those back. Its lines apply in order. Each is a `/teach`, `/ban` or `/nonames` command, or bare words to teach, so a file from `/keep` works, and so does a dictionary of one word to a line. A `#` and the rest of its line are a comment, whatever it contains, though not in a line that you type. Blank lines and comments are ignored, and a warning says how many other lines were skipped. If the file can't be read, the program names it and exits with 1.

`/keep` replaces a file only if it's empty, or if it holds exactly one of these:
- A text that `/keep` wrote earlier in this run, whatever `/undo` or `/new` came since.
- The text that `--words` read at the start, if that had no skipped line and no comment.

He leaves any other file untouched, and asks for another name. So to add to saved lists, start with `--words`. He can't write a file that he can't read, or something like a folder or a pipe. A file is replaced whole or not at all.

With 10,000 taught words of up to 100 letters, every turn that we have timed takes under three seconds. A full dictionary is slower, and so are some lists of far longer words. Where thousands of words fit, he follows up only the most promising, so he may miss the ending that reads best. This table has the slowest lists that we know of each kind, measured on one core. A short first offer is the slowest turn, and a change to the lists takes about as long as starting.

| Taught words | Seconds to start | Then, for the slowest first offer |
|-|-|-|
| 10,000 like English ones | under 0.1 | 0.9 |
| 10,000 random ones of a and s, 5 to 100 letters long | 0.3 | 0.7 |
| 10,000 of a and s, 14 letters long | 0.1 | 1.5 |
| The 510 shortest of a and s, and 9,490 like "asas...sasa" | 0.1 | 1.6 |
| 10,000 short palindromes of a and s | 0.1 | 1.8 |
| 10,000 of up to 300 letters, nearly all of them a | 1.5 | 2.2 |
| 10,000 of up to 1,000 letters, nearly all of them a | 11 | 4.2 |
| A dictionary of 100,000 made-up words | 0.5 | 1.5 |
| A dictionary of 370,000, which needs 900 MB | 2.6 | 3 to 4 |

## What's proved
**The plate**
- The letters of a closed plate's words read the same backward.
- The hanging letters that a plate reports are exactly those with no partner across the middle, and every other letter equals its partner. That holds for every plate, so it holds after an undo.
- A blank plate takes any words. A plate that has been started refuses words only if they don't mirror the hanging letters.

**A turn** (src/turns.stet states these)
- Words that fit, or the number of a proposal, make exactly one turn. It adds your words at your end, and nothing else but words from his vocabulary at the opposite end.
- A refused word, a number with no proposal, a line that can't be read, an empty line, `/hint`, `/words`, `/keep`, `/help` and `/quit` leave the plate, the lists and their history as they were.
- `/undo` takes back exactly one turn, if there is one, and leaves the plate, the lists and their history as they were before that turn. He then makes the same proposals.
- `/finish` cuts the ending of the first proposal that has one, in one turn. If no proposal has one, it changes nothing, even if a word that he left out has an ending.
- `/new` is one turn, unless the plate is blank already.
- Only `/undo` and `/new` take letters away or move the middle.
- `/teach`, `/ban` and `/nonames` make at most one turn, and leave the plate as it was. He ignores one only if it wouldn't change which words he may use. Only they and `/undo` change the lists.

**The lists**
- His vocabulary is exactly his own words and the taught ones, less those that are banned or forgotten. If a word has been both taught and banned, the later command decides. That holds however it's capitalized, and after an undo.

**Your files**
- Files are written in just one place, which `/keep` uses. It writes only after reading that file, and finding it missing, empty, or holding a text that he may replace.
- Those texts are the ones that `/keep` has written, and the one that `--words` read if it has no `#` and no line of it was counted as skipped. That the game hands them on from its start and from turn to turn, and that he does write when he may, are only tested.

**The engraver**
- Each word that he proposes, cuts or has in an ending is in his vocabulary as it is then, and goes at the end opposite the hanging letters. The plate that comes with it is the one before with just that word added.
- When he works out an answer, it absorbs all the hanging letters. That he then cuts the whole answer is only tested.
- He makes at most five proposals.
- No word of his own is proposed above a taught one. A taught word is one in his vocabulary that was never his own, so lifting a ban doesn't make one. That a taught word gets a place at all is only tested.

**The screen**
- After each turn and each undo, unless the plate is blank, the reply has a line with just the plate's letters, in order. If the plate is closed, that line reads the same backward. If not, it has one pair of brackets, around exactly the hanging letters, and one mark at the middle.
- When he draws up the proposals or the hints, each word gets the number that takes it. The hints have a line for each proposal with an ending, and for no other.
- When he reads an inscription, each taught word gets the spelling that his vocabulary has for it, and each unknown word the one that it was cut with. That those capitals reach the screen is only tested.
- When he spells out the hanging letters, the wanted letters or an ending, he gets the letters right.

## Where the proofs stop
- They start from the words or the command that a line was read as. Reading the line is only tested, and so is what the lines of a file of words mean.
- Only the inscription's own line is proved to reach the reply. That the reply has the current proposals, hints and "Hanging" line is only tested. So it isn't proved that a number takes the word that you saw beside it. Wrapping and printing are only tested too.
- Most of them are about calls that return. It isn't proved that the program never panics, or that his search ends.
- They limit what he may do. An engraver who never answered or proposed would meet them, so that he does is only tested.

## What's checked on every call
Each word that the engraver proposes or cuts is first tried on the plate. The search that finds the words isn't proved, but it's proved that nothing gets past these checks:
- A word that doesn't mirror the hanging letters stops the program. No test has met one.
- So does a word that leaves an overhang that no word of his mirrors, even in part. That looks just one word ahead, so that he never leads you into a dead end is only tested.
- An ending is promised only if the plate that he tried it on is closed. Such a plate reads the same backward, and contains the one on the bench.

## What's only tested
src/game.tests checks every reply of generated games against a plain model of the plate, with capitals and apostrophes among the words, and while words are taught and banned. test/play.py plays the built program with its whole vocabulary, and test/lists.py with 10,000 words more. Between them they check:
- That the "Hanging" line names the right ends, the hanging letters and the wanted ones.
- That a proposal leaves what it says, that its number cuts the word that was shown, and that the answer he announces is the one that he cut.
- That the taught words, as `/words` lists them, get the first places, with the far-off ones last among them, and that a word that closes takes fifth place if need be.
- That each ending printed by `/hint` reads the same backward and contains the plate.
- That a change counts the words that changed, and isn't a turn if none did, and that `/words` spells and orders them rightly.
- That a first offer, which is the slowest kind of turn, is quick enough with 10,000 taught words, of each kind above up to 100 letters and of other drawn shapes, and so is teaching them.

Other tests check:
- That a kept file gives back the same lists, and that a failing disk or a power cut leaves the old file or the whole new one.
- That `/keep` replaces just the files that it may, while someone else overwrites or copies them between turns, or a second game keeps under the same name.
- That a comment never changes the lists or the count of skipped lines, on generated files.
- That each word has the right capitals on the plate and in his answer, the proposals, the hints and the explanation, however it was taught and typed.
- That a banned word is read as before, and a taught one as its spelling suggests.
- That an offer has each word that was typed, in order, on generated phrases.
- That every word he proposes can lead to an ending, however far off, so whoever takes one either closes the inscription or is offered another.
- That a taught word and one of his own each keep their order of taste and their ending, and that he answers and chooses the middle as if the taught words were his own.
- That he finds an ending whenever one is within eight words, though far-off taught words may take its place among the proposals. And that he proposes a word that closes if any would. These are compared with trying every word, on small vocabularies.
- That the drawn rim has the letters in order, at every size from 1 to 96.
- That a first offer closes at once if it's a palindrome, where else he puts the middle, his taste in grammar, the punctuation and the explanation, mostly by examples.
