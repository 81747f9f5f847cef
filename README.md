# The Two-Way Inscription

This is a terminal game for writing palindromes, which read the same in both directions. You build one outward from its middle with an engraver. You offer a word at one end of his plate, and he answers at the other. He tracks the letters that are left hanging, and looks eight words ahead for an ending that reads as grammar.

## How to play
Build the program and start it. The seed makes him play as shown here. Without one, his taste varies from game to game.

    stet build
    tmp/main --seed 3

Type `wolf` as your first word.

    He answers on the right: "flows".

        ... Wolf |flow[s]

    Hanging on the right: S. The left end wants -S
    He proposes:
      1. his        leaves HI on the left, 3 words from an ending
      2. its        leaves IT on the left, 3 words from an ending
      3. rots       leaves ROT on the left, 3 words from an ending
      4. wars       leaves WAR on the left, 3 words from an ending
      5. wades      leaves WADE on the left, 3 words from an ending

The bar marks the middle, and the brackets hold the hanging letters, which have no partner yet. So the left end needs a word or a phrase that ends in S. You can take a proposal by its number, or think of your own. Type `Thomas`.

    He answers on the right: "am oh Tod".

        ... Thomas. Wolf |flows. Am? Oh, T[od]

    Hanging on the right: OD. The left end wants -DO
    He proposes:
      1. do         closes the inscription
      2. redo       leaves RE on the left, 3 words from an ending
      3. ado        leaves A on the left, 5 words from an ending
      4. undo       leaves UN on the left, 4 words from an ending
      5. dodo       leaves DO on the left, 7 words from an ending

Type `1`. No letters hang now, so he draws the plate, prints these lines and solemnly explains what they mean.

        Do Thomas! Wolf flows. Am? Oh, Tod.

    The inscription is closed.

You can go on building outward, start a blank plate with `/new`, or leave with `/quit`.

Your words normally go at the end that wants letters. To choose the end yourself, type `/left WORDS` or `/right WORDS`. `/hint` shows the endings that he has in mind, and `/finish` has him cut one. `/undo` takes back a turn, and `/help` lists every command.

## Choosing his words
His own words are in src/vocabulary.txt. He also has two lists: the words that you have taught him, and the words of his own that you have banned.

| Type | To |
|-|-|
| `/teach WORDS` | teach him the words that he doesn't know, and lift the ban on any that are banned |
| `/ban WORDS` | ban words of his own, and have him forget taught ones |
| `/nonames` | ban every word of his own that he knows only as a person's name |
| `/words` | see both lists |
| `/keep FILE` | save both lists |

Capitals don't tell words apart, but apostrophes do, and each form is its own word, so banning "rat" leaves "rats". A change is one turn, which cuts nothing and which `/undo` takes back. `/new` keeps the lists. A banned word stays on the plate, and you may still cut one yourself.

A taught word keeps the capitals that you taught it with, however you type it later, and an unknown word keeps those that it was cut with. When a taught word fits and can lead to an ending, he proposes it ahead of his own words.

### Saving and loading the lists
`tmp/main --words mine.txt` starts with the lists that a file gives, and `/undo` can't take those back. Its lines apply in order. Each is a `/teach`, `/ban` or `/nonames` command, or bare words to teach, so a file from `/keep` works, and so does a dictionary. A `#` and the rest of its line are a comment, though not in a line that you type. Blank lines and comments are ignored, and a warning says how many other lines were skipped. If the file can't be read, the program names it and exits with 1.

`/keep` replaces a file only if it's empty, or if it holds exactly one of these:
- A text that `/keep` wrote earlier in this run, whatever `/undo` or `/new` came since.
- The text that `--words` read at the start, if that had no skipped line and no comment.

He leaves any other file untouched, and asks for another name. So to add to saved lists, start with `--words`. He can't write a file that he can't read, or something like a folder or a pipe. A file is replaced whole or not at all.

## Known limits
- He has no answer to many words, such as "house". He says so, and you can go on by yourself or undo.
- He doesn't say why he leaves out a taught word that leads to no ending.
- If taught words with far-off endings fill all five proposals, `/hint` and `/finish` have no ending.
- He picks "a" or "an" by spelling and not by sound, so he may write "a heir" or "an user".
- Nothing is saved but the lists, and those only by `/keep`.
- Only the last `--words` counts, and there's no warning about the others.
- Pasting a large kept file is far slower than `--words`, since each line is a turn. With 10,000 words it takes minutes.
- A first offer of hundreds of thousands of nearly identical letters takes time that grows as the square of its length.
- Where thousands of words fit, he may miss the ending that reads best.
- Large lists slow him down. With 10,000 taught words of up to 100 letters, every turn that we have timed takes under three seconds, but longer words or a full dictionary can take more.

This table has the slowest lists that we know of each kind, measured on one core. A short first offer is the slowest turn, and a change to the lists takes about as long as starting.

| Taught words | Seconds to start | Then, for the slowest first offer |
|-|-|-|
| 10,000 like English ones | under 0.1 | 0.9 |
| 10,000 random ones of a and s, 5 to 100 letters long | 0.3 | 0.7 |
| 10,000 of a and s, 14 letters long | 0.1 | 1.5 |
| The 510 shortest of a and s, and 9,490 like "asas...sasa" | 0.1 | 1.6 |
| 10,000 short palindromes of a and s | 0.1 | 1.8 |
| 10,000 of up to 300 letters, nearly all of them a | 1.5 | 2.2 |
| 10,000 of up to 1,000 letters, nearly all of them a | 11 | 4.2 |
| A dictionary of 100,000 made-up words | 0.5 | 1.5 |
| A dictionary of 370,000, which needs 900 MB | 2.6 | 3 to 4 |

## What's proved
- **The plate.** A closed plate reads the same backward. The hanging letters are exactly those with no partner, including after an undo. Words are refused only if they don't mirror the hanging letters, and a refusal changes nothing.
- **Turns.** Words that fit make one turn, which adds just them at your end and any words of his at the other. `/finish` cuts the ending of the first proposal that has one. `/undo` restores the plate, the lists and the proposals of one turn before. Only `/undo` and `/new` take letters away or move the middle.
- **The lists.** His vocabulary is exactly his own words and the taught ones, less those that are banned or forgotten. Only `/teach`, `/ban`, `/nonames` and `/undo` change it.
- **The engraver.** He proposes and cuts only words in that vocabulary, opposite the hanging letters. He makes at most five proposals, with no word of his own above a taught one.
- **The screen.** After each turn and each undo, unless the plate is blank, the reply has a line with just the plate's letters. If any hang, it brackets exactly those and marks the middle.
- **Your files.** The one function that writes a file first reads it, and writes only if it's missing, empty, or holds a text that he has noted as replaceable.

The proofs start from the words or the command that a line was read as. Most cover only calls that return, so it isn't proved that the program never panics or that his search ends.

His search isn't proved right, so its results are checked on every call. He promises an ending only if it closes the plate. The program stops if a word of his doesn't fit, or leaves an overhang that none of his words mirrors even in part.

## What's only tested
- He does answer and propose when he can, finds an ending whenever one is within eight words, and never leads you into a dead end.
- Taught words get their places, and one proposal closes the plate if any word would.
- The "Hanging" line, the proposals and the hints that you see are right, and a number takes the word beside it.
- Typed lines and files of words are read as described.
- Over a whole game, `/keep` replaces just the files that it may. A kept file gives back the same lists, and a power cut leaves the old file or the new one.
- His choice of the middle, his grammar, the capitals on the screen, the drawn rim, the explanation and his speed are only tested too.

`stet prove` checks the proofs, and `stet test --scripts` runs the tests. src/sittings/ has whole games by subject, src/game.tests checks generated games against a plain model, and the scripts in test/ play the built program.
