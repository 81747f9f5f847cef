# Reviews

## 2027-01-09, of commit 1e38b67
Two small bugs. Nothing that I tried broke a rule about the plate, undo, the order of the proposals or their numbers.

### Bugs, worst first
**1. With some lists of 10,000 taught words, a turn takes 4 to 16 seconds.**

    python3 -c "import random as r; r.seed(1); print('\n'.join(''.join(r.choices('as', k=r.randint(5, 100))) for _ in range(10000)))" > words.txt
    echo as | tmp/main --seed 3 --words words.txt

- Right: a reply in under three seconds. The ticket and NOTES.md promise that for 10,000 taught words, and README.md gives about 2.5 seconds for contrived ones.
- Seen: about 16 seconds on an idle machine, though only 9,760 of those words are different. With the first 10,000 fourteen-letter words of a and s, `as` takes 4.3 seconds. With the 10,000 shortest words of a, s and t that aren't his own, `sass a` takes 3.2.
- All of these lists are contrived. With 10,000 words taken from English documentation, the slowest turn took 1.4 seconds, and with his own words reversed among them, 1.9. On the two slow lists that I compared, the build from before the last ticket is just as slow.

**2. He cuts "loches", which isn't the plural of "loch".**

    printf 'aha\n/right sehcol\n' | tmp/main --seed 3

- Right: only real words of his own. The plural is "lochs", which he doesn't know: `/teach lochs` says that he learns it.
- Seen: `He answers on the left: "loches".` He then expounds it as a place. It takes an odd offer to bring it up.

### For the owner to decide
These follow the ticket or the notes, but could hurt a player. I saw each one.
- **`/keep` replaces any file without asking.** Start without `--words` and type `/keep mine.txt`, and the saved lists become an empty file, with "The lists are kept." Keeping onto the file that `--words` read also drops the lines that it skipped, such as `José, Thomas`. The warning at the start counts those lines, and doesn't name them.
- **Five far-off taught words hide every ending** (the open question in NOTES.md). After `wolf` with seed 3, teach "tralalalalalalalalas" and four like it, each a "la" longer. `/finish` then says "He sees no ending from here", though he showed five a turn earlier. It never came up in the random games.
- **A friend's name loses its inner capitals.** After `/teach McDonald`, `/words` has "McDonald", but the inscription and its explanation have "Mcdonald".
- **A large kept file is slow to paste,** and that's the only way to load one in mid-game. With 10,000 words, `tmp/main < kept.txt` hadn't finished after 200 seconds, though no one turn is slow. `--words` reads as many in under a second.

### What I tried
- 209 random games, of about 5,800 lines, against a separate model that tries every word. They taught up to 3,000 words, with far-off ones and apostrophes, banned up to 3,300, and took turns back. The model checked the hanging letters, which kinds of word get the five places, the closing word, "no ending in sight", each number, `/hint`, `/finish` and `/undo`.
- 320 first offers against the build from before the last ticket, with 5 to 10,000 taught words. The plates were the same, as were the endings and the order of the words that both proposed. So was the whole reply when no taught word was proposed.
- `/keep` through a link, a dangling link and a loop, onto a folder, a named pipe and a private file, and with empty, overlong and NUL names. `--words` with a byte-order mark, CR LF, comments, accents, a last line cut short, a folder and no file.
- Odd numbers and seeds, bytes that aren't UTF-8, the program piped into itself, an offer of 200,000 words and a game of 600 turns. I also read through the past tenses that he makes by rule, and the plurals that might be irregular.

## 2027-01-09, second review, of commit 7c39a70
This looked where the first didn't: the explanation, the rim, his spelling, the options and a real terminal. It found one small bug. The code is as it was then, so the first review's two bugs are still open.

### Bug
**He cuts his own words "Latin", "Greek" and "Roman" without their capitals.**

    printf 'Ike\n/finish\n' | tmp/main --seed 2

- Right: "Nik spots Greek." English always capitalizes these words, his vocabulary spells them so, and he has just said `He answers on the left: "Greek".`
- Seen: `Nik spots greek. Ike, ergs top skin.`, and 'greek' again in the explanation. Likewise, `Latin` and `/finish` give "Sap snide latin!", and `No Roman a moron` gives "No roman."
- With each of his 4,628 words as the first offer, 16 of the endings that `/finish` cut had such a word.

### For the owner to decide
None of these breaks a written rule, but each could hurt or puzzle a player. I saw each one.
- **A second `--words` drops the first, without a warning.** With `--words a.txt --words b.txt` he has only the words of b.txt. `/keep a.txt` then replaces the words of a.txt with those.
- **Teaching a friend's name often doesn't bring it up,** though that's what the ticket was for. After `wolf` with seed 3, I taught 24 common names that end in S, one at a time, and he proposed 7. A name that leads to no ending is left out by rule 3, but `/teach Charles` just says "He learns 1 word." and gives no reason. And a name that he knows already can never come first: `/teach Iris` says "That changes nothing.", though "Iris" fits and has an ending.
- **A comment after a command in a `--words` file is obeyed.** `/ban rat  # too rude for a gift` bans six words, "a" and "for" among them, with no warning.
- **A full dictionary is slow.** README.md suggests a dictionary, but three seconds are promised only for 10,000 words. With 100,000 made-up words that resemble English, `wolf` takes about 6 seconds. With 370,000 it takes 14 to 19, and about 1 GB.
- **He chooses between "a" and "an" by spelling, and not by sound.** With seed 1, `eerie` and `/finish` give "Dads pity a heir.", and `baby` and `/hint` give "An user, every baby reveres Una."

### What I tried
- Each of his words as the first offer, followed by `/hint` and `/finish`. Every hint read the same backward, no answer left him without a proposal, and the slowest offer took about half a second.
- 6,000 generated palindromes, with capitals, apostrophes and odd separators. I read the rim back by its angles, and checked the explanation's letter count, middle letter, middle word, quotations and wrapping. I also read the explanations of 28 well-known or short palindromes.
- Five more lists of about 10,000 words, such as three-letter codes, every short word, and long words with the single letters. Three were also played for 60 turns, building on closed plates, and given first offers of up to 5,000 words. The slowest turn took about 2 seconds. A shuffled list gave the same game.
- Four games keeping onto one file at once, which was whole at every read. `/keep` past a file-size limit, onto a hard link, and with a name of 255 letters. `--words` from a pipe, in UTF-16, and as one line of 25 MB.
- Play with every word of his banned, and taught words with the largest and smallest seeds. A real terminal, with an arrow key, a resize signal, a stop and resume, and Ctrl-D in mid-line. A closed input, and an output that can't be written.
