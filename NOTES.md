# Notes

## Open questions about the spec
- Are the three seconds for 10,000 taught words meant for words of any length? They're met on every list that we know with words of up to 100 letters, as the ticket's are. But he has to go through every letter, so some lists of far longer words take more, and README.md gives their times. He doesn't refuse such words.

## Rules that must always hold
1. Every finished inscription reads the same backward, ignoring spaces and punctuation.
2. The hanging letters shown are exactly those still unmatched, including after an undo.
3. The engraver never proposes or carves a word that leaves an overhang that no word in his vocabulary can continue. Whoever takes a proposal closes the inscription or is offered another.
4. My word is refused only if it doesn't mirror the hanging letters, and a refusal changes nothing.
5. An undo puts the plate and the lists back exactly as they were before my last turn, and with them the same proposals.
6. The engraver answers at the end opposite my word, and an ending that he promises really closes the inscription.
7. He never proposes, cuts or counts on a banned or forgotten word, anywhere in an ending. "His vocabulary" in rule 3 is the words that he has now.
8. No word of his own is proposed above a taught one. A taught word is one that `/words` lists as taught, so lifting a ban doesn't make one.
9. A number means the same word in the proposals, in `/hint` and when I type it.
10. `/keep` never destroys text that this run hasn't either written or read wholly into the lists.
11. A comment never changes the lists.
12. A taught word keeps its capitals wherever he writes it as a word. The rim and the hanging letters are only letters, and are all in capitals.

## Other rules
- A word is of the letters A to Z, with any apostrophes inside it. Other punctuation separates words, and a digit or an accented letter is refused.
- A line has no limit. A first offer of hundreds of thousands of nearly identical letters takes time that grows as the square of its length.
- I may cut any word that mirrors, even one that he doesn't know, can't answer or is banned from using.
- If my word is too short to absorb the hanging letters, he waits, and proposes words for my end.
- A word continues an overhang only if his words can go on from there to an ending. So he has no word for OWS, though "O" would absorb one letter.
- The engraver chooses where in the first offer the middle falls, and I can't. That decides whose end is whose, even after `/left` or `/right`. He considers the six places that leave the fewest letters hanging. A first offer that's a palindrome closes at once.
- His answer is as many words as it takes to absorb the hanging letters. He cuts none unless he sees an ending.
- He makes at most five proposals: taught words with an ending in sight, then taught words whose ending is more than eight words off, then his own. Each kind is in his order of taste. A taught word that leads to no ending at all isn't proposed, by rule 3.
- If some word would close the inscription and none of the first five does, the first that does takes fifth place.
- He proposes words of his own whose ending is more than eight words off only if no word, taught or not, has one in sight. Of any word that far off, he says that there's no ending in sight.
- `/hint` skips a proposal with no ending in sight, and its number. `/finish` cuts only what `/hint` shows, and takes the first of those endings. So if far-off taught words take all five places, there's no ending to show or cut, even if a word of his own has one.
- He would rather not close an inscription until it has 26 letters, or 26 more than when it last closed.
- A closed inscription can be built on. He chooses the end, unless the player does.
- He sets the punctuation, and the capitals of his own words, by his own reading, and they may change as words are added. "Greek", "Latin" and "Roman" always have theirs. He guesses what an unknown word is from its shape, and takes a capitalized one for a name.
- He adds no capital to a taught or unknown word, even "i've", unless it begins a sentence. There "eBay" is "EBay". A word on the plate that he forgets goes back to the capitals that I typed, if I typed it.
- He expounds at most three sentences, and doesn't draw a plate of more than 96 letters.
- `/finish` and `/new` are turns, and can be undone. An empty line shows the plate again. Nothing is saved but the lists, and those only by `/keep`.

## Rules of the taught and banned lists
- `/teach` adds each word that he doesn't know, as first spelled, and lifts the ban on any that's banned. He guesses a taught word's grammar from that spelling, and prefers it only as a proposal. His answers, his choice of the middle or of an end, and the later words of his endings have no preference for it or against it.
- `/ban` bans each word of his own, forgets each taught one and passes over the rest. `/nonames` bans each word of his own that he knows only as a person's name.
- Capitals don't tell words apart, but apostrophes do, and each form is its own word. In `/words`, an apostrophe sorts before any letter.
- A change is one turn, which cuts nothing and leaves the middle where it is. One that changes no word isn't a turn, and nor are `/words` and `/keep`. `/new` keeps the lists.
- A banned word stays on the plate, and is read as before. A change to the lists doesn't alter his taste for any other word.
- `/keep` takes the rest of the line as the file's name, which may be any path. It follows a link, and takes a device such as /dev/null for something like a pipe.
- `/keep` goes by a file's bytes and not by its name, so it may replace a copy of a text that it kept. A `/keep` that failed wrote no text, for this purpose. A file that changes while he's replacing it holds something else.
- The lines of a `--words` file apply in order, and can't be undone. A line that isn't blank, bare words, `/teach`, `/ban` or `/nonames` is skipped whole and counted, as is one that an offer would complain of.
- With both lists empty he plays as he did before there were lists. So a bare "words" or "nonames" is an offer, with no reminder of the command.
- With 10,000 taught words, however they fit each other, starting and each ordinary turn take under three seconds. To that end, once he has been taught any word, he follows up only the most promising words where very many fit. He still makes five proposals if he can, and one closes if any word would. No taught word loses its place to one of his own that way.
