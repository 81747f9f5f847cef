# Notes

## Rules that must always hold
1. Every finished inscription reads the same backward, ignoring spaces and punctuation.
2. The hanging letters shown are exactly those still unmatched, including after an undo.
3. The engraver never proposes or cuts a word that leaves an overhang that his vocabulary can't continue all the way to an ending. So whoever takes a proposal closes the inscription or is offered another.
4. My word is refused only if it doesn't mirror the hanging letters, and a refusal changes nothing. So I may cut one that he doesn't know, can't answer or is banned from using.
5. An undo puts the plate and the lists back exactly as they were before my last turn, and with them the same proposals.
6. The engraver answers at the end opposite my word, and an ending that he promises really closes the inscription.
7. He never proposes, cuts or counts on a banned or forgotten word, anywhere in an ending. "His vocabulary" in rule 3 is the words that he has now.
8. No word of his own is proposed above a taught one. A taught word is one that `/words` lists as taught, so lifting a ban doesn't make one.
9. A number means the same word in the proposals, in `/hint` and when I type it.
10. `/keep` never destroys text that this run hasn't either written or read wholly into the lists.
11. A comment never changes the lists.
12. A taught word keeps its capitals wherever he writes it as a word. The rim and the hanging letters are only letters, and are all in capitals.

## Other rules
**What I type**
- A word is of the letters A to Z, with any apostrophes inside it. Other punctuation separates words, and a digit or an accented letter is refused. A line has no limit.
- A command's name without its slash is an offer. He reminds me of the command only after "hint", "finish", "undo", "new", "help" or "quit".
- `/finish` and `/new` are turns, and can be undone. `/words`, `/keep` and a change that changes no word aren't turns. An empty line shows the plate again.

**His answers**
- He chooses where in the first offer the middle falls, among the six places that leave the fewest letters hanging. That decides whose end is whose, even after `/left` or `/right`. A first offer that's a palindrome closes at once.
- When I build on a closed inscription, he chooses the end, unless I do.
- His answer is as many words as it takes to absorb the hanging letters, and he cuts none unless he sees an ending. If my word is too short to absorb them, he waits, and proposes words for my end.
- He would rather not close an inscription until it has 26 letters, or 26 more than when it last closed.

**His proposals**
- He makes at most five: taught words with an ending in sight, then taught words whose ending is more than eight words off, then his own. Each kind is in his order of taste. If some word would close the inscription and none of those five does, the first that does takes fifth place.
- He proposes words of his own whose ending is more than eight words off only if no word, taught or not, has one in sight. Of any word that far off, he says that there's no ending in sight.
- `/hint` skips a proposal with no ending in sight, and its number. `/finish` cuts the first ending that `/hint` shows, and nothing if it shows none.
- With 10,000 taught words of up to 100 letters, however they fit each other, starting and each ordinary turn take under three seconds. Longer words are still accepted.
- Once he has been taught any word, he follows up only the most promising words where very many fit. He still makes five proposals if he can, and one closes if any word would. No taught word loses its place to one of his own that way.

**How he reads and writes**
- He sets the punctuation, and the capitals of his own words, by his own reading, and they may change as words are added. "Greek", "Latin" and "Roman" always have theirs.
- He guesses the grammar of a taught or unknown word from its spelling, and takes a capitalized one for a name. A banned word is read as before.
- A taught or unknown word, even "i've", gains a capital only where it begins a sentence. There "eBay" is "EBay". A word on the plate that he forgets goes back to the capitals that I typed, if I typed it.
- He expounds at most three sentences, and doesn't draw a plate of more than 96 letters.

**The lists and their files**
- A word that's taught twice keeps its first spelling, and `/ban` passes over a word that he doesn't know. In `/words`, an apostrophe sorts before any letter.
- He prefers a taught word only as a proposal. His answers, his choice of the middle or of an end, and the later words of his endings have no preference for it or against it.
- A change to the lists leaves the middle where it is, and doesn't alter his taste for any other word.
- A line of a `--words` file is skipped whole if an offer would complain of any word in it.
- `/keep` takes the rest of the line as the file's name, which may be any path. It follows a link, and takes a device such as /dev/null for something like a pipe.
- `/keep` goes by a file's bytes and not by its name, so it may replace a copy of a text that it kept. A `/keep` that failed wrote no text, for this purpose. A file that changes while he's replacing it holds something else.
