# Notes

## Open questions about the spec
- "The engraver answers at the opposite end." If the player's word is too short to absorb the hanging letters, they still hang at the engraver's end, and a word of his could only add to them. We have him wait, and propose words for the player's end.
- The spec binds the engraver's words, and not the player's. We let the player carve any word that mirrors, even one that he doesn't know or can't answer.
- "An overhang no word in his vocabulary can continue." We take a word to continue an overhang only if his words can go on from there to an ending. So he says that he has no word for OWS, though "O" would absorb one letter. The alternative is to propose such words, and leave the player stuck a turn later.
- May the player choose the middle? We let the engraver fix it on the first turn. After "house" it's on the H, so "esuoh" is refused, though "esuoh house" reads the same backward. The alternative is a command that places the middle.
- The spec has no limit on a line, and we set none. A first offer of hundreds of thousands of nearly identical letters takes time that grows as the square of its length. The alternatives are a limit, or a faster way to find the middle.

## Rules that must always hold
1. Every finished inscription reads the same backward, ignoring spaces and punctuation.
2. The hanging letters shown are exactly those still unmatched, including after an undo.
3. The engraver never proposes or carves a word that leaves an overhang that no word in his vocabulary can continue. Whoever takes a proposal closes the inscription or is offered another.
4. My word is refused only if it doesn't mirror the hanging letters, and a refusal changes nothing.
5. An undo puts the plate back exactly as it was before my last turn.
6. The engraver answers at the end opposite my word, and an ending that he promises really closes the inscription.

## Other rules
- A word is of the letters A to Z, with any apostrophes inside it. Other punctuation separates words, and a digit or an accented letter is refused.
- The engraver chooses where in the first offer the middle falls, and that decides whose end is whose, even after `/left` or `/right`. He considers the six places that leave the fewest letters hanging. A first offer that's a palindrome closes at once.
- His answer is as many words as it takes to absorb the hanging letters. He cuts none unless he sees an ending.
- He makes at most five proposals. If a word of his would close the inscription, one of them does. He proposes words whose ending is more than eight words off only if he has no others, and says that there's no ending in sight.
- He would rather not close an inscription until it has 26 letters, or 26 more than when it last closed.
- A closed inscription can be built on. He chooses the end, unless the player does.
- He sets the capitals and punctuation by his own reading, and they may change as words are added. He guesses what an unknown word is from its shape, and takes a capitalized one for a name.
- He expounds at most three sentences, and doesn't draw a plate of more than 96 letters.
- `/finish` and `/new` are turns, and can be undone. An empty line shows the plate again. Nothing is saved.
