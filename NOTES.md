# Notes

## Open questions about the spec
- "The engraver answers at the opposite end." If the player's word is too short to absorb the hanging letters, they still hang at the engraver's end, and a word of his could only add to them. We have him wait, and propose words for the player's end.
- The spec binds the engraver's words, and not the player's. We let the player carve any word that mirrors, even one that he doesn't know or can't answer.

## Rules that must always hold
1. Every finished inscription reads the same backward, ignoring spaces and punctuation.
2. The hanging letters shown are exactly those still unmatched, including after an undo.
3. The engraver never proposes or carves a word that leaves an overhang that no word in his vocabulary can continue.
4. My word is refused only if it doesn't mirror the hanging letters, and a refusal changes nothing.
5. An undo puts the plate back exactly as it was before my last turn.
6. The engraver answers at the end opposite my word, and an ending that he promises really closes the inscription.
