# The Two-Way Inscription

Build a palindrome outward from its middle, in a terminal. You offer a word, and an engraver answers at the opposite end. He tracks the letters that are left hanging, looks eight words ahead for an ending that reads as grammar, and proposes words for your next turn. When the inscription closes, he draws the plate and solemnly explains it.

    stet build
    tmp/main --seed 3

Type `wolf`:

    He answers on the right: "flows".

        ... Wolf |flow[s]

    Hanging on the right: S. The left end wants -S
    He proposes:
      1. his        leaves HI on the left, 3 words from an ending
      2. its        leaves IT on the left, 3 words from an ending
      ...

The bar marks the middle, and the brackets hold the hanging letters. Now type any word or phrase that ends in S, or the number of a proposal. `/hint` shows the endings that he has in mind, `/finish` has him cut one, `/undo` takes back a turn, and `/help` lists the rest. Without `--seed`, his taste varies from game to game.

Many English words can't be spelled backward by others, such as "house". He says so, and you can go on by yourself or undo. His words are in src/vocabulary.txt.

## What's proved
- The letters of a closed plate's words read the same backward.
- The hanging letters that a plate reports are exactly those with no partner across the middle, and every other letter equals its partner. That holds for every plate, so it holds after an undo.
- A plate that has been started refuses words only if they don't mirror the hanging letters. Otherwise it adds them at the end that was asked for, and its middle stays put.
- The history's undo gives back the plate that was recorded before the last one.

## What's checked on every call
Each word that the engraver proposes or cuts is first tried on the plate. It's proved that none gets past this check unless it closes the inscription or leaves an overhang that a word of his can continue.

## What's only tested
- That the printed text, its brackets and its "Hanging" line match the plate, that a refused word changes nothing, and that one undo is one whole turn. Generated games check each screen, and test/play.py plays the built program.
- That he finds an ending whenever one is within eight words. This is compared with a search that tries every word, on small vocabularies.
- That he answers at the opposite end, where he puts the middle, his taste in grammar, the punctuation, the drawing and the explanation.
