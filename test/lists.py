#!/usr/bin/env python3
"""Plays the built program with 10,000 taught words, and checks its replies and how long they take."""
import functools
import itertools
import random
import re
import string
import sys

sys.dont_write_bytecode = True
from play import check, check_hint, inscription, letters, numbered
from program import run

SIZE = 10_000


def every_word(alphabet, size):
    return ["".join(word) for word in itertools.product(alphabet, repeat=size)][:SIZE]


def shortest_words(count):
    return [word for size in range(1, 14) for word in every_word("as", size)][:count]


def syllables():
    rng, words = random.Random(1), {}
    while len(words) < SIZE:
        stem = [rng.choice("bdfgklmnprstv") + rng.choice("aeiou") for _ in range(rng.randint(1, 3))]
        words["".join(stem) + rng.choice(["", "s", "n", "t"])] = True
    return list(words)


def teach(words):
    with open("words.txt", "w") as file:
        file.write("\n".join(words))
    return "--words", "words.txt"


@functools.cache
def seconds_for_a_turn():
    # The three seconds are for an optimized build, where this offer takes 1/4 of a second with no
    # taught words. The build that scripts get is two or three times as slow, so it's judged by that.
    return max(3, 12 * run(["as"])[1])


def time_first_offer(words, offer, seed=7):
    """A short first offer is the slowest turn, since he weighs each place for the middle."""
    [reply], seconds = run([offer], *teach(words), seed=seed)
    check(reply)
    assert seconds < seconds_for_a_turn(), (words[-3:], offer, seconds, seconds_for_a_turn())
    return reply


def offer_to_known_lists():
    for words, offer in [
        (syllables(), "as"),  # These are much like English.
        (every_word("aeiostrnld", 4), "as"),  # These all fit each other.
        ([f"q{word}q" for word in every_word(string.ascii_lowercase, 3)], "qz"),  # Dead ends.
        # These are the slowest known, and README.md gives their times.
        (every_word("as", 14), "aaaaas"),
        (shortest_words(510) + [f"asas{word}sasa" for word in shortest_words(9490)], "sass a"),
        ([word + word[::-1] for word in shortest_words(SIZE)], "aaaaas"),
    ]:
        time_first_offer(words, offer)

    # Nearly every part of these words leads to nearly every other.
    rng = random.Random(1)
    words = ["".join(rng.choices("as", k=rng.randint(5, 100))) for _ in range(SIZE)]
    reply = time_first_offer(words, "as", seed=3)
    assert "He answers" in reply and not check(reply) and numbered(reply), reply


def offer_to_drawn_lists():
    """Draws lists of each shape that makes words fit each other, near an ending or far from one."""
    rng = random.Random(1)
    for alphabet, sizes, short_words in itertools.product(
        ["as", "aaaaaaaaas", "ast"],  # A repeated letter is drawn more often.
        [(10, 30), (60, 100)],
        [1, 8],  # The list has every word of up to this many a's and s's.
    ):
        words = {word for size in range(1, short_words + 1) for word in every_word("as", size)}
        while len(words) < SIZE:
            words.add("".join(rng.choices(alphabet, k=rng.randint(*sizes))))
        time_first_offer(sorted(words), rng.choice(["as", "sass a", "aaaaas"]))


def ban_an_ending():
    """Bans the later words of his endings, and checks that he finds other endings without them."""
    options = teach(syllables())
    [offer, hint], _ = run(["wolf", "/hint"], *options)
    check_hint(hint, offer)

    def words_in(text):
        return set(re.findall(r"[a-z']+", re.sub(r"[\[\]()|]", "", text.lower())))

    def counted_on(hint):
        return words_in(" ".join(text for _, text in numbered(hint))) - words_in(inscription(offer))

    # Only the proposed words fit at all, so he needs those.
    banned = counted_on(hint) - {word.lower() for word, _ in numbered(hint)}
    lines = ["wolf", "/ban " + " ".join(sorted(banned)), "/hint", "/undo", "/hint"]
    [_, reply, new_hint, undone, old_hint], _ = run(lines, *options)
    assert reply.startswith(f"He gives up {len(banned)} words.") and not check(reply), reply
    check_hint(new_hint, reply)
    assert numbered(new_hint) and not counted_on(new_hint) & banned, new_hint
    assert numbered(undone) == numbered(offer) and old_hint == hint


def propose_taught_words_first():
    """Taught words get the first places, whether thousands of them fit or only two do."""
    fitting = [word + "de" for word in every_word("aeiostrnld", 4)]
    others = [word for word in every_word("aeiostrnld", 4) if not word.endswith("e")]
    for words, count in [(fitting, 5), (others + ["Isolde", "Adelaide"], 2)]:
        lines = ["wolf", "/teach " + " ".join(words), "/hint", str(count)]
        [offer, reply, hint, picked], _ = run(lines)
        assert "wants -DE" in offer and not check(reply), offer
        proposed = [word for word, _ in numbered(reply)]
        assert [word in words for word in proposed] == [True] * count + [False] * (5 - count), reply
        check_hint(hint, reply)
        assert letters(proposed[count - 1]) + "wolf" in letters(inscription(picked)), picked
        assert run(lines[:2])[1] < seconds_for_a_turn()


def keep_and_start_again():
    lines = ["/nonames", "/keep kept words.txt", "/words", "wolf", "/hint"]
    first, _ = run(lines, *teach(syllables()))
    again, _ = run(lines[2:], "--words", "kept words.txt")
    assert first[1] == "The lists are kept.\n\n" and first[2:] == again


def teach_a_long_word():
    word = "".join(random.Random(1).choices(string.ascii_lowercase, k=1_000_000))
    [taught, offer], _ = run([f"/teach {word}", word[::-1]])
    assert taught.startswith("He learns 1 word.") and "He answers" in offer and check(offer)

    # Each tail of this word is also a prefix of it, so matching them one by one would take minutes.
    [taught, offer], seconds = run(["/teach " + "a" * 200_000, "wolf"])
    assert taught.startswith("He learns 1 word.") and not check(offer)
    assert seconds < seconds_for_a_turn(), seconds


offer_to_known_lists()
offer_to_drawn_lists()
ban_an_ending()
propose_taught_words_first()
keep_and_start_again()
teach_a_long_word()
