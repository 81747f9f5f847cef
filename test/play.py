#!/usr/bin/env python3
"""Plays the built program through pipes, with its whole vocabulary, and checks what it prints."""
import os
import re
import subprocess

COMMAND = [os.environ["PROGRAM"], "--seed", "7"]
END_OF_REPLY = "There is no such command. /help lists them.\n"


def letters(text):
    return re.sub("[^a-z]", "", text.lower())


def inscription(reply):
    return [line for line in reply.splitlines() if re.match(r" {4}\S", line)][-1]


def sides(reply):
    """The letters on either side of an open inscription's middle."""
    return tuple(map(letters, re.split(r"\(.\)|\|", inscription(reply))))


def overhang(left, right):
    """Checks that two sides mirror, and returns the end where letters hang, and those letters."""
    matched = min(len(left), len(right))
    assert left[::-1][:matched] == right[:matched], (left, right)
    return "left" if len(left) > matched else "right", left[: len(left) - matched] + right[matched:]


def numbered(reply):
    return re.findall(r"^  \d\. (\S+) +(.*)$", reply, re.MULTILINE)


def check(reply):
    """Checks the inscription, what hangs and the proposals, and returns whether it's closed."""
    line = inscription(reply)
    if "The inscription is closed." in reply:
        assert letters(line) == letters(line)[::-1], reply
        return True
    left, right = sides(reply)
    end, hanging = overhang(left, right)
    assert letters(re.search(r"\[(.*)\]", line)[1]) == hanging, reply
    wanted = hanging[::-1].upper()
    wants = f"right end wants {wanted}-" if end == "left" else f"left end wants -{wanted}"
    unwrapped = " ".join(reply.split())
    assert f"Hanging on the {end}: {hanging.upper()}. The {wants} " in unwrapped, reply

    for word, outlook in numbered(reply):
        after = (left, right + letters(word)) if end == "left" else (letters(word) + left, right)
        next_end, leaves = overhang(*after)
        expected = f"leaves {leaves.upper()} on the {next_end}," if leaves else "closes"
        assert outlook.startswith(expected), reply
    return False


def check_hint(hint, reply):
    """Checks that each proposal has an ending, with the plate's letters around the same middle."""
    assert [word for word, _ in numbered(hint)] == [word for word, _ in numbered(reply)], hint
    plate, (left, right) = letters(inscription(reply)), sides(reply)
    for _, text in numbered(hint):
        ending = letters(text)
        assert ending == ending[::-1], hint
        assert len(ending) % 2 == len(plate) - len(left) - len(right), hint
        assert ending[len(ending) // 2 - len(left) :].startswith(plate), hint


def play_games():
    """Waits for each reply before typing on, as a person would."""
    with subprocess.Popen(COMMAND, stdin=subprocess.PIPE, stdout=subprocess.PIPE, text=True) as game:

        def say(line):
            game.stdin.write(f"{line}\n/unknown\n")
            game.stdin.flush()
            reply = "".join(iter(lambda: next(game.stdout), END_OF_REPLY))
            next(game.stdout)  # The empty line that follows every reply.
            return reply

        # These are the words that the greeting suggests.
        for word in ["star", "devil", "banana", "wolf"]:
            say("/new")
            reply = say(word)
            assert "He answers" in reply and not check(reply), reply
            before = inscription(reply)
            check_hint(say("/hint"), reply)
            assert say("xqx").startswith("That does not mirror")
            assert say("6").startswith("He has made no proposal")
            assert reply.endswith(say("")), reply
            check(say("1"))
            reply = say("/undo")
            assert inscription(reply) == before and not check(reply), reply

            # Whoever takes his first proposal each time gets to an ending.
            for _ in range(20):
                reply = say("1")
                if check(reply):
                    break
            assert "The engraver stills the plate" in reply, reply
    assert game.returncode == 0


def play_long_inputs():
    for text, closes in [
        ("a" * 1_000_000, True),
        ("xq" + "abc" * 300_000, False),
        ("rats live on " * 2000 + "no evil star " * 2000 + "\nwolf\n/finish", True),
    ]:
        done = subprocess.run(COMMAND, input=text, text=True, capture_output=True, check=True)
        assert check(done.stdout) == closes

    # This ending is 60,000 words off, and he still has a word toward it.
    text = "rats live on " * 20_000
    done = subprocess.run(COMMAND, input=text, text=True, capture_output=True, check=True)
    assert not check(done.stdout) and numbered(done.stdout)


if __name__ == "__main__":
    play_games()
    play_long_inputs()
