#!/usr/bin/env python3
"""Plays the built program through pipes, with its whole vocabulary, and checks what it prints."""
import os
import re
import subprocess

COMMAND = [os.environ["PROGRAM"], "--seed", "7"]
END_OF_REPLY = "There is no such command. /help lists them.\n"


def letters(text):
    return re.sub("[^a-z]", "", text.lower())


def inscription(reply):
    return [line for line in reply.splitlines() if re.match(r" {4}\S", line)][-1]


def check(reply):
    """Checks the inscription and its hanging letters, and returns whether it's closed."""
    line = inscription(reply)
    if "The inscription is closed." in reply:
        assert letters(line) == letters(line)[::-1], reply
        return True
    left, right = map(letters, re.split(r"\(.\)|\|", line))
    matched = min(len(left), len(right))
    assert left[::-1][:matched] == right[:matched], reply
    hanging = left[: len(left) - matched] + right[matched:]
    assert letters(re.search(r"\[(.*)\]", line)[1]) == hanging, reply
    end = "left" if len(left) > matched else "right"
    assert f"Hanging on the {end}: {hanging.upper()}." in " ".join(reply.split()), reply
    return False


def play_games():
    """Waits for each reply before typing on, as a person would."""
    with subprocess.Popen(COMMAND, stdin=subprocess.PIPE, stdout=subprocess.PIPE, text=True) as game:

        def say(line):
            game.stdin.write(f"{line}\n/unknown\n")
            game.stdin.flush()
            return "".join(iter(lambda: next(game.stdout), END_OF_REPLY))

        # These are the words that the greeting suggests.
        for word in ["star", "devil", "banana", "wolf"]:
            say("/new")
            reply = say(word)
            assert "He answers" in reply and not check(reply), reply
            before = inscription(reply)
            check(say("1"))
            reply = say("/undo")
            assert inscription(reply) == before and not check(reply), reply

            # Whoever takes his first proposal each time gets to an ending.
            for _ in range(20):
                reply = say("1")
                if check(reply):
                    break
            assert "The engraver stills the plate" in reply, reply
    assert game.returncode == 0


def play_long_inputs():
    for text, closes in [
        ("a" * 1_000_000, True),
        ("xq" + "abc" * 300_000, False),
        ("rats live on " * 2000 + "no evil star " * 2000 + "\nwolf\n/finish", True),
    ]:
        done = subprocess.run(COMMAND, input=text, text=True, capture_output=True, check=True)
        assert check(done.stdout) == closes


play_games()
play_long_inputs()
