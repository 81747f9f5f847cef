#!/usr/bin/env python3
"""Has the built program /keep onto a real pipe, a huge file and a link."""
import os
import sys

sys.dont_write_bytecode = True
from program import run


def keep_onto_odd_files():
    """He neither waits on a pipe nor reads all of a huge file, and he follows a link."""
    os.mkfifo("pipe")
    with open("huge", "w") as file:
        file.truncate(1 << 36)
    os.symlink("target", "link")
    lines = ["/teach zebu", "/keep pipe", "/keep huge", "/keep link", "/ban rat", "/keep link"]
    [_, pipe, huge, dangling, _, linked], _ = run(lines)
    assert os.path.getsize("huge") == 1 << 36
    os.remove("huge")
    assert pipe == "He can't write that file.\n\n"
    assert huge == "That file holds something else. Choose another name.\n\n"
    assert dangling == linked == "The lists are kept.\n\n" and os.path.islink("link")
    with open("target") as file:
        assert file.read() == "/teach zebu\n/ban rat\n"


keep_onto_odd_files()
