"""Runs the built program, for the scripts beside this file."""
import os
import resource
import subprocess

PROGRAM = os.environ["PROGRAM"]


def run(lines, *options, seed=7):
    """Returns the replies to these lines, and the processor time that the whole run took."""
    before = resource.getrusage(resource.RUSAGE_CHILDREN)
    typed = "".join(f"/unknown\n{line}\n" for line in lines)
    command = [PROGRAM, "--seed", str(seed), *options]
    done = subprocess.run(command, input=typed, text=True, capture_output=True)
    after = resource.getrusage(resource.RUSAGE_CHILDREN)
    assert (done.returncode, done.stderr) == (0, ""), done.stderr
    seconds = after.ru_utime + after.ru_stime - before.ru_utime - before.ru_stime
    return done.stdout.split("There is no such command. /help lists them.\n\n")[1:], seconds
