"""Runs the built program, $PROGRAM, for the scripts in this folder."""
import collections
import os
import subprocess
import time

# The lines of standard output, and those of standard error.
Answer = collections.namedtuple("Answer", ["printed", "said"])


def run(command, *arguments, **process):
    """Stops the script unless the command succeeds. `process` goes to `subprocess.run`."""
    start = time.monotonic()
    words = [os.environ["PROGRAM"], command, *arguments]
    ran = subprocess.run(words, capture_output=True, text=True, **process)
    assert ran.returncode == 0, (words, ran.returncode, ran.stderr)
    print(f"{command} took {time.monotonic() - start:.2f} s")
    return Answer(ran.stdout.splitlines(), ran.stderr.splitlines())
