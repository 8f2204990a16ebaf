#!/usr/bin/env python3
"""Times how long the built program's rollback waits for an answer that never ends."""
import json
import subprocess
import sys
import time
from pathlib import Path

from relays import PROGRAM

SAVED = Path("endless", "trial.json")
MEBIBYTE = 1 << 20

# It answers `echo` as usual, and runs its argument for `show`.
CONSOLE = """
import sys, time
def send(text):
    print(text, end="", flush=True)
def dots():
    while True:
        send(".")
        time.sleep(0.1)
for line in sys.stdin:
    if line.startswith("echo "):
        send(line[5:] + "radio> ")
    else:
        exec(sys.argv[1])
"""


def seconds_to_give_up(show):
    options = ["--state", SAVED.parent, "--answer-time", "1s", "--retry-time", "0s"]
    command = [PROGRAM, "recover", *options, sys.executable, "-c", CONSOLE, show]
    start = time.monotonic()
    result = subprocess.run(command, capture_output=True, timeout=60)
    assert result.returncode == 4 and b"didn't answer in time" in result.stdout and SAVED.exists()
    return time.monotonic() - start


SAVED.parent.mkdir(mode=0o700)
ORIGINAL = "unit RU-1\nend\n"
SAVED.write_text(json.dumps({"original": ORIGINAL, "previous": ORIGINAL, "change": "set a 1"}))

for show, seconds in [
    ("dots()", 10),
    ("send('.')", 1),
    (f"send('x' * {16 * MEBIBYTE - 1000}); dots()", 10),
    (f"send('x' * {16 * MEBIBYTE}); dots()", 1),
    ("while True: send('x' * 65536)", 1),
    ("while True: send('\\r' * 65536)", 1),
]:
    taken = seconds_to_give_up(show)
    assert seconds <= taken < seconds + 5, f"{show} was given {taken} s"
