#!/usr/bin/env python3
"""Checks that nothing at a real terminal holds up the built relay's rollback."""
import itertools
import os
import random
import signal
import termios
import time
from contextlib import contextmanager

from relays import Relay


@contextmanager
def on_trial(case, period, wrapper=()):
    """Gives a relay that's waiting at its prompt, with `delete dns` on trial."""
    with Relay(case, period, wrapper=wrapper, wait_seconds=15) as relay:
        relay.type("delete dns\r", "[undo in")
        yield relay


def press_apart(relay, keys, gap):
    """Sends the keys that many seconds apart, or with no gap, in one write."""
    for piece in keys if gap else [keys]:
        relay.press(piece)
        resume = time.perf_counter() + gap
        while time.perf_counter() < resume:  # A sleep can't be this short.
            pass


def share_terminal(relay):
    """Starts another program that reads the same terminal, as a pager does."""
    shared = os.open(os.readlink(f"/proc/{relay.pid}/fd/0"), os.O_RDONLY | os.O_NOCTTY)
    relay.run_beside("cat", stdin=shared)
    os.close(shared)


# Ctrl-C empties the terminal's input, so the line that Enter ended may be gone when it's read.
for attempt in range(600):
    with on_trial(f"Enter and Ctrl-C, try {attempt}", "1s") as relay:
        time.sleep(0.005)
        press_apart(relay, "\r\x03", gap=attempt % 31 * 0.00001)
        relay.expect_rolled_back()

SETUPS = {
    "usual": lambda relay: None,
    "shared": share_terminal,
    "reads wait for five bytes": lambda relay: relay.turn_off(termios.ICANON, 5, tenths=255),
    "reads never wait": lambda relay: relay.turn_off(termios.ICANON, min_bytes=0),
}

# Enter, a letter, Backspace, Ctrl-D, Ctrl-Q, Ctrl-S, Ctrl-U and Ctrl-V, and the keys that signal.
PLAIN_KEYS = "\r\r\rx\x7f\x04\x11\x13\x15\x16"
SIGNAL_KEYS = "\x03\x1a\x1c"

# Whatever the terminal's state, and whatever was pressed, each way of starting a rollback works
# with no further key.
draw = random.Random(1)
CAUSES = ["deadline"] + ["signal", "call", "key"] * 6
for setup, is_flooded, cause in itertools.product(SETUPS, [False, True], CAUSES):
    keys = "".join(draw.choices(PLAIN_KEYS, k=draw.randint(1, 8)))
    if cause == "key":
        keys = keys.rstrip("\x16") + draw.choice(SIGNAL_KEYS)  # Ctrl-V would quote it.

    case = (setup, keys, is_flooded, cause)
    with on_trial(case, "1s" if cause == "deadline" else "1h") as relay:
        SETUPS[setup](relay)
        press_apart(relay, keys, gap=draw.choice([0, 0.00003, 0.0003]))
        if is_flooded:
            relay.run_beside(["yes", ""], stdout=relay.keyboard)  # Enter is held down.

        time.sleep(0.01)
        if cause == "signal":
            os.kill(relay.pid, signal.SIGTERM)
        if cause == "call":
            relay.call("rollback")

        # After Ctrl-S, the relay only exits once it can print.
        relay.wait_until(relay.is_restored)

# After `su`, the terminal is still the first user's, so opening it again by its own path is denied.
AFTER_SU = """strace -D --quiet=all -o /dev/null -P /proc/self/fd/0 -P /proc/self/fd/1
    -e trace=openat -e inject=openat:error=EACCES""".split()

with on_trial("a read after su", "1s", AFTER_SU) as relay:
    relay.turn_off(termios.ICANON, min_bytes=5, tenths=255)
    relay.press("x")
    relay.wait_until(relay.is_restored)

with on_trial("a write after su", "3s", AFTER_SU) as relay:
    relay.press("show\r" * 600)  # Nobody reads the listings, so they fill the terminal.
    relay.wait_until(relay.is_restored)
