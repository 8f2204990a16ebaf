#!/usr/bin/env python3
"""Checks that nothing at a real terminal holds up the built relay's rollback."""
import itertools
import os
import pty
import random
import select
import shutil
import signal
import subprocess
import termios
import time
from pathlib import Path

PROGRAM = os.path.abspath(os.environ["PROGRAM"])
MAST = Path(__file__).parent.parent.joinpath("examples", "mast.cfg").read_text()
FLASH = Path("keys.cfg")
STATE = Path("keys")


def wait_until(condition, case):
    give_up = time.monotonic() + 15
    while not condition():
        assert time.monotonic() < give_up, f"the relay was held up: {case}"
        time.sleep(0.002)


class Trial:
    """A relay that's waiting at its prompt, with `delete dns` on trial."""

    def __init__(self, period, *wrapper):
        FLASH.write_text(MAST)
        shutil.rmtree(STATE, ignore_errors=True)
        self.status = None
        self.helpers = []
        self.pid, self.terminal = pty.fork()
        if self.pid == 0:
            options = ["--state", STATE, "--trial", period]
            command = [*wrapper, PROGRAM, "relay", *options, PROGRAM, "unit", FLASH]
            os.execvp(command[0], command)

    def __enter__(self):
        os.write(self.terminal, b"delete dns\r")
        seen = b""
        while b"[undo in" not in seen:
            assert select.select([self.terminal], [], [], 30)[0], f"no prompt in {seen}"
            seen += os.read(self.terminal, 4096)
        return self

    def __exit__(self, *_):
        for helper in self.helpers:
            helper.kill()
            helper.wait()
        if self.status is None:
            os.kill(self.pid, signal.SIGKILL)
            os.waitpid(self.pid, 0)
        os.close(self.terminal)

    def press(self, keys, gap):
        """Sends the keys that many seconds apart, or with no gap, in one write."""
        for piece in [bytes([key]) for key in keys] if gap else [keys]:
            os.write(self.terminal, piece)
            resume = time.perf_counter() + gap
            while time.perf_counter() < resume:  # A sleep can't be this short.
                pass

    def wait_for_bytes(self, count, tenths):
        """Has each read of the terminal wait for that many bytes, as `stty min N time T` does."""
        modes = termios.tcgetattr(self.terminal)
        modes[3] &= ~termios.ICANON
        modes[6][termios.VMIN], modes[6][termios.VTIME] = count, tenths
        termios.tcsetattr(self.terminal, termios.TCSANOW, modes)

    def share_terminal(self):
        """Starts another program that reads the same terminal, as a pager does."""
        shared = os.open(os.readlink(f"/proc/{self.pid}/fd/0"), os.O_RDONLY | os.O_NOCTTY)
        self.helpers.append(subprocess.Popen("cat", stdin=shared, stdout=subprocess.DEVNULL))
        os.close(shared)

    def hold_enter_down(self):
        self.helpers.append(subprocess.Popen(["yes", ""], stdout=self.terminal))

    def has_exited(self):
        pid, status = os.waitpid(self.pid, os.WNOHANG)
        if pid:
            self.status = os.waitstatus_to_exitcode(status)
        return pid != 0

    def expect_rolled_back(self, case):
        wait_until(self.has_exited, case)
        assert self.status == 3 and FLASH.read_text() == MAST, case


# Ctrl-C empties the terminal's input, so the line that Enter ended may be gone when it's read.
for attempt in range(600):
    with Trial("1s") as trial:
        time.sleep(0.005)
        trial.press(b"\r\x03", gap=attempt % 31 * 0.00001)
        trial.expect_rolled_back(f"Enter and Ctrl-C, try {attempt}")

SETUPS = {
    "usual": lambda trial: None,
    "shared": Trial.share_terminal,
    "reads wait for five bytes": lambda trial: trial.wait_for_bytes(5, 255),
    "reads never wait": lambda trial: trial.wait_for_bytes(0, 0),
}

# Enter, a letter, Backspace, Ctrl-D, Ctrl-Q, Ctrl-S, Ctrl-U and Ctrl-V, and the keys that signal.
PLAIN_KEYS = b"\r\r\rx\x7f\x04\x11\x13\x15\x16"
SIGNAL_KEYS = b"\x03\x1a\x1c"

# Whatever the terminal's state, and whatever was pressed, each way of starting a rollback works
# with no further key.
draw = random.Random(1)
CAUSES = ["deadline"] + ["signal", "call", "key"] * 6
for setup, is_flooded, cause in itertools.product(SETUPS, [False, True], CAUSES):
    keys = bytes(draw.choices(PLAIN_KEYS, k=draw.randint(1, 8)))
    if cause == "key":
        keys = keys.rstrip(b"\x16") + bytes([draw.choice(SIGNAL_KEYS)])  # Ctrl-V would quote it.

    with Trial("1s" if cause == "deadline" else "1h") as trial:
        SETUPS[setup](trial)
        trial.press(keys, gap=draw.choice([0, 0.00003, 0.0003]))
        if is_flooded:
            trial.hold_enter_down()

        time.sleep(0.01)
        if cause == "signal":
            os.kill(trial.pid, signal.SIGTERM)
        if cause == "call":
            call = [PROGRAM, "rollback", "--state", STATE]
            trial.helpers.append(subprocess.Popen(call, stdout=subprocess.DEVNULL))

        # After Ctrl-S, the relay only exits once it can print.
        wait_until(lambda: FLASH.read_text() == MAST, (setup, keys, is_flooded, cause))

# After `su`, the terminal is still the first user's, so opening it again by its own path is denied.
AFTER_SU = """strace -D --quiet=all -o /dev/null -P /proc/self/fd/0 -P /proc/self/fd/1
    -e trace=openat -e inject=openat:error=EACCES""".split()

with Trial("1s", *AFTER_SU) as trial:
    trial.wait_for_bytes(5, 255)
    trial.press(b"x", gap=0)
    wait_until(lambda: FLASH.read_text() == MAST, "a read after su")

with Trial("3s", *AFTER_SU) as trial:
    trial.press(b"show\r" * 600, gap=0)  # Nobody reads the listings, so they fill the terminal.
    wait_until(lambda: FLASH.read_text() == MAST, "a write after su")
