#!/usr/bin/env python3
"""Checks that nothing at a real terminal holds up the built relay's rollback."""
import os
import pty
import select
import shutil
import signal
import time
from pathlib import Path

PROGRAM = os.path.abspath(os.environ["PROGRAM"])
MAST = Path(__file__).parent.parent.joinpath("examples", "mast.cfg").read_text()
FLASH = Path("keys.cfg")
STATE = Path("keys")


def wait_until(condition, case):
    give_up = time.monotonic() + 15
    while not condition():
        assert time.monotonic() < give_up, f"the relay was held up: {case}"
        time.sleep(0.002)


class Trial:
    """A relay that's waiting at its prompt, with `delete dns` on trial."""

    def __init__(self, period):
        FLASH.write_text(MAST)
        shutil.rmtree(STATE, ignore_errors=True)
        self.status = None
        self.pid, self.terminal = pty.fork()
        if self.pid == 0:
            options = ["--state", STATE, "--trial", period]
            os.execv(PROGRAM, [PROGRAM, "relay", *options, PROGRAM, "unit", FLASH])

    def __enter__(self):
        os.write(self.terminal, b"delete dns\r")
        seen = b""
        while b"[undo in" not in seen:
            assert select.select([self.terminal], [], [], 30)[0], f"no prompt in {seen}"
            seen += os.read(self.terminal, 4096)
        return self

    def __exit__(self, *_):
        if self.status is None:
            os.kill(self.pid, signal.SIGKILL)
            os.waitpid(self.pid, 0)
        os.close(self.terminal)

    def press(self, keys, gap):
        """Sends the keys that many seconds apart, or with no gap, in one write."""
        for piece in [bytes([key]) for key in keys] if gap else [keys]:
            os.write(self.terminal, piece)
            resume = time.perf_counter() + gap
            while time.perf_counter() < resume:  # A sleep can't be this short.
                pass

    def has_exited(self):
        pid, status = os.waitpid(self.pid, os.WNOHANG)
        if pid:
            self.status = os.waitstatus_to_exitcode(status)
        return pid != 0

    def expect_rolled_back(self, case):
        wait_until(self.has_exited, case)
        assert self.status == 3 and FLASH.read_text() == MAST, case


# Ctrl-C empties the terminal's input, so the line that Enter ended may be gone when it's read.
for attempt in range(600):
    with Trial("1s") as trial:
        time.sleep(0.005)
        trial.press(b"\r\x03", gap=attempt % 31 * 0.00001)
        trial.expect_rolled_back(f"Enter and Ctrl-C, try {attempt}")
