#!/usr/bin/env python3
"""Runs the built relay on a real pseudo-terminal, which is then frozen, hung up or interrupted."""
import os
import pty
import select
import signal
import subprocess
import sys
import termios
import threading
import time
from pathlib import Path

PROGRAM = os.path.abspath(os.environ["PROGRAM"])
ORIGINAL = """unit RU-1
radio {
  uplink {
    channel = 36
  }
}
rules [
  1 allow crew
  2 deny all
]
end
"""


def wait_until(condition):
    give_up = time.monotonic() + 30
    while not condition():
        assert time.monotonic() < give_up, "gave up waiting"
        time.sleep(0.02)


class Relay:
    """A relay in a folder of its own, and the technician's end of its terminal."""

    def __init__(self, folder, trial, *wrapper, delay="0s", console_wrapper=()):
        os.mkdir(folder)
        self.state = Path(folder, "state")
        self.flash = Path(folder, "mast.cfg")
        self.flash.write_text(ORIGINAL)
        self.console = [*console_wrapper, PROGRAM, "unit", "--delay", delay, self.flash]
        self.start(trial, *wrapper)

    def start(self, trial, *wrapper):
        self.pid, self.terminal = pty.fork()
        if self.pid == 0:
            options = ["--state", self.state, "--trial", trial]
            command = [*wrapper, PROGRAM, "relay", *options, *self.console]
            os.execvp(command[0], command)

    def __enter__(self):
        self.type("", "radio> ")
        return self

    def __exit__(self, *_):
        if self.pid:
            os.kill(self.pid, signal.SIGKILL)

    def type(self, keys, expected):
        os.write(self.terminal, keys.encode())
        seen = b""
        while expected.encode() not in seen:
            assert select.select([self.terminal], [], [], 30)[0], f"no {expected!r} in {seen}"
            seen += os.read(self.terminal, 65536)
        return seen.decode()

    def paste(self, pieces):
        """Types the pieces as fast as the terminal takes them, while the test goes on."""

        def write_all():
            for piece in pieces:
                os.write(self.terminal, piece.encode())

        threading.Thread(target=write_all, daemon=True).start()

    def turn_off(self, local_modes):
        modes = termios.tcgetattr(self.terminal)
        modes[3] &= ~local_modes
        termios.tcsetattr(self.terminal, termios.TCSANOW, modes)

    def has_logged(self, text):
        log = self.state / "log"
        return log.exists() and text in log.read_text()

    def copy_path(self, name):
        return self.state / "copies" / f"{name}.cfg"

    def recover(self):
        """Kills the relay, and has a new run roll its trial back."""
        os.kill(self.pid, signal.SIGKILL)
        self.exit_code()
        command = [PROGRAM, "recover", "--state", self.state, *self.console]
        assert subprocess.run(command, stdout=subprocess.DEVNULL).returncode == 3
        assert self.flash.read_text() == ORIGINAL

    def exit_code(self):
        _, status = os.waitpid(self.pid, 0)
        self.pid = None
        return os.waitstatus_to_exitcode(status)

    def expect_rolled_back(self):
        assert self.exit_code() == 3
        assert self.flash.read_text() == ORIGINAL
        assert self.has_logged("Rolled back.")


os.umask(0)  # The relay has to make its files private by itself.

with Relay("hangup", "3s") as relay:
    relay.type("delete radio\r", "[undo in")
    for path in [relay.state, relay.state / "trial.json", relay.state / "log"]:
        assert path.stat().st_mode & 0o077 == 0, f"{path} isn't private"
    os.close(relay.terminal)
    relay.expect_rolled_back()

# With SIGHUP ignored, only a failed read tells the relay that its terminal has gone.
IGNORING_HANGUP = ["sh", "-c", 'trap "" HUP; exec "$@"', "sh"]
with Relay("no-signal", "3s", *IGNORING_HANGUP) as relay:
    relay.type("delete radio\r", "[undo in")
    os.close(relay.terminal)
    relay.expect_rolled_back()
    assert relay.has_logged("The input has ended.")

# The rest of a paste goes with the terminal then too.
with Relay("no-signal-paste", "1h", *IGNORING_HANGUP, delay="100ms") as relay:
    relay.type("".join(f"set a {number}\r" for number in range(20)), "On trial")
    os.close(relay.terminal)
    wait_until(lambda: relay.has_logged("The input has ended."))
    assert "a = 19" not in relay.flash.read_text()

# A paste can't confirm itself, even if it's more than the terminal can hold.
for size in [0, 2, 200]:
    for modes in [termios.ECHO, termios.ECHO | termios.ICANON]:
        with Relay(f"paste-{size}-{modes}", "1h") as relay:
            relay.turn_off(modes)
            relay.paste(["delete radio\r" + (" " * 999 + "\r") * size + "confirm\r"])
            assert "it was sent before" in relay.type("", "onfirmed")
            relay.type("confirm\r", "Confirmed. The changes are kept.")

# Typing that never stops doesn't put the rollback off.
with Relay("flood", "2s") as relay:
    relay.turn_off(termios.ECHO | termios.ICANON)
    is_done = threading.Event()
    relay.type("delete radio\r", "")
    relay.paste("x" * 100 for _ in iter(is_done.is_set, True))
    relay.type("", "Rolling back")
    is_done.set()
    relay.expect_rolled_back()

# A serial program discards its waiting input as it sets its terminal up.
DISCARDING = """
import os, subprocess, sys, termios, time
time.sleep(0.5)
termios.tcflush(0, termios.TCIFLUSH)
unit = subprocess.Popen(sys.argv[2:], stdout=subprocess.PIPE)
unit.stdout.read(len(sys.argv[1]))
while output := unit.stdout.read1():
    os.write(1, output)
"""
for left_out in ["", "radio> "]:
    wrapper = [sys.executable, "-c", DISCARDING, left_out]
    with Relay(f"discarding-{len(left_out)}", "1s", console_wrapper=wrapper) as relay:
        relay.type("delete rules\r", "On trial")
        relay.expect_rolled_back()

with Relay("reconnect", "1h") as relay:
    long_value = "x" * 100_000  # This is far more than a terminal's usual limit on a line.
    relay.turn_off(termios.ICANON | termios.ECHO)
    relay.type(f"set certificate {long_value}\r", "[undo in")
    os.close(relay.terminal)
    wait_until(lambda: relay.has_logged("The input has ended."))
    subprocess.run([PROGRAM, "confirm", "--state", relay.state], check=True)
    assert relay.exit_code() == 0
    assert f"certificate = {long_value}\n" in relay.flash.read_text()

with Relay("frozen", "3s") as relay:
    relay.type("move rules 2 1\r", "[undo in")
    os.write(relay.terminal, b"\x13" + b"show\r" * 200)  # Ctrl-S stops all output.
    wait_until(lambda: relay.has_logged("Rolled back."))
    relay.type("\x11", "Rolled back.")  # Ctrl-Q lets the relay finish printing, and exit.
    relay.expect_rolled_back()

for name, key in [("ctrl-c", "\x03"), ("ctrl-z", "\x1a")]:
    with Relay(name, "1h") as relay:
        relay.type("set radio/uplink/channel 149\r", "[undo in")
        relay.type(key, "\n* Rolling back")
        relay.expect_rolled_back()

# In its usual modes, a terminal keeps just the first 4,095 bytes of a line.
for size in [4094, 4096, 6000]:
    for padding in ["", "  "]:
        with Relay(f"long-{size}-{len(padding)}", "1h") as relay:
            line = f"{padding}set certificate ".ljust(size, "x")
            relay.type(f"{line}\r", "* ")
            flash = relay.flash.read_text()
            if size < 4095:
                assert f"certificate = {line.split()[-1]}\n" in flash
            else:
                assert flash == ORIGINAL, "part of a line was forwarded"

with Relay("copies", "1h") as relay:
    relay.type("save morning\r", "Saved morning.")
    relay.type("delete radio\r", "[undo in")
    relay.type("confirm\r", "Confirmed.")
    for path in [relay.state / "copies", relay.copy_path("morning"), relay.copy_path("before")]:
        assert path.stat().st_mode & 0o077 == 0, f"{path} isn't private"

    # Reading a named pipe would keep the relay waiting for a writer.
    os.mkfifo(relay.copy_path("pipe"))
    relay.type("load pipe\r", "Not loaded: ")

BIG = ORIGINAL.replace("radio {", "".join(f"k{n:02} = {n}\n" for n in range(1, 41)) + "radio {")


def begin_load(relay):
    """Starts a load that takes longer than the trial, and waits until it's partway."""
    relay.copy_path("big").parent.mkdir()
    relay.copy_path("big").write_text(BIG)
    relay.type("load big\r", "Loading big.")
    wait_until(lambda: "k05" in relay.flash.read_text())


with Relay("load-confirmed", "3s", delay="100ms") as relay:
    relay.type("set hostname x\r", "On trial")
    begin_load(relay)
    confirm = [PROGRAM, "confirm", "--state", relay.state]
    assert b"it was sent before" in subprocess.run(confirm, capture_output=True).stdout
    subprocess.run(confirm, check=True)
    assert relay.flash.read_text() == BIG and relay.copy_path("before").read_text() == ORIGINAL

with Relay("load-ctrl-c", "3s", delay="100ms") as relay:
    begin_load(relay)
    relay.type("\x03", "Rolling back: the load of big didn't finish.")
    relay.expect_rolled_back()
    assert not relay.has_logged("delete k40") and not relay.copy_path("undone").exists()

with Relay("load-killed", "3s", delay="100ms") as relay:
    begin_load(relay)
    relay.recover()
    assert not relay.has_logged("delete k40") and not relay.copy_path("undone").exists()

# The trial runs out after the load, and then its rollback is killed.
with Relay("load-hangup", "3s", delay="100ms") as relay:
    begin_load(relay)
    os.close(relay.terminal)
    wait_until(lambda: relay.has_logged("the trial ran out"))
    wait_until(lambda: "k05" not in relay.flash.read_text())
    relay.recover()
    assert relay.copy_path("undone").read_text() == BIG

PAIR = "together set radio/uplink/channel 149; set radio/uplink/key dry-socks\r"


def begin_pair(relay):
    relay.type(PAIR, "")
    wait_until((relay.state / "trial.json").exists)


for wrapper in [[], IGNORING_HANGUP]:
    with Relay(f"together-hangup-{len(wrapper)}", "1h", *wrapper, delay="100ms") as relay:
        begin_pair(relay)
        os.close(relay.terminal)
        wait_until(lambda: relay.has_logged("The input has ended."))
        subprocess.run([PROGRAM, "confirm", "--state", relay.state], check=True)
        assert relay.exit_code() == 0
        assert relay.flash.read_text() == ORIGINAL.replace("36", "149\n    key = dry-socks")

with Relay("together-ctrl-c", "1h", delay="200ms") as relay:
    begin_pair(relay)
    relay.type("\x03", "Rolling back")
    relay.expect_rolled_back()
    assert not relay.has_logged("dry-socks")

with Relay("together-load", "1h", delay="100ms") as relay:
    relay.copy_path("undone").parent.mkdir()
    relay.copy_path("undone").write_text(ORIGINAL.replace("36", "149").replace("crew", "tills"))
    relay.type("together load undone; set radio/uplink/channel 44\rdelete rules\r", "Loading")
    os.close(relay.terminal)
    wait_until(lambda: relay.has_logged("`set radio/uplink/channel 44`"))
    subprocess.run([PROGRAM, "confirm", "--state", relay.state], check=True)
    assert relay.flash.read_text() == ORIGINAL.replace("36", "44").replace("crew", "tills")

# The kernel stops a job that reads its terminal from the background, or writes to it after
# `stty tostop`.
os.umask(0o022)  # Otherwise Stet's runtime writes a warning, which the relay can't hold back.
for setting in ["-tostop", "tostop"]:
    with Relay(f"background{setting}", "1h") as relay:
        relay.type("delete radio\r", "[undo in")
        os.kill(relay.pid, signal.SIGKILL)
        relay.exit_code()

        relay.start("1h", "sh", "-mc", f'stty {setting}; "$@" & exec sleep 60', "sh")
        relay.type("meant for the shell\r", "")
        wait_until(lambda: relay.has_logged("Rolled back."))
        assert relay.flash.read_text() == ORIGINAL
