#!/usr/bin/env python3
"""Runs the built relay on a real pseudo-terminal, which is then frozen, hung up or interrupted."""
import os
import subprocess
import sys
import termios
import threading
from contextlib import contextmanager

from relays import PROGRAM, Relay

ORIGINAL = """unit RU-1
radio {
  uplink {
    channel = 36
  }
}
rules [
  1 allow crew
  2 deny all
]
end
"""


@contextmanager
def at_prompt(case, trial, **options):
    with Relay(case, trial, original=ORIGINAL, **options) as relay:
        relay.wait_for("radio> ")
        yield relay


def paste(relay, pieces):
    """Types the pieces as fast as the terminal takes them, while the test goes on."""
    keyboard = os.dup(relay.keyboard)  # The relay's own is closed, and reused, once its case ends.

    def write_all():
        for piece in pieces:
            os.write(keyboard, piece.encode())
        os.close(keyboard)

    threading.Thread(target=write_all, daemon=True).start()


def kill_and_recover(relay):
    relay.kill()
    recovery = relay.run_beside([PROGRAM, "recover", "--state", relay.state, *relay.console])
    assert recovery.wait() == 3 and relay.is_restored()


os.umask(0)  # The relay has to make its files private by itself.

with at_prompt("hangup", "3s") as relay:
    relay.type("delete radio\r", "[undo in")
    for path in [relay.state, relay.state / "trial.json", relay.state / "log"]:
        assert path.stat().st_mode & 0o077 == 0, f"{path} isn't private"
    relay.hang_up()
    relay.expect_rolled_back()

# With SIGHUP ignored, only a failed read tells the relay that its terminal has gone.
IGNORING_HANGUP = ["sh", "-c", 'trap "" HUP; exec "$@"', "sh"]
with at_prompt("no-signal", "3s", wrapper=IGNORING_HANGUP) as relay:
    relay.type("delete radio\r", "[undo in")
    relay.hang_up()
    relay.expect_rolled_back()
    assert relay.has_logged("The input has ended.")

# The rest of a paste goes with the terminal then too.
with at_prompt("no-signal-paste", "1h", wrapper=IGNORING_HANGUP, delay="100ms") as relay:
    relay.type("".join(f"set a {number}\r" for number in range(20)), "On trial")
    relay.hang_up()
    relay.wait_for_log("The input has ended.")
    assert "a = 19" not in relay.flash.read_text()

# A paste can't confirm itself, even if it's more than the terminal can hold.
for size in [0, 2, 200]:
    for modes in [termios.ECHO, termios.ECHO | termios.ICANON]:
        with at_prompt(f"paste-{size}-{modes}", "1h") as relay:
            relay.turn_off(modes)
            paste(relay, ["delete radio\r" + (" " * 999 + "\r") * size + "confirm\r"])
            assert "it was sent before" in relay.wait_for("onfirmed")
            relay.type("confirm\r", "Confirmed. The changes are kept.")

# Typing that never stops doesn't put the rollback off.
with at_prompt("flood", "2s") as relay:
    relay.turn_off(termios.ECHO | termios.ICANON)
    is_done = threading.Event()
    relay.press("delete radio\r")
    paste(relay, ("x" * 100 for _ in iter(is_done.is_set, True)))
    relay.wait_for("Rolling back")
    is_done.set()
    relay.expect_rolled_back()

# A serial program discards its waiting input as it sets its terminal up.
DISCARDING = """
import os, subprocess, sys, termios, time
time.sleep(0.5)
termios.tcflush(0, termios.TCIFLUSH)
unit = subprocess.Popen(sys.argv[2:], stdout=subprocess.PIPE)
unit.stdout.read(len(sys.argv[1]))
while output := unit.stdout.read1():
    os.write(1, output)
"""
for left_out in ["", "radio> "]:
    wrapper = [sys.executable, "-c", DISCARDING, left_out]
    with at_prompt(f"discarding-{len(left_out)}", "1s", console_wrapper=wrapper) as relay:
        relay.type("delete rules\r", "On trial")
        relay.expect_rolled_back()

with at_prompt("reconnect", "1h") as relay:
    long_value = "x" * 100_000  # This is far more than a terminal's usual limit on a line.
    relay.turn_off(termios.ICANON | termios.ECHO)
    relay.type(f"set certificate {long_value}\r", "[undo in")
    relay.hang_up()
    relay.wait_for_log("The input has ended.")
    assert relay.call("confirm").wait() == 0
    assert relay.exit_code() == 0
    assert f"certificate = {long_value}\n" in relay.flash.read_text()

with at_prompt("frozen", "3s") as relay:
    relay.type("move rules 2 1\r", "[undo in")
    relay.press("\x13" + "show\r" * 200)  # Ctrl-S stops all output.
    relay.wait_for_log("Rolled back.")
    relay.type("\x11", "Rolled back.")  # Ctrl-Q lets the relay finish printing, and exit.
    relay.expect_rolled_back()

for name, key in [("ctrl-c", "\x03"), ("ctrl-z", "\x1a")]:
    with at_prompt(name, "1h") as relay:
        relay.type("set radio/uplink/channel 149\r", "[undo in")
        relay.type(key, "\n* Rolling back")
        relay.expect_rolled_back()

# In its usual modes, a terminal keeps just the first 4,095 bytes of a line.
for size in [4094, 4096, 6000]:
    for padding in ["", "  "]:
        with at_prompt(f"long-{size}-{len(padding)}", "1h") as relay:
            line = f"{padding}set certificate ".ljust(size, "x")
            relay.type(f"{line}\r", "* ")
            flash = relay.flash.read_text()
            if size < 4095:
                assert f"certificate = {line.split()[-1]}\n" in flash
            else:
                assert flash == ORIGINAL, "part of a line was forwarded"

with at_prompt("copies", "1h") as relay:
    relay.type("save morning\r", "Saved morning.")
    relay.type("delete radio\r", "[undo in")
    relay.type("confirm\r", "Confirmed.")
    for path in [relay.state / "copies", relay.copy_path("morning"), relay.copy_path("before")]:
        assert path.stat().st_mode & 0o077 == 0, f"{path} isn't private"

    # Reading a named pipe would keep the relay waiting for a writer.
    os.mkfifo(relay.copy_path("pipe"))
    relay.type("load pipe\r", "Not loaded: ")

BIG = ORIGINAL.replace("radio {", "".join(f"k{n:02} = {n}\n" for n in range(1, 41)) + "radio {")


def begin_load(relay):
    """Starts a load that takes longer than the trial, and waits until it's partway."""
    relay.copy_path("big").parent.mkdir()
    relay.copy_path("big").write_text(BIG)
    relay.type("load big\r", "Loading big.")
    relay.wait_until(lambda: "k05" in relay.flash.read_text())


with at_prompt("load-confirmed", "3s", delay="100ms") as relay:
    relay.type("set hostname x\r", "On trial")
    begin_load(relay)
    assert "it was sent before" in relay.call("confirm").stdout.read()
    assert relay.call("confirm").wait() == 0
    assert relay.flash.read_text() == BIG and relay.copy_path("before").read_text() == ORIGINAL

with at_prompt("load-ctrl-c", "3s", delay="100ms") as relay:
    begin_load(relay)
    relay.type("\x03", "Rolling back: the load of big didn't finish.")
    relay.expect_rolled_back()
    assert not relay.has_logged("delete k40") and not relay.copy_path("undone").exists()

with at_prompt("load-killed", "3s", delay="100ms") as relay:
    begin_load(relay)
    kill_and_recover(relay)
    assert not relay.has_logged("delete k40") and not relay.copy_path("undone").exists()

# The trial runs out after the load, and then its rollback is killed.
with at_prompt("load-hangup", "3s", delay="100ms") as relay:
    begin_load(relay)
    relay.hang_up()
    relay.wait_for_log("the trial ran out")
    relay.wait_until(lambda: "k05" not in relay.flash.read_text())
    kill_and_recover(relay)
    assert relay.copy_path("undone").read_text() == BIG

PAIR = "together set radio/uplink/channel 149; set radio/uplink/key dry-socks\r"


def begin_pair(relay):
    relay.press(PAIR)
    relay.wait_until((relay.state / "trial.json").exists)


for wrapper in [[], IGNORING_HANGUP]:
    with at_prompt(f"pair-hangup-{len(wrapper)}", "1h", wrapper=wrapper, delay="100ms") as relay:
        begin_pair(relay)
        relay.hang_up()
        relay.wait_for_log("The input has ended.")
        assert relay.call("confirm").wait() == 0
        assert relay.exit_code() == 0
        assert relay.flash.read_text() == ORIGINAL.replace("36", "149\n    key = dry-socks")

with at_prompt("together-ctrl-c", "1h", delay="200ms") as relay:
    begin_pair(relay)
    relay.type("\x03", "Rolling back")
    relay.expect_rolled_back()
    assert not relay.has_logged("dry-socks")

with at_prompt("together-load", "1h", delay="100ms") as relay:
    relay.copy_path("undone").parent.mkdir()
    relay.copy_path("undone").write_text(ORIGINAL.replace("36", "149").replace("crew", "tills"))
    relay.type("together load undone; set radio/uplink/channel 44\rdelete rules\r", "Loading")
    relay.hang_up()
    relay.wait_for_log("`set radio/uplink/channel 44`")
    assert relay.call("confirm").wait() == 0
    assert relay.flash.read_text() == ORIGINAL.replace("36", "44").replace("crew", "tills")

# The kernel stops a job that reads its terminal from the background, or writes to it after
# `stty tostop`.
os.umask(0o022)  # Otherwise Stet's runtime writes a warning, which the relay can't hold back.
for setting in ["-tostop", "tostop"]:
    with at_prompt(f"background{setting}", "1h") as relay:
        relay.type("delete radio\r", "[undo in")
        relay.kill()

        relay.start(wrapper=["sh", "-mc", f'stty {setting}; "$@" & exec sleep 60', "sh"])
        relay.press("meant for the shell\r")
        relay.wait_for_log("Rolled back.")
        assert relay.is_restored()
