#!/usr/bin/env python3
"""Runs the built program on slow and dropped consoles, in real time. It takes about two minutes.

Run it in an empty folder, with the program's path in PROGRAM.
"""
import signal
import subprocess
import sys
import time
from pathlib import Path

sys.path.append(str(Path(__file__).parent.parent / "test"))
from relays import MAST, Relay

# It echoes, and sends a byte each millisecond.
SERIAL = [sys.executable, "-c", """
import os, subprocess, sys, time
for line in sys.stdin.buffer:
    answer = subprocess.run(sys.argv[1:], input=line, capture_output=True).stdout
    for byte in line + answer.removeprefix(b"radio> "):
        os.write(1, bytes([byte])); time.sleep(0.001)
"""]


def piped_relay(case, **options):
    return Relay(case, is_piped=True, wait_seconds=120, **options)


def signal_console(relay, kind):
    subprocess.run(["pkill", f"-{kind.value}", "-P", str(relay.pid)], check=True)


# Changes that make the listing outlast --answer-time are still rolled back, and kept as `undone`.
with piped_relay("slow listing", console_wrapper=SERIAL) as relay:
    value = "x" * 5000
    relay.end_script(f"set cert {value}\nset cert2 {value}\nrollback\n")
    relay.expect_rolled_back()
    assert relay.copy_path("undone").read_text().count(value) == 2

# The echo of a command that was copied with its prompt doesn't hide the unit's refusal.
with piped_relay("copied prompt", console_wrapper=SERIAL) as relay:
    pair = "set radio/uplink/channel 149; set radio/uplink/security/key dry-socks"
    output = relay.end_script(f"together radio> {pair}; confirm\n")
    assert output.endswith("error: not a command, try help\n* Skipped the rest of the line.\n")
    assert relay.exit_code() == 1 and relay.is_restored()

# A first attempt that takes the whole of --retry-time to fail is followed by another.
with piped_relay("frozen console", options=["--answer-time", "6s", "--retry-time", "6s"]) as relay:
    relay.type("delete dns\n", "On trial")
    signal_console(relay, signal.SIGSTOP)
    assert relay.end_script("rollback\n").count("Not restored") == 1
    relay.expect_rolled_back()

# A rollback that's longer than --retry-time outlasts a console that drops late, twice.
guests = "".join(f"  {n} guest-{n}\n" for n in range(1, 201))
original = MAST.replace("hostname", f"guests [\n{guests}]\nhostname")
options = ["--retry-time", "15s"]
with piped_relay("dropped console", options=options, original=original, delay="200ms") as relay:
    relay.type("delete guests\n", "On trial")
    relay.type("rollback\n", "Rolling back")
    for seconds in [17, 20]:
        time.sleep(seconds)
        signal_console(relay, signal.SIGKILL)

    assert relay.end_script().count("Not restored") == 2
    relay.expect_rolled_back()
