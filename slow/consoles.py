#!/usr/bin/env python3
"""Runs the built program on slow and dropped consoles, in real time. It takes about two minutes.

Run it in an empty folder, with the program's path in PROGRAM.
"""
import os
import shutil
import signal
import subprocess
import sys
import time
from pathlib import Path

PROGRAM = os.path.abspath(os.environ["PROGRAM"])
MAST = Path(__file__).parent.parent.joinpath("examples", "mast.cfg").read_text()
FLASH = Path("mast.cfg")
UNIT = [PROGRAM, "unit", FLASH]

# It echoes, and sends a byte each millisecond.
SERIAL = [sys.executable, "-c", """
import os, subprocess, sys, time
for line in sys.stdin.buffer:
    answer = subprocess.run(sys.argv[1:], input=line, capture_output=True).stdout
    for byte in line + answer.removeprefix(b"radio> "):
        os.write(1, bytes([byte])); time.sleep(0.001)
""", *UNIT]


def start(arguments, original=MAST):
    FLASH.write_text(original)
    shutil.rmtree("state", ignore_errors=True)
    command = [PROGRAM, "relay", "--state", "state", *arguments]
    pipe = subprocess.PIPE
    return subprocess.Popen(command, stdin=pipe, stdout=pipe, text=True, bufsize=1)


def type_line(relay, line, expected):
    print(line, file=relay.stdin)
    assert any(expected in shown for shown in relay.stdout)


def signal_console(relay, kind):
    subprocess.run(["pkill", f"-{kind.value}", "-P", str(relay.pid)], check=True)


def expect_exit(relay, code, listing, lines=""):
    output, _ = relay.communicate(lines, timeout=120)
    assert relay.returncode == code and FLASH.read_text() == listing, output
    return output


value = "x" * 5000
expect_exit(start(SERIAL), 3, MAST, f"set cert {value}\nset cert2 {value}\nrollback\n")
assert Path("state/copies/undone.cfg").read_text().count(value) == 2

pair = "set radio/uplink/channel 149; set radio/uplink/security/key dry-socks"
output = expect_exit(start(SERIAL), 1, MAST, f"together radio> {pair}; confirm\n")
assert output.endswith("error: not a command, try help\n* Skipped the rest of the line.\n")

relay = start(["--answer-time", "6s", "--retry-time", "6s", *UNIT])
type_line(relay, "delete dns", "On trial")
signal_console(relay, signal.SIGSTOP)
assert expect_exit(relay, 3, MAST, "rollback\n").count("Not restored") == 1

guests = "".join(f"  {n} guest-{n}\n" for n in range(1, 201))
original = MAST.replace("hostname", f"guests [\n{guests}]\nhostname")
relay = start(["--retry-time", "15s", *UNIT, "--delay", "200ms"], original)
type_line(relay, "delete guests", "On trial")
type_line(relay, "rollback", "Rolling back")
for seconds in [17, 20]:
    time.sleep(seconds)
    signal_console(relay, signal.SIGKILL)

assert expect_exit(relay, 3, original).count("Not restored") == 2
