#!/usr/bin/env python3
"""Gives the built relay lines, and a value to restore, that are at or far over its limit."""
import os
import subprocess
from pathlib import Path

from relays import PROGRAM

FLASH = Path("long.cfg")


def relay_command(trial):
    return [PROGRAM, "relay", "--state", "long", "--trial", trial, PROGRAM, "unit", FLASH]


def peak_kilobytes(line_megabytes):
    FLASH.write_text("unit RU-1\nend\n")
    relay = subprocess.Popen(relay_command("1h"), stdin=subprocess.PIPE, stdout=subprocess.DEVNULL)
    for _ in range(line_megabytes):
        relay.stdin.write(b" " * 1_000_000)
    relay.stdin.write(b"\nset hostname b\nconfirm\n")
    relay.stdin.close()

    _, _, usage = os.wait4(relay.pid, 0)
    assert FLASH.read_text() == "unit RU-1\nhostname = b\nend\n"
    return usage.ru_maxrss


assert peak_kilobytes(400) < peak_kilobytes(2) + 10_000, "memory grew with the line"

# A line that never ends doesn't put the rollback off, and the limit isn't on what's restored.
original = f"unit RU-1\ncertificate = {'x' * 3_000_000}\nend\n"
FLASH.write_text(original)
script = '{ echo delete certificate; cat /dev/zero; } | "$@"'
result = subprocess.run(["sh", "-c", script, "sh", *relay_command("3s")], stdout=subprocess.PIPE)
assert result.returncode == 3 and FLASH.read_text() == original
assert result.stdout.count(b"Not forwarded") == 1

# The longest line that's allowed can be full of commands.
FLASH.write_text("unit RU-1\nend\n")
line = f"together set a 1;{'status;' * 149_000}set b 2;confirm".ljust(1_048_576, ";")
result = subprocess.run(relay_command("1h"), input=f"{line}\n".encode(), stdout=subprocess.PIPE)
assert result.returncode == 0 and FLASH.read_text() == "unit RU-1\na = 1\nb = 2\nend\n"
assert result.stdout.count(b"The rollback starts in") == 149_000
