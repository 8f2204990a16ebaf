"""Starts the built relay for the other scripts, and plays its technician."""
import itertools
import os
import pty
import select
import signal
import subprocess
import termios
import time
from pathlib import Path

PROGRAM = os.path.abspath(os.environ["PROGRAM"])
MAST = Path(__file__).parent.parent.joinpath("examples", "mast.cfg").read_text()
FOLDERS = (Path(f"relay-{os.getpid()}-{number}") for number in itertools.count())


class Relay:
    """A relay and a simulated unit in a folder of their own. Use it in a `with`.

    `case` names it in a failure, and `wait_seconds` limits each wait. A wrapper is a command that
    runs the relay or the unit. The relay is on a pseudo-terminal, unless it `is_piped`.
    """

    def __init__(self, case, trial="2m", *, options=(), original=MAST, delay="0s", wrapper=(),
                 console_wrapper=(), is_piped=False, wait_seconds=30):
        folder = next(FOLDERS)
        folder.mkdir()
        self.case, self.original, self.wait_seconds = case, original, wait_seconds
        self.state, self.flash = folder / "state", folder / "mast.cfg"
        self.flash.write_text(original)
        self.console = [*console_wrapper, PROGRAM, "unit", "--delay", delay, self.flash]
        self.options = ["--state", self.state, "--trial", trial, *options]
        self.helpers = []
        self.start(wrapper, is_piped)

    def start(self, wrapper, is_piped=False):
        command = [*wrapper, PROGRAM, "relay", *self.options, *self.console]
        self.pid, self.keyboard, self.screen = (on_pipes if is_piped else on_terminal)(command)
        self.status = None

    def __enter__(self):
        return self

    def __exit__(self, *_):
        for helper in self.helpers:
            helper.kill()
            helper.wait()
        self.kill()
        self.hang_up()

    def press(self, keys):
        os.write(self.keyboard, keys.encode())

    def read(self):
        assert select.select([self.screen], [], [], self.wait_seconds)[0], f"{self.case}: no output"
        return os.read(self.screen, 65536)

    def wait_for(self, expected):
        """Returns what the relay prints from now until it has printed that."""
        seen = b""
        while expected.encode() not in seen:
            more = self.read()
            assert more, f"{self.case}: no {expected!r} in {seen}"
            seen += more
        return seen.decode()

    def type(self, keys, expected):
        self.press(keys)
        self.wait_for(expected)

    def end_script(self, lines=""):
        """Ends a piped relay's input with these lines, and returns the rest of its output."""
        self.press(lines)
        os.close(self.keyboard)
        self.keyboard = None
        give_up = time.monotonic() + self.wait_seconds
        output = b""
        while more := self.read():
            assert time.monotonic() < give_up, f"{self.case}: still running after {output}"
            output += more
        return output.decode()

    def turn_off(self, local_modes, min_bytes=1, tenths=0):
        """Without ICANON, a read of the terminal then waits as after `stty min N time T`."""
        modes = termios.tcgetattr(self.keyboard)
        modes[3] &= ~local_modes
        modes[6][termios.VMIN], modes[6][termios.VTIME] = min_bytes, tenths
        termios.tcsetattr(self.keyboard, termios.TCSANOW, modes)

    def hang_up(self):
        for descriptor in {self.keyboard, self.screen} - {None}:
            os.close(descriptor)
        self.keyboard = self.screen = None

    def kill(self):
        if not self.has_exited():
            os.kill(self.pid, signal.SIGKILL)
            self.exit_code()

    def run_beside(self, command, stdin=None, stdout=subprocess.DEVNULL):
        """Starts another program, which is killed along with the relay."""
        self.helpers.append(subprocess.Popen(command, stdin=stdin, stdout=stdout, text=True))
        return self.helpers[-1]

    def call(self, request):
        """Starts a call from another terminal."""
        return self.run_beside([PROGRAM, request, "--state", self.state], stdout=subprocess.PIPE)

    def wait_until(self, condition):
        give_up = time.monotonic() + self.wait_seconds
        while not condition():
            assert time.monotonic() < give_up, f"{self.case}: gave up waiting"
            time.sleep(0.002)

    def has_logged(self, text):
        log = self.state / "log"
        return log.exists() and text in log.read_text()

    def wait_for_log(self, text):
        self.wait_until(lambda: self.has_logged(text))

    def copy_path(self, name):
        return self.state / "copies" / f"{name}.cfg"

    def has_exited(self):
        if self.status is None:
            pid, status = os.waitpid(self.pid, os.WNOHANG)
            if pid:
                self.status = os.waitstatus_to_exitcode(status)
        return self.status is not None

    def exit_code(self):
        self.wait_until(self.has_exited)
        return self.status

    def is_restored(self):
        return self.flash.read_text() == self.original

    def expect_rolled_back(self):
        assert self.exit_code() == 3, self.case
        assert self.is_restored() and self.has_logged("Rolled back."), self.case


def on_terminal(command):
    pid, terminal = pty.fork()
    if pid == 0:
        os.execvp(command[0], command)
    return pid, terminal, terminal


def on_pipes(command):
    (stdin, keyboard), (screen, stdout) = os.pipe(), os.pipe()
    streams = [(os.POSIX_SPAWN_DUP2, stdin, 0), (os.POSIX_SPAWN_DUP2, stdout, 1)]
    pid = os.posix_spawnp(command[0], command, os.environ, file_actions=streams)
    os.close(stdin)
    os.close(stdout)
    return pid, keyboard, screen
