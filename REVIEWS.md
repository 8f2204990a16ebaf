# Reviews

## 2027-01-08, at f7e9409

I ran the built program, piped and on real pseudo-terminals. I tried the ticket's cases; a hangup,
a frozen terminal, Ctrl-C, callers, a kill, a moved folder and a swapped unit partway through a
line; signals; consoles that die, hang, flood or echo; closed, full and stuck output; cut and linked
files; the relay piped into another; odd text; lines at the 1 MB limit; and diffs of lists of
100,000 entries. I didn't try another user, a power cut, sleep, or a disk that hangs or fails a sync.

### Bugs, worst first

Each starts from examples/mast.cfg and a new state folder.

1. **A line carries on past a command that the unit refused, and confirms half of a pair.** The
   console echoes, a byte at a time, as a serial line does. Save this as serial.py:

       import os, subprocess, sys, time
       for line in sys.stdin.buffer:
           answer = subprocess.run(sys.argv[1:], input=line, capture_output=True).stdout
           for byte in line + answer.removeprefix(b"radio> "):
               os.write(1, bytes([byte])); time.sleep(0.001)

   Run `./undo-unless relay --state s python3 serial.py ./undo-unless unit mast.cfg`, and pipe in
   this line, whose first command was copied along with its prompt:

       together radio> set radio/uplink/channel 149; set radio/uplink/security/key dry-socks; confirm

   - Right: "error: not a command, try help", "Skipped the rest of the line.", no change and exit 1,
     by rule 13. That's what happens without serial.py.
   - Seen, three times of three: no error is shown. The key is set and confirmed, the channel is
     still 36, and the exit code is 0.

2. **`recover` keeps no `undone` if someone else has added to a list that's on trial.** Type
   `set hostname a`, `append dns 10.40.0.3`, `set radio/uplink/channel 149` and
   `set radio/uplink/security/key dry-socks`. After the last report, kill the relay with SIGKILL.
   Give the unit `append dns 10.40.0.4` directly, and run `recover`.
   - Right: `undone` has all five changes, as it does if the relay isn't killed. NOTES.md says that
     it has "anyone else's changes too". No disk failed here, and no rollback had begun.
   - Seen: "The copy `undone` is left alone, since the unit may be half restored." Everything is
     rolled back and there's no `undone`, so the work has to be retyped from the log. It's the same
     if the other person just puts the bad channel back to 36.

3. **After a hangup, nothing says that a line's last command was refused.** With `--delay 100ms`,
   type `together set radio/uplink/channel 149; set radio/uplink/securty/key dry-socks`, with that
   typo, and hang up 0.3 s later. Read the log, and run `status` and `confirm` elsewhere.
   - Right: the log says that the key was refused. README.md says that it has "what happened while
     you were away", and that the rest of a line carries on.
   - Seen: the log has the channel's report, and then "The input has ended." Neither it nor either
     call mentions the key, a refusal or a skip. Half of the pair is kept, with exit 0.

4. **Some signals end the relay with the change in place** (minor). Type `delete dns`, and after its
   report send SIGABRT, as a watchdog would.
   - Right: a rollback, which NOTES.md promises for any signal "that would end the relay and can be
     caught". Linux lets a program catch this one, though `stet doc unix.SignalKind` says that
     `receive_signals` can't.
   - Seen: the relay dies with dns still gone. It's the same with SIGSYS, SIGTRAP, SIGSTKFLT,
     SIGILL, SIGBUS, SIGFPE and SIGSEGV.

5. **Control characters beyond ASCII are forwarded** (minor). Pipe in
   `printf 'set e x\xc2\x85y\xc2\x9b\nconfirm\n'`, which has U+0085 and U+009B.
   - Right: "Not forwarded:" and exit 1, which NOTES.md gives for a line with a control character.
   - Seen: both are stored on the unit, with exit 0, though the report masks them.

### For the owner to decide

I saw each of these. The rules allow them, but they could hurt.

- **A change can make its own rollback impossible.** With serial.py, at about 9,600 baud, two values
  of 5,000 bytes make the listing take longer than the default `--answer-time`. Every attempt then
  fails with "the unit didn't answer in time", though it's answering, and the changes stay (exit 4).
  `recover --answer-time 30s` does restore it.
- **A notice ahead of an error hides the refusal.** If the console prints "uplink down" and then
  "error: no such item", `together delete nope; set b 2; confirm` keeps `b`, with exit 0.
- **A piped line can confirm the change that cut the link.** Hang up during the first command of
  `together set radio/uplink/channel 149; confirm`, and 149 is kept. Sent as two lines, it's rolled
  back. Also, a `rollback` called during such a line waits, and then gets "No change is on trial."
  and exit 0, with the changes kept.
- **The deadline can drop the rest of a line without a trace.** Send
  `together save x; set radio/uplink/channel 44` just before it, and hang up. The channel is in
  neither the log nor `undone`. Rule 14 doesn't name this exception.
- **Trying to get work back can lose it.** Type `set hostname x`, then `load undone`, and press
  Ctrl-C during the load. `undone` now has only the hostname. Any small trial that's rolled back
  replaces it in the same way.
- **A script can confirm without a whole line.** The unit refuses `together;set b 1;set c 2`, which
  has no space. A later `confirm` keeps the script's other changes, with exit 0.
- **A confirmation can still be blind.** At a frozen terminal, a `confirm` that comes 0.1 s after a
  change counts, though the report was never shown.

### What's called proved

In a scratch copy, I planted five slips, and all 157 claims were still proved. None is in the
program, and README.md now says where those proofs stop.

- The session's loop drops the rest of a line once its terminal has gone.
- A line goes back in the queue as it's taken up, and so is typed again.
- A typed `rollback` is taken for `confirm`.
- A `together` line's own `confirm` isn't marked as early.
- A confirmation removes some other file than trial.json.
