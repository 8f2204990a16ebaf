# Reviews

## 2027-01-08, at f7e9409

I ran the built program, piped and on real pseudo-terminals. I tried the ticket's cases; a hangup,
a frozen terminal, Ctrl-C, callers, a kill, a moved folder and a swapped unit partway through a
line; signals; consoles that die, hang, flood or echo; closed, full and stuck output; cut and linked
files; the relay piped into another; odd text; lines at the 1 MB limit; and diffs of lists of
100,000 entries. I didn't try another user, a power cut, sleep, or a disk that hangs or fails a sync.

### Bugs, worst first

Each starts from examples/mast.cfg and a new state folder.

1. **A line carries on past a command that the unit refused, and confirms half of a pair.** The
   console echoes, a byte at a time, as a serial line does. Save this as serial.py:

       import os, subprocess, sys, time
       for line in sys.stdin.buffer:
           answer = subprocess.run(sys.argv[1:], input=line, capture_output=True).stdout
           for byte in line + answer.removeprefix(b"radio> "):
               os.write(1, bytes([byte])); time.sleep(0.001)

   Run `./undo-unless relay --state s python3 serial.py ./undo-unless unit mast.cfg`, and pipe in
   this line, whose first command was copied along with its prompt:

       together radio> set radio/uplink/channel 149; set radio/uplink/security/key dry-socks; confirm

   - Right: "error: not a command, try help", "Skipped the rest of the line.", no change and exit 1,
     by rule 13. That's what happens without serial.py.
   - Seen, three times of three: no error is shown. The key is set and confirmed, the channel is
     still 36, and the exit code is 0.

2. **`recover` keeps no `undone` if someone else has added to a list that's on trial.** Type
   `set hostname a`, `append dns 10.40.0.3`, `set radio/uplink/channel 149` and
   `set radio/uplink/security/key dry-socks`. After the last report, kill the relay with SIGKILL.
   Give the unit `append dns 10.40.0.4` directly, and run `recover`.
   - Right: `undone` has all five changes, as it does if the relay isn't killed. NOTES.md says that
     it has "anyone else's changes too". No disk failed here, and no rollback had begun.
   - Seen: "The copy `undone` is left alone, since the unit may be half restored." Everything is
     rolled back and there's no `undone`, so the work has to be retyped from the log. It's the same
     if the other person just puts the bad channel back to 36.

3. **After a hangup, nothing says that a line's last command was refused.** With `--delay 100ms`,
   type `together set radio/uplink/channel 149; set radio/uplink/securty/key dry-socks`, with that
   typo, and hang up 0.3 s later. Read the log, and run `status` and `confirm` elsewhere.
   - Right: the log says that the key was refused. README.md says that it has "what happened while
     you were away", and that the rest of a line carries on.
   - Seen: the log has the channel's report, and then "The input has ended." Neither it nor either
     call mentions the key, a refusal or a skip. Half of the pair is kept, with exit 0.

4. **Some signals end the relay with the change in place** (minor). Type `delete dns`, and after its
   report send SIGABRT, as a watchdog would.
   - Right: a rollback, which NOTES.md promises for any signal "that would end the relay and can be
     caught". Linux lets a program catch this one, though `stet doc unix.SignalKind` says that
     `receive_signals` can't.
   - Seen: the relay dies with dns still gone. It's the same with SIGSYS, SIGTRAP, SIGSTKFLT,
     SIGILL, SIGBUS, SIGFPE and SIGSEGV.

5. **Control characters beyond ASCII are forwarded** (minor). Pipe in
   `printf 'set e x\xc2\x85y\xc2\x9b\nconfirm\n'`, which has U+0085 and U+009B.
   - Right: "Not forwarded:" and exit 1, which NOTES.md gives for a line with a control character.
   - Seen: both are stored on the unit, with exit 0, though the report masks them.

### For the owner to decide

I saw each of these. The rules allow them, but they could hurt.

- **A change can make its own rollback impossible.** With serial.py, at about 9,600 baud, two values
  of 5,000 bytes make the listing take longer than the default `--answer-time`. Every attempt then
  fails with "the unit didn't answer in time", though it's answering, and the changes stay (exit 4).
  `recover --answer-time 30s` does restore it.
- **A notice ahead of an error hides the refusal.** If the console prints "uplink down" and then
  "error: no such item", `together delete nope; set b 2; confirm` keeps `b`, with exit 0.
- **A piped line can confirm the change that cut the link.** Hang up during the first command of
  `together set radio/uplink/channel 149; confirm`, and 149 is kept. Sent as two lines, it's rolled
  back. Also, a `rollback` called during such a line waits, and then gets "No change is on trial."
  and exit 0, with the changes kept.
- **The deadline can drop the rest of a line without a trace.** Send
  `together save x; set radio/uplink/channel 44` just before it, and hang up. The channel is in
  neither the log nor `undone`. Rule 14 doesn't name this exception.
- **Trying to get work back can lose it.** Type `set hostname x`, then `load undone`, and press
  Ctrl-C during the load. `undone` now has only the hostname. Any small trial that's rolled back
  replaces it in the same way.
- **A script can confirm without a whole line.** The unit refuses `together;set b 1;set c 2`, which
  has no space. A later `confirm` keeps the script's other changes, with exit 0.
- **A confirmation can still be blind.** At a frozen terminal, a `confirm` that comes 0.1 s after a
  change counts, though the report was never shown.

### What's called proved

In a scratch copy, I planted five slips, and all 157 claims were still proved. None is in the
program, and README.md now says where those proofs stop.

- The session's loop drops the rest of a line once its terminal has gone.
- A line goes back in the queue as it's taken up, and so is typed again.
- A typed `rollback` is taken for `confirm`.
- A `together` line's own `confirm` isn't marked as early.
- A confirmation removes some other file than trial.json.

## 2027-01-08, a second review, at 9260297

I looked where the first review didn't. Under strace, I made syncs and removals fail, crawl and
hang. I also tried races at the terminal, a pager, edited long lines, early confirmations on a busy
machine, long rollbacks, huge times, odd state paths and copies, a value of 40 MB, 300 reopenings of
the console, and 300 generated sessions that were killed and then recovered. I didn't try another
user, a power cut or sleep. No code has changed, so the first review's bugs are still open.

### Bugs, worst first

Each starts from examples/mast.cfg and a new state folder. The numbers go on from those above.

6. **Enter followed at once by Ctrl-C can hang the relay, and then nothing is rolled back.** A radio
   link that stalls can deliver both keys in one burst. Run this beside the program and mast.cfg:

       import os, pty, time
       command = "./undo-unless relay --state s --trial 1s ./undo-unless unit mast.cfg".split()
       for attempt in range(500):
           pid, terminal = pty.fork()
           if pid == 0: os.execv(command[0], command)
           os.write(terminal, b"delete dns\r")
           while b"[undo in" not in os.read(terminal, 4096): pass
           time.sleep(0.01); os.write(terminal, b"\r\x03"); give_up = time.time() + 30
           while not os.waitpid(pid, os.WNOHANG)[0]:
               time.sleep(0.01)
               assert time.time() < give_up, (attempt, "dns" in open("mast.cfg").read())
           os.close(terminal)

   - Right: a rollback at once, or at the latest by the deadline, by rule 2.
   - Seen, in 19 of 900 tries with the keys up to 0.3 ms apart: dns stays deleted. The deadline,
     SIGTERM and a `rollback` from another terminal all do nothing. Another Enter frees the relay,
     but a technician who has been cut off can't send one. The script met it in two runs of three.
   - It also hangs with no Ctrl-C, if its output is piped to `less`. I typed `delete dns` and `show`,
     and pressed Enter ten times. In 4 of 20 runs, there was no rollback until the terminal hung up.

7. **A rollback that fails late is never tried again.** Add a list `guests` of 1,600 entries to
   mast.cfg, and give the unit `--delay 200ms`. Type `delete guests` and `rollback`. Five minutes
   later, end the console's process once.
   - Right: it's "tried again every 5 seconds, for `--retry-time`", as NOTES.md says, and exits 3.
   - Seen: "ROLLBACK FAILED" at that first failure, with exit 4 and 119 entries missing. `recover`
     then finished it in one run.
   - A quicker case has `--answer-time 30s --retry-time 30s`. Type `delete dns`, send the console
     SIGSTOP, and type `rollback`. It gives up without once opening a new console.

8. **A line that the terminal cut short is forwarded after a Backspace.** At a terminal, paste
   `set certificate `, 6,000 `x`s and a stray space. Press Backspace and Enter, and then confirm.
   - Right: "Not forwarded:", as without the Backspace, since part of the value has been lost.
   - Seen: a certificate of 4,078 bytes is set and confirmed, with no warning and exit 0.

9. **A hung disk stops the rollback if the relay's output goes to a file on it.** Run the relay with
   `--trial 3s` and `> out`, and type `delete dns`. After its report, hang the writes to that file by
   `strace -f -p PID -P "$PWD/out" -e inject=write,writev:delay_enter=60s`.
   - Right: a rollback after 3 s. NOTES.md says that a hung disk doesn't stop one, but for a rename.
   - Seen: none after 45 s. It came as soon as the write was let through.

10. **An indented copy is called damaged** (minor). Save mast.cfg as s/copies/a.cfg, with four spaces
    before every line, and type `diff a`.
    - Right: "The unit already matches a." NOTES.md allows "any indentation".
    - Seen: "the copy is damaged or cut short at line 1". An indented `end` is refused too.

### For the owner to decide

I saw each of these. The rules allow them, but they could hurt.

- **Work done by hand after an interrupted rollback is lost for good.** Kill the relay during a
  rollback, and set a new uplink key directly on the unit. The next run puts the old key back. The
  new one is in neither `undone` nor the log, and nothing says that `undone` lacks it.
- **A change can land after "Rolled back."** The unit outlives its console, as a remote one would
  (I used `setsid -w`), and takes longer over one `set` than `--answer-time` and the trial together.
  The rollback finds nothing to undo, and exits 3. The bad channel then arrives, with no trial.
- **A frozen terminal locks the technician out.** After a `confirm` from another terminal, the old
  relay still holds the folder. A new one is refused, and no call ends the old one.
- **`help` can undo a colleague's change.** If theirs lands while `help` is being answered, the relay
  prints "The opposite of `help` is: delete tills", opens a trial, and rolls it back.
- **A refused confirmation can leave the change in place.** If syncs fail during `confirm`, and the
  relay is then killed, `recover` says "No trial was left open." and exits 0. If they hang, the
  refusal takes 60 s, and holds up a rollback that's due.
- **`load before` can take back two trials.** That follows a kill just after a confirmation, and
  nothing says that `before` is out of date.
