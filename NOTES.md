# Notes

## Open questions
- **Should a console that discards its input, and is also slow, get more time?** Until it answers,
  it can't be told from a dead one, which has to fail after `--answer-time`. So one that's only ready
  at half of that has 45% of it for its first answer. The alternative is to wait longer for both.

## Rules that must always hold
1. My change never reaches the unit until the configuration from before it is safely on disk.
2. If I don't confirm in time, my changes are undone, even if my terminal has hung up or frozen.
3. A rollback brings back removed sections, replaced values and the order of lists, and leaves the
   rest alone.
4. A section is always restored before anything inside it.
5. I'm only told that a rollback succeeded when a fresh listing matches the original.
6. Once a rollback has started, I can't confirm.
7. Once I'm told that a change is confirmed, it's never undone.
8. Unless it's in a script that I feed to the relay, a confirmation keeps only changes that were
   reported before it arrived.
9. A line of mine is never typed into the unit twice, however often the console is opened.

## Other rules
- The console language is this project's own, and the simulated unit speaks it.
- All the changes since the last confirmation are one trial, and are kept or undone together.
- Each line that changes the unit, or whose effect is unknown, starts the period again. Others don't.
- If the technician puts everything back by hand, the trial ends by itself.
- A rollback also undoes what anyone else changed on the unit during the trial.
- A rollback ends the session, so that the rest of a pasted script isn't applied by itself.
- After a hangup, the trial runs to its end, since a good change can also cut a session.
- Time that the relay's machine spends asleep doesn't count toward a trial.
- Ctrl-C, Ctrl-Z and any other signal that would end the relay and can be caught, apart from a
  hangup, start the rollback at once, and can't stop it. The end of the input is treated as a hangup.
- A relay in the background goes on with its trial or rollback. It reads nothing there, and after
  `stty tostop` its output waits too. A warning from Stet's runtime at startup can then stop it.
- The relay finishes its exchange with the unit before it takes up a confirmation, a signal or the
  deadline. A confirmation or a line that has waited past the deadline is refused.
- A confirmation that arrived before the report of the latest line that changed the unit, or whose
  effect is unknown, is refused. With no trial open, or past the deadline, it's told that instead.
  A typed one arrives with its newline, and a call as it connects. Calls are held to this rule even
  if the relay's own input is a script.
- A change counts as reported once the relay has said so, even to a terminal that's frozen or gone.
- Typing that doesn't pause holds a report up for at most a second. Every confirmation then counts
  as early until the relay has caught up with that typing.
- A confirmation from another terminal is refused while a typed `rollback` is waiting at the relay's
  terminal, and is told that even if it's also early. The relay reads ahead for up to a second to
  find one. A `rollback` that's waiting in a script refuses nothing.
- A confirmation that's otherwise good counts even if its caller has gone.
- A line isn't forwarded if it has a control character, isn't UTF-8 or lacks its newline. Nor is
  one of 4,095 bytes from a terminal, which may have cut it short. Each makes the exit code 1 if
  nothing is rolled back, as do waiting lines that a signal drops.
- A line of more than 1,048,576 bytes, not counting its newline, counts as those do. It's refused
  once, without waiting for its end, and the rest of it is skipped. A rollback has no such limit.
- A line that the unit refuses doesn't affect the exit code, and nor does output that's lost.
- A rollback that fails is tried again every 5 seconds, for `--retry-time`. When the unit refuses a
  command, that attempt skips the rest for that item, and goes on with the other items.
- Whenever a console is opened, it's sent an `echo`, and until it answers, another at 30% and at 55%
  of `--answer-time`. It needn't show a prompt first. It fails if it has answered none when that time
  is up. One that was only slow then gets the full time for each of the others.
- A console that had been working, and is found closed by `show` or by the listing that comes before
  a line or a rollback's commands, is opened again at once, one time, with no error. One that has
  only gone silent isn't. If it closes after that listing, the line's effect is unknown, or that
  attempt at the rollback fails.
- A trial's changes and its rollback are never typed into a unit with another serial number.
- If the disk fails during a confirmation, it's refused and the trial goes on. The saved copy may
  be gone, though, and then only the running relay can roll that trial back. If its rollback fails,
  it tries to save the original again, and says whether it could.
- The program keeps to package.stet's limit on files. Under it, the runtime makes a save's rename on
  the main thread, so a disk that hangs in that call holds up the rollback.
- A full or hung disk doesn't stop a running relay's rollback, but for the rename above. A save gets
  30 seconds, and a log entry 2. A later run only has to lock the folder and read trial.json.
- While the state folder is moved, removed or replaced, nothing is forwarded or confirmed.
- A damaged trial.json stops the relay from starting. Removing that file abandons the trial.
- A state folder has one relay at a time, which answers only its own user. Its files are private,
  since they and the log have the unit's keys in them. The log is never trimmed. A folder that was
  already there keeps its mode, with a warning if that's open to others.
- The state folder holds a Unix socket, so a relative path to it can have only about 90 bytes.
