# Notes

## Rules that must always hold
1. My change never reaches the unit until the configuration from before it is safely on disk.
2. If I don't confirm in time, my changes are undone, whatever keys I press, and even if my terminal
   has hung up or frozen.
3. A rollback brings back removed sections, replaced values and the order of lists, and leaves the
   rest alone.
4. A section is always restored before anything inside it.
5. I'm only told that a rollback succeeded when a fresh listing matches the original.
6. Once a rollback has started, I can't confirm.
7. Once I'm told that a change is confirmed, it's never undone.
8. Unless it's in a script that I feed to the relay, a confirmation keeps only changes that were
   reported before it arrived.
9. A line of mine is never typed into the unit twice, however often the console is opened.
10. A load that didn't finish can never be confirmed.
11. I'm only told that a copy is loaded when a fresh listing has exactly its settings.
12. `undone` is never half loaded or half restored, but for the one case under Copies.
13. A line's commands reach the unit in order, once at most, and none after one that was refused.
    Unless a rollback has started, the log tells me which that was.
14. Being cut off partway through a line doesn't lose the rest of its changes.
15. Within the limits that README.md gives, a slow or dropped console doesn't make a rollback give
    up.

## Other rules
- The console language is this project's own, and the simulated unit speaks it.
- All the changes since the last confirmation are one trial, and are kept or undone together.
- Each line that changes the unit, or whose effect is unknown, starts the period again. Others don't.
- If the technician puts everything back by hand, the trial ends by itself.
- A rollback also undoes what anyone else changed on the unit during the trial.
- A rollback ends the session, so that the rest of a pasted script isn't applied by itself.
- After a hangup, the trial runs to its end, since a good change can also cut a session.
- Time that the relay's machine spends asleep doesn't count toward a trial.
- Ctrl-C, Ctrl-Z and any other signal that would end the relay and can be caught, apart from a
  hangup, start the rollback at once, and can't stop it. The end of the input is treated as a hangup.
- A relay in the background goes on with its trial or rollback. It reads nothing there, and after
  `stty tostop` its output waits too. A warning from Stet's runtime at startup can then stop it.
- The relay finishes its exchange with the unit before it takes up a confirmation, a signal or the
  deadline. A confirmation or a line that has waited past the deadline is refused.
- A confirmation that arrived before the report of the latest line that changed the unit, or whose
  effect is unknown, is refused. With no trial open, or past the deadline, it's told that instead.
  A typed one arrives with its newline, and a call as it connects. Calls are held to this rule even
  if the relay's own input is a script.
- A change counts as reported once the relay has said so, even to a terminal that's frozen or gone.
- Typing that doesn't pause holds a report up for at most a second. Every confirmation then counts
  as early until the relay has caught up with that typing.
- A confirmation from another terminal is refused while a typed `rollback` is waiting at the relay's
  terminal, and is told that even if it's also early. The relay reads ahead for up to a second to
  find one. A `rollback` that's waiting in a script refuses nothing.
- A confirmation that's otherwise good counts even if its caller has gone.
- A line isn't forwarded if it has a control character, isn't UTF-8 or lacks its newline. Nor is
  one of 4,095 bytes from a terminal, which may have cut it short. Each makes the exit code 1 if
  nothing is rolled back, as do waiting lines that a signal drops.
- A line of more than 1,048,576 bytes, not counting its newline, counts as those do. It's refused
  once, without waiting for its end, and the rest of it is skipped. A rollback has no such limit.
- A line that the unit refuses doesn't affect the exit code, and nor does output that's lost.
- A rollback's first failure is the end of its first attempt. Another attempt is made if it would
  start within `--retry-time`. The pauses count toward that, and so do opening a console and any
  command that's refused or never fully answered. The relay's own `show` and `echo` count as
  accepted commands, so a slow listing doesn't use the time up.
- When the unit refuses a command in a rollback, that attempt skips the rest for that item, and goes
  on with the other items.
- An answer includes the console's echo of the command. Toward a rollback's limit of 16 MiB, CR LF
  counts as one byte.
- Whenever a console is opened, it's sent an `echo`, and until it answers, another at 30% and at 55%
  of `--answer-time`. It needn't show a prompt first. It fails if it has answered none when that time
  is up. One that was only slow then gets the full time for each of the others.
- A console that discards its input and is also slow gets no more time. If it's only ready at half
  of `--answer-time`, it has 45% of that time for its first answer.
- A console that had been working, and is found closed by `show` or by the listing that comes before
  a line or a rollback's commands, is opened again at once, one time, with no error. One that has
  only gone silent isn't. If it closes after that listing, the line's effect is unknown, or that
  attempt at the rollback fails.
- A trial's changes and its rollback are never typed into a unit with another serial number.
- If the disk fails during a confirmation, it's refused and the trial goes on. The saved copy may
  be gone, though, and then only the running relay can roll that trial back. If its rollback fails,
  it tries to save the original again, and says whether it could.
- The program keeps to package.stet's limit on files. Under it, the runtime makes a save's rename on
  the main thread, so a disk that hangs in that call holds up the rollback.
- A full or hung disk doesn't stop a running relay's rollback, but for the rename above. A save gets
  30 seconds, but a log entry, or a save that a rollback's commands wait for, gets 2. A later run
  only has to lock the folder and read trial.json.
- While the state folder is moved, removed or replaced, nothing is forwarded or confirmed, and no
  copy is read or written.
- A damaged trial.json stops the relay from starting. Removing that file abandons the trial.
- A state folder has one relay at a time, which answers only its own user. Its files are private,
  since they and the log have the unit's keys in them. The log is never trimmed. A folder that was
  already there keeps its mode, with a warning if that's open to others.
- The state folder holds a Unix socket, so a relative path to it can have only about 90 bytes.

## Several commands on a line
- A word ends at a space, so `together;show` is an ordinary line, and goes to the unit. Inside a
  `together` line, a value can't have a `;`.
- The whole line arrives with its newline. So at a terminal, its `confirm` is early if any change
  has been reported since then, even its own. There's no prompt between its commands.
- Once a line is taken up, it carries on past a hangup or the end of the input, which is reported
  after its last command. A hangup drops one that's still waiting, like any other line.
- Lines and calls wait for the last command, even a `rollback` or a `status`. The deadline and a
  signal to stop come ahead of the next command.
- A `rollback` anywhere in a waiting `together` line counts as a typed `rollback` that's waiting,
  unless that line will be refused whole.
- The unit has refused a command if its answer begins with `error: `, unless that's just the text of
  an `echo`. If a console that echoes `show` doesn't echo the command exactly, any row that begins
  that way and isn't part of the command is a refusal.
- The relay has refused a command that would make the exit code 1 on a line of its own, or that
  comes once a rollback has started. A load that doesn't finish is refused too.
- After a refusal, or a command whose effect is unknown, any that follow are skipped. That's said
  once, and logged unless a rollback has started. It counts as a line that isn't forwarded, and
  what's on trial stays on trial.
- A `together` line that's refused whole is logged whole, unless it's over the limit on a line's
  size or was never taken up. Control characters are masked there. An ordinary line's refusal isn't
  logged.

## Copies
- A copy is a listing in the state folder, as copies/NAME.cfg. A name is 1 to 64 ASCII letters,
  digits, `-` and `_`. After a power cut, a copy is the old one or the new one, whole.
- One that's put there by hand may have its items in any order, and any indentation. Otherwise it's
  read as strictly as the unit's listing. It has to be a plain file, and not a link.
- `save` refuses a name that exists, and `before` and `undone`. If the disk fails at the very end of
  a save, it's refused, but the copy may be there, whole.
- `copies` lists the names in byte order, each with its file's time in UTC. It leaves out files that
  aren't named like copies, and doesn't check what's in the rest.
- `save`, `copies` and `diff` change neither the unit nor the deadline.
- A bad name, or a copy that's missing, unreadable, damaged or another unit's, is refused whole. A
  refusal counts as a line that isn't forwarded, and so does a `copies` that can't read the folder.
- A load is one change, under every rule for changes. It types what a rollback to that copy would.
  If the unit already matches, it changes nothing, not even the deadline.
- A load that began in time carries on past a hangup or the earlier deadline. Lines and calls wait
  for it, even a `rollback`.
- A load is unfinished if the unit refuses a command, the console fails, the last listing doesn't
  match, or a signal to stop comes by the end of that listing. It then types no more, and the whole
  trial is rolled back at once. A console or a disk that fails before it begins only refuses it.
- `before` is the original of the latest trial that was confirmed. It's written just after the
  confirmation, so a crash between the two leaves the older one.
- `undone` is the unit as the latest rollback found it, with anyone else's changes too. After an
  unfinished load, it's the unit from just before that load. If that's the trial's original,
  `undone` is left alone.
- `undone` may lack the trial's last line in one case: a rollback couldn't note on disk that it had
  begun, undid just that line, and was then interrupted. There's no second save to tell that apart.
  If it had undone more, the next run leaves `undone` alone.
- If `before` or `undone` can't be written, the relay says so and goes on, with the same exit code.
- An older release didn't note that a rollback had begun. So a trial that it left replaces `undone`
  only if the unit still has all of that trial's changes, including the last line's.
