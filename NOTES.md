# Notes

## Rules that must always hold
README.md's limits say where the program falls short of these.

1. My change never reaches the unit until the configuration from before it is safely on disk.
2. If I don't confirm in time, my changes are undone, whatever keys I press, and even if my terminal
   has hung up or frozen, or the console is slow or drops.
3. A rollback brings back removed sections, replaced values and the order of lists, each section
   before anything inside it, and leaves the rest alone.
4. I'm only told that a rollback succeeded when a fresh listing matches the original, or that a copy
   is loaded when one has exactly its settings.
5. I can't confirm once a rollback has started, or after a load that didn't finish.
6. Once I'm told that a change is confirmed, it's never undone.
7. Unless it's in a script that I feed to the relay, a confirmation keeps only changes that were
   reported before it arrived.
8. My lines, and a line's commands, reach the unit in order and once at most, however often the
   console is opened.
9. None of a line's commands follows one that was refused. Unless a rollback has started, the log
   tells me which that was.
10. Being cut off partway through a line doesn't lose the rest of its changes, unless the deadline
    comes first.
11. `undone` is never half loaded or half restored, but for the one case under Copies.

## Other rules

### Lines
- A line isn't forwarded if it has an ASCII control character, isn't UTF-8, lacks its newline or has
  more than 1,048,576 bytes before it. Control characters beyond ASCII are forwarded, and are masked
  on the screen. A line that's too long is refused once, without waiting for its end. A rollback has
  no such limit.
- Waiting lines that a signal drops count as not forwarded. Output that's lost doesn't affect the
  exit code.
- A line whose effect is unknown counts as a change. One that changes nothing leaves the deadline
  alone, as do `save`, `copies`, `diff` and a load that has nothing to do.
- If the technician puts everything back, the trial ends by itself.
- The relay finishes its exchange with the unit before it acts on a confirmation, a signal or the
  deadline. A confirmation or a line that has waited past the deadline is refused.
- Ctrl-Z, and any signal that would end the relay apart from a hangup and those in README.md's
  limits, act as Ctrl-C does. None of them can stop a rollback. Sending it SIGSTOP, SIGTTIN or
  SIGTTOU suspends it.
- A relay in the background goes on with its trial or rollback. It reads nothing there, and after
  `stty tostop` its output waits too. A warning from Stet's runtime at startup can then stop it.

### Confirmations
- A typed confirmation arrives with its line's newline, and a call as it connects. A call can be
  early even if the relay's own input is a script. With no trial open, or past the deadline, an
  early one is told that instead.
- Typing that doesn't pause holds a report up for at most a second. Every confirmation then counts
  as early until the relay has caught up with that typing.
- A confirmation from another terminal is refused while a `rollback` is waiting at the relay's
  terminal, alone or in a well-formed `together` line, and is told that even if it's also early. The
  relay reads ahead for up to a second to find one. One that's waiting in a script refuses nothing.
- A confirmation that's otherwise good counts even if its caller has gone.

### Several commands on a line
- Inside a `together` line, a value can't have a `;`. There's no prompt between its commands, and a
  hangup or the end of the input is reported after the last.
- The unit has refused a command if its answer begins with `error: `, unless that's just the text of
  an `echo`. If a console that echoes `show` doesn't echo the command exactly, any row that begins
  that way and isn't part of the command is a refusal.
- The relay has refused a command that would make the exit code 1 on a line of its own, or that
  comes once a rollback has started. A load that doesn't finish is refused too.
- A skip is said once, and logged unless a rollback has started.
- A `together` line that's refused whole is logged whole, unless it's over the limit on a line's
  size or never got its turn. Control characters are masked there. An ordinary line's refusal isn't
  logged.

### The console
- Whenever a console is opened, it's sent an `echo`, and until it answers, another at 30% and at 55%
  of `--answer-time`. It needn't show a prompt first. It fails if it has answered none when that
  time is up, even if it discarded the first two. One that was only slow then gets the full time for
  each of the others.
- A console that had been working, and is found closed by `show` or by the listing that comes before
  a line or a rollback's commands, is opened again at once, one time, with no error. One that has
  only gone silent isn't. If it closes after that listing, the line's effect is unknown, or that
  attempt at the rollback fails.
- An answer includes the console's echo of the command. Toward a rollback's limit of 16 MiB, CR LF
  counts as one byte.
- When the unit refuses a command in a rollback, that attempt skips the rest for that item, and goes
  on with the other items.
- Another attempt is made if it would start within `--retry-time` of the end of the first. The
  pauses count toward that, and so do opening a console and any command that's refused or never
  fully answered. The relay's own `show` and `echo` count as accepted commands, so a slow listing
  doesn't use the time up.

### The state folder
- A state folder has one relay at a time. Its files are private, since they and the log have the
  unit's keys in them. The log is never trimmed. A folder that was already there keeps its mode,
  with a warning if that's open to others.
- It holds a Unix socket, so a relative path to it can have only about 90 bytes.
- While it's moved, removed or replaced, nothing is forwarded or confirmed, and no copy is read or
  written.
- A damaged trial.json stops the relay from starting. Removing that file abandons the trial.
- A full or hung disk doesn't stop a running relay's rollback, but for the hangs in README.md's
  limits. A save gets 30 seconds, but a log entry, or a save that a rollback's commands wait for,
  gets 2. A later run only has to lock the folder and read trial.json.
- If the log, `before` or `undone` can't be written, the relay says so and goes on, with the same
  exit code.
- A rollback that fails tries to save the original again, and says whether it could.

### Copies
- After a power cut, a copy is the old one or the new one, whole. If the disk fails at the very end
  of a `save`, it's refused, but the copy may be there.
- A copy's items may have any indentation, but its first line and its `end` may have none. Otherwise
  it's read as strictly as the unit's listing. It has to be a plain file, and not a link.
- `copies` lists the names in byte order, each with its file's time in UTC. It leaves out files that
  aren't named like copies, and doesn't check what's in the rest.
- `save` refuses the names `before` and `undone`. A copy that's missing, unreadable, damaged or
  another unit's is refused whole.
- A load types what a rollback to that copy would. One that began in time carries on past the
  earlier deadline, and lines and calls wait for it, even a `rollback`. A signal to stop leaves it
  unfinished up to the end of its last listing. A console or a disk that fails before it begins only
  refuses it.
- `undone` has anyone else's changes too, within README.md's limits. It's left alone if it would be
  the trial's original.
- `undone` may lack the trial's last line in one case: a rollback couldn't note on disk that it had
  begun, undid just that line, and was then interrupted. If it had undone more, the next run leaves
  `undone` alone.
- An older release didn't note that a rollback had begun. So a trial that it left replaces `undone`
  only if the unit still has all of that trial's changes, including the last line's.
