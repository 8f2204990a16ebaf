# Notes

## Open questions
- **Which unit is it?** SPEC.md gives no console language, so this project defines one and ships a
  simulated unit that speaks it. A real unit would need its own listing and commands.
- **Does a hangup start the rollback at once?** Here it doesn't. The trial runs to its end, since a
  good change, such as a new address, can also cut a session. The technician can come back on
  another terminal and confirm.

## Rules that must always hold
1. My change never reaches the unit until the configuration from before it is safely on disk.
2. If I don't confirm in time, my changes are undone, even if my terminal has hung up or frozen.
3. A rollback brings back removed sections, replaced values and the order of lists, and leaves the
   rest alone.
4. A section is always restored before anything inside it.
5. I'm only told that a rollback succeeded when a fresh listing matches the original.
6. Once a rollback has started, I can't confirm.
7. Once I'm told that a change is confirmed, it's never undone.
