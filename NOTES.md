# Notes

## Open questions
- **Should a program that exits with 0 be restarted?** The spec only restarts after a crash, so it
  isn't. It's listed as `finished` until an operator starts it.
- **What if an exit can't be recorded, as on a full disk?** The spec says that it's recorded first,
  so that program stays down while the write is tried again each second. An owner who prefers
  uptime can pass `--exits /dev/null`, and rely on the log.
- **May a lone stuck viewer hold up a program forever?** Its pipe is paused, so the viewer never
  gets further behind in bytes. So "far behind" also means that it has been full for a minute.
- **Is a program's pipe read after it has died, if every viewer is full?** Yes, and that's the one
  exception to rule 3. Otherwise a slow viewer could delay the record of the exit.
- **What becomes of a line that never ends?** It can't be split, nor held without limit. So a line
  over `max_line_bytes` is left out whole, and a note takes its place.

## Rules that must always hold
1. The wait before a restart is never over the cap, and never shrinks as the failures add up.
2. Every exit is recorded with its status before that program starts again.
3. A program's output is read only while it has no viewers, or one of them has room.
4. A line that I'm sent is never split, or mixed with another program's.
5. As a viewer I get every line in order, or else I'm cut off and told how much I missed.
6. A program never runs twice at once, and one that I stopped stays stopped.
7. A crashed program comes back, until it has failed quickly the set number of times in a row.
