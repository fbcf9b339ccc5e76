# Notes

## Open questions
- **Should a program that exits with 0 be restarted?** The spec only restarts after a crash, so it
  isn't. It's listed as `finished` until an operator starts it.
- **What if an exit can't be recorded, as on a full disk?** The spec says that it's recorded first,
  so that program stays down while the write is tried again each second. An owner who prefers
  uptime can pass `--exits /dev/null`, and rely on the log.
- **May a lone stuck viewer hold up a program forever?** Its pipe is paused, so the viewer never
  gets further behind in bytes. So "far behind" also means that it has taken nothing for a minute.
- **Is a program's pipe read after it has died, if every viewer is full?** Yes, and that's the one
  exception to rule 3. Otherwise a slow viewer could delay the record of the exit.
- **What becomes of a line that never ends?** It can't be split, nor held without limit. So a line
  over `max_line_bytes` is left out whole, and a note takes its place once it ends.
- **What if a process outlasts SIGKILL, as when it's stuck on a disk?** Within about 15 s it's
  recorded as killed, or as `unknown`, and the program may start again. That's an exception to
  rule 6. The alternative is to keep the program down.
- **Should a wrapper script's daemon get a grace of over 60 s?** Once the command's own process has
  ended, the rest are killed 60 s after the SIGTERM at the latest. A longer wait would take a second
  SIGTERM, which interrupts a cleanup, or would put off the restart after a crash.

## Rules that must always hold
1. The wait before a restart is never over the cap, and never shrinks as the failures add up.
2. Every exit is recorded with its status before that program starts again.
3. A program's output is read only while it has no viewers, or one of them has room.
4. A line that I'm sent is never split, or mixed with another program's.
5. As a viewer I get every line in order, or else I'm cut off and told exactly how much I missed.
   That goes for a shutdown too.
6. A program never runs twice at once, and one that I stopped stays stopped.
7. A crashed program comes back, until it has failed quickly the set number of times in a row.
8. No viewer can use up a program's grace, or keep an operator out.

## Other rules
- Only root and the supervisor's own user may connect. A request may have 64 KiB.
- Beyond 272 connections, a new one waits. One that hasn't sent its request isn't a viewer, so it
  can hold one of the operators' places for as long as it likes.
- A wrong config or command line exits with 2, and a request that fails or a viewer that's cut off
  exits with 1.
- The lock file is private to the user who first ran the supervisor, and stays after it ends.
- A program that can't be started counts as a quick failure, and is recorded like an exit.
- A crash after a healthy run sets the count of quick failures to 0, and so does any request that
  starts or stops the program. A start or a restart skips any wait.
- `start`, `stop` and `restart` answer once they're done. The latest request wins, so a restart that
  a stop overtakes gets an error. Starting a running program or stopping a stopped one does nothing.
- A request that overtakes a stop gives the program no new grace, and its viewers no new second.
- `list` shows a program as `held` while its exit can't be recorded.
- A program gets the supervisor's variables and working folder, and no input. When it ends, whatever
  it started is killed. If the supervisor is killed, so are the programs, and those exits aren't
  recorded.
- If a run's helper is killed, the run counts as killed by that signal. During a stop, what's left of
  it may first get the rest of its grace.
- A run ends with its process, even if another one still has its pipes. Those are closed 200 ms later.
- A program that reads from the supervisor's terminal is sent SIGTERM. Its exit counts like any other.
- SIGTERM, SIGINT and SIGHUP stop every program, and then the supervisor. It exits with 1 if an exit
  is still unrecorded.
- At a shutdown, a viewer that was already cut off may be told that it missed more than the log said,
  since the note then also counts the lines that were still on their way.
- A viewer that's cut off or detached keeps its place among the 256 until the rest of its reply
  fits in its socket, or it closes the connection.
- Lines keep their order within standard output and within standard error, but not between the two.
  A last line with no newline is sent when the program ends.
- The supervisor's notes count as lines, both among the recent ones and in what a viewer missed.
- On a terminal, `attach` replaces control characters other than tabs. In a pipe it changes nothing.
- The exits file is only ever added to, and may be moved away to rotate it. Run numbers begin at 1
  each time that the supervisor starts.
- A new exits file is private to the supervisor's user, since exits can't be recorded while anyone
  has it locked. One that's already there keeps its mode.
- If the log's reader stalls, log lines are dropped. The exits file isn't affected.
