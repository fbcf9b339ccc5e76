# Notes

## Open questions
None.

## Rules that must always hold
1. **The wait before a restart** is never over the cap, and never shrinks as the failures add up.
   It's no further from its usual length than `jitter_percent` allows, and the wait that I'm told is
   the one that the supervisor keeps to.
   - A request or a reload may skip a wait, and a program that's held or pending stays down beyond
     it.
2. **A crashed program comes back,** until it has failed quickly the set number of times in a row.
3. **Every exit is recorded once,** with its status and under its own name, before that program
   starts again. That goes for any reloads, and for a shutdown too.
   - An exit goes unrecorded if the supervisor is killed, or if the exits file stays unwritable
     until a shutdown has ended.
4. **A program never runs twice at once,** and nothing that a reload starts runs beside anything
   that it stops.
   - A process that outlasts SIGKILL, as when it's stuck on a disk, is given up on within about
     15 s. The exit is recorded, as `unknown` if it wasn't seen, and the program may start again.
   - If a run's helper is killed, a process that has left the run's group runs on. So does the rest
     of the group, if the supervisor is killed too.
   - A supervisor that follows a killed one doesn't wait for the old programs to finish dying.
5. **A program that I stopped stays stopped.**
   - A stop ends with the program's removal. A name that's added back starts.
6. **A reload never stops or starts a program whose entry is unchanged.** One that's refused, or a
   dry run, changes nothing at all. Through any reloads, my requests and viewers reach only the
   programs that I named.
7. **A program's output is read only while it has no viewers, or one of them has room.**
   - A dead program's pipe is drained even if every viewer is full, so that no viewer can delay the
     record of its exit.
8. **As a viewer I get every line in order,** or else I'm cut off and told exactly how much I
   missed. No line is split, or mixed with another program's. That goes for a shutdown too.
   - At a shutdown, the rest of a line has to fit in the socket. README.md has the size.
9. **As a viewer that keeps reading at the least rate, I'm never cut off for taking too long.**
   - I may still be cut off for `max_lag.bytes`, for holding up a stop, or at a shutdown.
10. **No viewer can use up a program's grace, keep a program down, or keep an operator out.**

## Other rules
### Runs
- A program gets the supervisor's variables and working folder, and no input.
- A program that exits with 0 stays down. It's listed as `finished` until an operator starts it, or
  a reload gives it a new command.
- A program that can't be started counts as a quick failure, and is recorded like an exit.
- `healthy_after_ms` is counted from when the process had been started, and it's that process which
  has to be alive, and not one that it left behind.
- A crash after a healthy run sets the count of quick failures to 0, and so does any request that
  starts or stops the program. A start or a restart skips any wait.
- If a run's helper is killed, the run counts as killed by that signal. During a stop, what's left
  of it may first get the rest of its grace.
- A run ends with its process, even if another one still has its pipes. Those are closed 200 ms
  later.
- A program that reads from the supervisor's terminal is sent SIGTERM. Its exit counts like any
  other.

### Jitter
- A wait is picked evenly from those that `jitter_percent` allows, leaving out any that's over the
  cap, or shorter than the program's last wait.
- Whatever sets the count of quick failures to 0 also forgets the last wait.
- Picks are in steps of 1 ms, so a usual wait of a few milliseconds may get no jitter. The log's
  `delay_ms` leaves out any fraction that comes from the config, and `list` rounds up to seconds.

### The exits file and the log
- A write that fails is tried again each second, or every 50 ms during a shutdown. A shutdown's 5 s
  count from the signal, if that's later than the last program's end. Meanwhile viewers stay
  attached, and `list` is answered.
- The exits file is only ever added to, and may be moved away to rotate it. Run numbers begin at 1
  each time that the supervisor starts.
- A new exits file is private to the supervisor's user, so that nobody else can lock it. One that's
  already there keeps its mode.
- The lock file is private to the user who first ran the supervisor, and stays after it ends.
- If the log's reader stalls, log lines are dropped. The exits file isn't affected.

### Requests
- A wrong config or command line exits with 2, and a request that fails or a viewer that's cut off
  exits with 1.
- `start`, `stop` and `restart` answer once they're done. The latest request wins, so a restart that
  a stop overtakes gets an error. Starting a running program or stopping a stopped one does nothing.
- A request that overtakes a stop gives the program no new grace, and its viewers no new second.
- Only root and the supervisor's own user may connect. Beyond 272 connections, or as many as the
  open files allow, a new one waits. A request may have 64 KiB.
- A connection that has sent no whole request 60 s after it got its place gets `.error no request`,
  and is closed.

### Viewers
- Lines keep their order within standard output and within standard error, but not between the two.
  A last line with no newline is sent when the program ends.
- A note takes the place of a line over `max_line_bytes`, once that line ends.
- The supervisor's notes count as lines, both among the recent ones and in what a viewer missed.
- A stuck viewer is cut off after `max_lag.ms`, even if it's the only one. Its socket is looked at
  every 100 ms, or four times in `max_lag.ms` if that's more often, so it may get two looks longer.
- A viewer that's cut off or detached keeps its place among the viewers until the rest of its reply
  fits in its socket, or it closes the connection.
- At a shutdown, a viewer that was already cut off may be told that it missed more than the log
  said, since the note then also counts the lines that were still on their way.
- On a terminal, `attach` replaces control characters other than tabs. In a pipe it changes nothing.

### Open files
- Every configured program has its open files set aside, even if it's stopped. One that a reload
  removes keeps them until it has ended, and those that it adds then take them over.
- A reload counts the viewers that still hold a place, and all other connections if there are more
  than 16.
- Without /proc, inherited files aren't counted against the limit.

### Reloads
- A reload logs its outcome. If `serve` would refuse the config, the answer is `.error` with the
  reason, on one line. A config that's a pipe or a device is refused too, since reading it could
  hang the supervisor.
- Programs are matched by name, and compared with their defaults filled in. An unchanged one keeps
  its process, state, wait, count and viewers. `list` follows the new config's order.
- An *added* program starts. A name that was there earlier carries on its run numbers, but has no
  recent lines.
- A *removed* one is stopped as by `stop`, and new requests can't name it. Once it has ended, its
  viewers get `NAME note: removed`, and nothing more under that name. One with no program left gets
  all that it's owed, and `.ok`. The program stays in `list`, last, until its exit is recorded.
- One whose command differs is *restarted* as by `restart`, unless an operator has stopped it. It
  keeps its viewers and recent lines.
- Any other that differs is *updated*. A change under `restart` sets its count of quick failures to
  0, and starts it if it's waiting or has given up. Otherwise it keeps its state.
- `recent_lines` and `max_lag` apply at once. A run keeps the `stop_grace_ms` and `max_line_bytes`
  that it began with.
- The stops go all together. Until they've all ended, what the reload starts is listed as `pending`,
  once it has no process. A `start` or `restart` of it waits too, even after a `stop`.
- A program that's both pending and held counts as held, in `list` and for `start` and `restart`.
- The answer comes once the stops and starts are done. It has a line for each program that differs,
  in byte order, and then `set KEY` for `recent_lines`, `max_line_bytes` and `max_lag`, if they
  differ.
- It ends with `.error not started: NAME...` if any couldn't be started or is held, unless an
  operator has stopped that one meanwhile. The new config then stays. A client that leaves cancels
  nothing.
- A dry run gives the same lines and `.ok`, or the same refusal, and isn't logged.
- While a reload is under way, another gets `.error a reload is under way`, and so does a dry run.
  Any SIGHUPs that come then cause one more reload afterwards.
- At a shutdown, a reload starts nothing more, and gets only `.error it's shutting down`, as does
  any later one. Its starts are made in one go, so a signal that comes among them is noticed after
  the last.
