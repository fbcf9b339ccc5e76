# Reviews
Bugs 1 to 3 below have since been fixed, and so have the stray signals and the open files. The owner
has accepted the other points as limits.

## 2027-01-07, at 716b0ce
I ran the built program with real processes and sockets, and found two bugs.

### Bugs
**1. A viewer on a slow link is cut off while it's reading steadily, even as the only viewer.**

- *Input:* the default settings, and twelve programs, `d0` to `d11`, that each run
  `sh -c "sleep 2; exec seq 100000000"`. One viewer connects to the socket, sends `attach` with all
  twelve names, and reads 1,152 bytes every 0.1 s, as a 115,200-baud line would.
- *Right answer:* it stays attached and gets every line, while the programs wait for it. SPEC.md has
  viewers on slow links, and pauses a program for them. README.md counts a viewer as far behind only
  once it has taken no more lines for `max_lag.ms`, or its queue has grown by over 4 MiB. This one
  takes about 850 lines in every second, and misses far less than 4 MiB.
- *What happened:* it was cut off after 76 s, and its reply ended with `.error cut off for falling
  too far behind, and missed 75002 lines (1011681 bytes)`.
- *The same with one program:* a lone `seq`, read at 960 bytes a second, lost its viewer after
  181 s, with only 5,473 bytes queued.
- *The same with no new output at all:* a program has printed 100 lines of 20,000 bytes, and is now
  silent. A new viewer that reads 11,520 bytes a second was cut off after 60 s, having read 34 of
  the recent lines, and missed 51. So it never got as far as `attached`.
- *To see it in 5 s:* use the twelve programs with `"max_lag": {"ms": 2000}`, and read 20,000 bytes
  every 0.1 s.

**2. A program that crashes at once can count as healthy, if many others start with it.** This is
minor, since I didn't see it with a dozen programs.

- *Input:* 200 programs, `p0` to `p199`, that run `false`, each with
  `"restart": {"healthy_after_ms": 100, "max_quick_failures": 1}`.
- *Right answer:* each runs once and is given up on, so there are 200 exits. README.md says that a
  crash within `healthy_after_ms` of the start is a quick failure, and `false` takes about 1 ms.
- *What happened:* there were 311 exits. The log has `p0` exiting 157 ms after its start, with
  `"quick_failures":0`, and it was started again. With 2,000 programs and a `healthy_after_ms` of
  1000, there were 3,289 exits, and some programs ran three times.

### For the owner to decide
README.md or NOTES.md names each of these, and I saw each one. Are they acceptable?

- **A second copy after a killed supervisor.** I sent it SIGKILL and started another at once. The
  old program, with 3 GiB of memory, was still dying, so the new run failed on that one's file lock.
- **A killed supervisor takes its programs with it,** with no SIGTERM and no record of their exits.
  A stray SIGUSR1, SIGUSR2, SIGALRM or SIGQUIT ends it too, which neither file mentions. A log
  rotation script may well send SIGUSR1.
- **A second copy after a killed helper.** A child that had called `setsid` ran on beside the next
  run's.
- **Two supervisors,** each with its own copy of a program, once the socket and its lock file are
  both removed, as by a cleaner of temporary files.
- **A daemon that's sent SIGTERM from outside, and exits with 0, stays down** as `finished`.
- **A wrapped daemon is killed after 60 s,** though its `stop_grace_ms` was 120000.
- **Operators can be kept waiting.** With 272 silent connections open, `list` took 62 s. Clients
  that send `stop` and leave keep their places too, so 272 of them held up `list` for the program's
  whole grace of 20 s. Only root and the supervisor's own user can do either.
- **A lock on the exits file keeps a program down,** as `held`. Even a reader's shared lock does.

### Tried, with nothing wrong
- 25,000 runs under eight operators' random starts, stops and restarts. Each exit was recorded once,
  in order, with a status.
- Stopping programs that close their pipes, are suspended, leave their group, signal their group or
  their helper, restart themselves, or run under a wrapper or in a pipeline. A grace of 330 s, with
  a quiet viewer attached throughout.
- An exits file that's cut short, moved, a link, a pipe or the log itself. Replacing the
  supervisor's own file while it runs.
- Odd commands, names and variables, broken configs, and periods from 1 µs to past the limit.
- Jitter at the cap and on long waits. Waits were kept to within 15 ms during twelve floods.
- Three quick viewers of twelve `seq`s, and a shutdown inside a line of 20 MB. The latter was as
  root, so I didn't see the broken line that README.md warns of without CAP_NET_ADMIN.

## 2027-01-07, a second review, at 0cde862
The code is the same as above, so bugs 1 and 2 are still open. I looked where that review didn't,
again with the built program, and found one more.

### Bugs
**3. Two supervisors that share an exits file lose exits when they're shut down together.**

- *Input:* two supervisors, with sockets `one` and `two`, each have six programs of their own that
  run `sleep 100`. Both are given `--exits exits`. Then `kill PID1 PID2`, as when the machine shuts
  down.
- *Right answer:* the file has twelve exits, and both supervisors exit with 0. SPEC.md says that no
  exit status is ever dropped, and nothing forbids or refuses a shared file. NOTES.md allows a
  shutdown to leave an exit unrecorded, but here the disk is fine, and the file is only ever locked
  for the moment that the other supervisor takes to add a line.
- *What happened:* in each of 20 tries, the file had only 3 to 8 of the twelve. One or both
  supervisors gave up within 5 ms of the signal, logged `some exits are only in this log`, and
  exited with 1. The log did have all twelve. With one program each, one of the two exits was lost,
  in all 20 tries. With a file each, none was.
- *The same with one supervisor:* a reader had a shared lock on the file for 0.1 s as SIGTERM came,
  and none of its twelve programs' exits was recorded.

### For the owner to decide
Each of these follows README.md or NOTES.md, and I saw each one. Are they acceptable?

- **Restarting a silent program cuts off a viewer that's keeping up.** It watched `chatty`, a `seq`,
  and `quiet`, which prints nothing and takes 2 s to stop. It read 200 KB a second, and was cut off
  1 s into `restart quiet`, though it had delayed nothing but `chatty`.
- **Stuck viewers can keep out all new ones.** 256 that never read were cut off within seconds, but
  70 s later `attach` still got `too many viewers`. `list` worked.
- **A daemon that touches the supervisor's terminal can stay down.** One ran `stty` on /dev/tty, was
  sent SIGTERM, exited with 0, and was listed as `finished`.
- **A long line is broken at a shutdown without CAP_NET_ADMIN,** which the first review couldn't
  see. With a `wmem_max` of 4 MiB, a stuck viewer's stream ended 8 MB into a line of 20 MB, with no
  ending. Lines of 131,000 bytes and of 2 MB were whole.

The files don't mention this one: **under a low limit on open files, viewers can keep programs down
and operators out,** despite rule 8. With a hard limit of 256, twelve programs and 250 viewers, a
crashed program couldn't be started and was then held, and `list` hung until the viewers left.

### Tried, with nothing wrong
- Every exit code and signal. A stop just after an exit, a main thread that ends first, 3,000
  leftover processes, and a supervisor that's suspended past a grace.
- Stops through `setsid`, `timeout`, `flock` and `script`. Wrapped daemons got one SIGTERM, and a
  cleanup's own commands ran to their end.
- What a program inherits: limits, umask, descriptors and variables, though `STET_` ones are left
  out. Starting with signals ignored or blocked, no standard streams or no PATH. Losing the terminal
  or the working folder.
- Repeated SIGTERM and SIGINT, signals to the group or to every process, 120 shutdowns under load,
  and one that took 100 s.
- A supervisor inside another, a program attached to itself, a config behind a link that's switched,
  odd socket paths and names, the config's size limits, and the longest request.
- An exits file that reaches a size limit and recovers. Binary output through `attach`, to a file
  and a terminal. Six million recent lines. No growth in memory or descriptors over 71,000 runs.

I didn't try another user, a slow disk, a change of the clock, or running as process 1.
