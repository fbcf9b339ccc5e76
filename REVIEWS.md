# Reviews

## 2027-01-07, at 716b0ce
I ran the built program with real processes and sockets, and found two bugs.

### Bugs
**1. A viewer on a slow link is cut off while it's reading steadily, even as the only viewer.**

- *Input:* the default settings, and twelve programs, `d0` to `d11`, that each run
  `sh -c "sleep 2; exec seq 100000000"`. One viewer connects to the socket, sends `attach` with all
  twelve names, and reads 1,152 bytes every 0.1 s, as a 115,200-baud line would.
- *Right answer:* it stays attached and gets every line, while the programs wait for it. SPEC.md has
  viewers on slow links, and pauses a program for them. README.md counts a viewer as far behind only
  once it has taken no more lines for `max_lag.ms`, or its queue has grown by over 4 MiB. This one
  takes about 850 lines in every second, and misses far less than 4 MiB.
- *What happened:* it was cut off after 76 s, and its reply ended with `.error cut off for falling
  too far behind, and missed 75002 lines (1011681 bytes)`.
- *The same with one program:* a lone `seq`, read at 960 bytes a second, lost its viewer after
  181 s, with only 5,473 bytes queued.
- *The same with no new output at all:* a program has printed 100 lines of 20,000 bytes, and is now
  silent. A new viewer that reads 11,520 bytes a second was cut off after 60 s, having read 34 of
  the recent lines, and missed 51. So it never got as far as `attached`.
- *To see it in 5 s:* use the twelve programs with `"max_lag": {"ms": 2000}`, and read 20,000 bytes
  every 0.1 s.

**2. A program that crashes at once can count as healthy, if many others start with it.** This is
minor, since I didn't see it with a dozen programs.

- *Input:* 200 programs, `p0` to `p199`, that run `false`, each with
  `"restart": {"healthy_after_ms": 100, "max_quick_failures": 1}`.
- *Right answer:* each runs once and is given up on, so there are 200 exits. README.md says that a
  crash within `healthy_after_ms` of the start is a quick failure, and `false` takes about 1 ms.
- *What happened:* there were 311 exits. The log has `p0` exiting 157 ms after its start, with
  `"quick_failures":0`, and it was started again. With 2,000 programs and a `healthy_after_ms` of
  1000, there were 3,289 exits, and some programs ran three times.

### For the owner to decide
README.md or NOTES.md names each of these, and I saw each one. Are they acceptable?

- **A second copy after a killed supervisor.** I sent it SIGKILL and started another at once. The
  old program, with 3 GiB of memory, was still dying, so the new run failed on that one's file lock.
- **A killed supervisor takes its programs with it,** with no SIGTERM and no record of their exits.
  A stray SIGUSR1, SIGUSR2, SIGALRM or SIGQUIT ends it too, which neither file mentions. A log
  rotation script may well send SIGUSR1.
- **A second copy after a killed helper.** A child that had called `setsid` ran on beside the next
  run's.
- **Two supervisors,** each with its own copy of a program, once the socket and its lock file are
  both removed, as by a cleaner of temporary files.
- **A daemon that's sent SIGTERM from outside, and exits with 0, stays down** as `finished`.
- **A wrapped daemon is killed after 60 s,** though its `stop_grace_ms` was 120000.
- **Operators can be kept waiting.** With 272 silent connections open, `list` took 62 s. Clients
  that send `stop` and leave keep their places too, so 272 of them held up `list` for the program's
  whole grace of 20 s. Only root and the supervisor's own user can do either.
- **A lock on the exits file keeps a program down,** as `held`. Even a reader's shared lock does.

### Tried, with nothing wrong
- 25,000 runs under eight operators' random starts, stops and restarts. Each exit was recorded once,
  in order, with a status.
- Stopping programs that close their pipes, are suspended, leave their group, signal their group or
  their helper, restart themselves, or run under a wrapper or in a pipeline. A grace of 330 s, with
  a quiet viewer attached throughout.
- An exits file that's cut short, moved, a link, a pipe or the log itself. Replacing the
  supervisor's own file while it runs.
- Odd commands, names and variables, broken configs, and periods from 1 µs to past the limit.
- Jitter at the cap and on long waits. Waits were kept to within 15 ms during twelve floods.
- Three quick viewers of twelve `seq`s, and a shutdown inside a line of 20 MB. The latter was as
  root, so I didn't see the broken line that README.md warns of without CAP_NET_ADMIN.
