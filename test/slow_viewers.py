#!/usr/bin/env python3
"""Tests which slow viewers the built supervisor keeps, on real sockets."""
import itertools
import random
import time
from pathlib import Path

from harness import (
    AWAIT_GO, await_reply, cut_off_counts, logged, new_processes, read_pid, read_to_end, run_tests,
    send, shell, supervising, wait_until,
)

BUSY = "sleep 2; exec seq 100000000"


def is_cut_off():
    return bool(logged("cut off a viewer"))


def read_steadily(connection, size, gap, is_done):
    """Reads `size` bytes every `gap` seconds, and fails if it is cut off."""
    got, due = bytearray(), time.monotonic()
    while not is_done(got):
        time.sleep(max(due - time.monotonic(), 0))
        due = max(due, time.monotonic() - gap) + gap
        goal = len(got) + size
        while len(got) < goal and not is_done(got):
            chunk = connection.recv(goal - len(got))
            assert chunk and not is_cut_off(), f"cut off after {len(got)} bytes"
            got += chunk
    return bytes(got)


def after(seconds):
    end = time.monotonic() + seconds
    return lambda _: time.monotonic() >= end


def check_numbers(lines):
    """Checks that each program's numbers count up from 1, and returns how many programs had any."""
    counts = {}
    for line in lines:
        label, text = line.split(b": ", 1)
        if not label.endswith(b" note"):
            assert int(text) == next(counts.setdefault(label, itertools.count(1))), line
    return len(counts)


def check_cut_off(reply):
    *lines, note = reply.splitlines(keepends=True)
    assert check_numbers(lines) == 1 and cut_off_counts(note)[0] > 0


def test_a_steady_viewer_of_twelve_busy_programs_stays():
    names = [f"p{number}" for number in range(12)]
    with supervising([shell(name, BUSY) for name in names], max_lag={"ms": 2000}):
        with send(f"attach {' '.join(names)}") as viewer:
            got = read_steadily(viewer, 20_000, 0.1, after(10))

            # Lines are sent in the order they were read, so some programs have yet to have a turn.
            got += read_steadily(viewer, 1 << 20, 0, lambda more: len(more) > 4 << 20)
        assert check_numbers(got.split(b"\n")[:-1]) == len(names)


def test_a_steady_viewer_stays_until_it_stops_reading():
    with supervising([shell("a", BUSY)], max_lag={"ms": 1000}):
        viewer = send("attach a")
        start = read_steadily(viewer, 6000, 0.1, after(10))
        stopped = time.monotonic()
        wait_until(is_cut_off)
        assert time.monotonic() - stopped < 2.5
        check_cut_off(start + read_to_end(viewer))


def test_a_viewer_that_never_reads_gets_no_extra_time():
    with supervising([shell("a", f"{AWAIT_GO}; exec seq 100000000")], max_lag={"ms": 1000}):
        viewer = await_reply(send("attach a"))
        began = time.monotonic()
        Path("go").touch()
        wait_until(is_cut_off)
        assert 1 <= time.monotonic() - began <= 1.5
        check_cut_off(read_to_end(viewer))


def check_recent_lines(count, length, size, gap, lag_ms):
    script = f"for _ in $(seq {count}); do printf '%0{length}d\\n' 0; done; echo $$ > pid; exec sleep 100"
    settings = {"max_lag": {"ms": lag_ms}, "max_line_bytes": 1_000_000, "recent_lines": count}
    with supervising([shell("a", script)], **settings):
        read_pid("pid")
        time.sleep(0.5)
        with send("attach a") as viewer:
            *lines, note = read_steadily(viewer, size, gap, lambda got: got.endswith(b")\n")).splitlines()
        assert lines == [b"a out: " + b"0" * length] * count and note.startswith(b"a note: attached")


def test_a_steady_viewer_gets_many_long_recent_lines():
    check_recent_lines(100, 20_000, size=20_000, gap=0.1, lag_ms=2000)


def test_a_steady_viewer_gets_two_huge_recent_lines():
    check_recent_lines(2, 900_000, size=20_000, gap=0.1, lag_ms=2000)


def check_least_rate(seed):
    draw = random.Random(seed)
    length, reads = int(10 ** (2 + seed * 0.55)), draw.choice([1, 2, 7, 50])
    # This stays 0.3 s inside the limit, in case the test itself is woken late.
    check_recent_lines(max(700_000 // length, 1), length, -(-50_000 // reads), 1.2 / reads, lag_ms=1500)


def test_the_least_rate_is_enough_for_any_lines():
    with new_processes(8) as pool:
        list(pool.map(check_least_rate, range(8)))


run_tests(side_by_side=True)  # They mostly wait.
