#!/usr/bin/env python3
"""Tests the built supervisor's shutdown: its last exits, and its viewers' last lines."""
import random
import signal
import socket
import subprocess
import time
from concurrent.futures import ThreadPoolExecutor
from pathlib import Path

from harness import (
    AWAIT_GO, PROGRAM, TOP, ask, attach, await_reply, await_stubborn, cut_off_counts,
    enter_new_folder, listed, locking_exits, logged, read_pid, read_to_end, read_until_exits,
    records, reply_to, run_tests, send, set_programs, shell, sleeper, stubborn, supervising,
    wait_until,
)

NAMES = [f"p{number:02}" for number in range(12)]
SLEEPERS = [sleeper(name) for name in NAMES]


def has_each_exit_once(exits):
    return sorted((exit["program"], exit["signal"]) for exit in exits) == [(n, 15) for n in NAMES]


def test_a_shutdown_outlasts_a_readers_lock():
    for seconds in [0.1, 3]:
        with supervising(SLEEPERS) as supervisor:
            with locking_exits():
                supervisor.terminate()
                time.sleep(seconds)
            assert supervisor.wait(30) == 0 and has_each_exit_once(records("exits"))


def test_requests_are_answered_while_a_shutdown_waits_to_record_an_exit():
    with supervising([sleeper("a")]) as supervisor:
        viewer = attach("a")
        with locking_exits():
            supervisor.terminate()
            time.sleep(1)
            assert listed() == [["a", "held", "-", "1", "0", "was killed by signal 15"]]
            assert reply_to("start a") == ".error it's shutting down\n"
            assert reply_to("stop a") == ".ok\n"
        assert viewer.read() == b"a note: was killed by signal 15\n.ok\n"
        assert supervisor.wait(30) == 0 and len(records("exits")) == 1


def test_more_signals_neither_hurry_a_shutdown_nor_put_it_off():
    with supervising([stubborn("a", stop_grace_ms=2000)]) as supervisor:
        await_stubborn("a")
        began = time.monotonic()
        for number in [signal.SIGTERM, signal.SIGINT, signal.SIGQUIT]:
            supervisor.send_signal(number)
            time.sleep(0.5)
        assert supervisor.wait(30) == 0 and 2 <= time.monotonic() - began <= 3
        assert [exit["signal"] for exit in records("exits")] == [9]
        assert len(logged("shutting down")) == 1


def test_a_lock_that_stays_leaves_the_exits_in_the_log():
    with supervising(SLEEPERS) as supervisor, locking_exits():
        began = time.monotonic()
        supervisor.terminate()
        assert supervisor.wait(8) == 1 and time.monotonic() - began >= 5
        assert has_each_exit_once(logged("exited"))


def test_with_no_lock_a_shutdown_is_quick():
    with supervising(SLEEPERS) as supervisor:
        supervisor.terminate()
        assert supervisor.wait(1) == 0 and has_each_exit_once(records("exits"))


def test_two_supervisors_share_a_file_and_shut_down_together():
    def start(name, programs):
        set_programs(programs, f"{name}.json")
        command = [PROGRAM, "-s", name, "serve", "--config", f"{name}.json", "--exits", "exits"]
        with open("log", "a") as log:
            return subprocess.Popen(command, stderr=log)

    for _ in range(20):
        enter_new_folder([])
        supervisors = [start("one", SLEEPERS[:6]), start("two", SLEEPERS[6:])]
        try:
            wait_until(lambda: len(records("log")) == 12)
            for supervisor in supervisors:
                supervisor.terminate()
            assert [supervisor.wait(30) for supervisor in supervisors] == [0, 0]
            assert has_each_exit_once(records("exits"))
        finally:
            for supervisor in supervisors:
                supervisor.kill()


def check_reply(reply, owed):
    """Checks for whole lines, and an ending that accounts for the rest. Returns how many that is."""
    *lines, ending = reply.splitlines(keepends=True)
    got = b"".join(lines)
    assert owed.startswith(got)
    missed = owed[len(got) :]
    if missed:
        assert cut_off_counts(ending) == (missed.count(b"\n"), len(missed))
    else:
        assert ending == b".ok\n", ending[-100:]
    return missed.count(b"\n")


def test_a_shutdown_says_ok_only_to_a_viewer_that_got_every_line():
    with supervising([shell("a", f"{AWAIT_GO}; seq 200000")]) as supervisor:
        late, stuck, quick = attach("a"), attach("a"), attach("a")
        Path("go").touch()
        everything = "".join(read_until_exits(quick, 1)).encode()
        supervisor.terminate()
        assert quick.read() == b".ok\n"
        assert late.read() == everything + b".ok\n"

        assert supervisor.wait(30) == 0
        assert check_reply(stuck.read(), everything) > 0


def test_a_slow_viewer_gets_whole_lines_and_an_ending_at_a_shutdown():
    for speed in [100_000, 10_000]:
        with supervising([{"name": "a", "command": ["yes", "hello"]}]) as supervisor:
            with ThreadPoolExecutor(1) as pool:
                reply = pool.submit(read_to_end, send("attach a"), speed, supervisor)
                time.sleep(1)
                supervisor.terminate()
                assert supervisor.wait(3) == 0
            *got, ending = reply.result().splitlines(keepends=True)
            assert all(line == b"a out: hello\n" or line.startswith(b"a note: ") for line in got)
            assert ending == b".ok\n" or cut_off_counts(ending)[0] > 0


def test_a_viewer_that_only_reads_after_a_shutdown_is_told_what_it_missed():
    script = "yes $(head -c 50000 /dev/zero | tr '\\0' x) | head -n 100; echo $$ > pid; exec sleep 100"
    with supervising([shell("a", script)]) as supervisor:
        read_pid("pid")
        time.sleep(0.2)
        late = await_reply(send("attach a"))
        supervisor.terminate()
        assert supervisor.wait(3) == 0
        *got, ending = read_to_end(late).splitlines(keepends=True)
        assert set(got) == {b"a out: " + b"x" * 50000 + b"\n"}
        assert len(got) + cut_off_counts(ending)[0] == 102


def test_whatever_a_viewer_has_done_a_shutdown_accounts_for_every_line():
    def watch(viewer, draw, supervisor):
        start = viewer.recv(draw.choice([1, 5000, 100_000]))
        if draw.random() < 0.3:
            viewer.shutdown(socket.SHUT_WR)
        speed = draw.choice([None, 10_000, 100_000, 300_000, 10_000_000])
        if speed is None:
            supervisor.wait()
        return start + read_to_end(viewer, speed, supervisor)

    # The smaller totals end near where a socket and its connection's buffer fill up.
    rounds = [(10, 230_000), (70_000, 400_000), (300, 1_000_000), (70_000, 3_000_000)]
    for seed, (longest, total) in enumerate(rounds):
        draw, lines = random.Random(seed), []
        while total > 0:
            lines.append("x" * min(draw.randrange(longest), 65535) + "\n")
            total -= len("a out: " + lines[-1])
        Path(TOP, "lines").write_text("".join(lines))

        programs = [{"name": "a", "command": ["cat", f"{TOP}/lines"]}]
        max_lag = {"ms": [60000, 100][seed % 2]}
        with supervising(programs, recent_lines=len(lines) + 1, max_lag=max_lag) as supervisor:
            wait_until(lambda: "finished" in ask("list").stdout)
            notes = "a note: exited with code 0\na note: attached (finished)\n"
            owed = ("".join(f"a out: {line}" for line in lines) + notes).encode()
            viewers = [await_reply(send("attach a")) for _ in range(40)]
            with ThreadPoolExecutor(len(viewers)) as pool:
                replies = [pool.submit(watch, v, random.Random(draw.random()), supervisor) for v in viewers]
                time.sleep(0.3)
                supervisor.terminate()
                assert supervisor.wait(3) == 0
            for reply in replies:
                check_reply(reply.result(), owed)


run_tests()
