#!/usr/bin/env python3
"""Tests that nothing of a run is left behind, even if its helper or the supervisor is killed."""
import contextlib
import fcntl
import itertools
import os
import signal
import sys
import time
from pathlib import Path

from harness import (
    TOP, ask, is_running, read_pid, read_to_end, records, run_tests, send, shell, stubborn,
    supervising, wait_until,
)


def test_a_stop_ends_all_that_a_program_started():
    polite = shell("polite", "trap 'exit 7' TERM; sleep 100 & echo $! > helper; wait")
    stubborn = shell("stubborn", "trap '' TERM; echo $$ > pid; sleep 100", stop_grace_ms=200)
    with supervising([polite, stubborn]):
        pids = [read_pid("helper"), read_pid("pid")]
        assert ask("stop", "polite").returncode == 0 and ask("stop", "stubborn").returncode == 0
        assert not any(is_running(pid) for pid in pids)
        assert [(e.get("code"), e.get("signal")) for e in records("exits")] == [(7, None), (None, 9)]


def test_no_program_outlives_a_killed_supervisor():
    with supervising([shell("a", "setsid sleep 100 & echo $! > helper; wait")]) as supervisor:
        helper = read_pid("helper")
        supervisor.kill()
        supervisor.wait()
        wait_until(lambda: not is_running(helper))


def test_a_killed_helper_leaves_no_second_copy():
    script = "echo $PPID > helper; sh -c 'echo $$ > pid; exec sleep 100'; echo done"
    with supervising([shell("a", script, restart={"base_delay_ms": 1})]):
        first = read_pid("pid")
        os.remove("pid")
        os.kill(read_pid("helper"), signal.SIGKILL)
        second = read_pid("pid")
        assert not is_running(first) and is_running(second)
        assert [exit["signal"] for exit in records("exits")] == [9]
        assert ask("stop", "a").returncode == 0 and not is_running(second)


# Each run's processes share a lock, which is only free once they've all gone.
DAEMON = """
import fcntl, os, signal, sys, time
lock = open("lock", "w")
try:
    fcntl.flock(lock, fcntl.LOCK_EX | fcntl.LOCK_NB)
except OSError:
    open("twice", "w")
if os.path.exists("ready"):
    open("again", "w")
    time.sleep(30)
signal.signal(signal.SIGTERM, signal.SIG_IGN)
signal.signal(signal.SIGHUP, signal.SIG_IGN)
kind = sys.argv[1]
if kind != "plain" and kind != "flooding":
    os.closerange(1, 3)
if kind == "slow_to_die":
    memory = b"x" * (300 << 20)
open("ready", "w")
end = time.monotonic() + 30
while time.monotonic() < end:
    if kind == "forking" and os.fork():
        os._exit(0)
    if kind == "flooding":
        try:
            os.write(1, b"line\\n" * 1000)
        except OSError:
            kind = "plain"
    time.sleep(0.001)
"""


def is_locked(file):
    with open(file) as lock:
        try:
            fcntl.flock(lock, fcntl.LOCK_SH | fcntl.LOCK_NB)
        except BlockingIOError:
            return True
    return False


def test_however_a_run_ends_without_its_helper_nothing_of_it_is_left():
    Path(TOP, "daemon.py").write_text(DAEMON)
    kinds = ["plain", "flooding", "forking", "slow_to_die"]
    for kind, action in itertools.product(kinds, ["crash", "stop", "restart", "shutdown"]):
        script = f"echo $PPID > helper; {sys.executable} {TOP}/daemon.py {kind}; sleep 30"
        program = shell("a", script, stop_grace_ms=400, restart={"base_delay_ms": 1})
        with supervising([program]) as supervisor:
            wait_until(Path("ready").exists)
            helper = read_pid("helper")
            if action == "shutdown":
                supervisor.terminate()
            elif action != "crash":
                operator = send(f"{action} a")
            with contextlib.suppress(ProcessLookupError):  # On a slow machine, the grace may be over.
                time.sleep(0.05)
                os.kill(helper, signal.SIGKILL)

            if action == "shutdown":
                assert supervisor.wait(30) == 0
            elif action != "crash":
                assert read_to_end(operator) == b".ok\n"
            if action in ["crash", "restart"]:
                wait_until(Path("again").exists)
                assert not Path("twice").exists(), (kind, action)
            else:
                assert not is_locked("lock"), (kind, action)
            assert len(records("exits")) == 1


run_tests()
