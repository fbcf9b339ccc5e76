#!/usr/bin/env python3
"""Tests which crashes of real programs count as quick failures."""
import contextlib
import os
import signal
import sys
import time
from pathlib import Path

from harness import (
    AWAIT_GO, ask, logged, quick_failures, read_pid, records, run_tests, shell, supervising,
    wait_until,
)

BRIEFLY_HEALTHY = {"healthy_after_ms": 100, "max_quick_failures": 1}


def test_a_crash_at_once_is_quick_however_many_start_with_it():
    programs = [{"name": f"p{n}", "command": ["false"], "restart": BRIEFLY_HEALTHY} for n in range(200)]
    with supervising(programs):
        wait_until(lambda: ask("list").stdout.count("gave up") == 200)
        assert len(records("exits")) == 200, len(records("exits"))


def test_a_run_is_found_healthy_with_no_client_connected():
    with supervising([shell("a", "sleep 0.5; exit 1", restart=BRIEFLY_HEALTHY)]):
        time.sleep(3)
        assert len(logged("started")) >= 3 and set(quick_failures()) == {0}


def test_however_late_a_crash_is_noticed_it_is_quick():
    restart = {"healthy_after_ms": 1000, "max_quick_failures": 1}
    script = f"echo $PPID > helper; echo $$ > pid; {AWAIT_GO}; exit 1"
    for late in ["supervisor", "helper"]:
        with supervising([shell("a", script, restart=restart)]) as supervisor:
            read_pid("pid")
            suspended = supervisor.pid if late == "supervisor" else read_pid("helper")
            os.kill(suspended, signal.SIGSTOP)
            Path("go").touch()
            time.sleep(1.5)
            with contextlib.suppress(ProcessLookupError):
                os.kill(suspended, signal.SIGCONT)
            wait_until(quick_failures)
            assert quick_failures() == [1], late


def test_a_program_whose_main_thread_has_ended_is_still_running():
    script = "import ctypes, os, threading; threading.Timer(1, os._exit, [1]).start(); ctypes.CDLL(None).pthread_exit(0)"
    restart = {"healthy_after_ms": 700, "max_quick_failures": 1}
    with supervising([{"name": "a", "command": [sys.executable, "-c", script], "restart": restart}]):
        wait_until(quick_failures)
        assert quick_failures()[0] == 0


run_tests()
