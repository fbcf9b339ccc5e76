#!/usr/bin/env python3
"""Tests the waits that the built supervisor picks, with the system's random numbers."""
import os
import signal
import time
from datetime import datetime, timedelta

from harness import (
    attach, latest, quick_failures, read_pid, records, run_tests, shell, supervising, wait_until,
)


def waits():
    return latest("will restart", "delay_ms")


def test_each_supervisor_picks_its_own_waits_and_keeps_to_them():
    restart = {"jitter_percent": 20, "max_quick_failures": 2}
    programs = [{"name": f"p{n}", "command": ["false"], "restart": restart} for n in range(40)]
    rounds = []
    for _ in range(2):
        with supervising(programs):
            wait_until(lambda: len(records("exits")) == 80)
        picked = waits()
        assert len(picked) == 40 and len(set(picked.values())) >= 20, picked
        assert 800 <= min(picked.values()) < 950 and 1050 < max(picked.values()) <= 1200, picked
        rounds.append(picked)

        ended = {e["program"]: e["time"] for e in records("exits") if e["run"] == 1}
        began = latest("started", "time")
        for name, wait_ms in picked.items():
            down = datetime.fromisoformat(began[name]) - datetime.fromisoformat(ended[name])
            assert down >= timedelta(milliseconds=wait_ms - 1), (down, wait_ms)  # Times are whole ms.
    assert sorted(rounds[0].values()) != sorted(rounds[1].values())


def test_a_healthy_program_that_is_killed_gets_a_picked_wait():
    restart = {"jitter_percent": 20, "healthy_after_ms": 100}
    with supervising([shell("a", "echo $$ > pid; exec sleep 100", restart=restart)]):
        viewer, pid = attach("a"), read_pid("pid")
        time.sleep(1)
        os.kill(pid, signal.SIGKILL)
        wait_until(waits)
        assert 400 <= waits()["a"] <= 600
        assert quick_failures() == [0]
        assert viewer.readline() == b"a note: was killed by signal 9\n"
        assert viewer.readline().decode() == f"a note: will restart in {waits()['a']}ms\n"


run_tests()
