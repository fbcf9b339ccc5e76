#!/usr/bin/env python3
"""Tests what real signals do to the built supervisor, and to its programs."""
import os
import signal
import time
from pathlib import Path

from harness import (
    ask, attach, read_pid, records, run_all, shell, sleeper, starts, supervising, wait_until,
)

STRAY = [
    signal.SIGUSR1, signal.SIGUSR2, signal.SIGALRM, signal.SIGVTALRM, signal.SIGPROF, signal.SIGIO,
    signal.SIGPWR, signal.SIGXCPU, *range(signal.SIGRTMIN, signal.SIGRTMAX + 1),
]
POLITE = shell("a", "trap 'touch cleaned; exit 0' TERM; echo $$ > pid; sleep 100 & wait")


def stray_signals_change_nothing_and_sigquit_shuts_down():
    with supervising([POLITE]) as supervisor:
        pid, viewer = read_pid("pid"), attach("a")
        for number in STRAY:
            supervisor.send_signal(number)
            time.sleep(0.01)
            listed = ask("list").stdout
            assert "running" in listed and f" {pid} " in listed, number

        supervisor.send_signal(signal.SIGQUIT)
        assert viewer.read() == b"a note: exited with code 0\n.ok\n"
        assert supervisor.wait(30) == 0 and Path("cleaned").exists()
        assert [exit["code"] for exit in records("exits")] == [0]


def those_signals_still_kill_a_program():
    with supervising([{**sleeper("a"), "restart": {"max_delay_ms": 1, "max_quick_failures": 99}}]):
        numbers = STRAY + [signal.SIGQUIT]
        for number in numbers:
            pid = starts()["a"]
            os.kill(pid, number)
            wait_until(lambda: starts()["a"] != pid)
        assert [exit["signal"] for exit in records("exits")] == numbers


run_all([
    stray_signals_change_nothing_and_sigquit_shuts_down,
    those_signals_still_kill_a_program,
])
