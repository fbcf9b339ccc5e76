#!/usr/bin/env python3
"""Tests what real signals do to the built supervisor, and to its programs."""
import os
import resource
import signal
import subprocess
import time
from pathlib import Path

from harness import (
    COMMAND, SERVE, ask, attach, enter_new_folder, listed, locking_exits, read_pid, records,
    run_tests, shell, sleeper, starts, supervising, wait_until,
)

STRAY = [
    signal.SIGUSR1, signal.SIGUSR2, signal.SIGALRM, signal.SIGVTALRM, signal.SIGPROF, signal.SIGIO,
    signal.SIGPWR, signal.SIGXCPU, *range(signal.SIGRTMIN, signal.SIGRTMAX + 1),
]
STOPPING = [signal.SIGTERM, signal.SIGINT, signal.SIGQUIT]

# README.md lists these. The C library keeps 32 and 33 for itself.
FATAL = [
    signal.SIGKILL, signal.SIGILL, signal.SIGTRAP, signal.SIGABRT, signal.SIGBUS, signal.SIGFPE,
    signal.SIGSEGV, signal.SIGSTKFLT, signal.SIGSYS, 32, 33,
]
POLITE = shell("a", "trap 'touch cleaned; exit 0' TERM; echo $$ > pid; sleep 100 & wait")


def test_stray_signals_change_nothing_and_sigquit_shuts_down():
    with supervising([POLITE]) as supervisor:
        pid, viewer = read_pid("pid"), attach("a")
        for number in STRAY:
            supervisor.send_signal(number)
            time.sleep(0.01)
            listed = ask("list").stdout
            assert "running" in listed and f" {pid} " in listed, number

        supervisor.send_signal(signal.SIGQUIT)
        assert viewer.read() == b"a note: exited with code 0\n.ok\n"
        assert supervisor.wait(30) == 0 and Path("cleaned").exists()
        assert [exit["code"] for exit in records("exits")] == [0]


def test_those_signals_still_kill_a_program():
    with supervising([{**sleeper("a"), "restart": {"max_delay_ms": 1, "max_quick_failures": 99}}]):
        numbers = STRAY + [signal.SIGQUIT]
        for number in numbers:
            pid = starts()["a"]
            os.kill(pid, number)
            wait_until(lambda: starts()["a"] != pid)
        assert [exit["signal"] for exit in records("exits")] == numbers


def test_only_the_listed_signals_keep_a_program_from_its_clean_stop():
    resource.setrlimit(resource.RLIMIT_CORE, (0, 0))
    fatal = []
    for number in range(1, signal.SIGRTMAX + 1):
        with supervising([POLITE]) as supervisor:
            read_pid("pid")
            supervisor.send_signal(number)
            time.sleep(0.05)
            supervisor.send_signal(signal.SIGCONT)
            if number not in STOPPING and ask("list").returncode == 0:
                assert not Path("cleaned").exists(), number
                supervisor.terminate()
            if supervisor.wait(30) == 0:
                assert [exit["code"] for exit in records("exits")] == [0], number
            else:
                fatal.append(number)
    assert fatal == sorted(FATAL), fatal


def send_every_stray_signal(supervisor, times):
    for number in STRAY * times:
        supervisor.send_signal(number)


def test_stray_signals_change_nothing_before_the_starts_or_during_a_shutdown():
    enter_new_folder([shell("a", "trap 'sleep 0.5; exit 0' TERM; echo $$ > pid; sleep 100 & wait")])

    # The lock holds the supervisor up, between making its socket and starting anything.
    with locking_exits():
        supervisor = subprocess.Popen(COMMAND + SERVE, stderr=subprocess.DEVNULL)
        wait_until(Path("control").exists)
        send_every_stray_signal(supervisor, 1)
    try:
        read_pid("pid")
        send_every_stray_signal(supervisor, 300)  # So many mustn't crowd out the SIGTERM.
        supervisor.terminate()
        deadline = time.monotonic() + 30
        while supervisor.poll() is None and time.monotonic() < deadline:
            send_every_stray_signal(supervisor, 1)
            time.sleep(0.0005)
        assert supervisor.returncode == 0 and [exit["code"] for exit in records("exits")] == [0]
    finally:
        supervisor.kill()


run_tests()
