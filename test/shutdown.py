#!/usr/bin/env python3
"""Tests that the built supervisor records its last exits, while others lock their file."""
import subprocess
import time

from harness import (
    PROGRAM, enter_new_folder, locking_exits, logged, records, run_tests, set_programs, sleeper,
    supervising, wait_until,
)

NAMES = [f"p{number:02}" for number in range(12)]
SLEEPERS = [sleeper(name) for name in NAMES]


def has_each_exit_once(exits):
    return sorted((exit["program"], exit["signal"]) for exit in exits) == [(n, 15) for n in NAMES]


def test_a_shutdown_outlasts_a_readers_lock():
    for seconds in [0.1, 3]:
        with supervising(SLEEPERS) as supervisor:
            with locking_exits():
                supervisor.terminate()
                time.sleep(seconds)
            assert supervisor.wait(30) == 0 and has_each_exit_once(records("exits"))


def test_a_lock_that_stays_leaves_the_exits_in_the_log():
    with supervising(SLEEPERS) as supervisor, locking_exits():
        began = time.monotonic()
        supervisor.terminate()
        assert supervisor.wait(8) == 1 and time.monotonic() - began >= 5
        assert has_each_exit_once(logged("exited"))


def test_with_no_lock_a_shutdown_is_quick():
    with supervising(SLEEPERS) as supervisor:
        supervisor.terminate()
        assert supervisor.wait(1) == 0 and has_each_exit_once(records("exits"))


def test_two_supervisors_share_a_file_and_shut_down_together():
    def start(name, programs):
        set_programs(programs, f"{name}.json")
        command = [PROGRAM, "-s", name, "serve", "--config", f"{name}.json", "--exits", "exits"]
        with open("log", "a") as log:
            return subprocess.Popen(command, stderr=log)

    for _ in range(20):
        enter_new_folder([])
        supervisors = [start("one", SLEEPERS[:6]), start("two", SLEEPERS[6:])]
        try:
            wait_until(lambda: len(records("log")) == 12)
            for supervisor in supervisors:
                supervisor.terminate()
            assert [supervisor.wait(30) for supervisor in supervisors] == [0, 0]
            assert has_each_exit_once(records("exits"))
        finally:
            for supervisor in supervisors:
                supervisor.kill()


run_tests()
