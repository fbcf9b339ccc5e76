#!/usr/bin/env python3
"""Tests that the built supervisor records its last exits, while others lock their file."""
import contextlib
import fcntl
import json
import subprocess
import time
from pathlib import Path

from harness import PROGRAM, enter_new_folder, records, run_tests, sleeper, supervising, wait_until

NAMES = [f"p{number:02}" for number in range(12)]
SLEEPERS = [sleeper(name) for name in NAMES]


def has_each_exit_once(exits):
    return sorted((exit["program"], exit["signal"]) for exit in exits) == [(n, 15) for n in NAMES]


@contextlib.contextmanager
def reading_exits():
    with open("exits") as reader:
        fcntl.flock(reader, fcntl.LOCK_SH)
        yield


def test_a_shutdown_outlasts_a_readers_lock():
    for seconds in [0.1, 3]:
        with supervising(SLEEPERS) as supervisor:
            with reading_exits():
                supervisor.terminate()
                time.sleep(seconds)
            assert supervisor.wait(30) == 0 and has_each_exit_once(records("exits"))


def test_a_lock_that_stays_leaves_the_exits_in_the_log():
    with supervising(SLEEPERS) as supervisor, reading_exits():
        began = time.monotonic()
        supervisor.terminate()
        assert supervisor.wait(8) == 1 and time.monotonic() - began >= 5
        assert has_each_exit_once(r for r in records("log") if r["msg"] == "exited")


def test_with_no_lock_a_shutdown_is_quick():
    with supervising(SLEEPERS) as supervisor:
        supervisor.terminate()
        assert supervisor.wait(1) == 0 and has_each_exit_once(records("exits"))


def test_two_supervisors_share_a_file_and_shut_down_together():
    def start(name, programs):
        Path(f"{name}.json").write_text(json.dumps({"programs": programs}))
        command = [PROGRAM, "-s", name, "serve", "--config", f"{name}.json", "--exits", "exits"]
        with open("log", "a") as log:
            return subprocess.Popen(command, stderr=log)

    for _ in range(20):
        enter_new_folder([])
        supervisors = [start("one", SLEEPERS[:6]), start("two", SLEEPERS[6:])]
        try:
            wait_until(lambda: len(records("log")) == 12)
            for supervisor in supervisors:
                supervisor.terminate()
            assert [supervisor.wait(30) for supervisor in supervisors] == [0, 0]
            assert has_each_exit_once(records("exits"))
        finally:
            for supervisor in supervisors:
                supervisor.kill()


run_tests()
