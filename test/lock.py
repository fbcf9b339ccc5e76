#!/usr/bin/env python3
"""Tests that only one supervisor runs for each socket."""
import os
import subprocess

from harness import (
    PROGRAM, SERVE, ask, is_running, read_pid, run_tests, serving, shell, supervising, wait_until,
)


def test_a_second_supervisor_starts_nothing_even_without_the_socket():
    os.umask(0o022)
    with supervising([shell("a", "echo $$ >> pid; exec sleep 100")]) as first:
        pid = read_pid("pid")
        os.remove("control")
        os.symlink(".", "here")
        for path in ["control", os.path.abspath("control"), "here/control"]:
            second = subprocess.run([PROGRAM, "-s", path] + SERVE, capture_output=True, timeout=5)
            assert second.returncode == 1 and b"already running" in second.stderr
        assert read_pid("pid") == pid and is_running(pid)

        # Anyone who could open the lock could take it, and keep the next supervisor from starting.
        assert os.stat("control.lock").st_mode & 0o777 == 0o600

        first.kill()
        first.wait()
        wait_until(lambda: not is_running(pid))
        with serving():
            assert "running" in ask("list").stdout


run_tests()
