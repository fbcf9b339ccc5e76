#!/usr/bin/env python3
"""Tests that the built supervisor records each exit, before that program starts again."""
import os
import subprocess
from pathlib import Path

from harness import ask, records, run_tests, shell, supervising, wait_until


def test_each_run_finds_the_earlier_exits_recorded():
    restart = {"base_delay_ms": 1, "max_delay_ms": 4, "max_quick_failures": 30}
    with supervising([shell("a", "wc -l < exits >> seen; kill -SEGV $$", restart=restart)]):
        wait_until(lambda: "gave up" in ask("list").stdout)
        assert Path("seen").read_text().split() == [str(count) for count in range(30)]
        assert [exit["signal"] for exit in records("exits")] == [11] * 30


def test_a_stalled_or_closed_log_loses_no_exit():
    restart = {"base_delay_ms": 1, "max_delay_ms": 1, "max_quick_failures": 300}
    with supervising([shell("a", "exit 1", restart=restart)], subprocess.PIPE) as supervisor:
        wait_until(lambda: len(records("exits")) == 300)
        supervisor.stderr.close()
        assert ask("start", "a").returncode == 0
        wait_until(lambda: len(records("exits")) == 600)


def test_no_other_user_can_open_the_exits_file_to_lock_it():
    os.umask(0o022)
    with supervising([shell("a", "touch own; exec sleep 100")]):
        os.rename("exits", "rotated")
        wait_until(Path("own").exists)
        assert ask("stop", "a").returncode == 0
        modes = [os.stat(file).st_mode & 0o777 for file in ["rotated", "exits", "own"]]
        assert modes == [0o600, 0o600, 0o644], modes


run_tests()
