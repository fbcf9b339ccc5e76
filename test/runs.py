#!/usr/bin/env python3
"""Tests how the built supervisor starts real programs, and notices that they have ended."""
import os
import signal
import subprocess
import sys
import time
from concurrent.futures import ThreadPoolExecutor
from pathlib import Path

from harness import (
    AWAIT_GO, ask, attach, enter_new_folder, is_running, listed, logged, read_pid, read_until_exits,
    records, run_tests, serving, shell, supervising, wait_until,
)


def test_a_program_starts_as_it_would_from_a_shell():
    os.environ["GREETING"] = "hello"
    script = "echo $GREETING $(grep -E 'NoNewPrivs|SigBlk' /proc/self/status)"
    expected = subprocess.check_output(["sh", "-c", script], text=True)
    with supervising([shell("a", f"{AWAIT_GO}; {script}")]):
        viewer = attach("a")
        Path("go").touch()
        assert read_until_exits(viewer, 1)[0] == f"a out: {expected}"


def test_a_program_gets_no_input():
    enter_new_folder([{"name": "a", "command": ["cat"]}])
    with serving(stdin=subprocess.PIPE):  # If `cat` had this, it would wait for good.
        wait_until(lambda: records("exits"))
        assert listed() == [["a", "finished", "-", "1", "0", "exited with code 0"]]


def test_a_crash_is_noticed_while_another_process_holds_the_pipe():
    for stream, label in [(1, "out"), (2, "err")]:
        script = f"[ -e pid ] && exec sleep 100; echo $$ > pid; {AWAIT_GO}; printf bye >&{stream}; exit 3"
        with supervising([shell("a", script, restart={"base_delay_ms": 1})]):
            viewer = attach("a")
            # An ssh master or a tmux server does this, when its client hands it the pipe.
            with open(f"/proc/{read_pid('pid')}/fd/{stream}", "w"):
                Path("go").touch()
                wait_until(lambda: [exit["code"] for exit in records("exits")] == [3])
                assert read_until_exits(viewer, 1)[0] == f"a {label}: bye\n"
                wait_until(lambda: len(logged("started")) == 2)


def test_a_dead_programs_pipe_is_emptied_however_late_that_is():
    grow_pipe = "import fcntl; fcntl.fcntl(1, fcntl.F_SETPIPE_SZ, 1 << 20)"
    flood = f"{sys.executable} -c '{grow_pipe}'; seq 150000"
    with supervising([shell("a", f"echo $$ > pid; {AWAIT_GO}; {flood}")]) as supervisor:
        viewer, pid = attach("a"), read_pid("pid")
        with open(f"/proc/{pid}/fd/1", "w"):
            supervisor.send_signal(signal.SIGSTOP)
            Path("go").touch()
            wait_until(lambda: not is_running(pid))
            for _ in range(4):
                supervisor.send_signal(signal.SIGCONT)
                time.sleep(0.001)
                supervisor.send_signal(signal.SIGSTOP)
                time.sleep(0.3)
            supervisor.send_signal(signal.SIGCONT)
            assert read_until_exits(viewer, 1)[:-1] == [f"a out: {n}\n" for n in range(1, 150001)]


def test_operators_are_served_during_a_flood():
    with supervising([{"name": "flood", "command": ["yes"]}, shell("a", "exec sleep 100")]):
        with ThreadPoolExecutor(8) as pool:
            results = list(pool.map(lambda _: ask("restart", "a"), range(40)))
        assert all(result.returncode == 0 for result in results)

    events = [(r["msg"], r["run"]) for r in records("log") if r.get("program") == "a" and "run" in r]
    runs = range(1, events[-1][1] + 1)
    assert [e for e in events if e[0] != "will restart"] == [
        (message, run) for run in runs for message in ["started", "exited"]
    ]
    assert [exit["run"] for exit in records("exits") if exit["program"] == "a"] == list(runs)


run_tests()
