#!/usr/bin/env python3
"""Tests how the built supervisor starts, stops and records real programs."""
import contextlib
import fcntl
import itertools
import os
import signal
import subprocess
import sys
import time
from concurrent.futures import ThreadPoolExecutor
from datetime import datetime, timedelta
from pathlib import Path

from harness import (
    AWAIT_GO, PROGRAM, SERVE, TOP, ask, attach, is_running, latest, logged, quick_failures,
    read_pid, read_to_end, read_until_exits, records, run_tests, send, serving, shell, stubborn,
    supervising, wait_until,
)


def test_each_run_finds_the_earlier_exits_recorded():
    restart = {"base_delay_ms": 1, "max_delay_ms": 4, "max_quick_failures": 30}
    with supervising([shell("a", "wc -l < exits >> seen; kill -SEGV $$", restart=restart)]):
        wait_until(lambda: "gave up" in ask("list").stdout)
        assert Path("seen").read_text().split() == [str(count) for count in range(30)]
        assert [exit["signal"] for exit in records("exits")] == [11] * 30


def test_a_stalled_or_closed_log_loses_no_exit():
    restart = {"base_delay_ms": 1, "max_delay_ms": 1, "max_quick_failures": 300}
    with supervising([shell("a", "exit 1", restart=restart)], subprocess.PIPE) as supervisor:
        wait_until(lambda: len(records("exits")) == 300)
        supervisor.stderr.close()
        assert ask("start", "a").returncode == 0
        wait_until(lambda: len(records("exits")) == 600)


def test_no_other_user_can_open_the_exits_file_to_lock_it():
    os.umask(0o022)
    with supervising([shell("a", "touch own; exec sleep 100")]):
        os.rename("exits", "rotated")
        wait_until(Path("own").exists)
        assert ask("stop", "a").returncode == 0
        modes = [os.stat(file).st_mode & 0o777 for file in ["rotated", "exits", "own"]]
        assert modes == [0o600, 0o600, 0o644], modes


def test_a_program_starts_as_it_would_from_a_shell():
    os.environ["GREETING"] = "hello"
    script = "echo $GREETING $(grep -E 'NoNewPrivs|SigBlk' /proc/self/status)"
    expected = subprocess.check_output(["sh", "-c", script], text=True)
    with supervising([shell("a", f"{AWAIT_GO}; {script}")]):
        viewer = attach("a")
        Path("go").touch()
        assert read_until_exits(viewer, 1)[0] == f"a out: {expected}"


def test_a_stop_ends_all_that_a_program_started():
    polite = shell("polite", "trap 'exit 7' TERM; sleep 100 & echo $! > helper; wait")
    stubborn = shell("stubborn", "trap '' TERM; echo $$ > pid; sleep 100", stop_grace_ms=200)
    with supervising([polite, stubborn]):
        pids = [read_pid("helper"), read_pid("pid")]
        assert ask("stop", "polite").returncode == 0 and ask("stop", "stubborn").returncode == 0
        assert not any(is_running(pid) for pid in pids)
        assert [(e.get("code"), e.get("signal")) for e in records("exits")] == [(7, None), (None, 9)]


def test_no_program_outlives_a_killed_supervisor():
    with supervising([shell("a", "setsid sleep 100 & echo $! > helper; wait")]) as supervisor:
        helper = read_pid("helper")
        supervisor.kill()
        supervisor.wait()
        wait_until(lambda: not is_running(helper))


def test_a_crash_is_noticed_while_another_process_holds_the_pipe():
    for stream, label in [(1, "out"), (2, "err")]:
        script = f"[ -e pid ] && exec sleep 100; echo $$ > pid; {AWAIT_GO}; printf bye >&{stream}; exit 3"
        with supervising([shell("a", script, restart={"base_delay_ms": 1})]):
            viewer = attach("a")
            # An ssh master or a tmux server does this, when its client hands it the pipe.
            with open(f"/proc/{read_pid('pid')}/fd/{stream}", "w"):
                Path("go").touch()
                wait_until(lambda: [exit["code"] for exit in records("exits")] == [3])
                assert read_until_exits(viewer, 1)[0] == f"a {label}: bye\n"
                wait_until(lambda: len(logged("started")) == 2)


def test_a_dead_programs_pipe_is_emptied_however_late_that_is():
    grow_pipe = "import fcntl; fcntl.fcntl(1, fcntl.F_SETPIPE_SZ, 1 << 20)"
    flood = f"{sys.executable} -c '{grow_pipe}'; seq 150000"
    with supervising([shell("a", f"echo $$ > pid; {AWAIT_GO}; {flood}")]) as supervisor:
        viewer, pid = attach("a"), read_pid("pid")
        with open(f"/proc/{pid}/fd/1", "w"):
            supervisor.send_signal(signal.SIGSTOP)
            Path("go").touch()
            wait_until(lambda: not is_running(pid))
            for _ in range(4):
                supervisor.send_signal(signal.SIGCONT)
                time.sleep(0.001)
                supervisor.send_signal(signal.SIGSTOP)
                time.sleep(0.3)
            supervisor.send_signal(signal.SIGCONT)
            assert read_until_exits(viewer, 1)[:-1] == [f"a out: {n}\n" for n in range(1, 150001)]


def test_operators_are_served_during_a_flood():
    with supervising([{"name": "flood", "command": ["yes"]}, shell("a", "exec sleep 100")]):
        with ThreadPoolExecutor(8) as pool:
            results = list(pool.map(lambda _: ask("restart", "a"), range(40)))
        assert all(result.returncode == 0 for result in results)

    events = [(r["msg"], r["run"]) for r in records("log") if r.get("program") == "a" and "run" in r]
    runs = range(1, events[-1][1] + 1)
    assert [e for e in events if e[0] != "will restart"] == [
        (message, run) for run in runs for message in ["started", "exited"]
    ]
    assert [exit["run"] for exit in records("exits") if exit["program"] == "a"] == list(runs)


def test_a_second_supervisor_starts_nothing_even_without_the_socket():
    os.umask(0o022)
    with supervising([shell("a", "echo $$ >> pid; exec sleep 100")]) as first:
        pid = read_pid("pid")
        os.remove("control")
        os.symlink(".", "here")
        for path in ["control", os.path.abspath("control"), "here/control"]:
            second = subprocess.run([PROGRAM, "-s", path] + SERVE, capture_output=True, timeout=5)
            assert second.returncode == 1 and b"already running" in second.stderr
        assert read_pid("pid") == pid and is_running(pid)

        # Anyone who could open the lock could take it, and keep the next supervisor from starting.
        assert os.stat("control.lock").st_mode & 0o777 == 0o600

        first.kill()
        first.wait()
        wait_until(lambda: not is_running(pid))
        with serving():
            assert "running" in ask("list").stdout


def test_a_killed_helper_leaves_no_second_copy():
    script = "echo $PPID > helper; sh -c 'echo $$ > pid; exec sleep 100'; echo done"
    with supervising([shell("a", script, restart={"base_delay_ms": 1})]):
        first = read_pid("pid")
        os.remove("pid")
        os.kill(read_pid("helper"), signal.SIGKILL)
        second = read_pid("pid")
        assert not is_running(first) and is_running(second)
        assert [exit["signal"] for exit in records("exits")] == [9]
        assert ask("stop", "a").returncode == 0 and not is_running(second)


# Each run's processes share a lock, which is only free once they've all gone.
DAEMON = """
import fcntl, os, signal, sys, time
lock = open("lock", "w")
try:
    fcntl.flock(lock, fcntl.LOCK_EX | fcntl.LOCK_NB)
except OSError:
    open("twice", "w")
if os.path.exists("ready"):
    open("again", "w")
    time.sleep(30)
signal.signal(signal.SIGTERM, signal.SIG_IGN)
signal.signal(signal.SIGHUP, signal.SIG_IGN)
kind = sys.argv[1]
if kind != "plain" and kind != "flooding":
    os.closerange(1, 3)
if kind == "slow_to_die":
    memory = b"x" * (300 << 20)
open("ready", "w")
end = time.monotonic() + 30
while time.monotonic() < end:
    if kind == "forking" and os.fork():
        os._exit(0)
    if kind == "flooding":
        try:
            os.write(1, b"line\\n" * 1000)
        except OSError:
            kind = "plain"
    time.sleep(0.001)
"""


def is_locked(file):
    with open(file) as lock:
        try:
            fcntl.flock(lock, fcntl.LOCK_SH | fcntl.LOCK_NB)
        except BlockingIOError:
            return True
    return False


def test_however_a_run_ends_without_its_helper_nothing_of_it_is_left():
    Path(TOP, "daemon.py").write_text(DAEMON)
    kinds = ["plain", "flooding", "forking", "slow_to_die"]
    for kind, action in itertools.product(kinds, ["crash", "stop", "restart", "shutdown"]):
        script = f"echo $PPID > helper; {sys.executable} {TOP}/daemon.py {kind}; sleep 30"
        program = shell("a", script, stop_grace_ms=400, restart={"base_delay_ms": 1})
        with supervising([program]) as supervisor:
            wait_until(Path("ready").exists)
            helper = read_pid("helper")
            if action == "shutdown":
                supervisor.terminate()
            elif action != "crash":
                operator = send(f"{action} a")
            with contextlib.suppress(ProcessLookupError):  # On a slow machine, the grace may be over.
                time.sleep(0.05)
                os.kill(helper, signal.SIGKILL)

            if action == "shutdown":
                assert supervisor.wait(30) == 0
            elif action != "crash":
                assert read_to_end(operator) == b".ok\n"
            if action in ["crash", "restart"]:
                wait_until(Path("again").exists)
                assert not Path("twice").exists(), (kind, action)
            else:
                assert not is_locked("lock"), (kind, action)
            assert len(records("exits")) == 1


def waits():
    return latest("will restart", "delay_ms")


def test_each_supervisor_picks_its_own_waits_and_keeps_to_them():
    restart = {"jitter_percent": 20, "max_quick_failures": 2}
    programs = [{"name": f"p{n}", "command": ["false"], "restart": restart} for n in range(40)]
    rounds = []
    for _ in range(2):
        with supervising(programs):
            wait_until(lambda: len(records("exits")) == 80)
        picked = waits()
        assert len(picked) == 40 and len(set(picked.values())) >= 20, picked
        assert 800 <= min(picked.values()) < 950 and 1050 < max(picked.values()) <= 1200, picked
        rounds.append(picked)

        ended = {e["program"]: e["time"] for e in records("exits") if e["run"] == 1}
        began = latest("started", "time")
        for name, wait_ms in picked.items():
            down = datetime.fromisoformat(began[name]) - datetime.fromisoformat(ended[name])
            assert down >= timedelta(milliseconds=wait_ms - 1), (down, wait_ms)  # Times are whole ms.
    assert sorted(rounds[0].values()) != sorted(rounds[1].values())


def test_a_healthy_program_that_is_killed_gets_a_picked_wait():
    restart = {"jitter_percent": 20, "healthy_after_ms": 100}
    with supervising([shell("a", "echo $$ > pid; exec sleep 100", restart=restart)]):
        viewer, pid = attach("a"), read_pid("pid")
        time.sleep(1)
        os.kill(pid, signal.SIGKILL)
        wait_until(waits)
        assert 400 <= waits()["a"] <= 600
        assert quick_failures() == [0]
        assert viewer.readline() == b"a note: was killed by signal 9\n"
        assert viewer.readline().decode() == f"a note: will restart in {waits()['a']}ms\n"


BRIEFLY_HEALTHY = {"healthy_after_ms": 100, "max_quick_failures": 1}


def test_a_crash_at_once_is_quick_however_many_start_with_it():
    programs = [{"name": f"p{n}", "command": ["false"], "restart": BRIEFLY_HEALTHY} for n in range(200)]
    with supervising(programs):
        wait_until(lambda: ask("list").stdout.count("gave up") == 200)
        assert len(records("exits")) == 200, len(records("exits"))


def test_a_run_is_found_healthy_with_no_client_connected():
    with supervising([shell("a", "sleep 0.5; exit 1", restart=BRIEFLY_HEALTHY)]):
        time.sleep(3)
        assert len(logged("started")) >= 3 and set(quick_failures()) == {0}


def test_however_late_a_crash_is_noticed_it_is_quick():
    restart = {"healthy_after_ms": 1000, "max_quick_failures": 1}
    script = f"echo $PPID > helper; echo $$ > pid; {AWAIT_GO}; exit 1"
    for late in ["supervisor", "helper"]:
        with supervising([shell("a", script, restart=restart)]) as supervisor:
            read_pid("pid")
            suspended = supervisor.pid if late == "supervisor" else read_pid("helper")
            os.kill(suspended, signal.SIGSTOP)
            Path("go").touch()
            time.sleep(1.5)
            with contextlib.suppress(ProcessLookupError):
                os.kill(suspended, signal.SIGCONT)
            wait_until(quick_failures)
            assert quick_failures() == [1], late


def test_a_program_whose_main_thread_has_ended_is_still_running():
    script = "import ctypes, os, threading; threading.Timer(1, os._exit, [1]).start(); ctypes.CDLL(None).pthread_exit(0)"
    restart = {"healthy_after_ms": 700, "max_quick_failures": 1}
    with supervising([{"name": "a", "command": [sys.executable, "-c", script], "restart": restart}]):
        wait_until(quick_failures)
        assert quick_failures()[0] == 0


run_tests()
