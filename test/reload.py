#!/usr/bin/env python3
"""Tests the built supervisor's reloads, with real files, signals and programs."""
import os
import signal
import subprocess
import sys
import time
from concurrent.futures import ThreadPoolExecutor
from pathlib import Path

from harness import (
    COMMAND, ask, attach, await_stubborn, is_running, listed, locking_exits, logged, read_pid,
    read_to_end, records, reply_to, run_tests, send, set_programs, shell, sleeper, starts, stubborn,
    supervising, wait_until,
)


def test_sighup_reloads_during_a_flood_and_under_nohup():
    for disposition in [signal.SIG_IGN, signal.SIG_DFL]:
        signal.signal(signal.SIGHUP, disposition)
        flood = {"name": "flood", "command": ["yes"]}
        with supervising([flood]) as supervisor:
            wait_until(starts)
            pid = starts()["flood"]
            Path("config.json").write_text("{")
            supervisor.send_signal(signal.SIGHUP)
            wait_until(lambda: any("config.json" in r["error"] for r in logged("reload failed")))

            set_programs([flood, sleeper("b")])
            supervisor.send_signal(signal.SIGHUP)
            wait_until(lambda: "b" in starts())
            assert starts()["flood"] == pid and is_running(pid)


def test_sighup_still_ends_a_viewer():
    with supervising([sleeper("a")]):
        with subprocess.Popen(COMMAND + ["attach", "a"], stdout=subprocess.PIPE) as viewer:
            viewer.stdout.readline()
            viewer.send_signal(signal.SIGHUP)
            assert viewer.wait(30) == -signal.SIGHUP


def test_a_config_may_become_a_link_but_a_pipe_holds_nothing_up():
    with supervising([]):
        os.mkdir("releases")
        set_programs([sleeper("a")], "releases/2.json")
        os.remove("config.json")
        os.symlink("releases/2.json", "config.json")
        assert reply_to("reload") == "added a\n.ok\n"

        os.remove("config.json")
        os.mkfifo("config.json")
        assert reply_to("reload").startswith(".error the config is a pipe")
        assert "running" in ask("list").stdout


# It holds its port for half a second after SIGTERM.
SERVER = """
import signal, socket, sys, time
server = socket.socket(socket.AF_UNIX)
server.bind("\\0" + sys.argv[1])
signal.signal(signal.SIGTERM, lambda *_: (time.sleep(0.5), print("bye"), sys.exit(0)))
print(1, file=open(sys.argv[2], "w"), flush=True)
time.sleep(100)
"""


def test_a_renamed_daemon_finds_its_port_free():
    def server(name):
        return {"name": name, "command": [sys.executable, "-c", SERVER, f"reload-{os.getpid()}", name]}

    with supervising([server("old")]):
        read_pid("old")
        viewer = attach("old")
        set_programs([server("new")])
        assert reply_to("reload") == "added new\nremoved old\n.ok\n"
        assert viewer.read() == b"old out: bye\nold note: exited with code 0\nold note: removed\n.ok\n"
        read_pid("new")
        assert [(exit["program"], exit["code"]) for exit in records("exits")] == [("old", 0)]


def test_a_reload_does_not_wait_for_an_exit_that_cannot_be_recorded():
    with supervising([sleeper("a"), stubborn("b", stop_grace_ms=2000)]):
        await_stubborn("b")
        with locking_exits():
            set_programs([sleeper("a", 200)])
            reloading = send("reload")
            time.sleep(0.5)
            assert [row[:2] for row in listed()] == [["a", "held"], ["b", "stopping"]]
            assert reply_to("start a") == ".error it won't start until its last exit can be recorded\n"
            assert read_to_end(reloading) == b"restarted a\nremoved b\n.error not started: a\n"

        time.sleep(2)
        [(name, state, _, runs, *_)] = listed()
        assert (name, runs) == ("a", "2") and state.startswith("running")
        assert sorted((e["program"], e["signal"]) for e in records("exits")) == [("a", 15), ("b", 9)]


def test_reloads_signals_and_requests_at_once_lose_no_exit():
    def reconfigure(supervisor):
        for number in range(60):
            set_programs([steady, sleeper(f"p{number % 3}"), sleeper("changing", 100 + number)])
            supervisor.send_signal(signal.SIGHUP)
            reply_to("reload")

    def operate(name):
        for action in ["restart", "stop", "start"] * 40:
            reply_to(f"{action} {name}")

    steady = shell("steady", "echo $$ > pid; exec sleep 100")
    with supervising([steady]) as supervisor:
        pid = read_pid("pid")
        with ThreadPoolExecutor(4) as pool:
            jobs = [pool.submit(reconfigure, supervisor)]
            jobs += [pool.submit(operate, name) for name in ["p0", "p1", "changing"]]
        assert all(job.result() is None for job in jobs) and is_running(pid)

    started = [(r["program"], r["run"]) for r in logged("started")]
    assert len(set(started)) == len(started)
    assert sorted((exit["program"], exit["run"]) for exit in records("exits")) == sorted(started)


def test_two_hundred_programs_are_replaced_together():
    def generation(prefix):
        return [stubborn(f"{prefix}{n}", stop_grace_ms=500) for n in range(200)]

    with supervising(generation("a")):
        set_programs(generation("b"))
        began = time.monotonic()
        *lines, ending = reply_to("reload").splitlines()
        assert time.monotonic() - began < 50, "the stops took turns"
        assert ending == ".ok" and len(lines) == 400 and len(records("exits")) == 200
        assert ask("list").stdout.count("running") == 200


run_tests()
