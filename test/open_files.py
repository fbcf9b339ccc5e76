#!/usr/bin/env python3
"""Tests the built supervisor under a low limit on open files."""
import os
import random
import signal
import subprocess
import time
from pathlib import Path

from harness import (
    COMMAND, SERVE, ask, connect, enter_new_folder, is_answered_within_a_second, limiting_files,
    logged, records, reply_to, run_tests, send, serving, set_programs, shell, sleeper, starts,
    stubborn, wait_until,
)

DOZEN = [sleeper(f"p{number}") for number in range(12)]
TOO_LOW = "the limit on open files is too low"


def attach_many(count):
    """Returns the clients that were attached, and those that were refused, all still connected."""
    attached, refused = [], []
    for client in [send("attach p0") for _ in range(count)]:
        client.settimeout(10)
        start = client.recv(4096)
        if start.startswith(b"p0 "):
            attached.append(client)
        else:
            assert start + client.recv(4096) == b".error too many viewers\n"
            refused.append(client)
    return attached, refused


def check_that_crashed_programs_come_back(names):
    before, exits = starts(), len(records("exits"))
    began = time.monotonic()
    for name in names:
        os.kill(before[name], signal.SIGKILL)
    wait_until(lambda: all(starts()[name] != before[name] for name in names))
    assert time.monotonic() - began < 3
    assert sorted((e["program"], e.get("signal")) for e in records("exits")[exits:]) == sorted(
        (name, 9) for name in names
    )


def test_viewers_keep_no_program_down_and_no_operator_out():
    enter_new_folder(DOZEN)
    with serving(preexec_fn=limiting_files(256)):
        attached, _refused = attach_many(250)
        assert len(attached) >= 100
        check_that_crashed_programs_come_back(starts())
        assert is_answered_within_a_second("list")

        pids = starts()
        set_programs(DOZEN + [sleeper(f"more{number}") for number in range(100)])
        for request in ["reload", "reload dry-run"]:
            reply = reply_to(request)
            assert reply.startswith(f".error {TOO_LOW}") and reply.count("\n") == 1, reply
        set_programs(DOZEN)
        assert reply_to("reload") == ".ok\n"
        assert starts() == pids and len(records("exits")) == 12

        assert reply_to("stop p0") == ".ok\n"
        for viewer in attached:
            with viewer, viewer.makefile("rb") as lines:
                assert b"p0 note: was killed by signal 15\n" in lines


def test_a_limit_that_is_too_low_starts_nothing():
    enter_new_folder([shell(f"p{number}", "touch ran") for number in range(12)])
    result = subprocess.run(COMMAND + SERVE, preexec_fn=limiting_files(64), capture_output=True, timeout=5)
    assert result.returncode == 1 and TOO_LOW in result.stderr.decode() and not Path("ran").exists()


def test_with_room_there_are_256_viewers():
    enter_new_folder(DOZEN)
    with serving(preexec_fn=limiting_files(1024)):
        assert [len(clients) for clients in attach_many(257)] == [256, 1]


def test_only_the_hard_limit_counts():
    enter_new_folder(DOZEN)
    with serving(preexec_fn=limiting_files(349, soft=64)):
        attached, refused = attach_many(257)
        assert (len(attached), len(refused)) == (256, 1)
        assert ask("list").stdout.count("running") == 12


def slow_to_stop(name):
    return stubborn(name, stop_grace_ms=300, restart={"max_delay_ms": 1})


def reload_is_refused():
    reply = reply_to("reload")
    assert reply.endswith(".ok\n") or reply.startswith(f".error {TOO_LOW}"), reply
    return not reply.endswith(".ok\n")


def check_limit(count, viewers, inherited):
    """Gives it the least limit that README.md does, and then uses all of that in every way."""
    programs = [slow_to_stop(f"p{number}") for number in range(count)]
    least = 33 + len(inherited) + 5 * count
    enter_new_folder(programs)
    options = {"pass_fds": inherited, "capture_output": True, "text": True, "timeout": 5}
    assert TOO_LOW in subprocess.run(COMMAND + SERVE, preexec_fn=limiting_files(least - 1), **options).stderr

    with serving(preexec_fn=limiting_files(least + viewers), pass_fds=inherited) as supervisor:
        attached, _refused = attach_many(viewers + 30)
        assert len(attached) == viewers
        silent = [connect() for _ in range(15)]
        assert is_answered_within_a_second("list")

        # Programs may be replaced, and one more fits just when five viewers have left.
        programs[1:] = [slow_to_stop(f"new{number}") for number in range(1, count)]
        set_programs(programs)
        assert not reload_is_refused()
        programs.append(slow_to_stop("extra"))
        set_programs(programs)
        for _ in range(min(viewers, 5)):
            assert reload_is_refused()
            attached.pop().close()
        assert reload_is_refused() == (viewers < 5)
        attached += attach_many(5)[0]
        assert len(attached) == (viewers if viewers < 5 else viewers - 5)

        # No crowd at the door takes a program's files, or those for the last exits.
        silent += [connect() for _ in range(100)]
        check_that_crashed_programs_come_back([p["name"] for p in programs[: count + (viewers >= 5)]])
        supervisor.terminate()
        assert supervisor.wait(30) == 0

    assert len(logged("started")) == len(records("exits"))
    log = records("log")
    assert all(r["level"] != "error" or r["msg"] == "reload failed" for r in log)
    assert not any("reached its limit" in r["msg"] for r in log)


def test_whatever_the_limit_all_that_is_let_in_fits():
    draw = random.Random(1)
    for viewers in [0, 1, 5, 6, 50, 200]:
        inherited = [os.open("/dev/null", os.O_RDONLY) for _ in range(draw.choice([0, 20]))]
        check_limit(draw.choice([1, 2, 12, 40]), viewers, inherited)
        for descriptor in inherited:
            os.close(descriptor)


run_tests()
