#!/usr/bin/env python3
"""Tests the built supervisor under a low limit on open files."""
import json
import os
import signal
import subprocess
import time
from pathlib import Path

from harness import (
    COMMAND, SERVE, enter_new_folder, is_answered_within_a_second, limiting_files,
    read_to_end, records, run_all, send, serving, shell, sleeper, starts, wait_until,
)

DOZEN = [sleeper(f"p{number}") for number in range(12)]
TOO_LOW = b"the limit on open files is too low"


def set_programs(programs):
    Path("config.json").write_text(json.dumps({"programs": programs}))


def attach_many(count):
    """Returns the clients that were attached, and those that were refused, all still connected."""
    attached, refused = [], []
    for client in [send("attach p0") for _ in range(count)]:
        client.settimeout(10)
        start = client.recv(4096)
        if start.startswith(b"p0 "):
            attached.append(client)
        else:
            assert start + client.recv(4096) == b".error too many viewers\n"
            refused.append(client)
    return attached, refused


def check_that_crashed_programs_come_back(names):
    before, exits = starts(), len(records("exits"))
    began = time.monotonic()
    for name in names:
        os.kill(before[name], signal.SIGKILL)
    wait_until(lambda: all(starts()[name] != before[name] for name in names))
    assert time.monotonic() - began < 3
    assert sorted((e["program"], e.get("signal")) for e in records("exits")[exits:]) == sorted(
        (name, 9) for name in names
    )


def viewers_keep_no_program_down_and_no_operator_out():
    enter_new_folder(DOZEN)
    with serving(preexec_fn=limiting_files(256)):
        attached, _refused = attach_many(250)
        assert len(attached) >= 100
        check_that_crashed_programs_come_back(starts())
        assert is_answered_within_a_second("list")

        pids = starts()
        set_programs(DOZEN + [sleeper(f"more{number}") for number in range(100)])
        for request in ["reload", "reload dry-run"]:
            reply = read_to_end(send(request))
            assert reply.startswith(b".error " + TOO_LOW) and reply.count(b"\n") == 1, reply
        set_programs(DOZEN)
        assert read_to_end(send("reload")) == b".ok\n"
        assert starts() == pids and len(records("exits")) == 12

        assert read_to_end(send("stop p0")) == b".ok\n"
        for viewer in attached:
            with viewer, viewer.makefile("rb") as lines:
                assert b"p0 note: was killed by signal 15\n" in lines


def a_limit_that_is_too_low_starts_nothing():
    enter_new_folder([shell(f"p{number}", "touch ran") for number in range(12)])
    result = subprocess.run(COMMAND + SERVE, preexec_fn=limiting_files(64), capture_output=True, timeout=5)
    assert result.returncode == 1 and TOO_LOW in result.stderr and not Path("ran").exists()


def with_room_there_are_256_viewers():
    enter_new_folder(DOZEN)
    with serving(preexec_fn=limiting_files(1024)):
        assert [len(clients) for clients in attach_many(257)] == [256, 1]


run_all([
    viewers_keep_no_program_down_and_no_operator_out,
    a_limit_that_is_too_low_starts_nothing,
    with_room_there_are_256_viewers,
])
