#!/usr/bin/env python3
"""Tests what the built supervisor does for viewers on real sockets."""
import re
import time
from concurrent.futures import ThreadPoolExecutor
from pathlib import Path

from harness import (
    AWAIT_GO, ask, attach, cut_off_counts, read_until_exits, records, run_tests, shell, supervising,
    wait_until,
)


def test_a_dozen_programs_wait_for_their_one_viewer():
    names = [f"p{number}" for number in range(12)]
    script = f"{AWAIT_GO}; seq 100000 >&2 & seq 100000; wait"
    with supervising([shell(name, script) for name in names]):
        viewer = attach(*names)
        Path("go").touch()
        time.sleep(1.5)
        assert records("exits") == [] and ask("list").stdout.count("running") == 12

        by_label = {}
        for line in read_until_exits(viewer, 12):
            label, text = line.split(": ", 1)
            by_label.setdefault(label, []).append(text)
        expected = [f"{number}\n" for number in range(1, 100001)]
        assert all(by_label[f"{n} {source}"] == expected for n in names for source in ["out", "err"])


def test_a_stuck_viewer_is_cut_off_between_lines():
    with supervising([shell("a", f"{AWAIT_GO}; seq 1000000")]):
        stuck, quick = attach("a"), attach("a")
        Path("go").touch()
        expected = [f"a out: {number}\n" for number in range(1, 1000001)]
        assert read_until_exits(quick, 1)[:-1] == expected

        *got, note = stuck.read().decode().splitlines(keepends=True)
        assert got == expected[: len(got)]
        missed_lines, missed_bytes = cut_off_counts(note.encode())
        assert missed_lines > 1
        assert len("".join(expected[len(got) : len(got) + missed_lines])) == missed_bytes


def test_the_longest_line_is_whole_and_a_longer_one_is_left_out():
    line = "head -c {} /dev/zero | tr '\\0' x; echo"
    script = "; ".join([AWAIT_GO, line.format(65535), line.format(65536), line.format(200 << 20)])
    with supervising([shell("a", script + "; printf last")]) as supervisor:
        viewer = attach("a")
        Path("go").touch()
        note = "a note: left out a line of over 65536 bytes\n"
        expected = [f"a out: {'x' * 65535}\n", note, note, "a out: last\n"]
        assert read_until_exits(viewer, 1)[:-1] == expected
        peak = re.search(r"VmHWM:\s+(\d+) kB", Path(f"/proc/{supervisor.pid}/status").read_text())
        assert int(peak[1]) < 100 << 10


CHATTY = "trap 'echo bye; touch cleaned; exit 0' TERM; while :; do echo hello; done"


def test_a_stuck_viewer_costs_no_program_its_clean_stop():
    for action in ["stop", "restart", "shutdown"]:
        with supervising([shell("a", CHATTY, stop_grace_ms=5000)]) as supervisor:
            stuck = attach("a")
            time.sleep(1.5)
            began = time.monotonic()
            if action == "shutdown":
                supervisor.terminate()
                wait_until(lambda: records("exits"))
            else:
                assert ask(action, "a").returncode == 0
            assert time.monotonic() - began < 2
            assert Path("cleaned").exists() and records("exits")[0]["code"] == 0

            *got, note = stuck.readlines()
            assert set(got) == {b"a out: hello\n"} and cut_off_counts(note)[0] > 0
            stuck.close()


def test_a_viewer_that_keeps_up_sees_a_stop_and_stays():
    with supervising([shell("a", CHATTY, stop_grace_ms=5000)]) as supervisor:
        viewer = attach("a")
        with ThreadPoolExecutor(1) as pool:
            lines = pool.submit(read_until_exits, viewer, 1)
            time.sleep(0.5)
            assert ask("stop", "a").returncode == 0
        assert lines.result()[-2:] == ["a out: bye\n", "a note: exited with code 0\n"]
        time.sleep(1.2)
        supervisor.terminate()
        assert viewer.read() == b".ok\n" and supervisor.wait(30) == 0


run_tests()
