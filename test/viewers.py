#!/usr/bin/env python3
"""Tests what the built supervisor does for viewers on real sockets."""
import random
import re
import socket
import time
from concurrent.futures import ThreadPoolExecutor
from pathlib import Path

from harness import (
    AWAIT_GO, TOP, ask, attach, await_reply, check_reply, cut_off_counts,
    is_answered_within_a_second, logged, read_pid, read_to_end, read_until_exits, records, reply_to,
    run_tests, send, shell, supervising, wait_until,
)


def test_a_dozen_programs_wait_for_their_one_viewer():
    names = [f"p{number}" for number in range(12)]
    script = f"{AWAIT_GO}; seq 100000 >&2 & seq 100000; wait"
    with supervising([shell(name, script) for name in names]):
        viewer = attach(*names)
        Path("go").touch()
        time.sleep(1.5)
        assert records("exits") == [] and ask("list").stdout.count("running") == 12

        by_label = {}
        for line in read_until_exits(viewer, 12):
            label, text = line.split(": ", 1)
            by_label.setdefault(label, []).append(text)
        expected = [f"{number}\n" for number in range(1, 100001)]
        assert all(by_label[f"{n} {source}"] == expected for n in names for source in ["out", "err"])


def test_a_stuck_viewer_is_cut_off_between_lines():
    with supervising([shell("a", f"{AWAIT_GO}; seq 1000000")]):
        stuck, quick = attach("a"), attach("a")
        Path("go").touch()
        expected = [f"a out: {number}\n" for number in range(1, 1000001)]
        assert read_until_exits(quick, 1)[:-1] == expected

        *got, note = stuck.read().decode().splitlines(keepends=True)
        assert got == expected[: len(got)]
        missed_lines, missed_bytes = cut_off_counts(note.encode())
        assert missed_lines > 1
        assert len("".join(expected[len(got) : len(got) + missed_lines])) == missed_bytes


def test_a_shutdown_says_ok_only_to_a_viewer_that_got_every_line():
    with supervising([shell("a", f"{AWAIT_GO}; seq 200000")]) as supervisor:
        late, stuck, quick = attach("a"), attach("a"), attach("a")
        Path("go").touch()
        everything = "".join(read_until_exits(quick, 1)).encode()
        supervisor.terminate()
        assert quick.read() == b".ok\n"
        assert late.read() == everything + b".ok\n"

        assert supervisor.wait(30) == 0
        assert check_reply(stuck.read(), everything) > 0


def test_the_longest_line_is_whole_and_a_longer_one_is_left_out():
    line = "head -c {} /dev/zero | tr '\\0' x; echo"
    script = "; ".join([AWAIT_GO, line.format(65535), line.format(65536), line.format(200 << 20)])
    with supervising([shell("a", script + "; printf last")]) as supervisor:
        viewer = attach("a")
        Path("go").touch()
        note = "a note: left out a line of over 65536 bytes\n"
        expected = [f"a out: {'x' * 65535}\n", note, note, "a out: last\n"]
        assert read_until_exits(viewer, 1)[:-1] == expected
        peak = re.search(r"VmHWM:\s+(\d+) kB", Path(f"/proc/{supervisor.pid}/status").read_text())
        assert int(peak[1]) < 100 << 10


def test_viewers_that_leave_free_their_places():
    with supervising([shell("a", f"{AWAIT_GO}; echo hello")]):
        for _ in range(600):
            attach("a").close()
        viewers = [attach("a") for _ in range(256)]
        Path("go").touch()
        assert all(read_until_exits(viewer, 1)[0] == "a out: hello\n" for viewer in viewers)


CHATTY = "trap 'echo bye; touch cleaned; exit 0' TERM; while :; do echo hello; done"


def test_a_stuck_viewer_costs_no_program_its_clean_stop():
    for action in ["stop", "restart", "shutdown"]:
        with supervising([shell("a", CHATTY, stop_grace_ms=5000)]) as supervisor:
            stuck = attach("a")
            time.sleep(1.5)
            began = time.monotonic()
            if action == "shutdown":
                supervisor.terminate()
                wait_until(lambda: records("exits"))
            else:
                assert ask(action, "a").returncode == 0
            assert time.monotonic() - began < 2
            assert Path("cleaned").exists() and records("exits")[0]["code"] == 0

            *got, note = stuck.readlines()
            assert set(got) == {b"a out: hello\n"} and cut_off_counts(note)[0] > 0
            stuck.close()


def test_a_viewer_that_keeps_up_sees_a_stop_and_stays():
    with supervising([shell("a", CHATTY, stop_grace_ms=5000)]) as supervisor:
        viewer = attach("a")
        with ThreadPoolExecutor(1) as pool:
            lines = pool.submit(read_until_exits, viewer, 1)
            time.sleep(0.5)
            assert ask("stop", "a").returncode == 0
        assert lines.result()[-2:] == ["a out: bye\n", "a note: exited with code 0\n"]
        time.sleep(1.2)
        supervisor.terminate()
        assert viewer.read() == b".ok\n" and supervisor.wait(30) == 0


def test_a_slow_viewer_gets_whole_lines_and_an_ending_at_a_shutdown():
    for speed in [100_000, 10_000]:
        with supervising([{"name": "a", "command": ["yes", "hello"]}]) as supervisor:
            with ThreadPoolExecutor(1) as pool:
                reply = pool.submit(read_to_end, send("attach a"), speed, supervisor)
                time.sleep(1)
                supervisor.terminate()
                assert supervisor.wait(3) == 0
            *got, ending = reply.result().splitlines(keepends=True)
            assert all(line == b"a out: hello\n" or line.startswith(b"a note: ") for line in got)
            assert ending == b".ok\n" or cut_off_counts(ending)[0] > 0


def test_a_viewer_that_only_reads_after_a_shutdown_is_told_what_it_missed():
    script = "yes $(head -c 50000 /dev/zero | tr '\\0' x) | head -n 100; echo $$ > pid; exec sleep 100"
    with supervising([shell("a", script)]) as supervisor:
        read_pid("pid")
        time.sleep(0.2)
        late = await_reply(send("attach a"))
        supervisor.terminate()
        assert supervisor.wait(3) == 0
        *got, ending = read_to_end(late).splitlines(keepends=True)
        assert set(got) == {b"a out: " + b"x" * 50000 + b"\n"}
        assert len(got) + cut_off_counts(ending)[0] == 102


def test_whatever_a_viewer_has_done_a_shutdown_accounts_for_every_line():
    def watch(viewer, draw, supervisor):
        start = viewer.recv(draw.choice([1, 5000, 100_000]))
        if draw.random() < 0.3:
            viewer.shutdown(socket.SHUT_WR)
        speed = draw.choice([None, 10_000, 100_000, 300_000, 10_000_000])
        if speed is None:
            supervisor.wait()
        return start + read_to_end(viewer, speed, supervisor)

    # The smaller totals end near where a socket and its connection's buffer fill up.
    rounds = [(10, 230_000), (70_000, 400_000), (300, 1_000_000), (70_000, 3_000_000)]
    for seed, (longest, total) in enumerate(rounds):
        draw, lines = random.Random(seed), []
        while total > 0:
            lines.append("x" * min(draw.randrange(longest), 65535) + "\n")
            total -= len("a out: " + lines[-1])
        Path(TOP, "lines").write_text("".join(lines))

        programs = [{"name": "a", "command": ["cat", f"{TOP}/lines"]}]
        max_lag = {"ms": [60000, 100][seed % 2]}
        with supervising(programs, recent_lines=len(lines) + 1, max_lag=max_lag) as supervisor:
            wait_until(lambda: "finished" in ask("list").stdout)
            notes = "a note: exited with code 0\na note: attached (finished)\n"
            owed = ("".join(f"a out: {line}" for line in lines) + notes).encode()
            viewers = [await_reply(send("attach a")) for _ in range(40)]
            with ThreadPoolExecutor(len(viewers)) as pool:
                replies = [pool.submit(watch, v, random.Random(draw.random()), supervisor) for v in viewers]
                time.sleep(0.3)
                supervisor.terminate()
                assert supervisor.wait(3) == 0
            for reply in replies:
                check_reply(reply.result(), owed)


def test_viewers_that_were_cut_off_keep_no_operator_out():
    script = f"{AWAIT_GO}; exec yes {'x' * 100}"
    with supervising([shell("a", script)], max_lag={"ms": 300}):
        viewers = [attach("a") for _ in range(256)]
        Path("go").touch()
        wait_until(lambda: len(logged("cut off a viewer")) == len(viewers))
        assert is_answered_within_a_second("list") and is_answered_within_a_second("stop", "a")

        assert reply_to("attach a") == ".error too many viewers\n"
        viewers.pop().close()
        attach("a").close()
        assert cut_off_counts(viewers.pop().readlines()[-1])[0] > 0
        viewers.clear()


def test_one_viewer_too_many_is_refused_until_another_leaves():
    with supervising([shell("a", "exec sleep 100")]):
        viewers = [attach("a") for _ in range(256)]
        assert is_answered_within_a_second("list")
        refused = ask("attach", "a")
        assert (refused.returncode, refused.stdout) == (1, "")
        assert refused.stderr == "supervisor: too many viewers\n"

        # These don't close their connections, and mustn't hold the operators' places either.
        surplus = [send("attach a") for _ in range(100)]
        assert is_answered_within_a_second("list")
        assert all(read_to_end(viewer) == b".error too many viewers\n" for viewer in surplus)

        for _ in range(300):
            viewers.pop(0).close()
            viewers.append(attach("a"))


run_tests()
