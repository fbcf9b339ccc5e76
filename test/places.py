#!/usr/bin/env python3
"""Tests the limit of 256 viewers, and that they never take the operators' places."""
from pathlib import Path

from harness import (
    AWAIT_GO, ask, attach, cut_off_counts, is_answered_within_a_second, logged, read_to_end,
    read_until_exits, reply_to, run_tests, send, shell, supervising, wait_until,
)


def test_viewers_that_leave_free_their_places():
    with supervising([shell("a", f"{AWAIT_GO}; echo hello")]):
        for _ in range(600):
            attach("a").close()
        viewers = [attach("a") for _ in range(256)]
        Path("go").touch()
        assert all(read_until_exits(viewer, 1)[0] == "a out: hello\n" for viewer in viewers)


def test_viewers_that_were_cut_off_keep_no_operator_out():
    script = f"{AWAIT_GO}; exec yes {'x' * 100}"
    with supervising([shell("a", script)], max_lag={"ms": 300}):
        viewers = [attach("a") for _ in range(256)]
        Path("go").touch()
        wait_until(lambda: len(logged("cut off a viewer")) == len(viewers))
        assert is_answered_within_a_second("list") and is_answered_within_a_second("stop", "a")

        assert reply_to("attach a") == ".error too many viewers\n"
        viewers.pop().close()
        attach("a").close()
        assert cut_off_counts(viewers.pop().readlines()[-1])[0] > 0
        viewers.clear()


def test_one_viewer_too_many_is_refused_until_another_leaves():
    with supervising([shell("a", "exec sleep 100")]):
        viewers = [attach("a") for _ in range(256)]
        assert is_answered_within_a_second("list")
        refused = ask("attach", "a")
        assert (refused.returncode, refused.stdout) == (1, "")
        assert refused.stderr == "supervisor: too many viewers\n"

        # These don't close their connections, and mustn't hold the operators' places either.
        surplus = [send("attach a") for _ in range(100)]
        assert is_answered_within_a_second("list")
        assert all(read_to_end(viewer) == b".error too many viewers\n" for viewer in surplus)

        for _ in range(300):
            viewers.pop(0).close()
            viewers.append(attach("a"))


run_tests()
