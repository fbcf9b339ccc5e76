#!/usr/bin/env python3
"""Runs the built supervisor with real processes, pipes, sockets and signals."""
import contextlib
import fcntl
import itertools
import json
import os
import random
import re
import signal
import socket
import subprocess
import sys
import tempfile
import time
from concurrent.futures import ThreadPoolExecutor
from pathlib import Path

PROGRAM = os.environ["PROGRAM"]
COMMAND = [PROGRAM, "--socket", "control"]
SERVE = ["serve", "--config", "config.json", "--exits", "exits"]


def wait_until(condition):
    deadline = time.monotonic() + 30
    while not condition():
        assert time.monotonic() < deadline, "timed out"
        time.sleep(0.02)


def ask(*words):
    return subprocess.run(COMMAND + list(words), capture_output=True, text=True, timeout=60)


def shell(name, script, **settings):
    return {"name": name, "command": ["sh", "-c", script], **settings}


@contextlib.contextmanager
def supervising(programs, stderr=None, **settings):
    os.chdir(tempfile.mkdtemp(dir=TOP))
    Path("config.json").write_text(json.dumps({"programs": programs, **settings}))
    with serving(stderr) as supervisor:
        yield supervisor


@contextlib.contextmanager
def serving(stderr=None):
    with open("log", "w") as log:
        supervisor = subprocess.Popen(COMMAND + SERVE, stderr=stderr or log)
    try:
        wait_until(lambda: ask("list").returncode == 0)
        yield supervisor
        if supervisor.poll() is None:
            supervisor.terminate()
            assert supervisor.wait(30) == 0
    finally:
        supervisor.kill()
        supervisor.wait()


def records(file):
    return [json.loads(line) for line in Path(file).read_text().split("\n")[:-1]]


def send(request):
    connection = socket.socket(socket.AF_UNIX)
    connection.connect("control")
    connection.settimeout(60)
    connection.sendall(f"{request}\n".encode())
    return connection


def await_reply(connection):
    """Waits for the start of the reply, but reads none of it."""
    connection.recv(1, socket.MSG_PEEK)
    return connection


def read_to_end(connection, bytes_per_second=None, while_running=None):
    """Returns the rest of the reply. It's only read slowly for as long as that process runs."""
    chunks = []
    while chunk := connection.recv(4096):
        chunks.append(chunk)
        if bytes_per_second and while_running.poll() is None:
            time.sleep(len(chunk) / bytes_per_second)
    connection.close()
    return b"".join(chunks)


def attach(*names):
    """Returns a viewer's stream, once it has been read as far as the last `attached` note."""
    with send(f"attach {' '.join(names)}") as connection:
        stream = connection.makefile("rb")
    assert any(line.startswith(f"{names[-1]} note: attached".encode()) for line in stream)
    return stream


def read_until_exits(stream, count):
    lines = []
    while count:
        lines.append(stream.readline().decode())
        assert lines[-1].endswith("\n") and not lines[-1].startswith("."), lines[-1]
        count -= " note: exited" in lines[-1]
    return lines


def read_pid(file):
    wait_until(lambda: Path(file).exists() and Path(file).read_text().endswith("\n"))
    return int(Path(file).read_text())


def is_running(pid):
    try:
        return ") Z " not in Path(f"/proc/{pid}/stat").read_text()
    except (FileNotFoundError, ProcessLookupError):
        return False


def cut_off_counts(note):
    missed = re.fullmatch(rb"\.error cut off .* missed (\d+) lines? \((\d+) bytes\)\n", note)
    assert missed, note[-100:]
    return int(missed[1]), int(missed[2])


def check_reply(reply, owed):
    """Checks for whole lines, and an ending that accounts for the rest. Returns how many that is."""
    *lines, ending = reply.splitlines(keepends=True)
    got = b"".join(lines)
    assert owed.startswith(got)
    missed = owed[len(got) :]
    if missed:
        assert cut_off_counts(ending) == (missed.count(b"\n"), len(missed))
    else:
        assert ending == b".ok\n", ending[-100:]
    return missed.count(b"\n")


AWAIT_GO = "while [ ! -e go ]; do sleep 0.05; done"


def each_run_finds_the_earlier_exits_recorded():
    restart = {"base_delay_ms": 1, "max_delay_ms": 4, "max_quick_failures": 30}
    with supervising([shell("a", "wc -l < exits >> seen; kill -SEGV $$", restart=restart)]):
        wait_until(lambda: "gave up" in ask("list").stdout)
        assert Path("seen").read_text().split() == [str(count) for count in range(30)]
        assert [exit["signal"] for exit in records("exits")] == [11] * 30


def a_stalled_or_closed_log_loses_no_exit():
    restart = {"base_delay_ms": 1, "max_delay_ms": 1, "max_quick_failures": 300}
    with supervising([shell("a", "exit 1", restart=restart)], subprocess.PIPE) as supervisor:
        wait_until(lambda: len(records("exits")) == 300)
        supervisor.stderr.close()
        assert ask("start", "a").returncode == 0
        wait_until(lambda: len(records("exits")) == 600)


def no_other_user_can_open_the_exits_file_to_lock_it():
    os.umask(0o022)
    with supervising([shell("a", "touch own; exec sleep 100")]):
        os.rename("exits", "rotated")
        wait_until(Path("own").exists)
        assert ask("stop", "a").returncode == 0
        modes = [os.stat(file).st_mode & 0o777 for file in ["rotated", "exits", "own"]]
        assert modes == [0o600, 0o600, 0o644], modes


def a_program_starts_as_it_would_from_a_shell():
    os.environ["GREETING"] = "hello"
    script = "echo $GREETING $(grep -E 'NoNewPrivs|SigBlk' /proc/self/status)"
    expected = subprocess.check_output(["sh", "-c", script], text=True)
    with supervising([shell("a", f"{AWAIT_GO}; {script}")]):
        viewer = attach("a")
        Path("go").touch()
        assert read_until_exits(viewer, 1)[0] == f"a out: {expected}"


def a_stop_ends_all_that_a_program_started():
    polite = shell("polite", "trap 'exit 7' TERM; sleep 100 & echo $! > helper; wait")
    stubborn = shell("stubborn", "trap '' TERM; echo $$ > pid; sleep 100", stop_grace_ms=200)
    with supervising([polite, stubborn]):
        pids = [read_pid("helper"), read_pid("pid")]
        assert ask("stop", "polite").returncode == 0 and ask("stop", "stubborn").returncode == 0
        assert not any(is_running(pid) for pid in pids)
        assert [(e.get("code"), e.get("signal")) for e in records("exits")] == [(7, None), (None, 9)]


def no_program_outlives_a_killed_supervisor():
    with supervising([shell("a", "setsid sleep 100 & echo $! > helper; wait")]) as supervisor:
        helper = read_pid("helper")
        supervisor.kill()
        supervisor.wait()
        wait_until(lambda: not is_running(helper))


def a_crash_is_noticed_while_another_process_holds_the_pipe():
    for stream, label in [(1, "out"), (2, "err")]:
        script = f"[ -e pid ] && exec sleep 100; echo $$ > pid; {AWAIT_GO}; printf bye >&{stream}; exit 3"
        with supervising([shell("a", script, restart={"base_delay_ms": 1})]):
            viewer = attach("a")
            # An ssh master or a tmux server does this, when its client hands it the pipe.
            with open(f"/proc/{read_pid('pid')}/fd/{stream}", "w"):
                Path("go").touch()
                wait_until(lambda: [exit["code"] for exit in records("exits")] == [3])
                assert read_until_exits(viewer, 1)[0] == f"a {label}: bye\n"
                wait_until(lambda: [r["msg"] for r in records("log")].count("started") == 2)


def a_dead_programs_pipe_is_emptied_however_late_that_is():
    grow_pipe = "import fcntl; fcntl.fcntl(1, fcntl.F_SETPIPE_SZ, 1 << 20)"
    flood = f"{sys.executable} -c '{grow_pipe}'; seq 150000"
    with supervising([shell("a", f"echo $$ > pid; {AWAIT_GO}; {flood}")]) as supervisor:
        viewer, pid = attach("a"), read_pid("pid")
        with open(f"/proc/{pid}/fd/1", "w"):
            supervisor.send_signal(signal.SIGSTOP)
            Path("go").touch()
            wait_until(lambda: not is_running(pid))
            for _ in range(4):
                supervisor.send_signal(signal.SIGCONT)
                time.sleep(0.001)
                supervisor.send_signal(signal.SIGSTOP)
                time.sleep(0.3)
            supervisor.send_signal(signal.SIGCONT)
            assert read_until_exits(viewer, 1)[:-1] == [f"a out: {n}\n" for n in range(1, 150001)]


def a_dozen_programs_wait_for_their_one_viewer():
    names = [f"p{number}" for number in range(12)]
    script = f"{AWAIT_GO}; seq 100000 >&2 & seq 100000; wait"
    with supervising([shell(name, script) for name in names]):
        viewer = attach(*names)
        Path("go").touch()
        time.sleep(1.5)
        assert records("exits") == [] and ask("list").stdout.count("running") == 12

        by_label = {}
        for line in read_until_exits(viewer, 12):
            label, text = line.split(": ", 1)
            by_label.setdefault(label, []).append(text)
        expected = [f"{number}\n" for number in range(1, 100001)]
        assert all(by_label[f"{n} {source}"] == expected for n in names for source in ["out", "err"])


def a_stuck_viewer_is_cut_off_between_lines():
    with supervising([shell("a", f"{AWAIT_GO}; seq 1000000")]):
        stuck, quick = attach("a"), attach("a")
        Path("go").touch()
        expected = [f"a out: {number}\n" for number in range(1, 1000001)]
        assert read_until_exits(quick, 1)[:-1] == expected

        *got, note = stuck.read().decode().splitlines(keepends=True)
        assert got == expected[: len(got)]
        missed = re.fullmatch(r"\.error cut off .* missed (\d+) lines \((\d+) bytes\)\n", note)
        assert len("".join(expected[len(got) : len(got) + int(missed[1])])) == int(missed[2])


def a_shutdown_says_ok_only_to_a_viewer_that_got_every_line():
    with supervising([shell("a", f"{AWAIT_GO}; seq 200000")]) as supervisor:
        late, stuck, quick = attach("a"), attach("a"), attach("a")
        Path("go").touch()
        everything = "".join(read_until_exits(quick, 1)).encode()
        supervisor.terminate()
        assert quick.read() == b".ok\n"
        assert late.read() == everything + b".ok\n"

        assert supervisor.wait(30) == 0
        assert check_reply(stuck.read(), everything) > 0


def the_longest_line_is_whole_and_a_longer_one_is_left_out():
    line = "head -c {} /dev/zero | tr '\\0' x; echo"
    script = "; ".join([AWAIT_GO, line.format(65535), line.format(65536), line.format(200 << 20)])
    with supervising([shell("a", script + "; printf last")]) as supervisor:
        viewer = attach("a")
        Path("go").touch()
        note = "a note: left out a line of over 65536 bytes\n"
        expected = [f"a out: {'x' * 65535}\n", note, note, "a out: last\n"]
        assert read_until_exits(viewer, 1)[:-1] == expected
        peak = re.search(r"VmHWM:\s+(\d+) kB", Path(f"/proc/{supervisor.pid}/status").read_text())
        assert int(peak[1]) < 100 << 10


def operators_are_served_during_a_flood():
    with supervising([{"name": "flood", "command": ["yes"]}, shell("a", "exec sleep 100")]):
        with ThreadPoolExecutor(8) as pool:
            results = list(pool.map(lambda _: ask("restart", "a"), range(40)))
        assert all(result.returncode == 0 for result in results)

    events = [(r["msg"], r["run"]) for r in records("log") if r.get("program") == "a" and "run" in r]
    runs = range(1, events[-1][1] + 1)
    assert [e for e in events if e[0] != "will restart"] == [
        (message, run) for run in runs for message in ["started", "exited"]
    ]
    assert [exit["run"] for exit in records("exits") if exit["program"] == "a"] == list(runs)


def viewers_that_leave_free_their_places():
    with supervising([shell("a", f"{AWAIT_GO}; echo hello")]):
        for _ in range(600):
            attach("a").close()
        viewers = [attach("a") for _ in range(256)]
        Path("go").touch()
        assert all(read_until_exits(viewer, 1)[0] == "a out: hello\n" for viewer in viewers)


CHATTY = "trap 'echo bye; touch cleaned; exit 0' TERM; while :; do echo hello; done"


def a_stuck_viewer_costs_no_program_its_clean_stop():
    for action in ["stop", "restart", "shutdown"]:
        with supervising([shell("a", CHATTY, stop_grace_ms=5000)]) as supervisor:
            stuck = attach("a")
            time.sleep(1.5)
            began = time.monotonic()
            if action == "shutdown":
                supervisor.terminate()
                wait_until(lambda: records("exits"))
            else:
                assert ask(action, "a").returncode == 0
            assert time.monotonic() - began < 2
            assert Path("cleaned").exists() and records("exits")[0]["code"] == 0

            *got, note = stuck.readlines()
            assert set(got) == {b"a out: hello\n"} and cut_off_counts(note)[0] > 0
            stuck.close()


def a_viewer_that_keeps_up_sees_a_stop_and_stays():
    with supervising([shell("a", CHATTY, stop_grace_ms=5000)]) as supervisor:
        viewer = attach("a")
        with ThreadPoolExecutor(1) as pool:
            lines = pool.submit(read_until_exits, viewer, 1)
            time.sleep(0.5)
            assert ask("stop", "a").returncode == 0
        assert lines.result()[-2:] == ["a out: bye\n", "a note: exited with code 0\n"]
        time.sleep(1.2)
        supervisor.terminate()
        assert viewer.read() == b".ok\n" and supervisor.wait(30) == 0


def a_slow_viewer_gets_whole_lines_and_an_ending_at_a_shutdown():
    for speed in [100_000, 10_000]:
        with supervising([{"name": "a", "command": ["yes", "hello"]}]) as supervisor:
            with ThreadPoolExecutor(1) as pool:
                reply = pool.submit(read_to_end, send("attach a"), speed, supervisor)
                time.sleep(1)
                supervisor.terminate()
                assert supervisor.wait(3) == 0
            *got, ending = reply.result().splitlines(keepends=True)
            assert all(line == b"a out: hello\n" or line.startswith(b"a note: ") for line in got)
            assert ending == b".ok\n" or cut_off_counts(ending)[0] > 0


def a_viewer_that_only_reads_after_a_shutdown_is_told_what_it_missed():
    script = "yes $(head -c 50000 /dev/zero | tr '\\0' x) | head -n 100; echo $$ > pid; exec sleep 100"
    with supervising([shell("a", script)]) as supervisor:
        read_pid("pid")
        time.sleep(0.2)
        late = await_reply(send("attach a"))
        supervisor.terminate()
        assert supervisor.wait(3) == 0
        *got, ending = read_to_end(late).splitlines(keepends=True)
        assert set(got) == {b"a out: " + b"x" * 50000 + b"\n"}
        assert len(got) + cut_off_counts(ending)[0] == 102


def whatever_a_viewer_has_done_a_shutdown_accounts_for_every_line():
    def watch(viewer, draw, supervisor):
        start = viewer.recv(draw.choice([1, 5000, 100_000]))
        if draw.random() < 0.3:
            viewer.shutdown(socket.SHUT_WR)
        speed = draw.choice([None, 10_000, 100_000, 300_000, 10_000_000])
        if speed is None:
            supervisor.wait()
        return start + read_to_end(viewer, speed, supervisor)

    # The smaller totals end near where a socket and its connection's buffer fill up.
    rounds = [(10, 230_000), (70_000, 400_000), (300, 1_000_000), (70_000, 3_000_000)]
    for seed, (longest, total) in enumerate(rounds):
        draw, lines = random.Random(seed), []
        while total > 0:
            lines.append("x" * min(draw.randrange(longest), 65535) + "\n")
            total -= len("a out: " + lines[-1])
        Path(TOP, "lines").write_text("".join(lines))

        programs = [{"name": "a", "command": ["cat", f"{TOP}/lines"]}]
        max_lag = {"ms": [60000, 100][seed % 2]}
        with supervising(programs, recent_lines=len(lines) + 1, max_lag=max_lag) as supervisor:
            wait_until(lambda: "finished" in ask("list").stdout)
            notes = "a note: exited with code 0\na note: attached (finished)\n"
            owed = ("".join(f"a out: {line}" for line in lines) + notes).encode()
            viewers = [await_reply(send("attach a")) for _ in range(40)]
            with ThreadPoolExecutor(len(viewers)) as pool:
                replies = [pool.submit(watch, v, random.Random(draw.random()), supervisor) for v in viewers]
                time.sleep(0.3)
                supervisor.terminate()
                assert supervisor.wait(3) == 0
            for reply in replies:
                check_reply(reply.result(), owed)


def is_answered_within_a_second(*words):
    began = time.monotonic()
    with send(" ".join(words)) as connection:
        connection.settimeout(1)
        return read_to_end(connection).endswith(b".ok\n") and time.monotonic() - began < 1


def viewers_that_were_cut_off_keep_no_operator_out():
    script = f"{AWAIT_GO}; exec yes {'x' * 100}"
    with supervising([shell("a", script)], max_lag={"ms": 300}):
        viewers = [attach("a") for _ in range(256)]
        Path("go").touch()
        wait_until(lambda: Path("log").read_text().count("cut off a viewer") == len(viewers))
        assert is_answered_within_a_second("list") and is_answered_within_a_second("stop", "a")

        assert read_to_end(send("attach a")) == b".error too many viewers\n"
        viewers.pop().close()
        attach("a").close()
        assert cut_off_counts(viewers.pop().readlines()[-1])[0] > 0
        viewers.clear()


def one_viewer_too_many_is_refused_until_another_leaves():
    with supervising([shell("a", "exec sleep 100")]):
        viewers = [attach("a") for _ in range(256)]
        assert is_answered_within_a_second("list")
        refused = ask("attach", "a")
        assert (refused.returncode, refused.stdout) == (1, "")
        assert refused.stderr == "supervisor: too many viewers\n"

        # These don't close their connections, and mustn't hold the operators' places either.
        surplus = [send("attach a") for _ in range(100)]
        assert is_answered_within_a_second("list")
        assert all(read_to_end(viewer) == b".error too many viewers\n" for viewer in surplus)

        for _ in range(300):
            viewers.pop(0).close()
            viewers.append(attach("a"))


def a_second_supervisor_starts_nothing_even_without_the_socket():
    os.umask(0o022)
    with supervising([shell("a", "echo $$ >> pid; exec sleep 100")]) as first:
        pid = read_pid("pid")
        os.remove("control")
        os.symlink(".", "here")
        for path in ["control", os.path.abspath("control"), "here/control"]:
            second = subprocess.run([PROGRAM, "-s", path] + SERVE, capture_output=True, timeout=5)
            assert second.returncode == 1 and b"already running" in second.stderr
        assert read_pid("pid") == pid and is_running(pid)

        # Anyone who could open the lock could take it, and keep the next supervisor from starting.
        assert os.stat("control.lock").st_mode & 0o777 == 0o600

        first.kill()
        first.wait()
        wait_until(lambda: not is_running(pid))
        with serving():
            assert "running" in ask("list").stdout


def a_killed_helper_leaves_no_second_copy():
    script = "echo $PPID > helper; sh -c 'echo $$ > pid; exec sleep 100'; echo done"
    with supervising([shell("a", script, restart={"base_delay_ms": 1})]):
        first = read_pid("pid")
        os.remove("pid")
        os.kill(read_pid("helper"), signal.SIGKILL)
        second = read_pid("pid")
        assert not is_running(first) and is_running(second)
        assert [exit["signal"] for exit in records("exits")] == [9]
        assert ask("stop", "a").returncode == 0 and not is_running(second)


# Each run's processes share a lock, which is only free once they've all gone.
DAEMON = """
import fcntl, os, signal, sys, time
lock = open("lock", "w")
try:
    fcntl.flock(lock, fcntl.LOCK_EX | fcntl.LOCK_NB)
except OSError:
    open("twice", "w")
if os.path.exists("ready"):
    open("again", "w")
    time.sleep(30)
signal.signal(signal.SIGTERM, signal.SIG_IGN)
signal.signal(signal.SIGHUP, signal.SIG_IGN)
kind = sys.argv[1]
if kind != "plain" and kind != "flooding":
    os.closerange(1, 3)
if kind == "slow_to_die":
    memory = b"x" * (300 << 20)
open("ready", "w")
end = time.monotonic() + 30
while time.monotonic() < end:
    if kind == "forking" and os.fork():
        os._exit(0)
    if kind == "flooding":
        try:
            os.write(1, b"line\\n" * 1000)
        except OSError:
            kind = "plain"
    time.sleep(0.001)
"""


def is_locked(file):
    with open(file) as lock:
        try:
            fcntl.flock(lock, fcntl.LOCK_SH | fcntl.LOCK_NB)
        except BlockingIOError:
            return True
    return False


def however_a_run_ends_without_its_helper_nothing_of_it_is_left():
    Path(TOP, "daemon.py").write_text(DAEMON)
    kinds = ["plain", "flooding", "forking", "slow_to_die"]
    for kind, action in itertools.product(kinds, ["crash", "stop", "restart", "shutdown"]):
        script = f"echo $PPID > helper; {sys.executable} {TOP}/daemon.py {kind}; sleep 30"
        program = shell("a", script, stop_grace_ms=400, restart={"base_delay_ms": 1})
        with supervising([program]) as supervisor:
            wait_until(Path("ready").exists)
            helper = read_pid("helper")
            if action == "shutdown":
                supervisor.terminate()
            elif action != "crash":
                operator = send(f"{action} a")
            with contextlib.suppress(ProcessLookupError):  # On a slow machine, the grace may be over.
                time.sleep(0.05)
                os.kill(helper, signal.SIGKILL)

            if action == "shutdown":
                assert supervisor.wait(30) == 0
            elif action != "crash":
                assert read_to_end(operator) == b".ok\n"
            if action in ["crash", "restart"]:
                wait_until(Path("again").exists)
                assert not Path("twice").exists(), (kind, action)
            else:
                assert not is_locked("lock"), (kind, action)
            assert len(records("exits")) == 1


TOP = os.getcwd()
for test in [
    each_run_finds_the_earlier_exits_recorded,
    a_stalled_or_closed_log_loses_no_exit,
    no_other_user_can_open_the_exits_file_to_lock_it,
    a_program_starts_as_it_would_from_a_shell,
    a_stop_ends_all_that_a_program_started,
    no_program_outlives_a_killed_supervisor,
    a_crash_is_noticed_while_another_process_holds_the_pipe,
    a_dead_programs_pipe_is_emptied_however_late_that_is,
    a_dozen_programs_wait_for_their_one_viewer,
    a_stuck_viewer_is_cut_off_between_lines,
    a_shutdown_says_ok_only_to_a_viewer_that_got_every_line,
    the_longest_line_is_whole_and_a_longer_one_is_left_out,
    operators_are_served_during_a_flood,
    viewers_that_leave_free_their_places,
    a_stuck_viewer_costs_no_program_its_clean_stop,
    a_viewer_that_keeps_up_sees_a_stop_and_stays,
    a_slow_viewer_gets_whole_lines_and_an_ending_at_a_shutdown,
    a_viewer_that_only_reads_after_a_shutdown_is_told_what_it_missed,
    whatever_a_viewer_has_done_a_shutdown_accounts_for_every_line,
    viewers_that_were_cut_off_keep_no_operator_out,
    one_viewer_too_many_is_refused_until_another_leaves,
    a_second_supervisor_starts_nothing_even_without_the_socket,
    a_killed_helper_leaves_no_second_copy,
    however_a_run_ends_without_its_helper_nothing_of_it_is_left,
]:
    began = time.monotonic()
    test()
    print(f"{test.__name__}: {time.monotonic() - began:.1f}s", flush=True)
