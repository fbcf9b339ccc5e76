"""Helpers for running the built supervisor with real processes, pipes, sockets and signals."""
import contextlib
import fcntl
import json
import multiprocessing
import os
import re
import resource
import socket
import subprocess
import sys
import tempfile
import time
from concurrent.futures import ProcessPoolExecutor
from pathlib import Path

PROGRAM = os.environ["PROGRAM"]
COMMAND = [PROGRAM, "--socket", "control"]
SERVE = ["serve", "--config", "config.json", "--exits", "exits"]
TOP = os.getcwd()
AWAIT_GO = "while [ ! -e go ]; do sleep 0.05; done"


def wait_until(condition):
    deadline = time.monotonic() + 30
    while not condition():
        assert time.monotonic() < deadline, "timed out"
        time.sleep(0.02)


def ask(*words):
    return subprocess.run(COMMAND + list(words), capture_output=True, text=True, timeout=60)


def shell(name, script, **settings):
    return {"name": name, "command": ["sh", "-c", script], **settings}


def sleeper(name, seconds=100):
    return {"name": name, "command": ["sleep", str(seconds)]}


def stubborn(name, **settings):
    return shell(name, "trap '' TERM; exec sleep 100", **settings)


def set_programs(programs, file="config.json", **settings):
    """Replaces the config in one step, so that a reload can't read half of it."""
    Path("new.json").write_text(json.dumps({"programs": programs, **settings}))
    os.rename("new.json", file)


def enter_new_folder(programs, **settings):
    os.chdir(tempfile.mkdtemp(dir=TOP))
    set_programs(programs, **settings)


@contextlib.contextmanager
def supervising(programs, stderr=None, **settings):
    enter_new_folder(programs, **settings)
    with serving(stderr) as supervisor:
        yield supervisor


@contextlib.contextmanager
def serving(stderr=None, **options):
    with open("log", "w") as log:
        supervisor = subprocess.Popen(COMMAND + SERVE, stderr=stderr or log, **options)
    try:
        wait_until(lambda: ask("list").returncode == 0)
        yield supervisor
        if supervisor.poll() is None:
            supervisor.terminate()
            assert supervisor.wait(30) == 0
    finally:
        supervisor.kill()
        supervisor.wait()


def limiting_files(limit, soft=None):
    """Returns a `preexec_fn` that sets the hard limit on open files, and the soft one."""
    return lambda: resource.setrlimit(resource.RLIMIT_NOFILE, (soft or limit, limit))


def records(file):
    return [json.loads(line) for line in Path(file).read_text().split("\n")[:-1]]


def logged(*messages):
    """Returns the log's records that have one of these messages."""
    return [record for record in records("log") if record["msg"] in messages]


def latest(message, field):
    """Returns that field of each program's latest record with this message."""
    return {record["program"]: record[field] for record in logged(message)}


def starts():
    """Returns the process of each program's latest run."""
    return latest("started", "pid")


def await_stubborn(name):
    """Waits until a stubborn program's shell has come to ignore SIGTERM."""
    wait_until(lambda: name in starts())
    wait_until(lambda: Path(f"/proc/{starts()[name]}/comm").read_text() == "sleep\n")


def quick_failures():
    """Returns the count of quick failures after each crash."""
    return [record["quick_failures"] for record in logged("will restart", "gave up")]


@contextlib.contextmanager
def locking_exits():
    """Holds a reader's lock on the exits file, so that nothing can be recorded."""
    with open("exits", "a+") as reader:
        fcntl.flock(reader, fcntl.LOCK_SH)
        yield


def connect():
    connection = socket.socket(socket.AF_UNIX)
    connection.connect("control")
    connection.settimeout(60)
    return connection


def send(request):
    connection = connect()
    connection.sendall(f"{request}\n".encode())
    return connection


def await_reply(connection):
    """Waits for the start of the reply, but reads none of it."""
    connection.recv(1, socket.MSG_PEEK)
    return connection


def read_to_end(connection, bytes_per_second=None, while_running=None):
    """Returns the rest of the reply. It's only read slowly for as long as that process runs."""
    chunks = []
    while chunk := connection.recv(4096):
        chunks.append(chunk)
        if bytes_per_second and while_running.poll() is None:
            time.sleep(len(chunk) / bytes_per_second)
    connection.close()
    return b"".join(chunks)


def reply_to(request):
    return read_to_end(send(request)).decode()


def listed():
    """Returns the rows of `list`, each as a list of its cells."""
    return [re.split(r"  +", row) for row in ask("list").stdout.splitlines()[1:]]


def is_answered_within_a_second(*words):
    began = time.monotonic()
    with send(" ".join(words)) as connection:
        connection.settimeout(1)
        return read_to_end(connection).endswith(b".ok\n") and time.monotonic() - began < 1


def attach(*names):
    """Returns a viewer's stream, once it has been read as far as the last `attached` note."""
    with send(f"attach {' '.join(names)}") as connection:
        stream = connection.makefile("rb")
    assert any(line.startswith(f"{names[-1]} note: attached".encode()) for line in stream)
    return stream


def read_until_exits(stream, count):
    lines = []
    while count:
        lines.append(stream.readline().decode())
        assert lines[-1].endswith("\n") and not lines[-1].startswith("."), lines[-1]
        count -= " note: exited" in lines[-1]
    return lines


def read_pid(file):
    wait_until(lambda: Path(file).exists() and Path(file).read_text().endswith("\n"))
    return int(Path(file).read_text())


def is_running(pid):
    try:
        return ") Z " not in Path(f"/proc/{pid}/stat").read_text()
    except (FileNotFoundError, ProcessLookupError):
        return False


def cut_off_counts(note):
    missed = re.fullmatch(rb"\.error cut off .* missed (\d+) lines? \((\d+) bytes\)\n", note)
    assert missed, note[-100:]
    return int(missed[1]), int(missed[2])


def new_processes(count):
    """Returns a pool for running supervisors side by side, as each needs its own working folder."""
    return ProcessPoolExecutor(count, multiprocessing.get_context("fork"))


def run_test(test):
    began = time.monotonic()
    test()
    print(f"{test.__name__}: {time.monotonic() - began:.1f}s", flush=True)


def run_tests(side_by_side=False):
    """Runs each of the script's functions whose name begins with `test_`."""
    # Going by the source shows up a test that's below this call, or hidden by another of its name.
    script = sys.modules["__main__"]
    names = re.findall(r"^def (test_\w+)", Path(script.__file__).read_text(), re.MULTILINE)
    assert names and len(set(names)) == len(names), names
    tests = [getattr(script, name) for name in names]
    if side_by_side:
        with new_processes(len(tests)) as pool:
            list(pool.map(run_test, tests))
    else:
        for test in tests:
            run_test(test)
