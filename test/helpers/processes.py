"""Finds, pauses and kills the processes of a lookup that's running."""
import contextlib
import fcntl
import os
import pathlib
import signal
import time

from helpers.command import TIMEOUT_SECONDS, start

_PAGE_BYTES = os.sysconf("SC_PAGE_SIZE")


def wait_until(program, condition):
    deadline = time.monotonic() + TIMEOUT_SECONDS
    while not condition():
        assert program.poll() is None, "the program ended too soon"
        assert time.monotonic() < deadline, "the program is stuck"
        time.sleep(0.001)


def next_module(program):
    """Waits for the module's process to appear. Returns its id, or None if the program ends first."""
    while program.poll() is None:
        for pid in filter(_is_python, _descendants(program.pid)):
            return pid
    return None


def kill_module(program):
    module = _descendants(program.pid)[-1]
    os.kill(module, signal.SIGKILL)
    wait_until(program, lambda: _stat_fields(module)[:1] in ([], [b"Z"]))


def kill_if_running(pid):
    if pid and _is_python(pid):
        with contextlib.suppress(ProcessLookupError):
            os.kill(pid, signal.SIGKILL)


@contextlib.contextmanager
def started_and_held_at_load(table, citation):
    """Starts a lookup, whose module can't finish opening the table until the block ends."""
    signal.signal(signal.SIGIO, signal.SIG_IGN)  # A lease's holder gets this when someone is waiting.
    with open(table, "rb") as file:
        fcntl.fcntl(file, fcntl.F_SETLEASE, fcntl.F_WRLCK)
        program = start(table, citation)
        wait_until(program, lambda: fcntl.fcntl(file, fcntl.F_GETLEASE) != fcntl.F_WRLCK)
        yield program


@contextlib.contextmanager
def paused_mid_load(program):
    """The module only grows this large once it has read the file, and has most of its rows to go."""
    module = next_module(program)
    wait_until(program, lambda: _resident_bytes(module) > 50 << 20)
    os.kill(module, signal.SIGSTOP)
    try:
        yield
    finally:
        os.kill(module, signal.SIGCONT)


def pause_mid_lookup(program):
    """The program's own memory only grows as the module's answers come in."""
    wait_until(program, lambda: _resident_bytes(program.pid) > 20 << 20)
    program.send_signal(signal.SIGSTOP)


def _stat_fields(pid):
    """Returns a process's state, its parent's id and so on, or nothing if it has ended."""
    try:
        return pathlib.Path(f"/proc/{pid}/stat").read_bytes().rpartition(b")")[2].split()
    except (FileNotFoundError, ProcessLookupError):
        return []


def _descendants(parent):
    pids = [int(name) for name in os.listdir("/proc") if name.isdigit()]
    children = [pid for pid in pids if _stat_fields(pid)[1:2] == [b"%d" % parent]]
    return children + [pid for child in children for pid in _descendants(child)]


def _is_python(pid):
    try:
        return pathlib.Path(f"/proc/{pid}/exe").readlink().name.startswith("python")
    except OSError:
        return False  # The process has ended.


def _resident_bytes(pid):
    return int(pathlib.Path(f"/proc/{pid}/statm").read_text().split()[1]) * _PAGE_BYTES
