#!/usr/bin/env python3
"""Kills the Python module's process under the built program, and checks what the program prints."""
import contextlib
import fcntl
import os
import pathlib
import select
import shutil
import signal
import subprocess
import time

LAUNCHER = "./derivation"
STEPS = 100_000
PAGE_BYTES = os.sysconf("SC_PAGE_SIZE")

TABLE = "section,source,date,act\n"
TABLE += "".join(f"1 § {n},1 § {n + 1},1950-01-01,Act {n}\n" for n in range(STEPS))
TABLE += f"1 § {STEPS},,1900-01-01,First Act\n"

CHAIN = "1 § 0\n"
CHAIN += "".join(f"1950-01-01  from 1 § {n + 1} by Act {n}\n" for n in range(STEPS))
CHAIN += "1900-01-01  enacted by First Act\n"

SHORT_TABLE = "section,source,date,act\n1 § 0,1 § 1,1950-01-01,An Act\n1 § 1,,1900-01-01,First Act\n"
SHORT_CHAIN = "1 § 0\n1950-01-01  from 1 § 1 by An Act\n1900-01-01  enacted by First Act\n"

CHANGED = "derivation: the table's file changed during the lookup, so please try again\n"


def install_launcher():
    shutil.copy(pathlib.Path(__file__).resolve().parent.parent / "derivation", LAUNCHER)
    os.symlink(os.environ["PROGRAM"], "main")


def start(table, executable=os.environ["PROGRAM"], options=()):
    command = [executable, table, "1 0", *options]
    return subprocess.Popen(command, stdout=subprocess.PIPE, stderr=subprocess.PIPE, encoding="utf-8")


def time_short_lookup():
    began = time.monotonic()
    start("short.csv", LAUNCHER).communicate(timeout=60)
    return time.monotonic() - began


def wait_until(program, condition):
    deadline = time.monotonic() + 60
    while not condition():
        assert program.poll() is None, "the program ended too soon"
        assert time.monotonic() < deadline, "the program is stuck"
        time.sleep(0.001)


def stat_fields(pid):
    """Returns a process's state, its parent's id and so on, or nothing if it has ended."""
    try:
        return pathlib.Path(f"/proc/{pid}/stat").read_bytes().rpartition(b")")[2].split()
    except (FileNotFoundError, ProcessLookupError):
        return []


def descendants(parent):
    pids = [int(name) for name in os.listdir("/proc") if name.isdigit()]
    children = [pid for pid in pids if stat_fields(pid)[1:2] == [b"%d" % parent]]
    return children + [pid for child in children for pid in descendants(child)]


def is_python(pid):
    try:
        return pathlib.Path(f"/proc/{pid}/exe").readlink().name.startswith("python")
    except OSError:
        return False  # The process has ended.


def next_module(program):
    """Waits for the module's process to appear. Returns its id, or None if the program ends first."""
    while program.poll() is None:
        for pid in filter(is_python, descendants(program.pid)):
            return pid
    return None


def kill_if_running(pid):
    if pid and is_python(pid):
        with contextlib.suppress(ProcessLookupError):
            os.kill(pid, signal.SIGKILL)


@contextlib.contextmanager
def started_and_held_at_load(table):
    """Starts a lookup, whose module can't finish opening the table until the block ends."""
    signal.signal(signal.SIGIO, signal.SIG_IGN)  # A lease's holder gets this when someone is waiting.
    with open(table, "rb") as file:
        fcntl.fcntl(file, fcntl.F_SETLEASE, fcntl.F_WRLCK)
        program = start(table)
        wait_until(program, lambda: fcntl.fcntl(file, fcntl.F_GETLEASE) != fcntl.F_WRLCK)
        yield program


def kill_module(program):
    module = descendants(program.pid)[-1]
    os.kill(module, signal.SIGKILL)
    wait_until(program, lambda: stat_fields(module)[:1] in ([], [b"Z"]))


def resident_bytes(pid):
    return int(pathlib.Path(f"/proc/{pid}/statm").read_text().split()[1]) * PAGE_BYTES


def pause_mid_lookup(program):
    """The program's own memory only grows as the module's answers come in."""
    wait_until(program, lambda: resident_bytes(program.pid) > 20 << 20)
    program.send_signal(signal.SIGSTOP)


def crash_mid_lookup(rebuilt_from, loaded_from=TABLE, options=()):
    table = pathlib.Path("table.csv")
    table.write_text(loaded_from, encoding="utf-8")
    program = start(table, options=options)
    pause_mid_lookup(program)
    try:
        kill_module(program)
        table.write_text(rebuilt_from, encoding="utf-8")
    finally:
        program.send_signal(signal.SIGCONT)
    output, errors = program.communicate(timeout=60)
    return program.returncode, output, errors


def test_crash_mid_lookup():
    exit_code, output, errors = crash_mid_lookup(TABLE)
    assert exit_code == 0 and output == CHAIN, errors
    assert "killed by signal 9" in errors, errors


def test_rebuild_keeps_as_of_date():
    table = TABLE + f"1 § {STEPS},,1990-01-01,Later Act\n"
    exit_code, output, errors = crash_mid_lookup(table, table, ["--as-of", "1960-01-01"])
    assert exit_code == 0 and output == CHAIN.replace("\n", " [as of 1960-01-01]\n", 1), errors
    assert "killed by signal 9" in errors, errors


def test_currency_is_never_from_another_table():
    exit_code, output, errors = crash_mid_lookup(TABLE, options=["--currency"])
    assert exit_code == 0 and output == CHAIN + "\nTable current through Act 0 (1950-01-01)\n", errors
    assert "killed by signal 9" in errors, errors

    # The new row isn't in the chain, so only the line could show it.
    exit_code, output, errors = crash_mid_lookup(TABLE + "2 § 1,,1990-01-01,Later Act\n", options=["--currency"])
    assert exit_code == 3 and output == "" and errors.endswith(CHANGED), errors


def test_rebuild_from_edited_file():
    half_written = TABLE[:TABLE.index(",1 § 500,")]
    for contents in [TABLE.replace("First Act", "Other Act"), half_written]:
        exit_code, output, errors = crash_mid_lookup(contents)
        assert exit_code == 3 and output == "" and errors.endswith(CHANGED), errors


def test_file_replaced_at_any_moment():
    # The table is replaced by a copy, as an editor or rsync does it. A lookup may give up, but it
    # mustn't blame the table.
    lookup_seconds = time_short_lookup()
    exit_codes = set()
    for percent in range(0, 100, 2):
        shutil.copy("short.csv", "copy.csv")
        program = start("short.csv")
        next_module(program)
        time.sleep(lookup_seconds * percent / 100)
        os.rename("copy.csv", "short.csv")
        output, errors = program.communicate(timeout=60)
        assert (program.returncode, output, errors) in [(0, SHORT_CHAIN, ""), (3, "", CHANGED)], errors
        exit_codes.add(program.returncode)
    assert 3 in exit_codes, "no file was replaced while Python was starting"


def test_crash_during_first_load():
    pathlib.Path("table.csv").write_text(TABLE, encoding="utf-8")
    with started_and_held_at_load("table.csv") as program:
        kill_module(program)
    output, errors = program.communicate(timeout=60)
    assert program.returncode == 0 and output == CHAIN, errors
    assert "killed by signal 9" in errors, errors


def test_crash_after_last_answer():
    # Python takes a few milliseconds to shut down, so one try could miss it.
    for _ in range(10):
        program = start("short.csv")
        module = next_module(program)
        select.select([program.stdout], [], [], 60)
        kill_if_running(module)
        output, errors = program.communicate(timeout=60)
        assert program.returncode == 0 and output == SHORT_CHAIN, errors


def test_crash_at_any_moment():
    lookup_seconds = time_short_lookup()
    crashes_at_start = 0
    for percent in range(100):
        program = start("short.csv", LAUNCHER)
        module = next_module(program)
        time.sleep(lookup_seconds * percent / 100)
        kill_if_running(module)
        output, errors = program.communicate(timeout=60)
        assert program.returncode == 0 and output == SHORT_CHAIN, errors
        crashes_at_start += "can't start" in errors
    assert crashes_at_start > 0, "no kill came while Python was starting"


def test_crash_while_restarting():
    with started_and_held_at_load("short.csv") as program:
        kill_module(program)
        next_module(program)
        kill_module(program)
    output, errors = program.communicate(timeout=60)
    assert program.returncode == 0 and output == SHORT_CHAIN, errors


def test_python_fails_at_every_start():
    # Python can't start in 1 MB on any machine, and says why as it ends.
    environment = {**os.environ, "STET_FOREIGN_MB": "1"}
    command = [LAUNCHER, "short.csv", "1 0"]
    result = subprocess.run(command, env=environment, capture_output=True, encoding="utf-8", timeout=60)
    assert result.returncode == 3 and result.stdout == "", result
    assert result.stderr.count("can't start") == 5, result


if __name__ == "__main__":
    pathlib.Path("short.csv").write_text(SHORT_TABLE, encoding="utf-8")
    install_launcher()
    test_crash_mid_lookup()
    test_rebuild_keeps_as_of_date()
    test_currency_is_never_from_another_table()
    test_rebuild_from_edited_file()
    test_file_replaced_at_any_moment()
    test_crash_during_first_load()
    test_crash_after_last_answer()
    test_crash_at_any_moment()
    test_crash_while_restarting()
    test_python_fails_at_every_start()
