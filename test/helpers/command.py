"""Runs the built program, or the script `derivation`."""
import collections
import os
import pathlib
import shutil
import subprocess

PROGRAM = os.environ["PROGRAM"]
LAUNCHER = "./derivation"
TIMEOUT_SECONDS = 60

CHANGED = "derivation: the table's file changed during the lookup, so please try again\n"


class Outcome(collections.namedtuple("Outcome", ["exit_code", "output", "errors"])):
    def chains(self):
        return self.output.removesuffix("\n").split("\n\n")

    def refusal(self):
        """Checks that the command refused its input in one line, and returns that line."""
        assert (self.exit_code, self.output, self.errors.count("\n")) == (2, "", 1), self
        return self.errors.removesuffix("\n")


def install_launcher(program=PROGRAM):
    """Puts the script in the working folder, with the program beside it."""
    shutil.copy(pathlib.Path(__file__).resolve().parents[2] / "derivation", LAUNCHER)
    os.symlink(program, "main")


def start(*arguments, executable=PROGRAM, environment=None, stdout=subprocess.PIPE):
    """The variables in `environment` are added to the test's own."""
    return subprocess.Popen(
        [executable, *arguments], env=os.environ | (environment or {}), stdout=stdout, stderr=subprocess.PIPE)


def finish(process, timeout=TIMEOUT_SECONDS):
    try:
        output, errors = process.communicate(timeout=timeout)
    except subprocess.TimeoutExpired:
        process.kill()
        raise
    return Outcome(process.returncode, (output or b"").decode(), errors.decode())


def run(*arguments, timeout=TIMEOUT_SECONDS, **how_to_start):
    return finish(start(*arguments, **how_to_start), timeout)


def run_in_bash(line):
    # The command `timeout` also ends whatever bash has started.
    return run(str(TIMEOUT_SECONDS), "bash", "-c", line, executable="timeout", timeout=None)
