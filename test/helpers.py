"""What the scripts share. Each starts in an empty folder, with the built program in $PROGRAM."""
import os
import subprocess
from pathlib import Path

PROGRAM = os.environ["PROGRAM"]


def run(command, exit_code=0, error_has=b"", timeout=120, **options):
    """Runs a command, checks how it ends, and returns what it printed."""
    arguments = [PROGRAM, *command.split()]
    result = subprocess.run(arguments, capture_output=True, timeout=timeout, **options)
    assert result.returncode == exit_code and error_has in result.stderr, result
    return result.stdout


def space_taken():
    return sum(path.stat().st_size for path in Path().iterdir() if path.name != "layout")


def finish_despite_kills(command, allowance):
    """Gives each run a little longer than the last, and kills it when its time is up."""
    seconds = 0.005
    while seconds < 120:
        try:
            return run(command, timeout=seconds)
        except subprocess.TimeoutExpired:
            assert space_taken() <= allowance
            seconds *= 1.2
    raise AssertionError("the command never finished")
