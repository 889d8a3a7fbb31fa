#!/usr/bin/env python3
"""Restores README.md's people from the wrong backups, with the built program, $PROGRAM."""
import os
import shutil
import subprocess
from pathlib import Path

from helpers import run

EXAMPLE = Path(__file__).resolve().parent.parent / "example"
ORIGINAL = subprocess.run([EXAMPLE / "make-people.sh"], capture_output=True, check=True).stdout
PEOPLE, JOB = Path("people"), Path("people.job")
CONVERT = "convert people --layout layout --allowance +1M"


def overwrite(at, contents):
    with PEOPLE.open("r+b") as file:
        file.seek(at)
        file.write(contents)


def put_back_earlier_job_file(options, earlier, later):
    PEOPLE.write_bytes(ORIGINAL)
    run(f"{CONVERT} {options} --stop-at {earlier}")
    backup = JOB.read_bytes()
    run(f"{CONVERT} --stop-at {later}")
    JOB.write_bytes(backup)


shutil.copy(EXAMPLE / "people.layout", "layout")

put_back_earlier_job_file("--stretch 4K", 0, 1000)
run("reverse people")
assert PEOPLE.read_bytes() == ORIGINAL

# Reverse stops at the damaged page, and loses nothing.
put_back_earlier_job_file("", 1, 6)
byte = PEOPLE.read_bytes()[40_000]
overwrite(40_000, bytes([byte ^ 1]))
run("reverse people", 4)
overwrite(40_000, bytes([byte]))
run("reverse people")
assert PEOPLE.read_bytes() == ORIGINAL

# One page comes from a file that's nearly the same.
PEOPLE.write_bytes(ORIGINAL.replace(b"Person", b"Parson"))
run(CONVERT)
foreign = PEOPLE.read_bytes()[409_600:][:4096]
PEOPLE.write_bytes(ORIGINAL)
run(CONVERT)
overwrite(409_600, foreign)
assert run("get people 32500", 4) == b""
assert run("verify people", 4) == b"stretch 2, records 16385 to 32768: page 197 is damaged\n"

# The job file is as readable as the file.
PEOPLE.write_bytes(ORIGINAL)
PEOPLE.chmod(0o644)
os.umask(0o077)
run(f"{CONVERT} --stop-at 3")
assert JOB.stat().st_mode & 0o7777 == 0o644
