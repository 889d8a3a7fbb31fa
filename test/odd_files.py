#!/usr/bin/env python3
"""Gives the built program, $PROGRAM, real pipes, devices and huge files in place of small ones."""
import os
import resource
from functools import partial
from pathlib import Path

import helpers

LAYOUT = b"id 3 digits\nname 4 text\nending lf\n"
RECORDS = b"001Ann \n002Bob \n0x3Cy  \n004Di  \n"

# These files are tiny, so a command that takes this long is waiting on a pipe.
run = partial(helpers.run, input=b"", timeout=30)


def expect_refusal(command, exit_code, words, **options):
    assert run(command, exit_code, words, **options) == b""


Path("p").write_bytes(RECORDS)
Path("l").write_bytes(LAYOUT)

# A layout may come from a pipe, and has the same limit there.
for size in len(LAYOUT), 1 << 20:
    assert run("get p 2 --layout /dev/stdin", input=LAYOUT.ljust(size, b"#")) == b"002Bob \n"
too_large = LAYOUT.ljust((1 << 20) + 1, b"#")
expect_refusal("get p 2 --layout /dev/stdin", 2, b"too large", input=too_large)

# Swapped arguments don't read the records into memory. This file is a hole, and takes no space.
with open("master", "wb") as master:
    master.truncate(2 << 30)
expect_refusal("plan l --layout master", 2, b"too large")
assert resource.getrusage(resource.RUSAGE_CHILDREN).ru_maxrss < 200_000  # in kilobytes

# A job file that isn't a regular file is refused at once, and left alone.
COMMANDS = [
    "plan p --layout l",
    "convert p --layout l --allowance 1M",
    "reverse p --allowance 1M",
    "get p 1 --layout l",
    "status p",
    "verify p",
]
ODD_FILES = [
    (os.mkfifo, os.remove),
    (os.mkdir, os.rmdir),
    (lambda name: os.symlink("/dev/zero", name), os.remove),
]
for make, remove in ODD_FILES:
    make("p.job")
    before = os.lstat("p.job")
    for command in COMMANDS:
        expect_refusal(command, 4, b".job file is damaged")
    after = os.lstat("p.job")
    assert (after.st_ino, after.st_ctime_ns) == (before.st_ino, before.st_ctime_ns)
    assert Path("p").read_bytes() == RECORDS
    remove("p.job")

# So is an ecc file, beside a finished file.
run("convert p --layout l --allowance 1M")
for make, remove in ODD_FILES:
    make("p.ecc")
    before = os.lstat("p.ecc")
    for command in "protect p --allowance 1M", "repair p", "verify p", "reverse p --allowance 1M":
        expect_refusal(command, 4, b".ecc file is damaged")
    assert run("convert p --allowance 1M --protect", 4, b".ecc") == b"state:      paged\n"
    after = os.lstat("p.ecc")
    assert (after.st_ino, after.st_ctime_ns) == (before.st_ino, before.st_ctime_ns)
    assert run("get p 2") == b"002Bob \n"
    remove("p.ecc")

# Beside a flat file, it's ignored.
Path("p").write_bytes(RECORDS)
for make, remove in ODD_FILES:
    make("p.ecc")
    assert run("get p 2 --layout l") == b"002Bob \n"
    remove("p.ecc")

# A limit on the file's size stops a job before its marker or partway through, and nothing is left.
for limit in 8192, 24_576 - 10:
    expect_refusal(
        "convert p --layout l --allowance 1M",
        1,
        b"too large",
        preexec_fn=lambda: resource.setrlimit(resource.RLIMIT_FSIZE, (limit, limit)),
    )
    assert Path("p").read_bytes() == RECORDS and not Path("p.job").exists()
