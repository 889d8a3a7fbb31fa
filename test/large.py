#!/usr/bin/env python3
"""Takes a 200 MB file there and back with the built program, $PROGRAM.

The job is killed again and again, while another process looks up records.
"""
import os
import random
import threading
from concurrent.futures import ThreadPoolExecutor
from pathlib import Path

from helpers import finish_despite_kills, run, space_taken

LAYOUT = "id 10 digits\nname 70 text\nbalance 12 number\nspare 7 filler\nending lf\n"
WIDTH = 100
COUNT = 2_000_000


def record(number):
    """The first quarter of the file is malformed and grows, and the rest shrinks."""
    if number <= COUNT // 4:
        return f"broken {number}".ljust(WIDTH, "?").encode()
    name = f"Name {number}" * (1 + number % 3)
    return f"{number:010}{name:70}{500 - number % 1000:12}{'':7}\n".encode()


def look_up_until(finished):
    choices = random.Random(1)
    while not finished.is_set():
        numbers = [choices.randint(1, COUNT) for _ in range(50)]
        printed = run(f"get people --layout layout {' '.join(map(str, numbers))}")
        assert printed == b"".join(map(record, numbers))


original = b"".join(map(record, range(1, COUNT + 1)))
Path("people").write_bytes(original)
Path("layout").write_text(LAYOUT)

plan = run("plan people --layout layout").decode().splitlines()
assert plan[0] == f"records:    {COUNT} ({COUNT // 4} malformed)"
paged_size, peak = (int(line.split()[2]) for line in plan[3:])
assert paged_size < len(original) < peak < len(original) * 1.02

finished = threading.Event()
with ThreadPoolExecutor() as pool:
    reader = pool.submit(look_up_until, finished)
    try:
        convert = f"convert people --layout layout --allowance {peak}"
        assert b"paged" in finish_despite_kills(convert, peak)
        assert space_taken() == paged_size
        run("verify people")
        assert b"flat" in finish_despite_kills(f"reverse people --allowance {peak}", peak)
    finally:
        finished.set()
    reader.result()

assert Path("people").read_bytes() == original
assert sorted(os.listdir()) == ["layout", "people"]
