#!/usr/bin/env python3
"""Takes a 200 MB file there and back with the built program, $PROGRAM.

The job is killed again and again, while another process looks up records.
"""
import os
import random
import subprocess
import threading
from concurrent.futures import ThreadPoolExecutor
from pathlib import Path

PROGRAM = os.environ["PROGRAM"]
LAYOUT = "id 10 digits\nname 70 text\nbalance 12 number\nspare 7 filler\nending lf\n"
WIDTH = 100
COUNT = 2_000_000


def record(number):
    """The first quarter of the file is malformed and grows, and the rest shrinks."""
    if number <= COUNT // 4:
        return f"broken {number}".ljust(WIDTH, "?").encode()
    name = f"Name {number}" * (1 + number % 3)
    return f"{number:010}{name:70}{500 - number % 1000:12}{'':7}\n".encode()


def run(*arguments, timeout=120):
    command = [PROGRAM, *map(str, arguments)]
    return subprocess.run(command, stdout=subprocess.PIPE, check=True, timeout=timeout).stdout


def look_up_until(finished):
    choices = random.Random(1)
    while not finished.is_set():
        numbers = [choices.randint(1, COUNT) for _ in range(50)]
        assert run("get", "people", "--layout", "layout", *numbers) == b"".join(map(record, numbers))


def space_taken():
    return sum(path.stat().st_size for path in Path().iterdir() if path.name != "layout")


def finish_despite_kills(peak, *arguments):
    """Gives each run a little longer than the last, and kills it when its time is up."""
    seconds = 0.005
    while seconds < 120:
        try:
            return run(*arguments, "--allowance", peak, timeout=seconds)
        except subprocess.TimeoutExpired:
            assert space_taken() <= peak
            seconds *= 1.2
    raise AssertionError("the job never finished")


original = b"".join(map(record, range(1, COUNT + 1)))
Path("people").write_bytes(original)
Path("layout").write_text(LAYOUT)

plan = run("plan", "people", "--layout", "layout").decode().splitlines()
assert plan[0] == f"records:    {COUNT} ({COUNT // 4} malformed)"
paged_size, peak = (int(line.split()[2]) for line in plan[3:])
assert paged_size < len(original) < peak < len(original) * 1.02

finished = threading.Event()
with ThreadPoolExecutor() as pool:
    reader = pool.submit(look_up_until, finished)
    try:
        assert b"paged" in finish_despite_kills(peak, "convert", "people", "--layout", "layout")
        assert space_taken() == paged_size
        run("verify", "people")
        assert b"flat" in finish_despite_kills(peak, "reverse", "people")
    finally:
        finished.set()
    reader.result()

assert Path("people").read_bytes() == original
assert sorted(os.listdir()) == ["layout", "people"]
