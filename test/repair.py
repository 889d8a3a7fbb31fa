#!/usr/bin/env python3
"""Protects, damages and repairs a 160 MB page file with the built program, $PROGRAM."""
import os
import random
from pathlib import Path

from helpers import finish_despite_kills, run, space_taken

PEOPLE, ECC = Path("people"), Path("people.ecc")
CONVERT = "convert people --layout layout --allowance 1G"
PAGE = 4096
APART = (8 << 20) // PAGE
choices = random.Random(1)


def page_in(slot):
    return whole[slot * PAGE:(slot + 1) * PAGE]


def damage(slots):
    with PEOPLE.open("r+b") as file:
        for slot in slots:
            misplaced = page_in((slot + 16) % count)
            file.seek(slot * PAGE)
            file.write(choices.choice([bytes(PAGE), choices.randbytes(100), misplaced]))


def runs_from(first):
    """Runs of 16 slots that begin just 8M apart."""
    starts = range(first, count, APART)
    return [slot for start in starts for slot in range(start, min(start + 16, count))]


def report(repaired, lost=()):
    outcomes = dict.fromkeys(repaired, "repaired") | dict.fromkeys(lost, "lost")
    numbered = {int.from_bytes(page_in(slot)[4:12], "little"): outcomes[slot] for slot in outcomes}
    lines = [f"page {page} {numbered[page]}\n" for page in sorted(numbered)]
    return "".join([*lines, f"{len(repaired)} repaired, {len(lost)} lost\n"]).encode()


# These records are malformed and grow, so many pages are parked, and lie out of order.
original = choices.randbytes(150_000_000)
PEOPLE.write_bytes(original)
Path("layout").write_text("id 10 digits\nname 9 text\nending lf\n")
run(CONVERT)
whole = PEOPLE.read_bytes()
count = len(whole) // PAGE

allowance = len(whole) * 102 // 100 + (128 << 10)
assert finish_despite_kills(f"protect people --allowance {allowance}", allowance) == b"protected\n"
assert sorted(os.listdir()) == ["layout", "people", "people.ecc"] and space_taken() <= allowance
saved = ECC.read_bytes()

# The runs take in the label, the boundary between two groups, and the last page.
for first in 0, 950, (count - 16) % APART:
    damage(runs_from(first))
    run("reverse people --allowance 1G", 4)
    assert run("repair people") == report(runs_from(first))
    assert PEOPLE.read_bytes() == whole

damage(runs_from(3))
assert finish_despite_kills("repair people", allowance).endswith(b" repaired, 0 lost\n")
assert run("verify people").endswith(b"\nprotected\n")

# Without its first and last 64K, only the ecc file tells it from a flat file.
ends_lost = bytes(16 * PAGE) + whole[16 * PAGE:-16 * PAGE] + bytes(16 * PAGE)
PEOPLE.write_bytes(ends_lost)
for command in "plan people --layout layout", CONVERT, "get people 1 --layout layout", "status people":
    assert run(command, 4) == b""
assert run("repair people") == report([*range(16), *range(count - 16, count)])

# A run that's too long loses its two ends, and no other run.
damage([*range(100, 117), count - 1])
assert run("repair people", 4) == report([*range(101, 116), count - 1], lost=[100, 116])
with PEOPLE.open("r+b") as people:
    people.seek(100 * PAGE)
    people.write(page_in(100))
assert run("repair people") == report([116])

run("reverse people --allowance 1G")
assert PEOPLE.read_bytes() == original and not ECC.exists()

# One command leaves the same two files, however often it's killed.
both = f"convert people --layout layout --allowance {allowance} --protect"
assert finish_despite_kills(both, allowance) == b"state:      paged\nprotected\n"
assert PEOPLE.read_bytes() == whole and ECC.read_bytes() == saved
assert sorted(os.listdir()) == ["layout", "people", "people.ecc"]

# Neither ecc file mends a file that's mostly the other's, whichever end that has.
PEOPLE.write_bytes(bytes([original[0] ^ 1]) + original[1:])
ECC.unlink()
run(both)
other, other_saved = PEOPLE.read_bytes(), ECC.read_bytes()
for edge, wrong in ((count - 1) // 2 * PAGE, other_saved), ((count // 2 + 1) * PAGE, saved):
    mixed = other[:edge] + whole[edge:]
    PEOPLE.write_bytes(mixed)
    ECC.write_bytes(wrong)
    assert run("repair people", 4) == b"" and PEOPLE.read_bytes() == mixed
