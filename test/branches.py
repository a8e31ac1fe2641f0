#!/usr/bin/env python3
# Runs the built program, $PROGRAM, with --count-loops on nearly full images in which many branches
# lead far upward. Each command takes a few seconds, and would take minutes if it went over the code
# between each branch and its label.
import os
import random
import subprocess
import time
from pathlib import Path

COSTS = Path(__file__).parent / "../examples/costs.txt"
MASK = ["addi r5, r0, 15", "and r5, r1, r5", "bnz r5, top"]


def doze(*arguments):
    command = [os.environ["PROGRAM"], *arguments]
    return subprocess.run(command, check=True, timeout=45, stdout=subprocess.PIPE, text=True).stdout


def masks():
    """One test of a mask after another."""
    return ["top: delay 1500", "in r1", "mul r2, r1, r1"] + MASK * 349_000 + ["halt"]


def shared_handler():
    """Many routines, each of which may branch to a handler above them all."""
    count = 10_000
    lines = ["jump main", "top: halt", "main:"] + [f"call f{n}" for n in range(count)] + ["halt"]
    for n in range(count):
        lines += [f"f{n}:"] + MASK + ["addi r3, r3, 1"] * 90 + ["ret"]
    return lines


def drawn(seed):
    """The pieces of counted loops, and of what only looks like one, in any order. A branch leads up
    or down by any distance."""
    rng, size, lines = random.Random(seed), 900_000, []
    for at in range(size):
        counter = f"r{1 + rng.randrange(1 + 2 * seed)}"
        distance = rng.choice([-1, -1, 1]) * rng.randrange(1 << rng.choice([2, 8, 20]))
        target = min(max(at + distance, 0), size)
        pieces = ["addi C, r0, 15", "addi C, C, -1", "and C, r9, C", "in r9", f"bnz C, a{target}"]
        lines.append(f"a{at}: {rng.choice(pieces).replace('C', counter)}")
    return lines + [f"a{size}: mul r2, r1, r1", "halt"]


for make, *arguments in [(drawn, 0), (drawn, 1), (masks,), (shared_handler,)]:
    Path("in.s").write_text("\n".join(make(*arguments)))
    doze("asm", "in.s", "-o", "in.img")
    start = time.monotonic()
    listing = doze("list", "in.img", "--count-loops")
    doze("gate", "in.img", "-c", COSTS, "-o", "out.img", "--steps", "100", "--count-loops")
    doze("check", "out.img", "-c", COSTS, "--count-loops")
    print(f"{make.__name__}: {time.monotonic() - start:.1f} s for all three")
    assert ("passes" in listing) == (make is drawn)
