#!/usr/bin/env python3
# Runs the built program, $PROGRAM, with --count-loops on nearly full images in which many branches
# lead far upward. Each command takes a few seconds, and would take minutes if it went over the code
# between each branch and its label.
import os
import subprocess
import time
from pathlib import Path

COSTS = Path(__file__).parent / "../examples/costs.txt"
MASK = ["addi r5, r0, 15", "and r5, r1, r5", "bnz r5, top"]


def doze(*arguments):
    command = [os.environ["PROGRAM"], *arguments]
    return subprocess.run(command, check=True, timeout=45, stdout=subprocess.PIPE, text=True).stdout


def masks():
    """One test of a mask after another."""
    return ["top: delay 1500", "in r1", "mul r2, r1, r1"] + MASK * 349_000 + ["halt"]


def shared_handler():
    """Many routines, each of which may branch to a handler above them all."""
    count = 10_000
    lines = ["jump main", "top: halt", "main:"] + [f"call f{n}" for n in range(count)] + ["halt"]
    for n in range(count):
        lines += [f"f{n}:"] + MASK + ["addi r3, r3, 1"] * 90 + ["ret"]
    return lines


for make in [masks, shared_handler]:
    Path("in.s").write_text("\n".join(make()))
    doze("asm", "in.s", "-o", "in.img")
    start = time.monotonic()
    listing = doze("list", "in.img", "--count-loops")
    doze("gate", "in.img", "-c", COSTS, "-o", "out.img", "--steps", "100", "--count-loops")
    doze("check", "out.img", "-c", COSTS, "--count-loops")
    print(f"{make.__name__}: {time.monotonic() - start:.1f} s for all three")
    assert "passes" not in listing
