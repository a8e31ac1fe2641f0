#!/usr/bin/env python3
# Runs the built program, $PROGRAM, on firmware that makes the placement go over the same code again
# and again. Each takes a few seconds, and would take many minutes if nothing limited that.
import os
import subprocess
import time
from pathlib import Path

USE = "mul r1, r1, r1"


def doze(*arguments):
    subprocess.run([os.environ["PROGRAM"], *arguments], check=True, timeout=90)


def choice(count):
    """Long code, and then a branch to each case, of which the last is the nearest."""
    branches = [f"bz r1, case{n}" for n in reversed(range(count))]
    return ["delay 16000000"] + ["in r1"] * count + branches + ["idle: jump idle"]


def handlers(count):
    """Each case is idle for a little longer than the one before, and never long enough."""
    lines = ["bz r2, first"] + choice(count) + [f"first: {USE}"]
    for n in range(count):
        lines += [f"case{n}: delay {4 * count + n}", USE]
    return lines + ["jump idle"]


def cascade(count):
    """Each sleep only becomes too short once the one before it has been given up."""
    lines = [f"bz r2, use{n}" for n in range(count)] + choice(count)
    for n in range(count):
        rest = f"jump case{n - 1}" if n > 0 else "jump use0"
        lines += [f"use{n}: {USE}", "delay 900000", f"case{n}: delay 900000", rest]
    return lines


def ladder(count):
    """The same, but the cases are in a row below the long code, so one wake creeps up toward it."""
    lines = [f"bz r2, use{n}" for n in range(count)] + ["delay 16000000"] + ["in r1"] * count
    lines += [f"case{n}: in r1" for n in reversed(range(count))]
    for n in range(count):
        lines += [f"use{n}: {USE}", "delay 1999999", f"jump case{n}"]
    return lines


# The multiplier breaks even at about 2,000,000 cycles.
Path("costs").write_text("core 0\nmultiplier 2000 0 4000000000\ndivider 0 0 0\nvector 0 0 0\nchecksum 0 0 0\n")
for make in [handlers, cascade, ladder]:
    Path("in.s").write_text("\n".join(make(100_000)))
    doze("asm", "in.s", "-o", "in.img")
    start = time.monotonic()
    doze("gate", "in.img", "-c", "costs", "-o", "out.img", "--steps", "100")
    print(f"{make.__name__}: {time.monotonic() - start:.1f} s")
