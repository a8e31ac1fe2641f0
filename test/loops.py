#!/usr/bin/env python3
# Runs the built program, $PROGRAM, with --count-loops on images that nearly fill the address space.
# Each command takes a few seconds, and would take hours if it went over each loop's code or calls.
import os
import subprocess
import time
from pathlib import Path

USE = "vdot r0, r0, r0"
CAP = 1 << 60


def doze(*arguments):
    command = [os.environ["PROGRAM"], *arguments]
    return subprocess.run(command, check=True, timeout=90, stdout=subprocess.PIPE, text=True).stdout


def opening(name, counter=1, passes=32767):
    return [f"addi r{counter}, r0, {passes}", f"{name}:"]


def closing(name, counter=1):
    return [f"addi r{counter}, r{counter}, -1", f"bnz r{counter}, {name}"]


def nest(depth, body):
    above = [line for n in range(depth) for line in opening(f"l{n}", 1 + n % 15)]
    below = [line for n in reversed(range(depth)) for line in closing(f"l{n}", 1 + n % 15)]
    return above + body + below + [USE, "halt"]


# Each of these returns the lines, the number of counted loops, and the distance from reset.


def long_body():
    """Every register counts a loop around nearly all the code."""
    return nest(15, ["delay 500"] * 1_000_000), 15, CAP


def deep_nest():
    """Only the innermost loops have a register to themselves."""
    return nest(340_000, []), 15, CAP


def shared_calls():
    """Many loops call one deep chain of routines."""
    count, depth, lines = 100_000, 150_000, []
    for n in range(count):
        lines += opening(f"l{n}") + ["call f0"] + closing(f"l{n}") + [USE]
    lines.append("halt")
    for n in range(depth):
        lines += [f"f{n}: call f{n + 1}", "ret"]
    return lines + [f"f{depth}: ret"], count, 1 + 32767 * (4 * (depth + 1) + 3)


def many_closings():
    """Each branch could be taken for the end of the same long loop."""
    lines = opening("top") + ["in r2"] * 500_000 + closing("top") + ["bnz r1, top"] * 500_000
    return lines + [USE, "halt"], 0, 1_500_004


def cascade():
    """With slow wakes, each loop only needs a sleep inside once the one below has stopped counting.
    Long code branches to all of them, and each brings the use a little nearer to it."""
    count, lines = 4_000, []
    for n in range(1, 100_000):
        lines += [f"fork{n}: bz r2, fork{2 * n}", f"jump fork{2 * n + 1}"]
    lines += [f"fork{n}: jump choice" for n in range(100_000, 200_000)] + ["choice:"]
    for n in range(count):
        lines += [f"bz r2, case{n}", "delay 5"]
    for n in range(count):
        arm = [f"bz r2, end{n}", "delay 9000", "delay 65535", f"end{n}:"]
        lines += [f"case{n}:"] + opening(f"l{n}") + arm + closing(f"l{n}")
    return lines + [USE, "halt"], count, 36 + 7 * (count - 1) + 3 + 5 * 32767


for wake_cycles in [12, 65535]:
    rows = [f"{unit} 2000 {wake_cycles} 100000\n" for unit in ["multiplier", "divider", "vector", "checksum"]]
    Path(f"costs{wake_cycles}").write_text("core 30000\n" + "".join(rows))

for make in [long_body, deep_nest, shared_calls, many_closings, cascade]:
    lines, loops, distance = make()
    Path("in.s").write_text("\n".join(lines))
    doze("asm", "in.s", "-o", "in.img")
    start = time.monotonic()
    listing = doze("list", "in.img", "--distances", "--count-loops")
    assert listing.count("passes") == loops
    assert listing[: listing.index("\n")].endswith(f"vector {distance}"), listing[:99]

    costs, max_stall = ("costs65535", "0") if make is cascade else ("costs12", "65535")
    report = doze("gate", "in.img", "-c", costs, "-o", "out.img", "--max-stall", max_stall, "--count-loops")
    doze("check", "out.img", "-c", costs, "--count-loops")
    print(f"{make.__name__}: {time.monotonic() - start:.1f} s for all three. {report.splitlines()[0]}")
    if make in [shared_calls, cascade]:
        assert f" and {loops:,} wakes" in report
