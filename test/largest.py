#!/usr/bin/env python3
# Large firmware of the usual kinds, and images at the limit of the address space.
import random
from pathlib import Path

from tool import assemble, doze, timed, write_costs

ADDRESSES = 1 << 20
USES = ["mul", "div", "vadd", "vdot", "crc"]


def routines():
    """Thousands of routines with branches, loops and calls, of which some use a unit."""
    rng = random.Random(1)
    count, size = 10_000, 94
    lines = ["top:"] + [f"call f{n}_0" for n in range(count)] + ["jump top"]
    for n in range(count):
        use = rng.choice(USES + ["add"] * 5)
        for at in range(size):
            kind = rng.randrange(100)
            if kind < 3:
                line = f"{use} r2, r2, r3"
            elif kind < 6:
                line = f"delay {rng.randrange(1, 500)}"
            elif kind < 14:
                line = f"bnz r0, f{n}_{min(size, max(0, at + rng.randrange(-8, 12)))}"
            elif kind < 16 and n < count * 0.9:
                line = f"call f{rng.randrange(int(count * 0.9), count)}_0"
            else:
                line = "addi r3, r3, 1"
            lines.append(f"f{n}_{at}: {line}")
        lines.append(f"f{n}_{size}: ret")
    return lines


def deep_calls():
    """Calls nested 300,000 deep, with a use at the bottom."""
    lines = ["call f0", "halt"]
    for n in range(300_000):
        lines += [f"f{n}: call f{n + 1}", "delay 3", "ret"]
    return lines + ["f300000: vdot r1, r1, r1", "ret"]


def tangle():
    """One routine whose branches lead anywhere."""
    rng = random.Random(2)
    size = 900_000
    lines = []
    for at in range(size):
        kind = rng.randrange(10_000)
        if kind < 5:
            line = f"{USES[kind]} r1, r1, r1"
        elif kind < 2000:
            line = f"bz r1, a{rng.randrange(size)}"
        else:
            line = f"delay {rng.randrange(1, 200)}"
        lines.append(f"a{at}: {line}")
    return lines + ["halt"]


write_costs("cheap")
write_costs("dear", wake_energy=100_000_000)
for make in [routines, deep_calls, tangle]:
    assemble(make())
    for costs in ["cheap", "dear"]:
        with timed(f"{make.__name__}, {costs}"):
            report = doze("gate", "in.img", "-c", costs, "-o", "out.img").stdout
        assert costs == "dear" or not report.startswith("Added 0 sleeps"), report
        doze("check", "out.img", "-c", costs)
        doze("strip", "out.img", "-o", "stripped.img")
        assert Path("stripped.img").read_bytes() == Path("in.img").read_bytes()

# Many stretches, whether they're apart or all overlap. The long ones leave out just the last routine.
lines = routines()
assemble(lines)
size = len(lines) - 1  # The first line is only a label.
apart = [(first, first + 20) for first in range(0, size - 20, 50)]
overlapping = [(first, size - 96) for first in range(20_000)]
for stretches in [apart, overlapping]:
    keep = [f"--keep={first}-{last}" for first, last in stretches]
    with timed(f"{len(keep)} stretches"):
        report = doze("gate", "in.img", "-c", "cheap", "-o", "out.img", "--count-loops", *keep).stdout
    assert stretches is overlapping or not report.startswith("Added 0 sleeps"), report
    doze("check", "out.img", "-c", "cheap", "--count-loops")
    listed = [line.split()[0] for line in doze("list", "out.img").stdout.splitlines() if ";" in line]
    moved = [at for at, name in enumerate(listed) if name not in ["sleep", "wake"]]
    assert len(moved) == size
    assert all(moved[last] - moved[first] == last - first for first, last in stretches)

# The listing carries a distance down through nested routines that never use the unit.
depth = 349_000
nested = ["call f0", "mul r1, r1, r1", "halt"]
for n in range(depth):
    nested += [f"f{n}: call f{n + 1}", "delay 3", "ret"]
assemble(nested + [f"f{depth}: ret"])
listing = doze("list", "in.img", "--distances").stdout
assert listing.count("multiplier") == listing.count(";") - 1  # all but the halt
assert listing.endswith(f"multiplier {2 + 5 * depth}\n")

# A full image can be read, but has no room for a sleep. One more instruction can't be assembled.
full = ["addi r1, r1, 1"] * (ADDRESSES - 1) + ["halt"]
assemble(full)
assert doze("list", "in.img", "--distances").stdout.count("\n") == ADDRESSES
assert "would need 1048577" in doze("gate", "in.img", "-c", "cheap", "-o", "no.img", exit_code=1).stderr
assert not Path("no.img").exists()
assert "more instructions than addresses" in assemble(full + ["halt"], "no.img", exit_code=1).stderr
