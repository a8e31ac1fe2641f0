#!/usr/bin/env python3
# Firmware in which many branches lead far upward. With --count-loops, a command would take minutes
# if it went over the code between each branch and its label.
import random

from tool import WATCH_COSTS, count_loops, write_costs

MASK = ["addi r5, r0, 15", "and r5, r1, r5", "bnz r5, top"]


def masks():
    """One test of a mask after another."""
    return ["top: delay 1500", "in r1", "mul r2, r1, r1"] + MASK * 349_000 + ["halt"]


def shared_handler():
    """Many routines, each of which may branch to a handler above them all."""
    count = 10_000
    lines = ["jump main", "top: halt", "main:"] + [f"call f{n}" for n in range(count)] + ["halt"]
    for n in range(count):
        lines += [f"f{n}:"] + MASK + ["addi r3, r3, 1"] * 90 + ["ret"]
    return lines


def drawn(seed):
    """The pieces of counted loops, and of what only looks like one, in any order. A branch leads up
    or down by any distance."""
    rng, size, lines = random.Random(seed), 900_000, []
    for at in range(size):
        counter = f"r{1 + rng.randrange(1 + 2 * seed)}"
        distance = rng.choice([-1, -1, 1]) * rng.randrange(1 << rng.choice([2, 8, 20]))
        target = min(max(at + distance, 0), size)
        pieces = ["addi C, r0, 15", "addi C, C, -1", "and C, r9, C", "in r9", f"bnz C, a{target}"]
        lines.append(f"a{at}: {rng.choice(pieces).replace('C', counter)}")
    return lines + [f"a{size}: mul r2, r1, r1", "halt"]


def many_closings():
    """Each branch could be taken for the end of the same long loop."""
    lines = ["addi r1, r0, 32767", "top:"] + ["in r2"] * 500_000 + ["addi r1, r1, -1"]
    return lines + ["bnz r1, top"] * 500_001 + ["vdot r0, r0, r0", "halt"]


for make, *arguments in [(drawn, 0), (drawn, 1), (masks,), (shared_handler,)]:
    listing, _ = count_loops(make.__name__, make(*arguments), WATCH_COSTS, gate_options=["--steps", "100"])
    assert ("passes" in listing) == (make is drawn)

write_costs("costs")
listing, _ = count_loops("many_closings", many_closings(), "costs", ["--distances"])
assert "passes" not in listing
assert listing[: listing.index("\n")].endswith("vector 1500004"), listing[:99]
