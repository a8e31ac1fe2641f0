#!/usr/bin/env python3
# Firmware with counted loops that are long, deep or many. With --count-loops, a command would take
# hours if it went over each loop's code or calls.
from tool import count_loops, write_costs

USE = "vdot r0, r0, r0"
CAP = 1 << 60


def opening(name, counter=1, passes=32767):
    return [f"addi r{counter}, r0, {passes}", f"{name}:"]


def closing(name, counter=1):
    return [f"addi r{counter}, r{counter}, -1", f"bnz r{counter}, {name}"]


def nest(depth, body):
    above = [line for n in range(depth) for line in opening(f"l{n}", 1 + n % 15)]
    below = [line for n in reversed(range(depth)) for line in closing(f"l{n}", 1 + n % 15)]
    return above + body + below + [USE, "halt"]


# Each of these returns the lines, the number of counted loops, and the distance from reset.


def long_body():
    """Every register counts a loop around nearly all the code."""
    return nest(15, ["delay 500"] * 1_000_000), 15, CAP


def deep_nest():
    """Only the innermost loops have a register to themselves."""
    return nest(340_000, []), 15, CAP


def shared_calls():
    """Many loops call one deep chain of routines."""
    count, depth, lines = 100_000, 150_000, []
    for n in range(count):
        lines += opening(f"l{n}") + ["call f0"] + closing(f"l{n}") + [USE]
    lines.append("halt")
    for n in range(depth):
        lines += [f"f{n}: call f{n + 1}", "ret"]
    return lines + [f"f{depth}: ret"], count, 1 + 32767 * (4 * (depth + 1) + 3)


def loops_in_turn():
    """With slow wakes, each loop only needs a sleep inside once the one below has stopped counting.
    Long code branches to all of them, and each brings the use a little nearer to it."""
    count, lines = 4_000, []
    for n in range(1, 100_000):
        lines += [f"fork{n}: bz r2, fork{2 * n}", f"jump fork{2 * n + 1}"]
    lines += [f"fork{n}: jump choice" for n in range(100_000, 200_000)] + ["choice:"]
    for n in range(count):
        lines += [f"bz r2, case{n}", "delay 5"]
    for n in range(count):
        arm = [f"bz r2, end{n}", "delay 9000", "delay 65535", f"end{n}:"]
        lines += [f"case{n}:"] + opening(f"l{n}") + arm + closing(f"l{n}")
    return lines + [USE, "halt"], count, 36 + 7 * (count - 1) + 3 + 5 * 32767


write_costs("quick")
write_costs("slow", wake_cycles=65535)
for make in [long_body, deep_nest, shared_calls, loops_in_turn]:
    lines, loops, distance = make()
    costs, max_stall = ("slow", "0") if make is loops_in_turn else ("quick", "65535")
    listing, report = count_loops(make.__name__, lines, costs, ["--distances"], ["--max-stall", max_stall])
    assert listing.count("passes") == loops
    assert listing[: listing.index("\n")].endswith(f"vector {distance}"), listing[:99]
    if make in [shared_calls, loops_in_turn]:
        assert f" and {loops:,} wakes" in report, report
