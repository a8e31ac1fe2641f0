#!/usr/bin/env python3
# Firmware that makes the placement go over the same code again and again. Each would take many
# minutes if nothing limited that.
from tool import assemble, doze, timed, write_costs

USE = "mul r1, r1, r1"


def choice(count):
    """Long code, and then a branch to each case, of which the last is the nearest."""
    branches = [f"bz r1, case{n}" for n in reversed(range(count))]
    return ["delay 16000000"] + ["in r1"] * count + branches + ["idle: jump idle"]


def handlers(count):
    """Each case is idle for a little longer than the one before, and never long enough."""
    lines = ["bz r2, first"] + choice(count) + [f"first: {USE}"]
    for n in range(count):
        lines += [f"case{n}: delay {4 * count + n}", USE]
    return lines + ["jump idle"]


def cases_in_turn(count):
    lines = []
    for n in range(count):
        rest = f"jump case{n - 1}" if n > 0 else "jump use0"
        lines += [f"use{n}: {USE}", "delay 900000", f"case{n}: delay 900000", rest]
    return lines


def cascade(count):
    """Each sleep only becomes too short once the one before it has been given up."""
    return [f"bz r2, use{n}" for n in range(count)] + choice(count) + cases_in_turn(count)


def ladder(count):
    """The same, but the cases are in a row below the long code, so one wake creeps up toward it."""
    lines = [f"bz r2, use{n}" for n in range(count)] + ["delay 16000000"] + ["in r1"] * count
    lines += [f"case{n}: in r1" for n in reversed(range(count))]
    for n in range(count):
        lines += [f"use{n}: {USE}", "delay 1999999", f"jump case{n}"]
    return lines


def hub(count):
    """A cascade below a tree of branches, to whose root a great many others lead up."""
    cases = 1 << (count.bit_length() - 1)
    lines = ["jump start", "hub: delay 1000000", "jump t1", "start:"]
    lines += [f"bz r2, use{n}" for n in range(cases)] + ["delay 16000000"]
    lines += ["bz r3, hub"] * 390_000 + ["halt"]
    for n in range(1, cases):
        lines += [f"t{n}: bz r1, t{2 * n + 1}", f"jump t{2 * n}"]
    for n in range(cases):
        lines += [f"t{cases + n}: delay {3 * (cases - n)}", f"jump case{n}"]
    return lines + cases_in_turn(cases)


def nested_waits(count):
    """Each routine may halt, so the unit is only known to be awake at its call once its caller has
    been planned. The last one waits."""
    lines = [f"top: {USE}", "call f0", "jump top"]
    for n in range(2 * count):
        lines += [f"f{n}: bz r1, stop{n}", f"call f{n + 1}", "ret", f"stop{n}: halt"]
    return lines + [f"f{2 * count}: bz r1, done", "delay 16000000", "done: ret"]


# The multiplier breaks even at about 2,000,000 cycles.
write_costs("costs", core=0, wake_cycles=0, wake_energy=4_000_000_000, units=["multiplier"])
for make in [handlers, cascade, ladder, hub, nested_waits]:
    assemble(make(100_000))
    with timed(make.__name__):
        report = doze("gate", "in.img", "-c", "costs", "-o", "out.img", "--steps", "100").stdout
    if make is nested_waits:
        assert report.startswith("Added 1 sleep and 1 wake"), report
