# What the Python scripts share. They run the built program, $PROGRAM, on images that nearly fill
# the address space. A new image belongs in the first of these that fits:
#
#   branches.py  It's built to slow down --count-loops, with branches that close no counted loop.
#   loops.py     It's built to slow down --count-loops, with the counted loops themselves.
#   rework.py    It's built to make the placement go over the same code again and again.
#   largest.py   It's just large, or it's at one of the limits.
import os
import subprocess
import time
from contextlib import contextmanager
from pathlib import Path

WATCH_COSTS = Path(__file__).parent / "../examples/costs.txt"
UNITS = ["multiplier", "divider", "vector", "checksum"]

# Each command takes a few seconds, and would take minutes or hours if its time were quadratic.
TIME_LIMIT = 40


def doze(*arguments, exit_code=0):
    command = [os.environ["PROGRAM"], *arguments]
    done = subprocess.run(command, capture_output=True, text=True, timeout=TIME_LIMIT)
    assert done.returncode == exit_code, (arguments, done.returncode, done.stderr)
    return done


def assemble(lines, out="in.img", exit_code=0):
    Path("in.s").write_text("\n".join(lines))
    return doze("asm", "in.s", "-o", out, exit_code=exit_code)


def write_costs(name, core=30_000, wake_cycles=12, wake_energy=100_000, units=UNITS):
    """Writes a table in which these units are alike, and any others cost nothing."""
    row = f"2000 {wake_cycles} {wake_energy}"
    rows = [f"{unit} {row if unit in units else '0 0 0'}\n" for unit in UNITS]
    Path(name).write_text(f"core {core}\n" + "".join(rows))


@contextmanager
def timed(name):
    start = time.monotonic()
    yield
    print(f"{name}: {time.monotonic() - start:.1f} s")


def count_loops(name, lines, costs, list_options=(), gate_options=()):
    """Runs each command that takes --count-loops, and returns the listing and the report."""
    assemble(lines)
    with timed(f"{name}, all three commands"):
        listing = doze("list", "in.img", "--count-loops", *list_options).stdout
        report = doze("gate", "in.img", "-c", costs, "-o", "out.img", "--count-loops", *gate_options).stdout
        doze("check", "out.img", "-c", costs, "--count-loops")
    return listing, report
