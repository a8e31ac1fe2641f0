# doze

Inserts `sleep` and `wake` instructions into a smartwatch's firmware, so that its multiplier, divider, vector unit and checksum unit are switched off while they're idle. It finds the shortest distance to each unit's next use, across branches, loops and calls. Then it wakes each unit in time, and skips the gaps that are too short to save energy. [PROCESSOR.md](PROCESSOR.md) describes the processor and the files.

    stet build -o tmp/doze
    tmp/doze asm examples/watch.s -o tmp/watch.img
    tmp/doze gate tmp/watch.img --costs examples/costs.txt -o tmp/gated.img

That writes the new image, and estimates the saving by running both images in a simulator:

    Added 7 sleeps and 4 wakes: 44 bytes, or 22.45% more code.
    In a trial run, the firmware was stopped after 10,000,000 instructions.

    unit          break-even   sleeps  asleep       saved
    multiplier     68 cycles  560,423  98.13%     1.94 mJ
    divider       112 cycles   23,351  99.77%     1.45 mJ
    vector        113 cycles  373,617  99.03%     4.59 mJ
    checksum      136 cycles    5,838  99.99%   728.35 µJ
    added cycles                               -249.17 µJ

    Time:    6,047,902 cycles more (0.75%), with 4,489,229 stalled
    Energy:  33.11 mJ before and 24.65 mJ after, which saves 8.45 mJ (25.53%)

`--max-stall 0` rules out stalls, and `--steps` and `--seed` choose the trial run. The other commands are for looking at the result:

    tmp/doze list tmp/gated.img                              # as assembly text
    tmp/doze list tmp/watch.img --distances                  # with the cycles to each next use
    tmp/doze check tmp/gated.img -c examples/costs.txt       # against a table, on every path
    tmp/doze run tmp/gated.img -c examples/costs.txt --steps 3000
    tmp/doze strip tmp/gated.img -o tmp/stripped.img         # the same bytes as watch.img

The exit code is 1 if an input is refused, 2 for a wrong command line or a file that can't be read, and 3 if the output can't be written. Gating nearly 4 MiB of generated firmware takes about 2 seconds and 450 MB on four cores, and adds 3% to its size.

## How sure it is

**Proved**
- If the audit accepts some code, then on every path, however long and however deep its calls, no instruction uses a unit that is asleep or still waking, and every sleep lasts longer than its unit's break-even time. src/rules.stet says this exactly. It takes each instruction's cycles and units from src/instructions.stet, as the definition of the processor.
- A sleep is longer than the break-even time exactly when the leakage that it avoids is more than the energy of the switch and its two instructions.
- Each instruction's word decodes to that instruction, and no other word does. No bytes can crash the decoder of images.

**Checked on every call**
- `gate` audits its result, and checks that stripping it gives back the original instructions. If either check failed, it would crash and write nothing. It's proved that the pass can't return without both.

**Only tested**
- That the placement passes those checks, and that it's good. It's tested on cases worked by hand, on random firmware against a plain search of the paths, and on images that fill the address space.
- That the new firmware gives the same output, and that a run that halts never takes more energy than before, stalls included.
- That `list --distances` shows every unit with a use ahead of a reachable instruction, and that no path to that use is shorter than it says. It's tested on cases worked by hand, and on random firmware against a plain search of the paths.
- Stripping, the simulator and its estimate, the assembler, and reading and writing whole images and tables.

## The code

| In src/ | |
|-|-|
| instructions, encoding, image, assembly, costs | the processor and its files |
| flow, routes, next_use, timing | routines, and distances along every path |
| placement, rewrite, gating | the pass |
| rules, certificate, audit | the rules, their proved check, and the search for what it needs |
| machine, report, main | the simulator and the commands |
