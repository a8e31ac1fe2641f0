# doze

doze saves energy in a smartwatch's firmware. It inserts `sleep` and `wake` instructions, so that the processor's four *units* (its multiplier, divider, vector unit and checksum unit) are switched off while they're idle. That's called *gating* the firmware. You give it an image of the firmware and a table of what each unit costs. [PROCESSOR.md](PROCESSOR.md) describes the processor and those files.

## Gating an image

From the top of this project, these commands build doze, assemble the example and gate it:

    stet build -o tmp/doze
    tmp/doze asm examples/watch.s -o tmp/watch.img
    tmp/doze gate tmp/watch.img --costs examples/costs.txt -o tmp/gated.img

That writes the new image, and estimates the saving by running both images in a simulator:

    Added 7 sleeps and 4 wakes: 44 bytes, or 22.45% more code.
    In a trial run, the firmware was stopped after 10,000,000 instructions.

    unit          break-even   sleeps  asleep       saved
    multiplier     68 cycles  560,423  98.13%     1.94 mJ
    divider       112 cycles   23,351  99.77%     1.45 mJ
    vector        113 cycles  373,617  99.03%     4.59 mJ
    checksum      136 cycles    5,838  99.99%   728.35 µJ
    added cycles                               -249.17 µJ

    Time:    6,047,902 cycles more (0.75%), with 4,489,229 stalled
    Energy:  33.11 mJ before and 24.65 mJ after, which saves 8.45 mJ (25.53%)

doze finds the shortest distance to each unit's next use, across branches, loops and calls, and places its sleeps and wakes by that. The report has two terms that need explaining:
- A unit leaks energy while it's awake, but a sleep and a wake cost energy too. Its *break-even time* is the longest sleep that saves nothing. A unit is put to sleep only if every path leaves it asleep for longer than that before a wake or a `halt`.
- A unit takes some cycles to wake, so its wake usually goes that far ahead of the next use. Sometimes there's no place for it there, as when the use comes right after a long `delay`. The wake can then come late and *stall*, which holds up the processor until the unit will be ready in time. doze does that only where the sleep saves more than the stall costs.

`--max-stall N` allows no stall of more than N cycles, so `--max-stall 0` rules them out. The estimate is for one trial run, whose length is set by `--steps` and whose sensor readings are chosen by `--seed`.

A unit can also sleep inside a *waiting routine*, which is one that never uses it, such as one that checks for an error and then waits. That's done only where the unit would otherwise be awake at every call of the routine.

The other commands are for looking at the result:

    tmp/doze list tmp/gated.img                              # as assembly text
    tmp/doze list tmp/watch.img --distances                  # with the cycles to each next use
    tmp/doze check tmp/gated.img -c examples/costs.txt       # against a table, on every path
    tmp/doze run tmp/gated.img -c examples/costs.txt --steps 3000
    tmp/doze strip tmp/gated.img -o tmp/stripped.img         # the same bytes as watch.img

A table that doesn't end with a newline is refused, since it may have been cut off. It has no checksum, so a changed digit can't be seen: a number that's wrong but in range is believed.

The exit code is 1 if an input is refused, and 2 for a wrong command line or a file that can't be read. It's 3 if a command's output or the help can't be written, which includes a report on standard error, and if the output would replace one of the command's inputs. A closed pipe on standard output ends the command quietly with 141.

Gating nearly 4 MiB of generated firmware takes about 2 seconds and 480 MB on four cores, and adds 3% to its size.

## Loops that run a fixed number of times

Any branch may go either way, so a loop usually counts for just its shortest pass. With `--count-loops`, which `gate`, `check` and `list` take, a *counted loop* counts for all of them:

    tmp/doze gate tmp/watch.img -c examples/costs.txt -o tmp/gated.img --count-loops
    tmp/doze check tmp/gated.img -c examples/costs.txt --count-loops
    tmp/doze list tmp/gated.img --count-loops    # with `passes N` at each closing `bnz`

The watch's multiplier then sleeps right through this loop, and the saving rises to 25.68%:

            addi r6, r0, 8          ; the setup
    gather: call read_sensor
            ...
            addi r6, r6, -1
            bnz r6, gather          ; the closing bnz

A counted loop runs from a label down to a closing `bnz rC` back to that label. Leaving aside sleeps, wakes and code that nothing reaches, all of these hold:
1. `addi rC, rC, -1` comes right before the closing `bnz`, and rC isn't r0.
2. Above the label is its setup, `addi rC, r0, N`, with N from 1 to 32767. Between them there's no write to rC, jump, branch, call, `ret` or `halt`.
3. Nothing else in the loop writes rC or halts, nor does anything that its calls can run, however deep.
4. It has no `ret`. Its other jumps and branches stay inside it, and none leads to the closing `bnz`.
5. No call, and no jump or branch from outside the loop, leads into it, or between the setup and the label.

Counted loops may be nested, or in routines. For a unit that the loop and its calls neither use nor switch, entering it counts for N times its shortest pass. From inside, the current pass may be the last. For any other unit it's an ordinary loop, though loops inside it may still count.

If a use comes too soon after a loop that a unit sleeps through, the wake goes below the closing `bnz` and stalls, within `--max-stall` and only if the loop pays for that. Otherwise the unit gets any sleep that fits inside each pass. `check --count-loops` finds the counts from the image alone, and accepts whatever `gate` writes for that table. Without the option, `check` may refuse an image that was gated with it. The largest images take up to about twice as long with the option, and gating one with 330,000 loops takes about 1.6 seconds and 900 MB.

## Code that keeps time

A sleep or a wake takes cycles, which upsets code that keeps time by counting them. `gate --keep FROM-TO` adds nothing to the *stretch* from FROM to TO, including both. They're decimal addresses in the input image, as `list` shows them. This keeps the watch's `send_packet`:

    tmp/doze gate tmp/watch.img -c examples/costs.txt -o tmp/gated.img --keep 41-48

- The option may be repeated, and stretches that overlap or touch are one. It works with `--max-stall` and `--count-loops`.
- A *detour* is a path that leaves kept code by taking a jump or a branch, and first comes back to kept code below a stretch's first instruction. It steps over calls, and never follows a `ret`. All the code on a detour is kept, as if `--keep` named it. The first instructions are those of the stretches as given, once they're joined.
- A jump, branch or call from one kept instruction to another still leads straight to it. So a stretch that calls nothing, or only kept routines, takes exactly as many cycles as before, detours included.
- A path that comes back at a stretch's first instruction is a new visit, and not a detour. It's gated as usual, without a warning. So is one that runs off the end of a stretch, and any routine that isn't kept. If a timed loop branches out and comes back to its top, keep that code too, or start the stretch above the loop.
- A routine that kept code can call, however deep, gets no sleep or wake for a unit that it never uses.
- Units still sleep around a stretch, and right through one that doesn't use them. A sleep that would have gone inside goes as soon after it as it can. A wake goes as late before it as it can.
- If a use comes too soon after a stretch that doesn't use the unit, the wake goes just after the stretch and stalls, within `--max-stall` and only if the shortest run through the stretch pays for that. Otherwise it goes before the stretch.

A value that isn't two whole numbers joined by `-`, or whose FROM is above its TO, is a wrong command line. A stretch that ends past the image's last instruction is refused.

## Limits

**Routines that branch to one shared error handler count as one.** So a waiting routine among them gets no sleep if a caller of another has the unit asleep. Here the units are asleep at the call of `send`, so none sleeps in `wait`:

          addi r1, r0, 7
          mul r2, r1, r1
          call wait
          mul r3, r2, r2
          out r3
          delay 1000
          call send
          delay 1000
          halt
    wait: bz r1, die
          delay 100000
          ret
    send: bz r1, die
          out r2
          ret
    die:  halt

With examples/costs.txt, that saves 0.51%. The remedy is to give each routine a `halt` of its own, and then it saves 27.15%.

**With a long wake time, `--count-loops` can save less and add more time.** A stall below a loop only has to be paid for by the loop, so it's used even where a sleep in each pass would be better. Take this firmware, and examples/costs.txt with 300 as the multiplier's wake time:

    top:  mul r2, r2, r2
          addi r6, r0, 2
    pass: delay 2600
          delay 300
          addi r6, r6, -1
          bnz r6, pass
          jump top

Without the option, `gate` saves 26.42% and adds 0.07% to the time. With it, `gate` saves 23.07% and adds 5.16%. Adding `--max-stall 0` cures this example. For other firmware, try both ways and compare the reports.

**`gate -o /dev/stdout 2>&1` spoils the image.** If the image goes to the same file as standard output, the report goes to standard error. Joining the two streams puts the report after the image, which is then refused, although `gate` exited with 0. Leave out `2>&1`, or give `-o` the name of a file.

## How sure it is

The rules have their numbers from [NOTES.md](NOTES.md). A *path* is any way through the firmware, however long, with each branch going either way. With `--count-loops`, it's only those on which counted loops make their N passes.

**Proved**
- Leaving the sleeps and wakes out of the new firmware gives all the old instructions, in order, with each jump, branch and call leading to the same one (rule 3). That's just what `strip` saves.
- The new firmware computes what the old one did, so long as each unit is ready when it's used (rule 4). For any seed, and after any number of the old instructions, both have the same registers, memory and next output. If one has ended, the other has ended in the same way. The simulator is proved to run them like that, but the arithmetic of each operation is only tested.
- If `check` succeeds, then on every path no instruction uses a unit that is asleep or still waking, and no wake or halt ends a sleep within its break-even time (rules 1 and 2). In the simulator, the only fault that such code can have is a full return stack.
- The break-even time is right. A sleep of up to 2^60 cycles is longer than it exactly when the leakage avoided is more than the cost of the switch and its two instructions.
- Each loop that's counted meets the five conditions. Whatever the sensor reads, a run leaves it only after exactly N passes (rule 10). So `--count-loops` leaves out no path that a real run can take.
- An image reads back as the code that was saved. A file is accepted only if its header, size, instructions and checksum are all right, and no file can crash the decoder (rule 6). Damage that leaves all of those right can't be seen.
- A table is accepted only if it ends with a newline and has all five rows, and each cost is read as it's written (rule 9). A good table that's cut off at any byte is either refused, or gives the same costs (rule 6).
- `gate` and `run` give the simulator the table's costs, `--steps` and `--seed` unchanged. `gate` does the same for the pass, with the costs, `--max-stall`, `--count-loops` and the stretches.
- A command changes a file only by replacing it with a whole image (rule 6).
- The code gives each instruction the same cycles and units as a separate copy of PROCESSOR.md's table, which the rules use.

**Checked on every call**

The searches for sleeps, wakes and distances aren't proved. Each command checks their answers, and it's proved that an answer that passes keeps the rules below. If a check failed, the command would crash, and save or list nothing.
- The image that `gate` saves keeps rules 1 and 2, for the table that it read. Stripping it gives back the original, and no stall is longer than `--max-stall`.
- With that image, a run that halts takes no more energy than before, on any path and in the simulator (rule 5). One that's stopped, however late, has lost at most the cost of putting each unit to sleep once. `check` doesn't check this, since it covers only rules 1 and 2.
- Every instruction on a detour is kept. The image has no sleep or wake inside kept code, or in the way of a jump, branch or call between kept instructions. So a stretch and its detours take exactly their old cycles, on any path, until it leaves them or returns from the routine that it started in (rule 12).
- `list --distances` finds a distance for every instruction on a path from reset to a unit's use, and it's never longer than the rest of that path (rules 7 and 8).
- With `--count-loops`, the search for loops has allowed for all the code that can run, and all that each call can do. Rule 10 rests on that.

**Only tested**

Adding no sleeps, listing only zeros or counting no loops would keep every rule. So it's only tested that the answers are good, and that they pass their checks:
- The placement and the distances are tested on cases worked by hand, on random firmware against a plain search of the paths, and on images that fill the address space.
- Every loop that meets the five conditions is found, and counts for all its passes. A unit sleeps through it, or in each pass, where that pays. `check --count-loops` accepts all that `check` does.
- A unit sleeps inside a waiting routine just as if the routine were written in place of its call, and never in one that kept code can call.
- Nothing is kept but the stretches and their detours.
- Units still sleep around and through kept stretches, and stall after one just where that pays. Apart from those stalls, stretches change an image only if a sleep or a wake would have gone inside one, or in a waiting routine that it calls.
- `gate` allows a stall of exactly `--max-stall` cycles.
- `gate` takes only seconds on the largest images, even those built to slow it down. So do `check` and `list` with `--count-loops`, wherever the branches lead.

The rest of the program is only tested too:
- The command line is read correctly, including the stretches in `--keep`, and `list` counts loops only when it's asked to.
- The assembler is only tested, and so is all that's printed. So the distances and the passes are proved as numbers, but not as the listing shows them.
- Each failure has its exit code, an output never replaces an input, and no report gets into an image unless you join the two streams.
- The cycles and units are the ones in PROCESSOR.md, whose table a test reads, and each opcode keeps its number.
- The simulator's arithmetic agrees with a plain model of every operation. The simulator also passes on the value of each `out`, and reports a unit that isn't ready at exactly the right cycle.
- A good table is accepted, and a bad one gets the right message. The placement and the reports use the whole of each number in it (rule 9).
- A kill, a power cut or a failing disk leaves the old image or the new one, for `asm`, `gate` and `strip`.

For the exact terms, see these files in src/: rules.stet (rules 1 and 2), padding.stet (3), execution.stet (4), energy.stet (5), image.stet (6), distance_check.stet (7 and 8), table_text.stet (9), passes.stet (10 and 11) and cadence.stet (12).

## The code

| In src/ | |
|-|-|
| instructions, encoding, image, assembly, costs | the processor and its files |
| flow, routes, route_builder, nesting, next_use, timing | routines, and distances along every path |
| effects, survey, loop_search, loops | counted loops |
| stretches, detours, stretch_times | kept stretches |
| placement, waiting | choosing the routines that may have a unit's sleeps and wakes |
| plans, planner, short_times | finding where those go, once the routines are chosen |
| rewrite, gating | putting them in, and the whole pass |
| datasheet, table_text, rules, padding, execution, energy, passes, cadence | what the claims mean, none of which runs |
| certificate, payment, distance_check | the proved checks |
| audit | the search for a certificate |
| equivalence, credit, proofs/ | the proof of rule 4, why passes may be counted ahead, and other modules' lemmas |
| machine, comparison, report, main | the simulator and the commands |

A module's tests are in the .tests file beside it, and each command's are in src/commands/. samples.tests makes firmware for the tests, and models.tests has slow, plain versions of the rules. The scripts in test/ run the built program, and test/tool.py says which of them a new large image belongs in. To check everything, run `stet prove --thorough`, and then `stet test --thorough --scripts`.
