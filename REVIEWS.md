# Reviews

## 2027-01-08, at 6f2c1ed

**Tried**
- 100,000 runs of `gate` on random firmware and tables, with mixes of `--keep`, `--count-loops` and `--max-stall`. None panicked, `check` accepted every result, and a separate reading of the images found every stretch intact.
- 32,000 more without `--keep`, against the build from before it. The images and reports were the same.
- Moving 531 switches beside a stretch by one instruction, to a later wake or a sooner sleep. `check` accepted only 6, which I don't count as a bug.
- Odd values of `--keep`, and stretches at either end of the image. Empty, cut and doubled images, and tables that are doubled or have CR LF or a byte-order mark. Outputs that are links to an input, pipes or a full disk, and piping the commands into each other. Large images with many branches upward.

### Bugs

**1. `--count-loops` takes minutes on a large image with many branches to a label far above.**

    python3 -c 'print("top: delay 1500\nin r1\nmul r2, r1, r1\n" + "addi r5, r0, 15\nand r5, r1, r5\nbnz r5, top\n" * 160000 + "halt")' > big.s
    doze asm big.s -o big.img
    doze gate big.img -c examples/costs.txt -o gated.img --count-loops

- The three repeated lines are how examples/watch.s tests a mask. The image fills under half of the address space, and has no counted loop.
- It should take about a second. Without the option it takes 0.4 s, and README.md says that the largest images "take up to twice as long with the option", and "only seconds".
- It took 267 s, and wrote the same image. Twice the code takes four times as long: 1.4 s for 10,000 repeats, 5 s for 20,000, 20 s for 40,000 and 79 s for 80,000. `check` and `list` are slow with the option too, at 9 s each for 40,000.
- Ordinary layouts show it as well. Take 10,000 routines of 94 instructions, each with one such test that branches to a shared error handler. With the handler at the top, `gate` takes 47 s with the option and 1.8 s without. With it at the bottom, both take about 2 s.

**2. The report is lost, without warning, if standard output is sent to the file that `-o` names.** This one is minor.

    doze gate watch.img -c examples/costs.txt -o gated.img > gated.img

- The report should go to standard error. NOTES.md says that it does "if `gate`'s output is the same file as standard output", and it does with `-o /dev/stdout > gated.img`.
- It exited with 0 and saved the right image, but the report appeared nowhere.

### Gaps for the owner to decide

**A. A stretch that calls nothing can still lose its timing, if it branches out and comes back.** The ticket and rule 12 promise it the same cycles as before, but the proof stops where a path leaves kept code.

          addi r2, r0, 8
    bit:  out r1
          bz r1, zero
          delay 394
    back: addi r2, r2, -1
          bnz r2, bit
          halt
    zero: delay 388
          crc r4, r4, r1
          jump back

With examples/costs.txt and `--keep 1-5`, `zero` gets a sleep and a wake. Each zero bit then takes 6 cycles more, and nothing warns of it. Adding `--keep 7-9` keeps the timing. Should `gate` warn of such a branch, or keep what it leads to?

**B. A stretch that never uses a unit can keep it awake throughout.** This is the open question in NOTES.md. Take `mul r1, r1, r1`, `delay 100000`, `out r1`, `mul r1, r1, r1`, `halt`. With `--keep 1-2`, the multiplier goes from 99.99% asleep to never, and the saving falls from 27.16% to 21.10%. A stall of 6 cycles after the stretch would have kept that sleep.

**C. A table with a lost digit is believed, as README.md says.** With the vector unit's wake time as 6 in place of 16, `gate` succeeds on the watch. With the real table, that image uses the vector unit before it's ready. `check` with the real table refuses it.

**D. `gate -o /dev/stdout 2>&1` puts the report after the image,** with exit code 0, since the report goes to standard error. The result has the wrong size for an image.

## 2027-01-08, at 9457e53

The code is the same as in the review above, so its findings stand, and the numbers and letters here go on from its own.

**Tried**
- 24,000 reports from `gate`, and 6,000 runs of `run`, against a separate simulator written from PROCESSOR.md. The outputs, cycles, sleeps, break-even times and energies all agreed.
- 10,000 random images through `list --distances --count-loops`, against a separate reading of the five conditions. All 124,456 loops agreed. So did every distance in the 5,000 images whose routines use no unit, of which 1,433 reach 2^60.
- 27,000 runs of `gate` on nested loops and calls, most with counts, delays and costs at their limits. None panicked, and `check` and `list` accepted every result.
- The saving on 6,000 images with and without `--count-loops` and `--max-stall 0`, and small firmware with error checks, shared handlers and waiting routines.
- Odd assembly text and command lines, the longest trial with the largest costs, and endless recursion. Closed, full and appended streams, a hard link to an input, and two runs of `gate` saving one file while `check` read it.

### Bugs

**3. `gate` takes a minute or more on a large image that's built to slow it down, with no option given.** Ordinary firmware is unlikely to meet this, since it also takes a very long break-even time.

    cat > slow.py <<'END'
    n, m = 65536, 390000
    for i in range(n): print(f"bz r2, use{i}")
    print("delay 16000000\n" + "bz r3, hub\n" * m + "halt\nhub: delay 1000000")
    for i in range(1, n): print(f"t{i}: bz r1, t{2*i+1}\njump t{2*i}")
    for i in range(n): print(f"t{n+i}: delay {3*(n-i)}\njump case{i}")
    for i in range(n):
        print(f"use{i}: mul r1, r1, r1\ndelay 900000\ncase{i}: delay 900000")
        print(f"jump case{i-1}" if i else "jump use0")
    END
    python3 slow.py > slow.s
    printf 'core 0\nmultiplier 2000 0 4000000000\ndivider 0 0 0\nvector 0 0 0\nchecksum 0 0 0\n' > dear.txt
    doze asm slow.s -o slow.img
    doze gate slow.img -c dear.txt -o gated.img --steps 100

- This is test/rework.py's table, and a variation on its `cascade`, in which many branches lead to one label above the cases.
- It should take a few seconds. README.md says that `gate` "takes only seconds on the largest images, even those built to slow it down". With examples/costs.txt, the same image takes 0.5 s.
- It took 86 s in one run and 59 s in another, and `check` accepted the result in 0.3 s. Twice the code takes about four times as long: 0.4 s for `n, m = 8192, 40000`, 1.7 s for twice that and 6.5 s for twice that again.

**4. A report that goes to standard error can be lost with exit code 0.** This one is minor.

    doze run watch.img -c examples/costs.txt --steps 3000 2> /dev/full
    doze gate watch.img -c examples/costs.txt -o /dev/stdout > gated.img 2> /dev/full

- Both should exit with 3, which README.md gives "if a command's output or the help can't be written". The help says that `run` prints "its output and energy", and `gate` does exit with 3 if the same report is lost on standard output.
- Both exited with 0. The energy from `run` and the report from `gate` were lost.

### Gaps for the owner to decide

**E. One error check in a waiting routine can cost the whole saving.** NOTES.md says that a `halt` ends an idle stretch, and that `gate` puts no switch in a routine that never uses the unit. Together they leave no place for a sleep here:

    top:  vdot r2, r2, r2
          call wait
          jump top
    wait: in r1
          bz r1, die
          delay 100000
          ret
    die:  halt

With examples/costs.txt, `gate` adds nothing and saves 0.00%. Even the divider and the checksum unit, which nothing uses, never sleep. With the routine's body written in place of the call, it saves 27.15%. If the branch leads to the `ret` and not to a `halt`, it saves 6.55%, against the same 27.15%. Should a routine that never uses a unit be allowed to switch it, where all its callers have it awake?

**F. `--count-loops` can save less energy, and add far more time.** A stall below a loop only has to be paid for by the loop. It's used even where the sleep in each pass is better.

    top:  mul r2, r2, r2
          addi r6, r0, 2
    pass: delay 2600
          delay 300
          addi r6, r6, -1
          bnz r6, pass
          jump top

Take examples/costs.txt, with 300 as the multiplier's wake time. Without the option, `gate` saves 26.42%, and adds 0.07% to the time. With it, that's 23.07% and 5.16%. Adding `--max-stall 0` brings back the better result. With the table unchanged, the worst loss that I saw on random firmware was from 13.93% to 13.43%. Should `gate` choose the better of the two?
