# Reviews

## 2027-01-08, at 6f2c1ed

**Tried**
- 100,000 runs of `gate` on random firmware and tables, with mixes of `--keep`, `--count-loops` and `--max-stall`. None panicked, `check` accepted every result, and a separate reading of the images found every stretch intact.
- 32,000 more without `--keep`, against the build from before it. The images and reports were the same.
- Moving 531 switches beside a stretch by one instruction, to a later wake or a sooner sleep. `check` accepted only 6, which I don't count as a bug.
- Odd values of `--keep`, and stretches at either end of the image. Empty, cut and doubled images, and tables that are doubled or have CR LF or a byte-order mark. Outputs that are links to an input, pipes or a full disk, and piping the commands into each other. Large images with many branches upward.

### Bugs

**1. `--count-loops` takes minutes on a large image with many branches to a label far above.**

    python3 -c 'print("top: delay 1500\nin r1\nmul r2, r1, r1\n" + "addi r5, r0, 15\nand r5, r1, r5\nbnz r5, top\n" * 160000 + "halt")' > big.s
    doze asm big.s -o big.img
    doze gate big.img -c examples/costs.txt -o gated.img --count-loops

- The three repeated lines are how examples/watch.s tests a mask. The image fills under half of the address space, and has no counted loop.
- It should take about a second. Without the option it takes 0.4 s, and README.md says that the largest images "take up to twice as long with the option", and "only seconds".
- It took 267 s, and wrote the same image. Twice the code takes four times as long: 1.4 s for 10,000 repeats, 5 s for 20,000, 20 s for 40,000 and 79 s for 80,000. `check` and `list` are slow with the option too, at 9 s each for 40,000.
- Ordinary layouts show it as well. Take 10,000 routines of 94 instructions, each with one such test that branches to a shared error handler. With the handler at the top, `gate` takes 47 s with the option and 1.8 s without. With it at the bottom, both take about 2 s.

**2. The report is lost, without warning, if standard output is sent to the file that `-o` names.** This one is minor.

    doze gate watch.img -c examples/costs.txt -o gated.img > gated.img

- The report should go to standard error. NOTES.md says that it does "if `gate`'s output is the same file as standard output", and it does with `-o /dev/stdout > gated.img`.
- It exited with 0 and saved the right image, but the report appeared nowhere.

### Gaps for the owner to decide

**A. A stretch that calls nothing can still lose its timing, if it branches out and comes back.** The ticket and rule 12 promise it the same cycles as before, but the proof stops where a path leaves kept code.

          addi r2, r0, 8
    bit:  out r1
          bz r1, zero
          delay 394
    back: addi r2, r2, -1
          bnz r2, bit
          halt
    zero: delay 388
          crc r4, r4, r1
          jump back

With examples/costs.txt and `--keep 1-5`, `zero` gets a sleep and a wake. Each zero bit then takes 6 cycles more, and nothing warns of it. Adding `--keep 7-9` keeps the timing. Should `gate` warn of such a branch, or keep what it leads to?

**B. A stretch that never uses a unit can keep it awake throughout.** This is the open question in NOTES.md. Take `mul r1, r1, r1`, `delay 100000`, `out r1`, `mul r1, r1, r1`, `halt`. With `--keep 1-2`, the multiplier goes from 99.99% asleep to never, and the saving falls from 27.16% to 21.10%. A stall of 6 cycles after the stretch would have kept that sleep.

**C. A table with a lost digit is believed, as README.md says.** With the vector unit's wake time as 6 in place of 16, `gate` succeeds on the watch. With the real table, that image uses the vector unit before it's ready. `check` with the real table refuses it.

**D. `gate -o /dev/stdout 2>&1` puts the report after the image,** with exit code 0, since the report goes to standard error. The result has the wrong size for an image.
