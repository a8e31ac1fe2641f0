// Tests of gate, apart from --keep, which has keep.tests.
import server/scenarios { CommandResult, read_file, run_command, write_file }
import ../instructions { Unit }
import ../main { complaint, grid_sum, make_image, shared_handler, with_tool }
import ../samples { round_costs, round_table }

// The divider and the vector unit sleep from the end of the first of 1,013 cycles. The multiplier
// sleeps for the 1,000 of the long delay. A full cycle costs 100 fJ.
test "gate writes the new image, and reports a saving that was worked out by hand" with scenarios {
  with_tool(() => {
    make_image("mul r1, r1, r1 / delay 1000 / delay 5 / mul r1, r1, r1 / halt", "slow.img")
    expect run_command("gate slow.img -c costs -o new.img").stdout == """
      Added 2 sleeps and 1 wake: 12 bytes, or 60.00% more code.
      In a trial run, the firmware halted after 5 instructions.

      unit          break-even  sleeps  asleep     saved
      multiplier    100 cycles       1  98.72%   9.20 pJ
      divider       200 cycles       1  99.90%   8.32 pJ
      vector         50 cycles       1  99.90%  19.44 pJ
      checksum           never       0   0.00%      0 fJ
      added cycles                               -300 fJ

      Time:    3 cycles more (0.30%), with 0 stalled
      Energy:  101.00 pJ before and 64.34 pJ after, which saves 36.66 pJ (36.30%)

      """
    expect run_command("check new.img -c costs").exit_code == 0
    expect run_command("gate new.img -c costs -o again.img")
      == complaint(1, "new.img: there's already a sleep or a wake at address 0, so strip it first")
  })
}

test "gate goes by a long wake time and a large switch energy" with scenarios {
  with_tool(() => {
    make_image("mul r1, r1, r1 / delay 10002 / delay 256 / delay 44 / mul r1, r1, r1 / halt")
    table = """
      core 30000
      multiplier 2500 300 20000000
      divider 0 10 120000
      vector 0 16 600000
      checksum 0 4 40000

      """
    write_file("slow.txt", table)
    summary = """
      Added 1 sleep and 1 wake: 8 bytes, or 33.33% more code.
      In a trial run, the firmware halted after 6 instructions.

      unit            break-even  sleeps  asleep      saved
      multiplier    8,026 cycles       1  97.02%    5.00 nJ
      divider              never       0   0.00%       0 fJ
      vector               never       0   0.00%       0 fJ
      checksum             never       0   0.00%       0 fJ
      added cycles                                -65.00 pJ

      Time:    2 cycles more (0.02%), with 0 stalled
      Energy:  334.98 nJ before and 330.04 nJ after, which saves 4.94 nJ (1.47%)

      """
    expect run_command("gate a.img -c slow.txt -o g.img --max-stall 0")
      == CommandResult { stdout: summary }
    expect run_command("list g.img").stdout == """
        mul r1, r1, r1               ; 0
        sleep multiplier             ; 1
        delay 10002                  ; 2
        wake multiplier              ; 3
        delay 256                    ; 4
        delay 44                     ; 5
        mul r1, r1, r1               ; 6
        halt                         ; 7

      """
  })
}

test "gate refuses firmware that can lose its way, and won't replace the table" with scenarios {
  with_tool(() => {
    make_image("in r1", "open.img")
    expect run_command("gate open.img -c costs -o new.img")
      == complaint(1, "open.img: a path runs past the last instruction")
    expect read_file("new.img") is none
    expect run_command("gate square.img -c costs -o costs").exit_code == 3
    expect read_file("costs") == round_table
  })
}

test "a trial of no steps, or with nothing to save, still gives a report" with scenarios {
  with_tool(() => {
    write_file("free", "core 0\nmultiplier 0 0 0\ndivider 0 0 0\nvector 0 0 0\nchecksum 0 0 0\n")
    for options in ["-c free", "-c costs --steps 0"] {
      expect run_command("gate square.img {options} -o new.img").stdout.ends_with("0 fJ (0.00%)\n")
    }
  })
}

// Stalls

test "--max-stall 0 leaves no stalls" with scenarios {
  with_tool(() => {
    expect run_command("gate square.img -c costs -o new.img").stdout.contains("with 5 stalled")
    expect run_command("gate square.img -c costs -o new.img --max-stall 0").stdout
      .contains("with 0 stalled")
  })
}

test "gate leaves out a stall that's over the limit, and run continues a CRC" with scenarios {
  with_tool(() => {
    make_image(
      "addi r1, r0, 5 / crc r2, r0, r1 / crc r2, r2, r1 / out r2"
        + " / vdot r3, r1, r1 / delay 2000 / vdot r3, r1, r1 / halt"
    )
    summary = """
      Added 3 sleeps and 1 wake: 16 bytes, or 50.00% more code.
      In a trial run, the firmware halted after 8 instructions.

      unit          break-even  sleeps  asleep       saved
      multiplier     68 cycles       1  98.67%     4.91 nJ
      divider       112 cycles       1  99.95%     3.53 nJ
      vector        113 cycles       0   0.00%        0 fJ
      checksum      136 cycles       1  99.46%     1.77 nJ
      added cycles                              -412.00 pJ

      Time:    10 cycles more (0.50%), with 6 stalled
      Energy:  83.10 nJ before and 73.30 nJ after, which saves 9.80 nJ (11.79%)

      """
    expect run_command("gate a.img -c costs.txt -o g.img --max-stall 10")
      == CommandResult { stdout: summary }
    ran = run_command("run g.img -c costs.txt")
    expect ran.exit_code == 0 and ran.stdout == "438051135\n"
  })
}

type Stall = u16 where it > 0

test "--max-stall allows a stall of just that length, and no longer" (stall: Stall) with scenarios {
  set_time_limit(120s)
  with_tool(() => {
    var table = round_costs()
    table.units[Int(Unit.multiplier)].wake_cycles = stall
    write_file("slow.txt", samples.written(table, 0))
    make_image("mul r1, r1, r1 / delay 16000000 / mul r1, r1, r1 / halt")
    command = "gate a.img -c slow.txt -o g.img"
    stalled = "with {Int(stall).with_commas()} stalled"
    expect run_command(command).stdout.contains(stalled)
    expect run_command("{command} --max-stall {stall}").stdout.contains(stalled)
    expect run_command("{command} --max-stall {stall - 1}").stdout.contains("with 0 stalled")
  })
}

// Waiting routines

// Returns the percentage of the energy that gate saves, with the watch's table.
fn saving(source: Str, options: Str = "") -> F64 {
  make_image(source)
  summary = run_command("gate a.img -c costs.txt -o g.img --steps 10000 {options}").stdout
  (_, some(last)) = summary.cut_last('(') else panic("the report ends with a percentage")
  last.trim_suffix("%)\n").to_float() else panic("that's a number")
}

test "a check in a waiting routine doesn't cost the saving" with scenarios {
  target = each("die", "done")
  with_tool(() => {
    expect saving(
      "top: vdot r2, r2, r2 / call wait / jump top"
        + " / wait: in r1 / bz r1, {target} / delay 100000 / done: ret / die: halt"
    ) > 27.0
  })
}

test "gate puts units to sleep inside a routine that never uses them" with scenarios {
  with_tool(() => {
    make_image(
      "addi r1, r0, 1 / vdot r2, r1, r1 / call wait / vdot r3, r2, r2 / halt"
        + " / wait: bz r1, die / bz r2, done / delay 100000 / done: ret / die: halt"
    )
    summary = """
      Added 1 sleep and 1 wake: 8 bytes, or 20.00% more code.
      In a trial run, the firmware halted after 9 instructions.

      unit          break-even  sleeps  asleep       saved
      multiplier     68 cycles       1  99.97%   249.91 nJ
      divider       112 cycles       1  99.97%   179.88 nJ
      vector        113 cycles       1  99.97%   599.40 nJ
      checksum      136 cycles       1  99.97%    89.96 nJ
      added cycles                              -659.20 pJ

      Time:    16 cycles more (0.02%), with 14 stalled
      Energy:  4.12 µJ before and 3.00 µJ after, which saves 1.12 µJ (27.14%)

      """
    expect run_command("gate a.img -c costs.txt -o g.img") == CommandResult { stdout: summary }
    expect run_command("list g.img").stdout == """
        addi r1, r0, 1               ; 0
        vdot r2, r1, r1              ; 1
        call L5                      ; 2
        vdot r3, r2, r2              ; 3
        halt                         ; 4
      L5:
        bz r1, L11                   ; 5
        bz r2, L10                   ; 6
        sleep multiplier+divider+vector+checksum ; 7
        delay 100000                 ; 8
        wake multiplier+divider+vector+checksum, 14 ; 9
      L10:
        ret                          ; 10
      L11:
        halt                         ; 11

      """
  })
}

test "routines that share an error handler count as one" with scenarios {
  with_tool(() => {
    make_image(shared_handler)
    summary = """
      Added 2 sleeps and 0 wakes: 8 bytes, or 12.50% more code.
      In a trial run, the firmware halted after 15 instructions.

      unit          break-even  sleeps  asleep      saved
      multiplier     68 cycles       1   1.97%    4.93 nJ
      divider       112 cycles       1   1.97%    3.50 nJ
      vector        113 cycles       1   1.97%   11.47 nJ
      checksum      136 cycles       1   1.97%    1.77 nJ
      added cycles                              -82.40 pJ

      Time:    2 cycles more (0.00%), with 0 stalled
      Energy:  4.20 µJ before and 4.18 µJ after, which saves 21.59 nJ (0.51%)

      """
    expect run_command("gate a.img -c costs.txt -o g.img") == CommandResult { stdout: summary }
    ran = run_command("run g.img -c costs.txt --steps 8")
    expect ran.exit_code == 0 and ran.stdout == "2401\n"

    expect saving(shared_handler.replace("send: bz r1, die", "send: bz r1, stop") + " / stop: halt")
      == 27.15
  })
}

// Counted loops

test "gate sleeps through counted loops, which check accepts only if it counts them too"
    with scenarios {
  with_tool(() => {
    make_image(grid_sum)
    summary = """
      Added 3 sleeps and 2 wakes: 20 bytes, or 33.33% more code.
      In a trial run, the firmware halted after 5,086 instructions.

      unit          break-even  sleeps  asleep     saved
      multiplier     68 cycles       1  99.99%  24.44 nJ
      divider       112 cycles       1  99.99%  17.54 nJ
      vector        113 cycles       2  99.80%  57.56 nJ
      checksum      136 cycles      21  97.95%   7.81 nJ
      added cycles                              -5.69 nJ

      Time:    138 cycles more (1.43%), with 95 stalled
      Energy:  398.61 nJ before and 296.95 nJ after, which saves 101.66 nJ (25.50%)

      """
    expect run_command("gate a.img -c costs.txt -o g.img --count-loops")
      == CommandResult { stdout: summary }
    expect run_command("list g.img --count-loops").stdout == """
        sleep multiplier+divider+vector+checksum ; 0
        addi r2, r0, 20              ; 1
        addi r4, r0, 0               ; 2
      L3:
        addi r3, r0, 50              ; 3
      L4:
        call L18                     ; 4
        addi r3, r3, -1              ; 5
        bnz r3, L4                   ; 6  passes 50
        wake checksum, 4             ; 7
        crc r4, r4, r5               ; 8
        sleep checksum               ; 9
        addi r2, r2, -1              ; 10
        bnz r2, L3                   ; 11  passes 20
        wake vector, 15              ; 12
        out r4                       ; 13
        vadd r1, r4, r4              ; 14
        sleep vector                 ; 15
        delay 510                    ; 16
        halt                         ; 17
      L18:
        load r5, r3, 0               ; 18
        ret                          ; 19

      """
    expect run_command("check g.img -c costs.txt --count-loops") == CommandResult {
      stdout: "On every path, each unit is ready when it's used, and each sleep is long enough.\n",
    }

    refused = run_command("check g.img -c costs.txt")
    expect refused.exit_code == 1 and refused.stdout == "" and refused.stderr.contains("break-even")
  })
}
