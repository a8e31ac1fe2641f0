// Tests of gate's --keep.
import server/scenarios { CommandResult, run_command }
import ../main { complaint, make_image, with_tool }

test "gate --keep leaves a loop that sends bits as it was" with scenarios {
  with_tool(() => {
    make_image(
      "delay 1000 / addi r5, r0, 1 / addi r1, r0, 165 / addi r2, r0, 8"
        + " / bit: out r1 / delay 391 / crc r4, r4, r1 / shr r1, r1, r5 / addi r2, r2, -1 / bnz r2, bit"
        + " / delay 4999 / halt"
    )
    summary = """
      Added 2 sleeps and 1 wake: 12 bytes, or 25.00% more code.
      In a trial run, the firmware halted after 54 instructions.

      unit          break-even  sleeps  asleep       saved
      multiplier     68 cycles       1  99.99%    22.92 nJ
      divider       112 cycles       1  99.99%    16.45 nJ
      vector        113 cycles       1  99.99%    54.63 nJ
      checksum      136 cycles       2  65.21%     5.32 nJ
      added cycles                              -123.60 pJ

      Time:    3 cycles more (0.03%), with 0 stalled
      Energy:  379.16 nJ before and 279.96 nJ after, which saves 99.20 nJ (26.16%)

      """
    expect run_command("gate a.img -c costs.txt -o g.img --keep 4-9")
      == CommandResult { stdout: summary }
    expect run_command("list g.img").stdout == """
        sleep multiplier+divider+vector+checksum ; 0
        delay 1000                   ; 1
        addi r5, r0, 1               ; 2
        addi r1, r0, 165             ; 3
        addi r2, r0, 8               ; 4
        wake checksum                ; 5
      L6:
        out r1                       ; 6
        delay 391                    ; 7
        crc r4, r4, r1               ; 8
        shr r1, r1, r5               ; 9
        addi r2, r2, -1              ; 10
        bnz r2, L6                   ; 11
        sleep checksum               ; 12
        delay 4999                   ; 13
        halt                         ; 14

      """
  })
}

test "gate --keep keeps the arm that a kept loop branches out to" with scenarios {
  with_tool(() => {
    make_image(
      "addi r2, r0, 8 / bit: out r1 / bz r1, zero / delay 394 / back: addi r2, r2, -1 / bnz r2, bit"
        + " / halt / zero: delay 388 / crc r4, r4, r1 / jump back"
    )
    summary = """
      Added 1 sleep and 0 wakes: 4 bytes, or 10.00% more code.
      In a trial run, the firmware halted after 58 instructions.

      unit          break-even  sleeps  asleep      saved
      multiplier     68 cycles       1  99.97%    7.92 nJ
      divider       112 cycles       1  99.97%    5.64 nJ
      vector        113 cycles       1  99.97%   18.61 nJ
      checksum      136 cycles       0   0.00%       0 fJ
      added cycles                              -41.20 pJ

      Time:    1 cycle more (0.03%), with 0 stalled
      Energy:  131.92 nJ before and 99.79 nJ after, which saves 32.13 nJ (24.35%)

      """
    expect run_command("gate a.img -c costs.txt -o g.img --keep 1-5")
      == CommandResult { stdout: summary }
  })
}

const two_pulses = "delay 1000 / addi r1, r0, 7 / out r1 / delay 30 / mul r2, r1, r1 / out r2"
  + " / delay 30 / out r0 / delay 2000 / out r1 / div r3, r2, r1 / out r3 / delay 500 / halt"

test "--keep may be repeated, and stretches that touch are one" with scenarios {
  with_tool(() => {
    make_image(two_pulses)
    summary = """
      Added 3 sleeps and 2 wakes: 20 bytes, or 35.71% more code.
      In a trial run, the firmware halted after 14 instructions.

      unit          break-even  sleeps  asleep       saved
      multiplier     68 cycles       2  98.11%     8.64 nJ
      divider       112 cycles       2  99.28%     6.18 nJ
      vector        113 cycles       1  99.97%    20.96 nJ
      checksum      136 cycles       1  99.97%     3.19 nJ
      added cycles                              -576.80 pJ

      Time:    14 cycles more (0.39%), with 9 stalled
      Energy:  147.54 nJ before and 109.13 nJ after, which saves 38.40 nJ (26.03%)

      """
    expect run_command("gate a.img -c costs.txt -o g.img --keep 9-11 --keep 2-4 --keep 5-7")
      == CommandResult { stdout: summary }
    expect run_command("list g.img").stdout == """
        sleep multiplier+divider+vector+checksum ; 0
        delay 1000                   ; 1
        addi r1, r0, 7               ; 2
        wake multiplier              ; 3
        out r1                       ; 4
        delay 30                     ; 5
        mul r2, r1, r1               ; 6
        out r2                       ; 7
        delay 30                     ; 8
        out r0                       ; 9
        sleep multiplier             ; 10
        delay 2000                   ; 11
        wake divider, 9              ; 12
        out r1                       ; 13
        div r3, r2, r1               ; 14
        out r3                       ; 15
        sleep divider                ; 16
        delay 500                    ; 17
        halt                         ; 18

      """
  })
}

test "--keep works with --max-stall and --count-loops" with scenarios {
  with_tool(() => {
    make_image(
      "addi r1, r0, 50 / top: delay 300 / addi r1, r1, -1 / bnz r1, top / mul r1, r1, r1 / halt"
    )
    for (options, added) in [
      ("--keep 0-3 --count-loops", "1 sleep and 1 wake"),
      ("--keep 0-4 --count-loops", "1 sleep and 0 wakes"),
      ("--keep 0-3 --count-loops --max-stall 4", "1 sleep and 0 wakes"),
      ("--keep 0-3", "1 sleep and 1 wake"),
      ("--keep 0-3 --max-stall 4", "1 sleep and 0 wakes"),
    ] {
      expect run_command("gate a.img -c costs -o g.img {options}").stdout
        .starts_with("Added {added}:")
    }
  })
}

test "a unit sleeps through a stretch and stalls after it, within --max-stall" with scenarios {
  with_tool(() => {
    make_image("mul r1, r1, r1 / delay 100000 / out r1 / mul r1, r1, r1 / halt")
    stalling = """
      Added 2 sleeps and 1 wake: 12 bytes, or 60.00% more code.
      In a trial run, the firmware halted after 5 instructions.

      unit          break-even  sleeps   asleep       saved
      multiplier     68 cycles       1   99.99%   249.91 nJ
      divider       112 cycles       1  100.00%   179.91 nJ
      vector        113 cycles       1  100.00%   599.48 nJ
      checksum      136 cycles       1  100.00%    89.97 nJ
      added cycles                               -370.80 pJ

      Time:    9 cycles more (0.01%), with 6 stalled
      Energy:  4.12 µJ before and 3.00 µJ after, which saves 1.12 µJ (27.16%)

      """
    awake = """
      Added 1 sleep and 0 wakes: 4 bytes, or 20.00% more code.
      In a trial run, the firmware halted after 5 instructions.

      unit          break-even  sleeps   asleep      saved
      multiplier     68 cycles       0    0.00%       0 fJ
      divider       112 cycles       1  100.00%  179.89 nJ
      vector        113 cycles       1  100.00%  599.44 nJ
      checksum      136 cycles       1  100.00%   89.97 nJ
      added cycles                               -41.20 pJ

      Time:    1 cycle more (0.00%), with 0 stalled
      Energy:  4.12 µJ before and 3.25 µJ after, which saves 869.25 nJ (21.10%)

      """
    command = "gate a.img -c costs.txt -o g.img --keep 1-2"
    expect run_command(command) == CommandResult { stdout: stalling }
    expect run_command("{command} --max-stall 5") == CommandResult { stdout: awake }
  })
}

test "a stretch that ends past the image is refused, however far past" with scenarios {
  with_tool(() => {
    make_image(two_pulses)
    for value in ["9-14", "14-14", "0-4294967296", "0-18446744073709551616"] {
      expect run_command("gate a.img -c costs -o h.img --keep 0-1 --keep {value}")
        == complaint(1, "a.img: --keep goes past the end of the image, which has 14 instructions")
    }

    expect scenarios.read_file_bytes("h.img") is none
    expect run_command("gate a.img -c costs -o h.img --keep 9-13").exit_code == 0
  })
}

test "a value that isn't a stretch is a wrong command line" with scenarios {
  with_tool(() => {
    make_image(two_pulses)
    for value in ["7-2", "99-20", "4", "-1-4", "a-b", ""] {
      ran = run_command("gate a.img -c costs -o h.img --keep {value}")
      expect ran.exit_code == 2 and ran.stdout == "" and ran.stderr.contains("--keep")
    }

    expect scenarios.read_file_bytes("h.img") is none
  })
}

test "no other command takes --keep" with scenarios {
  with_tool(() => {
    for command in ["asm -o out", "list", "check -c costs", "strip -o out", "run -c costs"] {
      expect run_command("{command} square.img --keep 0-1").exit_code == 2
    }
  })
}
