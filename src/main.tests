// These tests run the real main on a simulated machine.
import server/scenarios { CommandResult, check_all_or_nothing, read_file, run_command, write_file }
import ./instructions { Unit }
import ./samples { round_costs, round_table }

const square = """
  in r1
  mul r2, r1, r1
  delay 1000
  mul r2, r2, r1
  out r2
  halt
  """

const watch_table = """
  core 30000
  multiplier 2500 6 90000
  divider 1800 10 120000
  vector 6000 16 600000
  checksum 900 4 40000

  """

// Runs a test's commands on a machine that has square.s, and its image in square.img. It has the
// table of round numbers in costs, and the watch's in costs.txt.
fn with_tool(scene: fn()) {
  scenarios.run(
    main,
    autostart: false,
    files: [("square.s", square), ("costs", round_table), ("costs.txt", watch_table)],
    () => {
      expect run_command("asm square.s -o square.img") == CommandResult {}
      scene()
    },
  )
}

fn complaint(exit_code: Int, message: Str) -> CommandResult {
  CommandResult { exit_code, stderr: "doze: {message}\n" }
}

// Assembles text whose lines may be joined by " / " into a.img, or the image with this name.
fn make_image(source: Str, name: Str = "a.img") {
  write_file("a.s", source.replace(" / ", "\n"))
  expect run_command("asm a.s -o {name}") == CommandResult {}
}

// Returns the percentage of the energy that gate saves, with the watch's table.
fn saving(source: Str, options: Str = "") -> F64 {
  make_image(source)
  summary = run_command("gate a.img -c costs.txt -o g.img --steps 10000 {options}").stdout
  (_, some(last)) = summary.cut_last('(') else panic("the report ends with a percentage")
  last.trim_suffix("%)\n").to_float() else panic("that's a number")
}

test "list shows what asm wrote" with scenarios {
  with_tool(() => {
    make_image("top: in r1 / bz r1, top / halt", "spin.img")
    expect run_command("list spin.img").stdout == """
      L0:
        in r1                        ; 0
        bz r1, L0                    ; 1
        halt                         ; 2

      """
  })
}

test "the help gives each option and its default" with scenarios {
  request = each("gate --help", "gate -h", "help gate")
  help = """
    usage: doze gate [options] IMAGE
    insert sleeps and wakes, and estimate the saving
      -c, --costs PATH  the table of costs (required)
      -o, --out PATH    where to write the new image (required)
      --max-stall N     never stall for more than N cycles at a wake (65535 by default)
      --count-loops     count the passes of loops that run a fixed number of times
      --keep FROM-TO    keep the timing of the code at these addresses (can be repeated)
      --steps N         estimate from a run of at most N instructions (10000000 by default)
      --seed N          choose the sensor's readings for that run (1 by default)
      -h, --help

    """
  with_tool(() => {
    expect run_command(request) == CommandResult { stdout: help }
  })
}

test "each kind of failure has its exit code" with scenarios {
  with_tool(() => {
    write_file("bad.s", "halt\nin r99")
    expect run_command("asm bad.s -o bad.img")
      == complaint(1, `bad.s: line 2: expected a register from r0 to r15, but found "r99"`)
    expect read_file("bad.img") is none
    expect run_command("list square.s") == complaint(1, "square.s: this isn't a firmware image")
    expect run_command("list missing") == complaint(2, "missing: no such file or folder")
    expect run_command("asm square.s").exit_code == 2
    expect run_command("asm square.s -o nowhere/x").exit_code == 3
  })
}

test "an output can't replace an input" with scenarios {
  with_tool(() => {
    expect run_command("asm square.s -o ./square.s")
      == complaint(3, "./square.s: the output would replace an input")
    expect read_file("square.s") == square
  })
}

test "whatever fails, an image is the old one or the new one" with scenarios {
  with_tool(() => {
    write_file("other.s", "halt")
    check_all_or_nothing("asm other.s -o square.img", reads: ["list square.img"])
  })
}

test "whatever fails, gate and strip leave the old image or the new one" with scenarios {
  set_time_limit(120s)
  command = each("gate square.img -c costs -o new.img", "strip square.img -o new.img")
  with_tool(() => {
    make_image("halt", "new.img")
    check_all_or_nothing(command, reads: ["list new.img"])
  })
}

test "each command refuses a damaged image or table, and leaves its output alone" with scenarios {
  with_tool(() => {
    var bytes = scenarios.read_file_bytes("square.img") else panic("it was assembled")
    bytes[10] ^= 0x20  // This makes `in r1` another valid instruction.
    write_file("bad.img", bytes)
    write_file("short", round_table.lines()[..4].join("\n") + "\n")
    write_file("out", "as it was")
    for command in [
      "gate -c costs -o out",
      "strip -o out",
      "list",
      "check -c costs",
      "run -c costs",
    ] {
      expect run_command("{command} bad.img")
        == complaint(1, "bad.img: the image's checksum is wrong")
    }

    for command in ["gate -o out", "check", "run"] {
      expect run_command("{command} square.img -c short")
        == complaint(1, "short: there's no row for checksum")
    }

    expect read_file("out") == "as it was"
  })
}

const cut_off = "the table doesn't end with a newline, so it may have been cut off"

test "a table that's cut off in or just after its last number is refused" with scenarios {
  lost = each("000\n", "\n")
  with_tool(() => {
    write_file("cut.txt", watch_table.trim_suffix(lost))
    for command in ["gate -o new.img", "check", "run"] {
      expect run_command("{command} square.img -c cut.txt") == complaint(1, "cut.txt: {cut_off}")
    }

    expect scenarios.read_file_bytes("new.img") is none
  })
}

test "a table with no final newline is said to be cut off, whatever it ends in" with scenarios {
  with_tool(() => {
    last_line = " # µJ\r\n"
    for size in 1..last_line.size {
      write_file("cut.txt", concat([watch_table, last_line.bytes[..size]]))
      expect run_command("check square.img -c cut.txt") == complaint(1, "cut.txt: {cut_off}")
    }

    write_file("whole.txt", watch_table + last_line)
    expect run_command("check square.img -c whole.txt").exit_code == 0
    write_file("empty.txt", "")
    expect run_command("check square.img -c empty.txt") == complaint(1, "empty.txt: {cut_off}")
  })
}

test "an image that's too long, or a table that isn't text, is refused" with scenarios {
  with_tool(() => {
    var bytes = scenarios.read_file_bytes("square.img") else panic("it was assembled")
    bytes.grow_to(image.max_bytes, 0xff)
    bytes.push('\n')
    write_file("dump", bytes)
    expect run_command("list dump") == complaint(1, "dump: it's too large")
    expect run_command("check square.img -c dump") == complaint(1, "dump: it isn't UTF-8 text")
  })
}

test "whatever byte of an input changes, it's either accepted or refused" (place: u16, value: u8)
    with scenarios {
  set_time_limit(120s)
  with_tool(() => {
    for (name, command) in [
      ("square.s", "asm changed -o out"),
      ("square.img", "gate changed -c costs -o out"),
      ("costs", "check square.img -c changed"),
    ] {
      var bytes = scenarios.read_file_bytes(name) else panic("the machine has it")
      bytes[Int(place) % bytes.size] = value
      write_file("changed", bytes)
      ran = run_command(command)
      expect ran.exit_code == if ran.stderr.starts_with("doze: changed: ") { 1 } else { 0 }
    }
  })
}

test "run prints the output, and then the time and energy" with scenarios {
  with_tool(() => {
    make_image("addi r1, r0, 3 / mul r1, r1, r1 / out r1 / halt", "nine.img")
    expect run_command("run nine.img -c costs") == CommandResult {
      stdout: "9\n",
      stderr: "The firmware halted after 4 instructions, 5 cycles and 500 fJ.\n",
    }

    expect run_command("run square.img -c costs --seed 2").stdout
      != run_command("run square.img -c costs").stdout
  })
}

test "run reports a fault and a bad table" with scenarios {
  with_tool(() => {
    make_image("sleep divider / rem r1, r1, r1", "bad.img")
    expect run_command("run bad.img -c costs")
      == complaint(1, "bad.img: the firmware used the divider unit before it was ready, at 1")
    write_file("square.s", "{square}\n")
    expect run_command("run square.img -c square.s")
      == complaint(1, "square.s: line 1: expected core and one number, or a unit and three")
  })
}

test "list shows the distance to each unit's next use" with scenarios {
  with_tool(() => {
    expect run_command("list square.img --distances").stdout.lines()[..5] == [
      "  in r1                        ; 0  multiplier 1",
      "  mul r2, r1, r1               ; 1  multiplier 0",
      "  delay 1000                   ; 2  multiplier 1000",
      "  mul r2, r2, r1               ; 3  multiplier 0",
      "  out r2                       ; 4",
    ]
  })
}

fn listed_distances(source: Str) -> Text {
  make_image(source)
  listed = run_command("list a.img --distances")
  expect listed.exit_code == 0
  listed.stdout
}

test "list shows a distance inside a routine that never uses the unit" with scenarios {
  with_tool(() => {
    expect listed_distances("call wait / mul r1, r1, r1 / halt / wait: delay 10 / ret") == """
        call L3                      ; 0  multiplier 14
        mul r1, r1, r1               ; 1  multiplier 0
        halt                         ; 2
      L3:
        delay 10                     ; 3  multiplier 12
        ret                          ; 4  multiplier 2

      """
  })
}

test "list follows the returns of nested and recursive calls" with scenarios {
  with_tool(() => {
    source = "call outer / delay 7 / crc r1, r1, r1 / halt"
      + " / outer: call inner / bz r1, stop / ret / stop: halt"
      + " / inner: in r1 / bz r1, done / call inner / delay 30 / done: ret"
    expect listed_distances(source) == """
        call L4                      ; 0  checksum 20
        delay 7                      ; 1  checksum 7
        crc r1, r1, r1               ; 2  checksum 0
        halt                         ; 3
      L4:
        call L8                      ; 4  checksum 18
        bz r1, L7                    ; 5  checksum 11
        ret                          ; 6  checksum 9
      L7:
        halt                         ; 7
      L8:
        in r1                        ; 8  checksum 16
        bz r1, L12                   ; 9  checksum 15
        call L8                      ; 10  checksum 50
        delay 30                     ; 11  checksum 43
      L12:
        ret                          ; 12  checksum 13

      """
  })
}

test "list goes by each unit's nearest caller, while gate suits each caller" with scenarios {
  with_tool(() => {
    source = "call wait / delay 20 / div r1, r1, r1 / call wait / delay 6 / mul r1, r1, r1"
      + " / halt / wait: delay 400 / ret"
    expect listed_distances(source) == """
        call L7                      ; 0  multiplier 846  divider 424
        delay 20                     ; 1  multiplier 442  divider 20
        div r1, r1, r1               ; 2  multiplier 422  divider 0
        call L7                      ; 3  multiplier 410
        delay 6                      ; 4  multiplier 6
        mul r1, r1, r1               ; 5  multiplier 0
        halt                         ; 6
      L7:
        delay 400                    ; 7  multiplier 408  divider 422
        ret                          ; 8  multiplier 8  divider 22

      """

    expect run_command("gate a.img -c costs.txt -o g.img").stdout == """
      Added 2 sleeps and 2 wakes: 16 bytes, or 44.44% more code.
      In a trial run, the firmware halted after 11 instructions.

      unit          break-even  sleeps  asleep       saved
      multiplier     68 cycles       1  98.71%     2.02 nJ
      divider       112 cycles       2  95.90%     1.23 nJ
      vector        113 cycles       1  99.88%     4.51 nJ
      checksum      136 cycles       1  99.88%   726.80 pJ
      added cycles                              -164.80 pJ

      Time:    4 cycles more (0.47%), with 0 stalled
      Energy:  34.98 nJ before and 26.66 nJ after, which saves 8.32 nJ (23.79%)

      """
    expect run_command("list g.img").stdout == """
        sleep multiplier+divider+vector+checksum ; 0
        call L11                     ; 1
        wake divider                 ; 2
        delay 20                     ; 3
        div r1, r1, r1               ; 4
        sleep divider                ; 5
        call L11                     ; 6
        wake multiplier              ; 7
        delay 6                      ; 8
        mul r1, r1, r1               ; 9
        halt                         ; 10
      L11:
        delay 400                    ; 11
        ret                          ; 12

      """
  })
}

test "check names the instruction that breaks a rule" with scenarios {
  with_tool(() => {
    expect run_command("check square.img -c costs").stdout.starts_with("On every path")
    make_image("sleep vector / delay 999 / wake vector / vadd r1, r1, r1 / halt", "late.img")
    expect run_command("check late.img -c costs")
      == complaint(1, "late.img: at address 2, the vector unit is woken too late for its next use")
  })
}

test "strip removes the sleeps and wakes" with scenarios {
  with_tool(() => {
    make_image(
      square.replace("delay 1000", "sleep vector / delay 1000 / wake vector"),
      "napping.img",
    )
    expect run_command("strip napping.img -o plain.img") == CommandResult {}
    expect run_command("list plain.img") == run_command("list square.img")
  })
}

// The divider and the vector unit sleep from the end of the first of 1,013 cycles. The multiplier
// sleeps for the 1,000 of the long delay. A full cycle costs 100 fJ.
test "gate writes the new image, and reports a saving that was worked out by hand" with scenarios {
  with_tool(() => {
    make_image("mul r1, r1, r1 / delay 1000 / delay 5 / mul r1, r1, r1 / halt", "slow.img")
    expect run_command("gate slow.img -c costs -o new.img").stdout == """
      Added 2 sleeps and 1 wake: 12 bytes, or 60.00% more code.
      In a trial run, the firmware halted after 5 instructions.

      unit          break-even  sleeps  asleep     saved
      multiplier    100 cycles       1  98.72%   9.20 pJ
      divider       200 cycles       1  99.90%   8.32 pJ
      vector         50 cycles       1  99.90%  19.44 pJ
      checksum           never       0   0.00%      0 fJ
      added cycles                               -300 fJ

      Time:    3 cycles more (0.30%), with 0 stalled
      Energy:  101.00 pJ before and 64.34 pJ after, which saves 36.66 pJ (36.30%)

      """
    expect run_command("check new.img -c costs").exit_code == 0
    expect run_command("gate new.img -c costs -o again.img")
      == complaint(1, "new.img: there's already a sleep or a wake at address 0, so strip it first")
  })
}

test "gate refuses firmware that can lose its way, and won't replace the table" with scenarios {
  with_tool(() => {
    make_image("in r1", "open.img")
    expect run_command("gate open.img -c costs -o new.img")
      == complaint(1, "open.img: a path runs past the last instruction")
    expect read_file("new.img") is none
    expect run_command("gate square.img -c costs -o costs").exit_code == 3
    expect read_file("costs") == round_table
  })
}

test "a trial of no steps, or with nothing to save, still gives a report" with scenarios {
  with_tool(() => {
    write_file("free", "core 0\nmultiplier 0 0 0\ndivider 0 0 0\nvector 0 0 0\nchecksum 0 0 0\n")
    for options in ["-c free", "-c costs --steps 0"] {
      expect run_command("gate square.img {options} -o new.img").stdout.ends_with("0 fJ (0.00%)\n")
    }
  })
}

test "--max-stall 0 leaves no stalls" with scenarios {
  with_tool(() => {
    expect run_command("gate square.img -c costs -o new.img").stdout.contains("with 5 stalled")
    expect run_command("gate square.img -c costs -o new.img --max-stall 0").stdout
      .contains("with 0 stalled")
  })
}

test "gate goes by a long wake time and a large switch energy" with scenarios {
  with_tool(() => {
    make_image("mul r1, r1, r1 / delay 10002 / delay 256 / delay 44 / mul r1, r1, r1 / halt")
    table = """
      core 30000
      multiplier 2500 300 20000000
      divider 0 10 120000
      vector 0 16 600000
      checksum 0 4 40000

      """
    write_file("slow.txt", table)
    summary = """
      Added 1 sleep and 1 wake: 8 bytes, or 33.33% more code.
      In a trial run, the firmware halted after 6 instructions.

      unit            break-even  sleeps  asleep      saved
      multiplier    8,026 cycles       1  97.02%    5.00 nJ
      divider              never       0   0.00%       0 fJ
      vector               never       0   0.00%       0 fJ
      checksum             never       0   0.00%       0 fJ
      added cycles                                -65.00 pJ

      Time:    2 cycles more (0.02%), with 0 stalled
      Energy:  334.98 nJ before and 330.04 nJ after, which saves 4.94 nJ (1.47%)

      """
    expect run_command("gate a.img -c slow.txt -o g.img --max-stall 0")
      == CommandResult { stdout: summary }
    expect run_command("list g.img").stdout == """
        mul r1, r1, r1               ; 0
        sleep multiplier             ; 1
        delay 10002                  ; 2
        wake multiplier              ; 3
        delay 256                    ; 4
        delay 44                     ; 5
        mul r1, r1, r1               ; 6
        halt                         ; 7

      """
  })
}

test "gate leaves out a stall that's over the limit, and run continues a CRC" with scenarios {
  with_tool(() => {
    make_image(
      "addi r1, r0, 5 / crc r2, r0, r1 / crc r2, r2, r1 / out r2"
        + " / vdot r3, r1, r1 / delay 2000 / vdot r3, r1, r1 / halt"
    )
    summary = """
      Added 3 sleeps and 1 wake: 16 bytes, or 50.00% more code.
      In a trial run, the firmware halted after 8 instructions.

      unit          break-even  sleeps  asleep       saved
      multiplier     68 cycles       1  98.67%     4.91 nJ
      divider       112 cycles       1  99.95%     3.53 nJ
      vector        113 cycles       0   0.00%        0 fJ
      checksum      136 cycles       1  99.46%     1.77 nJ
      added cycles                              -412.00 pJ

      Time:    10 cycles more (0.50%), with 6 stalled
      Energy:  83.10 nJ before and 73.30 nJ after, which saves 9.80 nJ (11.79%)

      """
    expect run_command("gate a.img -c costs.txt -o g.img --max-stall 10")
      == CommandResult { stdout: summary }
    ran = run_command("run g.img -c costs.txt")
    expect ran.exit_code == 0 and ran.stdout == "438051135\n"
  })
}

type Stall = u16 where it > 0

test "--max-stall allows a stall of just that length, and no longer" (stall: Stall) with scenarios {
  set_time_limit(120s)
  with_tool(() => {
    var table = round_costs()
    table.units[Int(Unit.multiplier)].wake_cycles = stall
    write_file("slow.txt", samples.written(table, 0))
    make_image("mul r1, r1, r1 / delay 16000000 / mul r1, r1, r1 / halt")
    command = "gate a.img -c slow.txt -o g.img"
    stalled = "with {Int(stall).with_commas()} stalled"
    expect run_command(command).stdout.contains(stalled)
    expect run_command("{command} --max-stall {stall}").stdout.contains(stalled)
    expect run_command("{command} --max-stall {stall - 1}").stdout.contains("with 0 stalled")
  })
}

test "gate and run go by --steps and --seed" (steps: u8, seed: u64) with scenarios {
  set_time_limit(120s)

  // Each reading's top bit decides whether there's a delay and a use.
  source = "addi r2, r0, 31 / top: in r1 / out r1 / shr r1, r1, r2 / bz r1, top"
    + " / delay 500 / mul r1, r1, r1 / jump top"
  code = samples.program(source)
  table = round_costs()
  trial = Trial { steps, seed }
  var readings = ""
  before = machine.run(code, table, trial, value => readings.add("{value}\n"))
  after = machine.run(gating.gate(code, table, 65535), table, trial, _ => {})
  with_tool(() => {
    make_image(source)
    options = "a.img -c costs --steps {steps} --seed {seed}"
    expect run_command("gate {options} -o g.img").stdout
      .ends_with(report.of_saving(before, after, table))
    expect run_command("run {options}")
      == CommandResult { stdout: readings, stderr: "{report.of_run(before, table)}\n" }
  })
}

test "list --count-loops gives each loop's passes, and refuses code that loses its way"
    with scenarios {
  with_tool(() => {
    make_image("addi r1, r0, 1000 / top: addi r1, r1, -1 / bnz r1, top / halt")
    listing = """
        addi r1, r0, 1000            ; 0
      L1:
        addi r1, r1, -1              ; 1
        bnz r1, L1                   ; 2  passes 1000
        halt                         ; 3

      """
    expect run_command("list a.img --count-loops") == CommandResult { stdout: listing }
    expect run_command("list a.img --distances").stdout == listing.replace("  passes 1000", "")

    make_image("in r1")
    expect run_command("list a.img --count-loops")
      == complaint(1, "a.img: a path runs past the last instruction")
  })
}

const grid_sum = "addi r2, r0, 20 / addi r4, r0, 0 / row: addi r3, r0, 50"
  + " / cell: call fetch / addi r3, r3, -1 / bnz r3, cell"
  + " / crc r4, r4, r5 / addi r2, r2, -1 / bnz r2, row"
  + " / out r4 / vadd r1, r4, r4 / delay 510 / halt / fetch: load r5, r3, 0 / ret"

test "list counts nested loops for each unit that they leave idle" with scenarios {
  with_tool(() => {
    make_image(grid_sum)
    expect run_command("list a.img --distances --count-loops").stdout == """
        addi r2, r0, 20              ; 0  vector 9163  checksum 453
        addi r4, r0, 0               ; 1  vector 9162  checksum 452
      L2:
        addi r3, r0, 50              ; 2  vector 459  checksum 451
      L3:
        call L13                     ; 3  vector 17  checksum 9
        addi r3, r3, -1              ; 4  vector 11  checksum 3
        bnz r3, L3                   ; 5  passes 50  vector 10  checksum 2
        crc r4, r4, r5               ; 6  vector 8  checksum 0
        addi r2, r2, -1              ; 7  vector 4  checksum 454
        bnz r2, L2                   ; 8  passes 20  vector 3  checksum 453
        out r4                       ; 9  vector 1
        vadd r1, r4, r4              ; 10  vector 0
        delay 510                    ; 11
        halt                         ; 12
      L13:
        load r5, r3, 0               ; 13  vector 15  checksum 7
        ret                          ; 14  vector 13  checksum 5

      """
  })
}

test "list doesn't count a loop that's changed, left, entered or set to 0" with scenarios {
  with_tool(() => {
    make_image(
      "addi r1, r0, 100 / changed: call reset / addi r1, r1, -1 / bnz r1, changed"
        + " / addi r2, r0, 100 / left: bz r9, done / addi r2, r2, -1 / bnz r2, left"
        + " / done: bz r9, entered / addi r3, r0, 100 / entered: addi r3, r3, -1 / bnz r3, entered"
        + " / addi r4, r0, 0 / zero: addi r4, r4, -1 / bnz r4, zero"
        + " / call wait / mul r6, r6, r6 / halt"
        + " / reset: call deeper / ret / deeper: addi r1, r0, 1 / ret"
        + " / wait: addi r5, r0, 32767 / poll: in r9 / bz r9, skip / delay 40"
        + " / skip: addi r5, r5, -1 / bnz r5, poll / ret"
    )
    expect run_command("list a.img --distances --count-loops").stdout == """
        addi r1, r0, 100             ; 0  multiplier 196632
      L1:
        call L18                     ; 1  multiplier 196631
        addi r1, r1, -1              ; 2  multiplier 196622
        bnz r1, L1                   ; 3  multiplier 196621
        addi r2, r0, 100             ; 4  multiplier 196619
      L5:
        bz r9, L8                    ; 5  multiplier 196618
        addi r2, r2, -1              ; 6  multiplier 196619
        bnz r2, L5                   ; 7  multiplier 196618
      L8:
        bz r9, L10                   ; 8  multiplier 196616
        addi r3, r0, 100             ; 9  multiplier 196615
      L10:
        addi r3, r3, -1              ; 10  multiplier 196614
        bnz r3, L10                  ; 11  multiplier 196613
        addi r4, r0, 0               ; 12  multiplier 196611
      L13:
        addi r4, r4, -1              ; 13  multiplier 196610
        bnz r4, L13                  ; 14  multiplier 196609
        call L22                     ; 15  multiplier 196607
        mul r6, r6, r6               ; 16  multiplier 0
        halt                         ; 17
      L18:
        call L20                     ; 18  multiplier 196629
        ret                          ; 19  multiplier 196624
      L20:
        addi r1, r0, 1               ; 20  multiplier 196627
        ret                          ; 21  multiplier 196626
      L22:
        addi r5, r0, 32767           ; 22  multiplier 196605
      L23:
        in r9                        ; 23  multiplier 8
        bz r9, L26                   ; 24  multiplier 7
        delay 40                     ; 25  multiplier 45
      L26:
        addi r5, r5, -1              ; 26  multiplier 5
        bnz r5, L23                  ; 27  passes 32767  multiplier 4
        ret                          ; 28  multiplier 2

      """
  })
}

test "gate sleeps through counted loops, which check accepts only if it counts them too"
    with scenarios {
  with_tool(() => {
    make_image(grid_sum)
    summary = """
      Added 3 sleeps and 2 wakes: 20 bytes, or 33.33% more code.
      In a trial run, the firmware halted after 5,086 instructions.

      unit          break-even  sleeps  asleep     saved
      multiplier     68 cycles       1  99.99%  24.44 nJ
      divider       112 cycles       1  99.99%  17.54 nJ
      vector        113 cycles       2  99.80%  57.56 nJ
      checksum      136 cycles      21  97.95%   7.81 nJ
      added cycles                              -5.69 nJ

      Time:    138 cycles more (1.43%), with 95 stalled
      Energy:  398.61 nJ before and 296.95 nJ after, which saves 101.66 nJ (25.50%)

      """
    expect run_command("gate a.img -c costs.txt -o g.img --count-loops")
      == CommandResult { stdout: summary }
    expect run_command("list g.img --count-loops").stdout == """
        sleep multiplier+divider+vector+checksum ; 0
        addi r2, r0, 20              ; 1
        addi r4, r0, 0               ; 2
      L3:
        addi r3, r0, 50              ; 3
      L4:
        call L18                     ; 4
        addi r3, r3, -1              ; 5
        bnz r3, L4                   ; 6  passes 50
        wake checksum, 4             ; 7
        crc r4, r4, r5               ; 8
        sleep checksum               ; 9
        addi r2, r2, -1              ; 10
        bnz r2, L3                   ; 11  passes 20
        wake vector, 15              ; 12
        out r4                       ; 13
        vadd r1, r4, r4              ; 14
        sleep vector                 ; 15
        delay 510                    ; 16
        halt                         ; 17
      L18:
        load r5, r3, 0               ; 18
        ret                          ; 19

      """
    expect run_command("check g.img -c costs.txt --count-loops") == CommandResult {
      stdout: "On every path, each unit is ready when it's used, and each sleep is long enough.\n",
    }

    refused = run_command("check g.img -c costs.txt")
    expect refused.exit_code == 1 and refused.stdout == "" and refused.stderr.contains("break-even")
  })
}

test "gate --keep leaves a loop that sends bits as it was" with scenarios {
  with_tool(() => {
    make_image(
      "delay 1000 / addi r5, r0, 1 / addi r1, r0, 165 / addi r2, r0, 8"
        + " / bit: out r1 / delay 391 / crc r4, r4, r1 / shr r1, r1, r5 / addi r2, r2, -1 / bnz r2, bit"
        + " / delay 4999 / halt"
    )
    summary = """
      Added 2 sleeps and 1 wake: 12 bytes, or 25.00% more code.
      In a trial run, the firmware halted after 54 instructions.

      unit          break-even  sleeps  asleep       saved
      multiplier     68 cycles       1  99.99%    22.92 nJ
      divider       112 cycles       1  99.99%    16.45 nJ
      vector        113 cycles       1  99.99%    54.63 nJ
      checksum      136 cycles       2  65.21%     5.32 nJ
      added cycles                              -123.60 pJ

      Time:    3 cycles more (0.03%), with 0 stalled
      Energy:  379.16 nJ before and 279.96 nJ after, which saves 99.20 nJ (26.16%)

      """
    expect run_command("gate a.img -c costs.txt -o g.img --keep 4-9")
      == CommandResult { stdout: summary }
    expect run_command("list g.img").stdout == """
        sleep multiplier+divider+vector+checksum ; 0
        delay 1000                   ; 1
        addi r5, r0, 1               ; 2
        addi r1, r0, 165             ; 3
        addi r2, r0, 8               ; 4
        wake checksum                ; 5
      L6:
        out r1                       ; 6
        delay 391                    ; 7
        crc r4, r4, r1               ; 8
        shr r1, r1, r5               ; 9
        addi r2, r2, -1              ; 10
        bnz r2, L6                   ; 11
        sleep checksum               ; 12
        delay 4999                   ; 13
        halt                         ; 14

      """
  })
}

const two_pulses = "delay 1000 / addi r1, r0, 7 / out r1 / delay 30 / mul r2, r1, r1 / out r2"
  + " / delay 30 / out r0 / delay 2000 / out r1 / div r3, r2, r1 / out r3 / delay 500 / halt"

test "--keep may be repeated, and stretches that touch are one" with scenarios {
  with_tool(() => {
    make_image(two_pulses)
    summary = """
      Added 3 sleeps and 2 wakes: 20 bytes, or 35.71% more code.
      In a trial run, the firmware halted after 14 instructions.

      unit          break-even  sleeps  asleep       saved
      multiplier     68 cycles       2  98.11%     8.64 nJ
      divider       112 cycles       2  99.28%     6.18 nJ
      vector        113 cycles       1  99.97%    20.96 nJ
      checksum      136 cycles       1  99.97%     3.19 nJ
      added cycles                              -576.80 pJ

      Time:    14 cycles more (0.39%), with 9 stalled
      Energy:  147.54 nJ before and 109.13 nJ after, which saves 38.40 nJ (26.03%)

      """
    expect run_command("gate a.img -c costs.txt -o g.img --keep 9-11 --keep 2-4 --keep 5-7")
      == CommandResult { stdout: summary }
    expect run_command("list g.img").stdout == """
        sleep multiplier+divider+vector+checksum ; 0
        delay 1000                   ; 1
        addi r1, r0, 7               ; 2
        wake multiplier              ; 3
        out r1                       ; 4
        delay 30                     ; 5
        mul r2, r1, r1               ; 6
        out r2                       ; 7
        delay 30                     ; 8
        out r0                       ; 9
        sleep multiplier             ; 10
        delay 2000                   ; 11
        wake divider, 9              ; 12
        out r1                       ; 13
        div r3, r2, r1               ; 14
        out r3                       ; 15
        sleep divider                ; 16
        delay 500                    ; 17
        halt                         ; 18

      """
  })
}

test "a stretch that ends past the image is refused, however far past" with scenarios {
  with_tool(() => {
    make_image(two_pulses)
    for value in ["9-14", "14-14", "0-4294967296", "0-18446744073709551616"] {
      expect run_command("gate a.img -c costs -o h.img --keep 0-1 --keep {value}")
        == complaint(1, "a.img: --keep goes past the end of the image, which has 14 instructions")
    }

    expect scenarios.read_file_bytes("h.img") is none
    expect run_command("gate a.img -c costs -o h.img --keep 9-13").exit_code == 0
  })
}

test "a value that isn't a stretch is a wrong command line" with scenarios {
  with_tool(() => {
    make_image(two_pulses)
    for value in ["7-2", "99-20", "4", "-1-4", "a-b", ""] {
      ran = run_command("gate a.img -c costs -o h.img --keep {value}")
      expect ran.exit_code == 2 and ran.stdout == "" and ran.stderr.contains("--keep")
    }

    expect scenarios.read_file_bytes("h.img") is none
  })
}

test "no other command takes --keep" with scenarios {
  with_tool(() => {
    for command in ["asm -o out", "list", "check -c costs", "strip -o out", "run -c costs"] {
      expect run_command("{command} square.img --keep 0-1").exit_code == 2
    }
  })
}

test "--keep works with --max-stall and --count-loops" with scenarios {
  with_tool(() => {
    make_image(
      "addi r1, r0, 50 / top: delay 300 / addi r1, r1, -1 / bnz r1, top / mul r1, r1, r1 / halt"
    )
    for (options, added) in [
      ("--keep 0-3 --count-loops", "1 sleep and 1 wake"),
      ("--keep 0-4 --count-loops", "1 sleep and 0 wakes"),
      ("--keep 0-3 --count-loops --max-stall 4", "1 sleep and 0 wakes"),
      ("--keep 0-3", "1 sleep and 1 wake"),
      ("--keep 0-3 --max-stall 4", "1 sleep and 0 wakes"),
    ] {
      expect run_command("gate a.img -c costs -o g.img {options}").stdout
        .starts_with("Added {added}:")
    }
  })
}

test "gate --keep keeps the arm that a kept loop branches out to" with scenarios {
  with_tool(() => {
    make_image(
      "addi r2, r0, 8 / bit: out r1 / bz r1, zero / delay 394 / back: addi r2, r2, -1 / bnz r2, bit"
        + " / halt / zero: delay 388 / crc r4, r4, r1 / jump back"
    )
    summary = """
      Added 1 sleep and 0 wakes: 4 bytes, or 10.00% more code.
      In a trial run, the firmware halted after 58 instructions.

      unit          break-even  sleeps  asleep      saved
      multiplier     68 cycles       1  99.97%    7.92 nJ
      divider       112 cycles       1  99.97%    5.64 nJ
      vector        113 cycles       1  99.97%   18.61 nJ
      checksum      136 cycles       0   0.00%       0 fJ
      added cycles                              -41.20 pJ

      Time:    1 cycle more (0.03%), with 0 stalled
      Energy:  131.92 nJ before and 99.79 nJ after, which saves 32.13 nJ (24.35%)

      """
    expect run_command("gate a.img -c costs.txt -o g.img --keep 1-5")
      == CommandResult { stdout: summary }
  })
}

test "a check in a waiting routine doesn't cost the saving" with scenarios {
  target = each("die", "done")
  with_tool(() => {
    expect saving(
      "top: vdot r2, r2, r2 / call wait / jump top"
        + " / wait: in r1 / bz r1, {target} / delay 100000 / done: ret / die: halt"
    ) > 27.0
  })
}

test "gate puts units to sleep inside a routine that never uses them" with scenarios {
  with_tool(() => {
    make_image(
      "addi r1, r0, 1 / vdot r2, r1, r1 / call wait / vdot r3, r2, r2 / halt"
        + " / wait: bz r1, die / bz r2, done / delay 100000 / done: ret / die: halt"
    )
    summary = """
      Added 1 sleep and 1 wake: 8 bytes, or 20.00% more code.
      In a trial run, the firmware halted after 9 instructions.

      unit          break-even  sleeps  asleep       saved
      multiplier     68 cycles       1  99.97%   249.91 nJ
      divider       112 cycles       1  99.97%   179.88 nJ
      vector        113 cycles       1  99.97%   599.40 nJ
      checksum      136 cycles       1  99.97%    89.96 nJ
      added cycles                              -659.20 pJ

      Time:    16 cycles more (0.02%), with 14 stalled
      Energy:  4.12 µJ before and 3.00 µJ after, which saves 1.12 µJ (27.14%)

      """
    expect run_command("gate a.img -c costs.txt -o g.img") == CommandResult { stdout: summary }
    expect run_command("list g.img").stdout == """
        addi r1, r0, 1               ; 0
        vdot r2, r1, r1              ; 1
        call L5                      ; 2
        vdot r3, r2, r2              ; 3
        halt                         ; 4
      L5:
        bz r1, L11                   ; 5
        bz r2, L10                   ; 6
        sleep multiplier+divider+vector+checksum ; 7
        delay 100000                 ; 8
        wake multiplier+divider+vector+checksum, 14 ; 9
      L10:
        ret                          ; 10
      L11:
        halt                         ; 11

      """
  })
}

test "a unit sleeps through a stretch and stalls after it, within --max-stall" with scenarios {
  with_tool(() => {
    make_image("mul r1, r1, r1 / delay 100000 / out r1 / mul r1, r1, r1 / halt")
    stalling = """
      Added 2 sleeps and 1 wake: 12 bytes, or 60.00% more code.
      In a trial run, the firmware halted after 5 instructions.

      unit          break-even  sleeps   asleep       saved
      multiplier     68 cycles       1   99.99%   249.91 nJ
      divider       112 cycles       1  100.00%   179.91 nJ
      vector        113 cycles       1  100.00%   599.48 nJ
      checksum      136 cycles       1  100.00%    89.97 nJ
      added cycles                               -370.80 pJ

      Time:    9 cycles more (0.01%), with 6 stalled
      Energy:  4.12 µJ before and 3.00 µJ after, which saves 1.12 µJ (27.16%)

      """
    awake = """
      Added 1 sleep and 0 wakes: 4 bytes, or 20.00% more code.
      In a trial run, the firmware halted after 5 instructions.

      unit          break-even  sleeps   asleep      saved
      multiplier     68 cycles       0    0.00%       0 fJ
      divider       112 cycles       1  100.00%  179.89 nJ
      vector        113 cycles       1  100.00%  599.44 nJ
      checksum      136 cycles       1  100.00%   89.97 nJ
      added cycles                               -41.20 pJ

      Time:    1 cycle more (0.00%), with 0 stalled
      Energy:  4.12 µJ before and 3.25 µJ after, which saves 869.25 nJ (21.10%)

      """
    command = "gate a.img -c costs.txt -o g.img --keep 1-2"
    expect run_command(command) == CommandResult { stdout: stalling }
    expect run_command("{command} --max-stall 5") == CommandResult { stdout: awake }
  })
}

const shared_handler = "addi r1, r0, 7 / mul r2, r1, r1 / call wait / mul r3, r2, r2 / out r3"
  + " / delay 1000 / call send / delay 1000 / halt"
  + " / wait: bz r1, die / delay 100000 / ret / send: bz r1, die / out r2 / ret / die: halt"

test "routines that share an error handler count as one" with scenarios {
  with_tool(() => {
    make_image(shared_handler)
    summary = """
      Added 2 sleeps and 0 wakes: 8 bytes, or 12.50% more code.
      In a trial run, the firmware halted after 15 instructions.

      unit          break-even  sleeps  asleep      saved
      multiplier     68 cycles       1   1.97%    4.93 nJ
      divider       112 cycles       1   1.97%    3.50 nJ
      vector        113 cycles       1   1.97%   11.47 nJ
      checksum      136 cycles       1   1.97%    1.77 nJ
      added cycles                              -82.40 pJ

      Time:    2 cycles more (0.00%), with 0 stalled
      Energy:  4.20 µJ before and 4.18 µJ after, which saves 21.59 nJ (0.51%)

      """
    expect run_command("gate a.img -c costs.txt -o g.img") == CommandResult { stdout: summary }
    ran = run_command("run g.img -c costs.txt --steps 8")
    expect ran.exit_code == 0 and ran.stdout == "2401\n"

    expect saving(shared_handler.replace("send: bz r1, die", "send: bz r1, stop") + " / stop: halt")
      == 27.15
  })
}

test "a gated image can't be gated again or stripped in place, and strips to the same bytes"
    with scenarios {
  with_tool(() => {
    make_image(shared_handler)
    expect run_command("gate a.img -c costs.txt -o g.img").exit_code == 0
    gated = scenarios.read_file_bytes("g.img")
    expect run_command("gate g.img -c costs.txt -o h.img")
      == complaint(1, "g.img: there's already a sleep or a wake at address 3, so strip it first")
    expect scenarios.read_file_bytes("h.img") is none
    expect run_command("strip g.img -o g.img")
      == complaint(3, "g.img: the output would replace an input")
    expect scenarios.read_file_bytes("g.img") == gated

    expect run_command("strip g.img -o s.img") == CommandResult {}
    expect scenarios.read_file_bytes("s.img") == scenarios.read_file_bytes("a.img")
    listing = """
        addi r1, r0, 7               ; 0
        mul r2, r1, r1               ; 1
        call L9                      ; 2
        mul r3, r2, r2               ; 3
        out r3                       ; 4
        delay 1000                   ; 5
        call L12                     ; 6
        delay 1000                   ; 7
        halt                         ; 8
      L9:
        bz r1, L15                   ; 9
        delay 100000                 ; 10
        ret                          ; 11
      L12:
        bz r1, L15                   ; 12
        out r2                       ; 13
        ret                          ; 14
      L15:
        halt                         ; 15

      """
    expect run_command("list s.img") == CommandResult { stdout: listing }
  })
}

test "asm refuses a branch to a label that isn't there" with scenarios {
  with_tool(() => {
    write_file("bad.s", "in r1\nbz r1, nowhere\nhalt\n")
    expect run_command("asm bad.s -o bad.img")
      == complaint(1, `bad.s: line 2: expected an instruction's label, but found "nowhere"`)
    expect scenarios.read_file_bytes("bad.img") is none
  })
}
