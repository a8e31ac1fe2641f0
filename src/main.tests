// These tests run the real main on a simulated machine. This file has their helpers, and the tests
// of what several commands share. Each command's own tests are in commands/.
import server/scenarios { CommandResult, check_all_or_nothing, read_file, run_command, write_file }
import ./samples { round_costs, round_table }

pub const square = """
  in r1
  mul r2, r1, r1
  delay 1000
  mul r2, r2, r1
  out r2
  halt
  """

pub const grid_sum = "addi r2, r0, 20 / addi r4, r0, 0 / row: addi r3, r0, 50"
  + " / cell: call fetch / addi r3, r3, -1 / bnz r3, cell"
  + " / crc r4, r4, r5 / addi r2, r2, -1 / bnz r2, row"
  + " / out r4 / vadd r1, r4, r4 / delay 510 / halt / fetch: load r5, r3, 0 / ret"

pub const shared_handler = "addi r1, r0, 7 / mul r2, r1, r1 / call wait / mul r3, r2, r2 / out r3"
  + " / delay 1000 / call send / delay 1000 / halt"
  + " / wait: bz r1, die / delay 100000 / ret / send: bz r1, die / out r2 / ret / die: halt"

const watch_table = """
  core 30000
  multiplier 2500 6 90000
  divider 1800 10 120000
  vector 6000 16 600000
  checksum 900 4 40000

  """

// Runs a test's commands on a machine that has square.s, and its image in square.img. It has the
// table of round numbers in costs, and the watch's in costs.txt.
pub fn with_tool(scene: fn()) {
  scenarios.run(
    main,
    autostart: false,
    files: [("square.s", square), ("costs", round_table), ("costs.txt", watch_table)],
    () => {
      expect run_command("asm square.s -o square.img") == CommandResult {}
      scene()
    },
  )
}

// Assembles text whose lines may be joined by " / " into a.img, or the image with this name.
pub fn make_image(source: Str, name: Str = "a.img") {
  write_file("a.s", source.replace(" / ", "\n"))
  expect run_command("asm a.s -o {name}") == CommandResult {}
}

pub fn complaint(exit_code: Int, message: Str) -> CommandResult {
  CommandResult { exit_code, stderr: "doze: {message}\n" }
}

test "the help gives each option and its default" with scenarios {
  request = each("gate --help", "gate -h", "help gate")
  help = """
    usage: doze gate [options] IMAGE
    insert sleeps and wakes, and estimate the saving
      -c, --costs PATH  the table of costs (required)
      -o, --out PATH    where to write the new image (required)
      --max-stall N     never stall for more than N cycles at a wake (65535 by default)
      --count-loops     count the passes of loops that run a fixed number of times
      --keep FROM-TO    keep the timing of the code at these addresses (can be repeated)
      --steps N         estimate from a run of at most N instructions (10000000 by default)
      --seed N          choose the sensor's readings for that run (1 by default)
      -h, --help

    """
  with_tool(() => {
    expect run_command(request) == CommandResult { stdout: help }
  })
}

test "each kind of failure has its exit code" with scenarios {
  with_tool(() => {
    write_file("bad.s", "halt\nin r99")
    expect run_command("asm bad.s -o bad.img")
      == complaint(1, `bad.s: line 2: expected a register from r0 to r15, but found "r99"`)
    expect read_file("bad.img") is none
    expect run_command("list square.s") == complaint(1, "square.s: this isn't a firmware image")
    expect run_command("list missing") == complaint(2, "missing: no such file or folder")
    expect run_command("asm square.s").exit_code == 2
    expect run_command("asm square.s -o nowhere/x").exit_code == 3
  })
}

test "gate and run go by --steps and --seed" (steps: u8, seed: u64) with scenarios {
  set_time_limit(120s)

  // Each reading's top bit decides whether there's a delay and a use.
  source = "addi r2, r0, 31 / top: in r1 / out r1 / shr r1, r1, r2 / bz r1, top"
    + " / delay 500 / mul r1, r1, r1 / jump top"
  code = samples.program(source)
  table = round_costs()
  trial = Trial { steps, seed }
  var readings = ""
  before = machine.run(code, table, trial, value => readings.add("{value}\n"))
  after = machine.run(gating.gate(code, table, 65535), table, trial, _ => {})
  with_tool(() => {
    make_image(source)
    options = "a.img -c costs --steps {steps} --seed {seed}"
    expect run_command("gate {options} -o g.img").stdout
      .ends_with(report.of_saving(before, after, table))
    expect run_command("run {options}")
      == CommandResult { stdout: readings, stderr: "{report.of_run(before, table)}\n" }
  })
}

test "whatever fails, gate and strip leave the old image or the new one" with scenarios {
  set_time_limit(120s)
  command = each("gate square.img -c costs -o new.img", "strip square.img -o new.img")
  with_tool(() => {
    make_image("halt", "new.img")
    check_all_or_nothing(command, reads: ["list new.img"])
  })
}

test "each command refuses a damaged image or table, and leaves its output alone" with scenarios {
  with_tool(() => {
    var bytes = scenarios.read_file_bytes("square.img") else panic("it was assembled")
    bytes[10] ^= 0x20  // This makes `in r1` another valid instruction.
    write_file("bad.img", bytes)
    write_file("short", round_table.lines()[..4].join("\n") + "\n")
    write_file("out", "as it was")
    for command in [
      "gate -c costs -o out",
      "strip -o out",
      "list",
      "check -c costs",
      "run -c costs",
    ] {
      expect run_command("{command} bad.img")
        == complaint(1, "bad.img: the image's checksum is wrong")
    }

    for command in ["gate -o out", "check", "run"] {
      expect run_command("{command} square.img -c short")
        == complaint(1, "short: there's no row for checksum")
    }

    expect read_file("out") == "as it was"
  })
}

const cut_off = "the table doesn't end with a newline, so it may have been cut off"

test "a table that's cut off in or just after its last number is refused" with scenarios {
  lost = each("000\n", "\n")
  with_tool(() => {
    write_file("cut.txt", watch_table.trim_suffix(lost))
    for command in ["gate -o new.img", "check", "run"] {
      expect run_command("{command} square.img -c cut.txt") == complaint(1, "cut.txt: {cut_off}")
    }

    expect scenarios.read_file_bytes("new.img") is none
  })
}

test "a table with no final newline is said to be cut off, whatever it ends in" with scenarios {
  with_tool(() => {
    last_line = " # µJ\r\n"
    for size in 1..last_line.size {
      write_file("cut.txt", concat([watch_table, last_line.bytes[..size]]))
      expect run_command("check square.img -c cut.txt") == complaint(1, "cut.txt: {cut_off}")
    }

    write_file("whole.txt", watch_table + last_line)
    expect run_command("check square.img -c whole.txt").exit_code == 0
    write_file("empty.txt", "")
    expect run_command("check square.img -c empty.txt") == complaint(1, "empty.txt: {cut_off}")
  })
}

test "an image that's too long, or a table that isn't text, is refused" with scenarios {
  with_tool(() => {
    var bytes = scenarios.read_file_bytes("square.img") else panic("it was assembled")
    bytes.grow_to(image.max_bytes, 0xff)
    bytes.push('\n')
    write_file("dump", bytes)
    expect run_command("list dump") == complaint(1, "dump: it's too large")
    expect run_command("check square.img -c dump") == complaint(1, "dump: it isn't UTF-8 text")
  })
}

test "whatever byte of an input changes, it's either accepted or refused" (place: u16, value: u8)
    with scenarios {
  set_time_limit(120s)
  with_tool(() => {
    for (name, command) in [
      ("square.s", "asm changed -o out"),
      ("square.img", "gate changed -c costs -o out"),
      ("costs", "check square.img -c changed"),
    ] {
      var bytes = scenarios.read_file_bytes(name) else panic("the machine has it")
      bytes[Int(place) % bytes.size] = value
      write_file("changed", bytes)
      ran = run_command(command)
      expect ran.exit_code == if ran.stderr.starts_with("doze: changed: ") { 1 } else { 0 }
    }
  })
}
