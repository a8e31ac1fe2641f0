// What the tests of several modules share.
import random
import ./assembly
import ./costs { Costs }
import ./instructions { Instruction, Operation, Unit }
import ./stretches { Stretch }

// A full cycle costs 100, so the multiplier breaks even at (800 + 2 * 100) / 10 = 100 cycles.
pub const round_table = """
  core 60
  multiplier 10 5 800
  divider 10 8 1800
  vector 20 3 800
  checksum 0 2 10

  """

pub fn round_costs() -> Costs {
  costs.parse(round_table) catch _ { panic("the table is valid") }
}

// Assembles text whose lines may be joined by " / ".
pub fn program(source: Str) -> List<Instruction> {
  assembly.assemble(source.replace(" / ", "\n")) catch e { panic("{e}") }
}

// Every kind of instruction, in the order of PROCESSOR.md's table.
pub fn one_of_each() -> List<Instruction> {
  operations = "add sub and or xor shl shr less mul div rem vadd vdot crc"
  program(
    operations.words().map(mnemonic => "{mnemonic} r1,r2,r3").join(" / ")
      + " / at: addi r1,r2,3 / load r1,r2,3 / store r1,r2,3 / in r1 / out r1 / delay 77"
      + " / jump at / bz r1,at / bnz r1,at / call at / ret / halt"
      + " / sleep divider / wake checksum, 9"
  )
}

// In a tame program, only the first two routines use units, and the second has one caller. A wild
// one also has shared routines, recursion and jumps from one routine into another.
pub type Shape = tame | wild

// Returns a program whose branches follow the sensor, so that runs take many different paths.
pub fn random_program(seed: u32, shape: Shape) -> List<Instruction> {
  var rng = random.new(seed), lines: List<Text> = ["addi r15, r0, 31"]
  sizes = List.filled_by(3 + rng.below(3), _ => 2 + rng.below(12))
  for routine, size in sizes {
    uses_units = routine < 2 or (shape is :wild and rng.chance(0.5))
    for position in 0..size {
      lines.push("at_{routine}_{position}:")
      if routine == 0 and position == 1 { lines.push("call at_1_0") }
      is_stray = shape is :wild and rng.chance(0.15)
      into = if is_stray and routine > 0 { rng.below(sizes.size) } else { routine }
      label = "at_{into}_{rng.below(sizes[into] + 1)}"
      first_callee = if is_stray {
        0
      } else {
        max(routine + 1, if shape is :tame { 2 } else { 1 })
      }

      lines.push(match rng.below(20) {
        0..=3 if uses_units => "{pick(edit rng, ["mul", "div", "vadd", "vdot", "crc"])} r2, r2, r3"
        4..=6 => "delay {1 + rng.below(6)}"
        7..=10 => "delay {1 + rng.below(400)}"
        11..=13 => "in r1 / shr r1, r1, r15 / {pick(edit rng, ["bz", "bnz"])} r1, {label}"
        14..=16 if first_callee < sizes.size =>
          "call at_{first_callee + rng.below(sizes.size - first_callee)}_0"
        17 if rng.chance(0.4) => pick(edit rng, ["jump {label}", "halt"])
        else => "in r3 / add r2, r2, r3 / out r2"
      })
    }

    lines.push("at_{routine}_{size}: {if routine == 0 { "halt" } else { "ret" }}")
  }

  program(lines.join(" / "))
}

// Returns a few calls and uses, above code that has no routines to speak of: a call or a jump may
// lead anywhere in it. So it has dead code, endless loops and calls that never return.
pub fn tangled_program(seed: u32) -> List<Instruction> {
  var rng = random.new(seed), lines = List<Text>()
  size = 3 + rng.below(8)
  for _ in 0..6 {
    lines.push(pick(edit rng, ["call at_{rng.below(size)}", "USE"]))
  }

  lines.push("halt")
  for position in 0..size {
    label = "at_{rng.below(size)}"
    line = match rng.below(10) {
      0..=2 => "ret"
      3..=4 => "bz r1, {label}"
      5..=6 => "call {label}"
      7 => "delay {1 + rng.below(50)}"
      else => pick(edit rng, ["jump {label}", "halt", "USE", "OFF"])
    }

    lines.push("at_{position}: {line}")
  }

  shorthand(lines.join(" / ") + " / ret")
}

// Returns tangled code that's dense in delays and uses, so that many units stall or meet at a
// label.
pub fn busy_program(seed: u32) -> List<Instruction> {
  var rng = random.new(seed)
  size = 4 + rng.below(20)
  var code: List<Instruction> = [:call(3), :call(u32(3 + rng.below(size))), :halt]
  for _ in 0..size {
    target = u32(3 + rng.below(size))
    code.push(match rng.below(16) {
      0..=4 => :delay(u32(1 + rng.below(1 << rng.below(12))))
      5..=8 => :compute(Operation.all[8 + rng.below(6)], 2, 1, 2)
      9..=10 => :branch(:zero, u8(rng.below(2)), target)
      11..=12 => :call(target)
      13 => :ret
      14 => :input(1)
      else => if rng.chance(0.5) { :jump(target) } else { :halt }
    })
  }

  code + [:ret]
}

// Returns a program that's full of short counted loops, some nested and some in routines. A wild
// one has stray instructions that may spoil them, and its routines share units and counters.
pub fn looping_program(seed: u32, shape: Shape) -> List<Instruction> {
  var writer = LoopWriter { rng: random.new(seed), shape, lines: ["addi r15, r0, 31"] }
  for routine in 0..3 {
    writer.lines.push("routine_{routine}:")
    writer.add_block(routine, depth: 0)
    if routine == 0 { writer.add_block(routine, depth: 0) }
    writer.lines.push(if routine == 0 { "halt" } else { "ret" })
  }

  // Each line has a label, and a stray jump leads to one nearby in its own routine.
  var source = ""
  for number, line in writer.lines {
    var near = number
    direction = if writer.rng.chance(0.5) { 1 } else { -1 }
    for _ in 0..writer.rng.below(8) {
      if near == 0 or writer.lines[near] is "halt" | "ret" | "routine_1:" | "routine_2:" { break }
      near += direction
    }

    source.add("line_{number}: / {line.replace("NEAR", "line_{near}")} / ")
  }

  program(source)
}

type LoopWriter { rng: random.Rng, shape: Shape, lines: List<Text> }

fn LoopWriter.add_block(edit self, routine: Int, depth: Int) {
  is_wild = @shape is :wild
  uses_units = (routine == 0 or (is_wild and @rng.chance(0.3))) and (depth == 0 or @rng.chance(0.3))
  for _ in 0..1 + @rng.below(4) {
    match @rng.below(16) {
      0..=4 if depth < 2 => {
        counter = if is_wild and @rng.chance(0.1) {
          4 + @rng.below(6)
        } else {
          4 + 2 * routine + depth
        }

        @lines.push("addi r{counter}, r0, {1 + @rng.below(4)}")
        if @rng.chance(0.2) { @add_simple() }
        label = @lines.size
        @add_block(routine, depth + 1)
        @lines.push("addi r{counter}, r{counter}, -1")
        @lines.push("bnz r{counter}, line_{label}")
      }
      5..=6 if routine < 2 => @lines.push("call routine_{routine + 1 + @rng.below(2 - routine)}")
      7..=9 => {
        @lines.push("in r1 / shr r1, r1, r15 / bz r1, line_{@lines.size + 2}")
        @lines.push("delay {1 + @rng.below(600)} / delay {1 + @rng.below(30)}")
      }
      else => @add_simple()
    }

    if uses_units and @rng.chance(0.5) {
      @lines.push("{pick(edit @rng, ["mul", "div", "vadd", "vdot", "crc"])} r2, r2, r3")
    }
  }
}

fn LoopWriter.add_simple(edit self) {
  line = if @shape is :wild and @rng.chance(0.3) {
    write = "addi r{4 + @rng.below(6)}, r0, {@rng.below(3)}"
    pick(edit @rng, ["bz r1, NEAR", "bnz r1, NEAR", "jump NEAR", "call NEAR", "halt", write])
  } else if @rng.chance(0.7) {
    "delay {1 + @rng.below(1 << @rng.below(9))}"
  } else {
    "in r3 / add r2, r2, r3 / out r2"
  }

  @lines.push(line)
}

// Returns a use, and then a chain of routines that only wait. Each has one call, and makes its own
// soon after a check that may halt, so the multiplier can't sleep through any of those. They also
// share a routine, which the first of them calls in the middle of a long wait. No label comes right
// after a call in the chain, since a return has room for a switch there, and a jump back wouldn't.
pub fn waiting_program(seed: u32) -> List<Instruction> {
  var rng = random.new(seed), lines: List<Text> = ["top: USE / call wait_0 / out r1"]
  depth = 1 + rng.below(4)
  for routine in 0..=depth {
    if routine > 0 { lines.push("wait_{routine - 1}: bz r1, die_{routine}") }
    if 0 < routine < depth { lines.push("call wait_{routine} / out r1") }
    if routine == 1 { lines.push("delay 900 / call shared / delay 900 / delay 30") }
    size = rng.below(6)
    for position in 0..size {
      lines.push("at_{routine}_{position}:")
      lines.push(match rng.below(10) {
        0..=4 => "delay {1 + rng.below(1 << rng.below(11))}"
        5..=6 => "bz r2, at_{routine}_{rng.below(size + 1)}"
        7 => "FOR {1 + rng.below(9)} / delay {1 + rng.below(200)} / in r2 / NEXT"
        8 => "call shared"
        else => if routine > 0 { "bz r1, die_{routine}" } else { "USE" }
      })
    }

    lines.push("at_{routine}_{size}:")
    lines.push(if routine > 0 { "ret / die_{routine}: halt" } else { "jump top" })
  }

  shorthand(lines.join(" / ") + " / shared: delay {1 + rng.below(300)} / ret")
}

// Returns lines that use no unit, for the code just above the label `after`. They may call `wait`.
pub fn idle_lines(seed: u32) -> Text {
  var rng = random.new(seed), lines = List<Text>()
  size = 1 + rng.below(8)
  for position in 0..size {
    lines.push("at_{position}:")
    lines.push(match rng.below(10) {
      0..=3 => "delay {1 + rng.below(40)}"
      4 => "bz r2, at_{rng.below(size)}"
      5 => "bz r2, after"
      6 => "FOR {1 + rng.below(9)} / delay {1 + rng.below(9)} / NEXT"
      7 => "call wait"
      else => if position == size - 1 and rng.chance(0.5) { "jump after" } else { "out r1" }
    })
  }

  lines.join(" / ")
}

// Puts a sleep above one instruction and a wake above another. A jump may lead to either side of
// each.
pub fn with_stray_switches(code: [Instruction], seed: u32) -> List<Instruction> {
  var rng = random.stream(seed, 2), padded: List<Instruction> = copy code
  units = Unit.all[rng.below(4)].bit
  for switch in [Instruction.sleep(units), Instruction.wake(units, 30)] {
    at = rng.below(padded.size)
    padded = padded.map(it => it.retargeted(to => if to < at + rng.below(2) { to } else { to + 1 }))
    padded.insert(at, switch)
  }

  padded
}

fn pick(edit rng: random.Rng, choices: [Text]) -> Text { choices[rng.below(choices.size)] }

// Like `program`, with OFF, ON and USE for the multiplier's instructions. `FOR N` and `NEXT` are
// the two ends of a counted loop.
pub fn shorthand(source: Str) -> List<Instruction> {
  var lines = List<Text>(), open_loops = List<Int>()
  for line in source.split_text(" / ") {
    if line.cut_text("FOR ") is (label, some(count)) {
      open_loops.push(lines.size)
      lines.push("{label}addi r{16 - open_loops.size}, r0, {count} / loop_{lines.size}:")
    } else if line.strip_suffix("NEXT") is some(label) {
      counter = "r{16 - open_loops.size}"
      start = open_loops.pop() else panic("each NEXT has a FOR")
      lines.push("{label}addi {counter}, {counter}, -1 / bnz {counter}, loop_{start}")
    } else {
      lines.push(line)
    }
  }

  switched = lines.join(" / ").replace("OFF", "sleep multiplier").replace("ON", "wake multiplier")
  program(switched.replace("USE", "mul r1, r1, r1"))
}

// Returns costs on the scale of a random program's delays, including some that are zero.
pub fn random_costs(seed: u32) -> Costs {
  var rng = random.stream(seed, 1), table = round_costs()
  table.core = u32(rng.below(100))
  for edit unit in table.units {
    unit.leak = u32(rng.below(20))
    unit.wake_cycles = u16(rng.below(30))
    unit.wake_energy = u32(rng.below(1000))
  }

  table
}

// Returns a few stretches, mostly short, which may overlap or touch.
pub fn random_stretches(seed: u32, size: Size) -> List<Stretch> {
  var rng = random.stream(seed, 3)
  List.filled_by(1 + rng.below(4), _ => {
    first = rng.below(size)
    Stretch { first, last: first + rng.below(min(size - first, 2 << rng.below(5))) }
  })
}

// Writes a table in one of the many layouts that the format allows.
pub fn written(table: Costs, layout: u32) -> Text {
  var rng = random.new(layout), lines: List<Text> = ["", "", "core {table.core}"]
  for index, own in table.units {
    lines.push("{Unit.all[index].name} {own.leak} {own.wake_cycles} {own.wake_energy}")
  }

  rng.shuffle(edit lines)
  var text = pick(edit rng, ["", "\u{feff}"])
  for line in lines {
    text.add(line.replace(" ", pick(edit rng, [" ", "\t", "   "])))
    text.add(pick(edit rng, ["", "", " ", "#1", "  # under 5 µJ"]))
    text.add(pick(edit rng, ["\n", "\r\n"]))
  }

  text
}
