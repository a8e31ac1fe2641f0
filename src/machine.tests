import ./samples { program, round_costs }

fn run_source(source: Str, steps: u32 = 100_000) -> Run {
  run(program(source), round_costs(), Trial { steps, seed: 1 }, _ => {})
}

fn outputs(source: Str) -> List<u32> {
  var values = List<u32>()
  _ = run(
    program(source),
    round_costs(),
    Trial { steps: 100, seed: 1 },
    value => values.push(value),
  )
  values
}

test "operations, worked by hand" {
  expect Operation.all[..11].map(operation => compute(operation, 14, 3))
    == [17, 11, 2, 15, 13, 112, 1, 0, 42, 4, 2]
  expect compute(:divide, 7, 0) == 0xffff_ffff and compute(:remainder, 7, 0) == 7
  expect compute(:vector_add, 0xff80_7f01, 0x0180_0102) == 0x0000_8003
  expect compute(:vector_dot, 0xff03_0201, 0xff06_0504) == 255 * 255 + 18 + 10 + 4
  expect compute(:crc, 0, 0) == 0x2144_df1c
}

// What PROCESSOR.md says that an operation gives, before it wraps.
fn exact(operation: Operation, left: u32, right: u32) -> i128 {
  (a, b) = (i128(left), i128(right))
  scale = 2.pow(Int(right) % 32)
  match operation {
    :add => a + b
    :subtract => a - b
    :bit_and => by_lanes(left, right, 1, (x, y) => min(x, y))
    :bit_or => by_lanes(left, right, 1, (x, y) => max(x, y))
    :bit_xor => by_lanes(left, right, 1, (x, y) => (x + y) % 2)
    :shift_left => a * scale
    :shift_right => a / scale
    :less => if a < b { 1 } else { 0 }
    :multiply => a * b
    :divide => if b == 0 { 0xffff_ffff } else { a / b }
    :remainder => if b == 0 { a } else { a - a / b * b }
    :vector_add => by_lanes(left, right, 8, (x, y) => (x + y) % 256)
    :vector_dot => [0, 1, 2, 3].sum(lane => Int(left.le_bytes()[lane]) * right.le_bytes()[lane])
    :crc => crc_by_bits(left, right)
  }
}

// Combines each `width` bits of one word with the same bits of the other.
fn by_lanes(left: Int, right: Int, width: Int, combine: fn(Int, Int) -> Int) -> Int {
  var word = 0
  base = 2.pow(width)
  for lane in 0..32 / width {
    place = base.pow(lane)
    word += place * combine(left / place % base, right / place % base)
  }

  word
}

fn crc_by_bits(so_far: u32, word: u32) -> u32 {
  var remainder = ~so_far ^ word
  for _ in 0..32 {
    remainder = if remainder % 2 == 1 { (remainder >> 1) ^ 0xedb8_8320 } else { remainder >> 1 }
  }

  ~remainder
}

// The claims share `compute` with the simulator, so only tests can catch a slip in it.
test "every operation agrees with exact arithmetic" (left: u32, right: u32) {
  for operation in Operation.all {
    expect compute(operation, left, right) == u32.wrap(exact(operation, left, right))
  }
}

const edge_values: List<u32> = [0, 1, 31, 32, 0xff, 0x1_0000, 0x7fff_ffff, 0x8000_0000, 0xffff_ffff]

test "every operation agrees with exact arithmetic at the edges" {
  (operation, left, right) = (each(Operation.all), each(edge_values), each(edge_values))
  expect compute(operation, left, right) == u32.wrap(exact(operation, left, right))
}

test "two steps of crc give the standard CRC-32 of the text 12345678" {
  expect compute(:crc, compute(:crc, 0, 0x3433_3231), 0x3837_3635) == 0x9ae0_daaf
}

test "loops, calls, memory and r0" {
  expect outputs("addi r1,r0,3 / top: call f / addi r1,r1,-1 / bnz r1,top / halt / f: out r1 / ret")
    == [3, 2, 1]
  expect outputs("addi r1,r0,9 / store r1,r0,-1 / load r2,r1,-10 / out r2 / halt") == [9]
  expect outputs("addi r0,r0,9 / bz r0,end / out r0 / end: out r0 / halt") == [0]
}

test "a unit is ready exactly its wake time after the wake" {
  used_after = [
    ("delay 9", false),
    ("wake multiplier / delay 4", false),
    ("wake multiplier / delay 5", true),
    ("wake multiplier, 2 / delay 2", false),
    ("wake multiplier, 5", true),
  ]
  for (waking, is_ready) in used_after {
    ending = run_source("sleep multiplier / {waking} / vdot r1,r1,r1 / halt").ending
    expect if is_ready { ending is :halted } else { ending is :fault(_, :not_ready(:multiplier)) }
  }
}

test "energy, worked by hand" {
  nap = run_source("sleep multiplier / delay 100 / wake multiplier / halt")
  expect nap.cycles == 103 and nap.switches == 2 and nap.steps == 2

  // That was a sleep of just the break-even time, so it made no difference.
  expect nap.energy(round_costs()) == run_source("delay 100 / halt").energy(round_costs())
  expect run_source("sleep vector / delay 9 / halt").energy(round_costs()) == 1100 + 800 - 200
}

test "a run's energy is exact for any table" (table: Costs, unit: Unit) {
  own = table.units[Int(unit)]
  nap = program("sleep {unit.name} / delay 100 / wake {unit.name} / halt")
  full_cycle = Int(table.core) + table.units.sum(it => Int(it.leak))
  expect run(nap, table, Trial { steps: 9, seed: 1 }, _ => {}).energy(table)
    == 103 * full_cycle - 100 * Int(own.leak) + own.wake_energy
}

test "each way for a run to end" {
  expect run_source("top: jump top", steps: 5) == Run { steps: 5, cycles: 10 }
  expect run_source("top: call top").ending == :fault(0, :stack_full)
  expect run_source("ret").ending == :fault(0, :stack_empty)
  expect run_source("in r1").ending == :fault(1, :past_the_end)
}
