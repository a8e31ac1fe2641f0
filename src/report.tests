import ./models
import ./samples { Shape, random_program, tangled_program }

// Reads back from the listing the distance that each instruction's line gives for the unit.
fn listed(code: [Instruction], unit: Unit, count_loops: Bool = false) -> List<Int?> {
  listing = of_distances(code, Flow.of(code, count_loops))
  comments = listing.lines().filter_map(line => line.cut(';').1)
  comments.map(comment => number_after(comment, unit.name))
}

fn number_after(comment: Str, word: Str) -> Int? {
  words = comment.words().list()
  position = try words.find(word)
  words[position + 1].to_int()
}

fn expect_no_use_hidden(code: [Instruction], unit: Unit) {
  shown = listed(code, unit)
  for at, shortest in models.slow_distances(code, unit) {
    if shortest < far { expect shown[at] is some(distance) and distance <= shortest }
  }
}

test "each line shows every unit with a use ahead, and no path to it is shorter" (
  seed: u32,
  shape: Shape,
  unit: Unit,
) {
  expect_no_use_hidden(random_program(seed, shape), unit)
  expect_no_use_hidden(tangled_program(seed), :multiplier)
  expect_no_use_hidden(samples.busy_program(seed), unit)
}

test "each line is exact if nothing active is shared" (seed: u32, unit: Unit) {
  code = random_program(seed, :tame)
  shown = listed(code, unit)
  for at, shortest in models.slow_distances(code, unit) {
    expect shown[at] == if shortest < far { some(shortest) } else { none }
  }
}

test "a passive routine shows its run and its nearest caller's, but only with a use ahead" {
  var with_use = 0, without_use = 0
  for seed in 0..1000 {
    code = tangled_program(u32(seed))
    flow = Flow.of(code)
    roles = flow.roles(code, :multiplier)
    shown = listed(code, :multiplier)

    // The search can only rule out a use if it followed every call.
    is_cut_short = models.all_moves(code).any(it => code[it.at] is :call(_) and it.next.is_empty())
    for at, shortest in models.slow_distances(code, :multiplier) {
      if roles[flow.routine[at]] is :active { continue }
      if shortest < far {
        run = flow.to_return[at] else panic("the use is after a return")
        expect shown[at] == run + least_after_calls(code, flow, shown, flow.routine[at])
        with_use += 1
      } else if not is_cut_short {
        expect shown[at] is none
        without_use += 1
      }
    }
  }

  expect with_use > 500 and without_use > 500
}

fn least_after_calls(code: [Instruction], flow: Flow, shown: [Int?], routine: u32) -> Int {
  var least = far
  for at, instruction in code {
    :call(target) = instruction else continue
    if not flow.is_reached[at] or flow.routine[target] != routine { continue }
    if flow.continues(instruction) and shown[at + 1] is some(after) { least = min(least, after) }
  }

  least
}

fn to_multiply(source: Str) -> List<Int?> { listed(samples.shorthand(source), :multiplier) }

test "a call that nothing reaches doesn't count, and dead code shows only its own uses" {
  expect to_multiply("call f / delay 9 / USE / halt / call f / USE / halt / f: ret")
    == [13, 9, 0, none, none, 0, none, 11]
}

test "a unit is left out where every path halts or loops forever" {
  expect to_multiply("call f / USE / halt / f: bz r1,end / ret / end: call g / jump end / g: ret")
    == [6, 0, none, 4, 2, none, none, none]

  // f and g count as one routine, but only f's caller has a use ahead.
  expect to_multiply("call f / USE / call g / halt / g: in r1 / f: ret")
    == [4, 0, none, none, none, 2]
}

test "a call that never returns doesn't count, even with a use below it" {
  expect to_multiply("call f / delay 9 / USE / call stop / USE / f: bz r1,stop / ret / stop: halt")
    == [15, 9, 0, none, 0, 13, 11, none]
}

// A routine named slow0, which takes about 2^(depth + 3) cycles.
fn slow_routine(depth: Int) -> Text {
  var source = ""
  for level in 0..depth {
    source += "slow{level}: call slow{level + 1} / call slow{level + 1} / ret / "
  }

  source + "slow{depth}: ret"
}

test "a use that's too far ahead to count is still listed" {
  expect to_multiply("call f / call slow0 / USE / halt / f: ret / " + slow_routine(70))[..6]
    == [far, far, 0, none, far, far]
}

// Around these depths, a few calls of the slow routine add up to more than can be counted.
type Depth = Int where 50 <= it <= 60

test "however slow the code is, a unit is listed exactly where it has a use ahead" (
  seed: u32,
  unit: Unit,
  depth: Depth,
) {
  // Each instruction gets a call of the slow routine above it.
  code = random_program(seed, :tame)
  start = u32(2 * code.size)
  var slowed = List<Instruction>()
  for instruction in code {
    slowed.extend([:call(start), instruction.retargeted(target => 2 * target)])
  }

  routine = samples.program(slow_routine(depth)).map(it => it.retargeted(target => start + target))
  shown = listed(slowed + routine, unit)
  for at, shortest in models.slow_distances(code, unit) {
    expect (shown[2 * at] is not none) == (shortest < far)
  }
}

test "the reports go by the whole of each number in any table" (table: Costs) {
  before = Run { cycles: 100 }
  after = Run { cycles: 102, sleeps: [machine.Sleeps { count: 1, cycles: 90 }; 4] }
  rows = of_saving(before, after, table).lines().map(line => line.words().list().join(" "))
  full_cycle = Int(table.core) + table.units.sum(it => Int(it.leak))
  var total = 102 * full_cycle
  for index, own in table.units {
    price = own.wake_energy + 2 * full_cycle
    break_even: Text = if own.leak == 0 {
      "never"
    } else {
      (price / own.leak).with_noun("cycle", "cycles")
    }

    saved = 90 * Int(own.leak) - own.wake_energy
    expect rows.has("{Unit.all[index].name} {break_even} 1 88.24% {energy(saved)}")
    total -= saved
  }

  expect rows.has("added cycles {energy(-2 * full_cycle)}")
  expect rows.any(
    row => row.contains(" {energy(100 * full_cycle)} before and {energy(total)} after")
  )
  expect of_run(after, table).ends_with(" {energy(total)}.")
}

fn counted_to_multiply(source: Str) -> List<Int?> {
  listed(samples.shorthand(source), :multiplier, count_loops: true)
}

test "a loop counts in full until it's entered, and then its pass may be the last" {
  source = "addi r5,r0,10 / in r1 / top: call f / addi r5,r5,-1 / bnz r5,top / USE / halt / f: ret"
  expect counted_to_multiply(source) == [72, 71, 7, 3, 2, 0, none, 5]
}

test "a loop that may use or switch the unit is ordinary, but one inside it still counts" {
  touch = each("USE", "OFF", "ON", "call f")
  source = "FOR 7 / FOR 10 / NEXT / bz r1,end / delay 9 / {touch} / end: NEXT / USE / halt"
  expect counted_to_multiply("{source} / f: USE / ret")[0] == 37
  expect counted_to_multiply("FOR 7 / sleep vector / jump end / USE / end: NEXT / USE / halt")[0]
    == 43
}

test "a switch above the label is in the loop only if the loop jumps to it" {
  source =
    "addi r5,r0,10 / above: SWITCH / top: bz r1,BACK / addi r5,r5,-1 / bnz r5,top / USE / halt"
  for (switch, back, cycles) in [
    ("OFF", "top", 52),
    ("OFF", "above", 7),
    ("sleep vector", "above", 52),
  ] {
    expect counted_to_multiply(source.replace("SWITCH", switch).replace("BACK", back))[0] == cycles
  }
}

test "a loop's call uses a unit if a routine that shares its code does" {
  source = "FOR 10 / call f / NEXT / call g / halt / g: USE / f: ret"
  expect counted_to_multiply(source)[0] == 10
}

test "nested loops multiply, up to the cap" {
  depth = each(1..=15)
  nest = "FOR 32767 / ".repeat(depth) + "NEXT / ".repeat(depth)
  var cycles = i128(0)
  for _ in 0..depth { cycles = min(1 + 32767 * (cycles + 3), far) }
  expect counted_to_multiply(nest + "USE / halt")[0] == Int(cycles)
  expect counted_to_multiply("call f / USE / halt / f: {nest}ret")[0] == min(Int(cycles) + 4, far)
}

test "with counted loops, no path is shorter than is listed, and in tame code one is as short" {
  set_time_limit(120s)
  for seed in 0..150 {
    for shape in Shape.all {
      code = samples.looping_program(u32(seed), shape)
      unit = Unit.all[seed % 4]

      // Tame code has no use in a routine. Any loop that has one is ordinary.
      var passes = models.slow_loops(code)
      passes.retain(
        (end, _) => not code[(code[end].target() else end)..end].any(it => it.needs(unit))
      )
      shown = listed(code, unit, count_loops: true)
      for at, shortest in models.slow_distances(code, unit, passes) {
        if shortest < far { expect shown[at] is some(distance) and distance <= shortest }
        if shape is :tame { expect (shown[at] else far) == shortest }
      }
    }
  }
}

test "counting loops never shortens or drops a distance, wherever the switches are" (
  seed: u32,
  unit: Unit,
) {
  code = samples.with_stray_switches(samples.looping_program(seed, :wild), seed)
  counted = listed(code, unit, count_loops: true)
  for at, ordinary in listed(code, unit) {
    expect match (ordinary, counted[at]) {
      (some(once), some(in_full)) => once <= in_full
      else => ordinary == counted[at]
    }
  }
}
