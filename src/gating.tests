import ./machine { Run, Trial }
import ./models
import ./samples { Shape, program, random_costs, random_program, round_costs }

// The multiplier breaks even at 100 cycles, and no other unit leaks.
fn multiplier_only(wake_cycles: u16 = 5) -> Costs {
  var table = round_costs()
  table.core += 30
  table.units[Int(Unit.multiplier)].wake_cycles = wake_cycles
  table.units[Int(Unit.divider)].leak = 0
  table.units[Int(Unit.vector)].leak = 0
  table
}

// Expects the pass to put back exactly the sleeps and wakes that this text has. Each stretch to
// keep is between "[ " and " ]".
fn expect_placed(
  source: Str,
  max_stall: u16 = 65535,
  count_loops: Bool = false,
  wake_cycles: u16 = 5,
) {
  expected = samples.shorthand(source.replace("[ ", "").replace(" ]", ""))
  code = rewrite.strip(expected) else panic("it strips")
  table = multiplier_only(wake_cycles)
  expect gate(code, table, max_stall, count_loops, marked_stretches(source)) == expected
}

// Each bracket is assembled as a switch of no units, to find its address.
fn marked_stretches(source: Str) -> List<Stretch> {
  marked = samples.shorthand(source.replace("[ ", "sleep none / ").replace(" ]", " / wake none"))
  var keep = List<Stretch>(), first = 0, address = 0
  for instruction in marked {
    match instruction {
      :sleep(0) => first = address
      :wake(0, _) => keep.push(Stretch { first, last: address - 1 })
      else => if not instruction.is_switch() { address += 1 }
    }
  }

  keep
}

test "a unit wakes just in time, and sleeps only for more than its break-even time" {
  expect_placed("USE / OFF / delay 101 / ON / delay 2 / delay 3 / USE / halt")
  expect_placed("USE / delay 100 / delay 2 / delay 3 / USE / halt")
}

// Each cycle of a stall takes ten cycles of sleep to pay for.
test "a unit sleeps through a long delay and then stalls, if the sleep pays for that too" {
  expect_placed("USE / OFF / delay 151 / ON, 5 / USE / halt")
  expect_placed("USE / delay 150 / USE / halt")
  expect_placed("USE / OFF / call f / ON, 2 / delay 3 / USE / halt / f: delay 500 / ret")
}

test "a unit wakes early where that's cheaper than a stall, or the stall isn't allowed" {
  expect_placed("OFF / delay 500 / ON / delay 50 / USE / halt")
  expect_placed("OFF / delay 500 / delay 51 / ON, 5 / USE / halt", max_stall: 5)
  expect_placed("OFF / delay 500 / ON / delay 51 / USE / halt", max_stall: 4)
}

test "a unit that's done with sleeps for good, unless a halt is near" {
  expect_placed("USE / OFF / top: in r1 / jump top")
  expect_placed("OFF / delay 101 / halt")
  expect_placed("delay 100 / halt")
}

test "only the long arm of a branch sleeps" {
  expect_placed("USE / bz r1,join / OFF / delay 500 / ON / join: delay 5 / USE / halt")
}

test "only the arm that uses the unit wakes it" {
  expect_placed("OFF / top: delay 500 / bz r1,top / ON / delay 5 / USE / OFF / jump top")
}

test "a unit isn't woken just to meet a path that's about to sleep" {
  expect_placed("bz r1,rest / USE / OFF / delay 500 / rest: OFF / delay 500 / halt")
}

test "a wake comes before a loop that may end at any time, and not in it" {
  expect_placed("OFF / delay 500 / ON / top: in r1 / delay 9 / bnz r1,top / USE / halt")
}

test "a loop that uses the unit keeps it awake, and it sleeps on the way out" {
  expect_placed("top: USE / delay 50 / bnz r1,top / OFF / delay 500 / halt")
}

test "a passive routine is slept through by one caller, and left alone for another" {
  expect_placed(
    "USE / call f / USE / OFF / call f / call f / ON / delay 5 / USE / halt"
      + " / f: delay 60 / ret"
  )
}

test "the caller wakes the unit for a short routine, and a long one wakes it for itself" {
  expect_placed("OFF / delay 500 / ON / delay 3 / call f / delay 500 / halt / f: USE / OFF / ret")
  expect_placed("OFF / top: call f / jump top / f: delay 500 / ON / delay 5 / USE / OFF / ret")
}

const checking = "f: bz r1,stop / OFF / delay 500 / ON, 3 / ret / stop: halt"

test "a unit sleeps inside a routine that never uses it, if it's awake at every call" {
  expect_placed("USE / call f / USE / call f / USE / halt / {checking}")
  expect_placed("USE / call g / USE / halt / g: call f / ret / {checking.replace("3", "1")}")
  expect_placed("USE / OFF / call f / USE / halt / f: delay 500 / ON / delay 3 / ret", max_stall: 0)

  // This only pays because it goes on past the return.
  expect_placed(
    "USE / call f / delay 60 / ON / delay 5 / USE / halt / f: bz r1,stop / OFF / delay 60 / ret"
      + " / stop: halt"
  )
}

test "a routine gets no switch if any caller has the unit asleep, and nor does one that it calls" {
  callers = "OFF / delay 500 / call g / delay 500 / ON, 5 / USE / call g / USE / halt"
  expect_placed("{callers} / g: call f / ret / f: bz r1,stop / delay 500 / ret / stop: halt")
  expect_placed(
    "USE / call g / USE / call f / USE / halt"
      + " / f: bz r1,stop / OFF / delay 500 / call g / delay 500 / ON, 3 / ret / stop: halt"
      + " / g: bz r1,done / delay 500 / done: ret"
  )
}

test "a unit sleeps inside a recursive routine" {
  expect_placed(
    "USE / call f / USE / halt" + " / f: bz r1,done / OFF / delay 500 / ON / call f / done: ret"
  )
  expect_placed(
    "call f / delay 500 / halt"
      + " / f: bz r1,stop / OFF / delay 500 / bz r2,done / ON / call f / done: ret / stop: halt"
  )
}

test "a routine that gets no switch still returns only to its caller" {
  expect_placed("OFF / delay 500 / ON / call f / in r1 / USE / call f / USE / halt / f: ret")
}

test "code that nothing reaches is left alone, and doesn't keep a unit awake" {
  expect_placed("OFF / top: jump top / USE / delay 500 / delay 5 / USE / jump top")
}

test "units that switch at one place share an instruction" {
  expect gate(program("delay 900 / delay 5 / vdot r1,r1,r1 / halt"), round_costs(), 0) == program(
    "sleep multiplier+divider+vector / delay 900 / wake multiplier+vector / delay 5"
      + " / vdot r1,r1,r1 / halt"
  )
}

test "an image that already switches is refused" {
  expect gate(program("in r1 / wake none / halt"), round_costs(), 0) fails AlreadyGated { at: 1 }
}

fn try_out(code: [Instruction], table: Costs, seed: u64) -> (Run, List<u32>) {
  var outputs = List<u32>()
  run = machine.run(code, table, Trial { steps: 2000, seed }, value => outputs.push(value))
  (run, outputs)
}

// The passes of the original's loops, by the new address of each closing `bnz`.
fn moved_loops(code: [Instruction], gated: [Instruction]) -> Map<Int, Int> {
  moved = models.new_addresses(gated)
  Map.of(models.slow_loops(code).entry_list(), it => (moved[it.key], it.value))
}

// Returns how many instructions the pass added.
fn expect_no_harm(
  code: [Instruction],
  table: Costs,
  max_stall: u16,
  count_loops: Bool = false,
  keep: [Stretch] = [],
) -> Int {
  gated = gate(code, table, max_stall, count_loops, keep)
  expect models.keeps_stretches(code, gated, models.with_detours(code, keep))
  passes = if count_loops { moved_loops(code, gated) } else { Map<Int, Int>() }
  expect not gated.any(it => it is :wake(_, stall) and stall > max_stall)
  for unit in Unit.all { expect models.keeps_rules(gated, table, unit, passes) }
  audit.audit(gated, table, count_loops: true)
  for seed in 0..4 {
    (before, old_outputs) = try_out(code, table, u64(seed))
    (after, new_outputs) = try_out(gated, table, u64(seed))
    expect new_outputs == old_outputs and after.ending == before.ending
    expect after.cycles == before.cycles + after.switches + after.stall_cycles
    if after.ending is :halted { expect after.energy(table) <= before.energy(table) }
  }

  gated.size - code.size
}

test "random firmware keeps the rules and its output, and never takes more energy" {
  set_time_limit(120s)
  var changed = 0
  for seed in 0..200 {
    for shape in Shape.all {
      if expect_no_harm(random_program(u32(seed), shape), random_costs(u32(seed)), 65535) > 0 {
        changed += 1
      }
    }
  }

  // A pass that did nothing would keep every rule.
  expect changed > 300
}

test "any table of costs does no harm" (seed: u32, shape: Shape, table: Costs, max_stall: u16) {
  _ = expect_no_harm(random_program(seed, shape), table, max_stall)
}

test "any image is either refused for its flow, or gated" (drawn: List<Instruction>, seed: u32) {
  kept = drawn.filter(it => not it.is_switch()) + [:halt]
  code = kept.map(it => it.retargeted(target => u32(Int(target) % kept.size)))
  _ = gate(code, random_costs(seed), 65535) catch BadFlow(_) { return }
}

test "the placement passes its checks on tangled code with many stalls" {
  set_time_limit(120s)
  var stalling = 0
  for seed in 0..2000 {
    gated = gate(samples.busy_program(u32(seed)), random_costs(u32(seed)), 65535)
    if gated.any(it => it is :wake(_, stall) and stall > 0) { stalling += 1 }
  }

  expect stalling > 100
}

test "multiplying every energy by the same number moves no sleep or wake" (seed: u32) {
  code = samples.busy_program(seed)
  var table = random_costs(seed)
  expected = gate(code, table, 65535)

  // Each energy starts below 2^10, so it ends below 2^32.
  for _ in 0..11 {
    table.core *= 4
    for edit own in table.units {
      (own.leak, own.wake_energy) = (4 * own.leak, 4 * own.wake_energy)
    }

    expect gate(code, table, 65535) == expected
  }
}

// FOR takes 1 cycle, and NEXT takes 3.
test "a unit sleeps through a counted loop whose passes outlast its break-even time" {
  expect_placed("USE / OFF / FOR 25 / in r1 / NEXT / ON / delay 5 / USE / halt", count_loops: true)
  expect_placed("USE / FOR 33 / NEXT / delay 5 / USE / halt", count_loops: true)
  expect_placed(
    "USE / OFF / call f / ON, 5 / USE / halt / f: FOR 50 / NEXT / ret",
    count_loops: true,
  )
  expect_placed("USE / FOR 1000 / in r1 / NEXT / delay 5 / USE / halt")
}

test "a wake stalls below a counted loop only if the loop itself pays for that" {
  expect_placed("OFF / delay 500 / FOR 17 / NEXT / ON, 5 / USE / halt", count_loops: true)
  expect_placed(
    "OFF / delay 500 / addi r5,r0,10 / ON / top: delay 2 / addi r5,r5,-1 / bnz r5,top / USE / halt",
    count_loops: true,
  )
  expect_placed("USE / OFF / FOR 50 / NEXT / ON, 5 / USE / halt", count_loops: true)
  expect_placed("USE / delay 2 / FOR 49 / NEXT / USE / halt", count_loops: true)
}

test "a unit that can't sleep through a loop gets the sleep that fits in each pass" {
  expect_placed(
    "USE / OFF / FOR 9 / delay 500 / delay 2 / NEXT / ON, 5 / USE / halt",
    max_stall: 5,
    count_loops: true,
  )
  expect_placed(
    "USE / FOR 9 / OFF / delay 500 / ON / delay 2 / NEXT / USE / halt",
    max_stall: 4,
    count_loops: true,
  )
  expect_placed(
    "USE / FOR 9 / OFF / FOR 99 / NEXT / ON, 2 / NEXT / USE / halt",
    max_stall: 4,
    count_loops: true,
  )

  // Here it's the shortest passes that don't add up to enough.
  expect_placed(
    "USE / FOR 3 / bz r1,end / OFF / delay 500 / ON / end: NEXT / delay 2 / USE / halt",
    count_loops: true,
  )
}

test "a counted loop is ordinary once a routine that it calls has a sleep" {
  expect_placed(
    "OFF / delay 500 / ON / delay 10 / FOR 9 / call f / NEXT / USE / halt"
      + " / f: bz r1,done / OFF / delay 500 / ON / delay 15 / done: ret",
    max_stall: 0,
    count_loops: true,
    wake_cycles: 20,
  )
}

test "a wake above a loop relies on all its passes only if there's no sleep in it" {
  for source in [
    "OFF / delay 500 / delay 9 / addi r5,r0,3 / ON / top: bz r1,end / delay 50 / delay 9",
    "OFF / delay 500 / ON / delay 9 / addi r5,r0,3 / top: bz r1,end / OFF / delay 500 / ON / delay 9",
  ] {
    whole = "{source} / end: addi r5,r5,-1 / bnz r5,top / USE / halt"
    expect_placed(whole, max_stall: 0, count_loops: true, wake_cycles: 12)
  }
}

const stall_limits: [u16; 3] = [0, 8, 65535]

test "firmware with counted loops keeps the rules and its output, with the option or without" {
  set_time_limit(120s)
  var relying = 0
  for seed in 0..150 {
    for shape in Shape.all {
      (code, table) = (samples.looping_program(u32(seed), shape), random_costs(u32(seed)))
      max_stall = stall_limits[seed % 3]
      for count_loops in [false, true] { _ = expect_no_harm(code, table, max_stall, count_loops) }
      audit.audit(gate(code, table, max_stall, true), table) catch audit.Breach(_) { relying += 1 }
    }
  }

  // A pass that ignored the counts would keep every rule.
  expect relying > 50
}

test "any table does no harm with counted loops" (
  seed: u32,
  shape: Shape,
  table: Costs,
  max_stall: u16,
) {
  set_time_limit(120s)
  _ = expect_no_harm(samples.looping_program(seed, shape), table, max_stall, count_loops: true)
}

test "the placement passes its checks on many counted loops, even with slow wakes" {
  set_time_limit(120s)
  var stalling = 0
  for seed in 0..1500 {
    var table = random_costs(u32(seed))
    for edit own in table.units { own.wake_cycles *= u16(1 + seed % 5) }
    code = samples.looping_program(u32(seed), Shape.all[seed % 2])
    gated = gate(code, table, stall_limits[seed % 3], count_loops: true)
    found = Flow.of(gated, count_loops: true).loops.all
    stalling += found.count(it => gated[it.end + 1] is :wake(_, stall) and stall > 0)
  }

  expect stalling > 0
}

// Turns the call of each routine that starts with a check into a jump, and its return into a jump
// back. Those take the same time, so it's as if the routine were written in place of the call.
fn without_calls(code: [Instruction]) -> List<Instruction> {
  var joined: List<Instruction> = copy code
  for at, instruction in code {
    :call(target) = instruction else continue
    if code[target] is not :branch(_, _, _) { continue }
    length = code[target..].find(:ret) else panic("each routine returns")
    joined[at] = :jump(target)
    joined[target + length] = :jump(u32(at + 1))
  }

  joined
}

fn switches(gated: [Instruction]) -> List<Instruction?> {
  gated.map(it => if it.is_switch() { some(it) } else { none })
}

test "a unit that's awake at a call sleeps just as if the routine were written in its place" {
  for seed in 0..1000 {
    code = samples.waiting_program(u32(seed))
    (max_stall, count_loops) = (stall_limits[seed % 3], seed % 2 == 0)
    expect switches(gate(code, multiplier_only(), max_stall, count_loops))
      == switches(gate(without_calls(code), multiplier_only(), max_stall, count_loops))
  }
}

test "a sleep moves to just after a stretch, and a wake to just before it" {
  expect_placed("[ USE / delay 500 ] / OFF / delay 101 / halt")
  expect_placed("OFF / delay 101 / ON / [ delay 500 / delay 5 / USE ] / halt")
  expect_placed("OFF / delay 500 / ON, 3 / [ delay 2 / USE ] / halt")
  expect_placed("OFF / delay 500 / ON / delay 9 / [ USE ] / halt", max_stall: 0)
  expect_placed("[ USE / bz r1,out / in r1 ] / OFF / delay 500 / out: OFF / delay 500 / halt")
}

test "a sleep that a stretch leaves too short is dropped" {
  expect_placed("[ USE / delay 500 ] / delay 100 / halt")
  expect_placed("delay 100 / [ delay 500 / delay 5 / USE ] / halt")
  expect_placed("[ USE / delay 500 / delay 5 / USE / delay 500 / halt ]")
}

test "a unit sleeps right through a stretch that doesn't use it" {
  expect_placed("USE / OFF / [ delay 60 / delay 60 ] / ON / delay 5 / USE / halt")
  expect_placed("USE / OFF / [ in r1 / delay 500 ] / ON, 5 / USE / halt")
  expect_placed("OFF / [ top: delay 500 / out r1 / jump top ]")
}

test "a wake stalls after a stretch if the shortest run pays, and otherwise goes before it" {
  expect_placed("OFF / delay 500 / [ delay 50 / out r1 ] / ON, 5 / USE / halt")
  expect_placed("OFF / delay 500 / ON / [ delay 49 / out r1 ] / USE / halt")
  expect_placed("OFF / delay 500 / ON / [ delay 500 / out r1 ] / USE / halt", max_stall: 4)

  // The sleep as a whole still has to outlast the break-even time, besides paying for the stall.
  expect_placed("USE / OFF / [ delay 150 / out r1 ] / ON, 5 / USE / halt")
  expect_placed("USE / [ delay 149 / out r1 ] / USE / halt")

  // With nothing kept, this loop would have the unit awake.
  expect_placed("OFF / delay 500 / [ top: delay 60 / bz r1,top ] / ON, 5 / USE / halt")
}

test "a run through a stretch may start in its middle, or take a detour" {
  expect_placed(
    "OFF / delay 500 / ON / bz r1,middle / [ delay 500 / middle: delay 9 ] / USE / halt"
  )
  source = "[ bz r1,arm / delay 500 / back: out r1 ]"
  expect_placed("OFF / delay 500 / {source} / ON, 5 / USE / halt / arm: delay 46 / jump back")
  expect_placed("OFF / delay 500 / ON / {source} / USE / halt / arm: delay 45 / jump back")
}

test "a run through a stretch may start at a counted loop's label, or in its last pass" {
  ending = "addi r5,r5,-1 / bnz r5,top / out r1 ] / ON, 5 / USE / halt"
  for start in ["addi r5,r0,9 / [ top: delay 3", "addi r5,r0,9 / top: in r1 / [ delay 47"] {
    expect_placed("OFF / delay 500 / {start} / {ending}", count_loops: true)
  }
}

test "a wake stalls wherever a stretch's jump or return leads" {
  expect_placed("OFF / [ delay 500 / jump on ] / halt / on: ON, 5 / USE / halt")
  expect_placed("call f / ON, 5 / USE / halt / f: USE / OFF / [ delay 500 / ret ]")
}

test "a wake stalls at a label that other paths share only if they can all pay" {
  expect_placed("OFF / delay 150 / in r1 / top: ON, 5 / USE / OFF / [ delay 500 / jump top ]")
  expect_placed("OFF / delay 120 / ON / delay 5 / top: USE / [ delay 500 / jump top ]")
}

test "a stretch that calls a routine that uses the unit doesn't pay for a stall" {
  expect_placed("[ call f / delay 500 / out r1 ] / USE / halt / f: USE / ret")
}

test "a wake stalls just after an idle stretch exactly if that's allowed and the stretch pays" {
  var stalling = 0
  for seed in 0..1500 {
    (late_by, max_stall, count_loops) = (1 + seed % 4, u16(seed / 4 % 6), seed / 24 % 2 == 0)
    code = samples.shorthand(
      "delay 900 / delay 9 / {samples.idle_lines(u32(seed))}"
        + " / after: delay {5 - late_by} / USE / halt / wait: delay 20 / ret"
    )
    after = code.size - 5
    passes = if count_loops { models.slow_loops(code) } else { Map<Int, Int>() }
    to_use = models.slow_distances(code, :multiplier, passes).get(1) else panic("it's reached")
    shortest_run = to_use - 9 - (5 - late_by)

    keep = [Stretch { first: 2, last: after - 1 }]
    gated = gate(code, multiplier_only(), max_stall, count_loops, keep)
    expect gated.size == code.size + 2 and gated[0] is :sleep(_)
    if late_by <= max_stall and shortest_run > 10 * late_by {
      expect gated[after + 1] == :wake(1, u16(late_by))
      stalling += 1
    } else {
      expect gated[..4].any(it => it is :wake(_, 0))
    }
  }

  expect 300 < stalling < 1200
}

test "a switch goes below a stretch's first label, unless kept code leads there" {
  expect_placed("bz r1,rest / USE / halt / rest: OFF / [ delay 500 / halt ]")
  expect_placed("[ bz r1,rest ] / USE / halt / [ rest: delay 500 / halt ]")
  expect_placed("[ USE / call f ] / halt / f: OFF / delay 500 / ON, 5 / USE / ret")
  expect_placed("[ USE / call f ] / halt / [ f: delay 500 ] / USE / ret", max_stall: 0)
  expect_placed("[ USE / call f ] / halt / [ f: delay 500 / USE / ret ]")
}

test "a routine that a stretch calls is gated as usual" {
  expect_placed(
    "OFF / [ call f / out r1 / call f ] / delay 500 / halt"
      + " / f: delay 500 / ON / delay 5 / USE / OFF / ret"
  )
  expect_placed("[ USE / call f / USE ] / halt / f: USE / OFF / delay 500 / ON / delay 3 / ret")

  // One that never uses the unit gets no switch, however deep it is.
  expect_placed("[ USE / call f / USE ] / halt / f: delay 500 / ret")
  expect_placed(
    "[ call g ] / halt / g: USE / call f / USE / ret / f: bz r1,done / delay 500 / done: ret"
  )
  expect_placed(
    "[ USE / bz r1,arm / back: USE / halt ] / arm: call f / jump back / f: delay 500 / ret"
  )
}

test "a unit that's awake at a kept jump is awake at every jump to the same label" {
  expect_placed(
    "bz r1,other / [ USE / jump rest ] / [ other: delay 500 / jump rest ] / halt"
      + " / rest: OFF / delay 500 / halt"
  )
}

test "a detour is kept, but a new visit is gated as usual" {
  expect_placed("[ top: USE / next: bz r1,arm / halt ] / arm: delay 500 / jump next")
  expect_placed("[ top: USE / bz r1,arm / halt ] / arm: OFF / delay 500 / ON, 3 / jump top")
}

test "a unit sleeps through a kept counted loop, or else gets no sleep in its passes" {
  expect_placed(
    "USE / OFF / [ FOR 9 / delay 500 / delay 2 / NEXT ] / ON, 5 / USE / halt",
    count_loops: true,
  )
  expect_placed(
    "OFF / delay 500 / ON / [ FOR 9 / delay 500 / delay 2 / NEXT ] / USE / halt",
    max_stall: 4,
    count_loops: true,
  )
  expect_placed(
    "USE / FOR 9 / OFF / delay 500 / ON / delay 2 / [ NEXT / USE ] / halt",
    count_loops: true,
  )
}

test "a wake still relies on one pass of a loop that has a sleep in it, and whose end is kept" {
  expect_placed(
    "OFF / delay 500 / ON / delay 7 / addi r5,r0,3 / top: bz r1,end / OFF / delay 500 / ON / delay 9"
      + " / end: addi r5,r5,-1 / [ bnz r5,top / USE ] / halt",
    max_stall: 0,
    count_loops: true,
    wake_cycles: 12,
  )
}

test "a kept loop sends its bits as far apart as before" {
  code = samples.shorthand("top: out r1 / delay 390 / delay 5 / USE / jump top")
  whole: List<Stretch> = [Stretch { first: 0, last: 4 }]
  for (keep, period) in [(List<Stretch>(), 402), (whole, 400)] {
    gated = gate(code, round_costs(), 0, keep: keep)
    sent_at = [6, 11].map(steps => {
      machine.run(gated, round_costs(), Trial { steps: u32(steps), seed: 1 }, _ => {}).cycles
    })

    expect sent_at[1] - sent_at[0] == period
  }
}

fn any_program(seed: u32) -> List<Instruction> {
  shape = Shape.all[seed / 3 % 2]
  match seed % 3 {
    0 => random_program(seed, shape)
    1 => samples.looping_program(seed, shape)
    else => samples.busy_program(seed)
  }
}

test "random stretches are kept, and the firmware keeps the rules and its output" {
  set_time_limit(120s)
  var changed = 0
  for seed in 0..300 {
    (code, table) = (any_program(u32(seed)), random_costs(u32(seed)))
    keep = samples.random_stretches(u32(seed), code.size)
    max_stall = stall_limits[seed / 6 % 3]
    for count_loops in [false, true] {
      if expect_no_harm(code, table, max_stall, count_loops, keep) > 0 { changed += 1 }
    }
  }

  // A pass that did nothing would keep every stretch.
  expect changed > 300
}

// Whether a unit is switched in a routine that never uses it, and that kept code can call.
fn switches_below(code: [Instruction], gated: [Instruction], keep: [Stretch]) -> Bool {
  flow = Flow.of(code)
  var is_called = List.filled(flow.routine_count(), false)
  for stretch in keep {
    for at in stretch.first..=stretch.last {
      if flow.is_reached[at] and code[at] is :call(to) { is_called[flow.routine[to]] = true }
    }
  }

  is_timed = flow.calls.descendants(is_called)
  moved = models.new_addresses(gated)
  Unit.all.any(unit => {
    roles = flow.roles(code, unit)
    any at, routine in flow.routine {
      just_above = gated[(if at == 0 { 0 } else { moved[at - 1] + 1 })..moved[at]]
      is_timed[routine] and roles[routine] is :passive and just_above.any(it => it.switches(unit))
    }
  })
}

// A stretch can also pay for a stall where the unit was awake before, but none of these does.
test "stretches change the image only if a switch would have gone inside one, or its calls" {
  set_time_limit(120s)
  var same = 0, moved = 0
  for seed in 0..2000 {
    (code, table) = (any_program(u32(seed)), random_costs(u32(seed)))
    keep = samples.random_stretches(u32(seed), code.size)
    (max_stall, count_loops) = (stall_limits[seed / 6 % 3], seed / 18 % 2 == 0)
    usual = gate(code, table, max_stall, count_loops)
    gated = gate(code, table, max_stall, count_loops, keep)
    whole = models.with_detours(code, keep)
    expect models.keeps_stretches(code, gated, whole) and not switches_below(code, gated, whole)
    expect (gated == usual)
      == (models.keeps_stretches(code, usual, whole) and not switches_below(code, usual, whole))
    if gated == usual { same += 1 } else { moved += 1 }
  }

  expect same > 300 and moved > 300
}
