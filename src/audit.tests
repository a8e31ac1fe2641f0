import ./samples { Shape, random_program, round_costs, shorthand }

// In these tests, the multiplier takes 5 cycles to wake, and breaks even at 100.
fn verdict(source: Str, count_loops: Bool = false) -> (Int, Problem)? {
  audit(shorthand(source), round_costs(), [], count_loops) catch Breach(breach) {
    return (breach.at, breach.problem)
  }

  none
}

test "the wake time and the break-even time are exact" {
  expect verdict("OFF / delay 101 / ON / delay 5 / USE / halt") is none
  expect verdict("OFF / delay 101 / ON, 2 / delay 3 / USE / halt") is none
  expect verdict("OFF / delay 100 / ON / delay 5 / USE / halt") == (0, :short_sleep)
  expect verdict("OFF / delay 101 / ON / delay 4 / USE / halt") == (2, :woken_late)
  expect verdict("OFF / delay 101 / USE / halt") == (2, :used_asleep)
}

test "one bad path is enough" {
  expect verdict("OFF / bz r1,up / delay 500 / up: ON / halt") == (0, :short_sleep)
  expect verdict("OFF / delay 500 / ON / bz r1,use / delay 9 / use: USE / halt") == (2, :woken_late)
  expect verdict("top: USE / OFF / delay 500 / jump top") == (3, :paths_disagree)
  expect verdict("OFF / delay 500 / ON / ON / halt") == (3, :needless_wake)
}

test "paths that disagree may meet at a sleep, which has to be long enough by itself" {
  expect verdict("bz r1,join / OFF / delay 500 / join: OFF / delay 101 / halt") is none
  expect verdict("OFF / OFF / delay 101 / ON / OFF / delay 101 / halt") is none
  expect verdict("OFF / delay 500 / OFF / delay 100 / halt") == (2, :short_sleep)
}

test "calls count for their shortest run, and a halt inside one ends a sleep" {
  expect verdict("call f / OFF / call f / ON / halt / f: delay 97 / ret") is none
  expect verdict("call f / OFF / call f / ON / halt / f: delay 96 / ret") == (1, :short_sleep)
  expect verdict("OFF / call f / delay 500 / halt / f: bz r1,stop / ret / stop: halt")
    == (0, :short_sleep)
}

test "a switch in a routine has to suit each of its callers" {
  routine = "f: OFF / delay 500 / ON / ret"
  expect verdict("call f / delay 3 / USE / call f / delay 3 / USE / halt / {routine}") is none
  expect verdict("call f / delay 3 / USE / call f / delay 2 / USE / halt / {routine}")
    == (9, :woken_late)
}

test "firmware that never sleeps keeps the rules" (seed: u32, shape: Shape) {
  audit(random_program(seed, shape), round_costs())
}

fn is_paid_for(source: Str, count_loops: Bool = false) -> Bool {
  code = shorthand(source)

  // Each of these keeps the rules, and only a toll is in question.
  audit(code, round_costs(), [], count_loops)
  payers = code.map(it => if it.is_switch() { some(Unit.multiplier) } else { none })
  audit(code, round_costs(), payers, count_loops) catch Breach(_) { return false }
  true
}

// Each cycle of a stall takes ten cycles of sleep to pay for.
test "a payer's sleep has to cover its stall, on every path" {
  expect is_paid_for("OFF / delay 151 / ON, 5 / USE / OFF / delay 101 / ON / halt")
  expect not is_paid_for("OFF / delay 150 / ON, 5 / USE / halt")
  expect not is_paid_for("OFF / delay 148 / bz r1,up / delay 500 / up: ON, 5 / USE / halt")
}

test "a sleep that finds its payer asleep has to be paid for too" {
  expect is_paid_for("OFF / delay 101 / OFF / delay 101 / halt")
  expect not is_paid_for("OFF / OFF / OFF / delay 101 / halt")
}

fn counted_verdict(source: Str) -> (Int, Problem)? { verdict(source, count_loops: true) }

// FOR takes 1 cycle, and NEXT takes 3.
test "a counted loop goes toward a sleep for exactly its passes" {
  expect counted_verdict("OFF / FOR 25 / in r1 / NEXT / halt") is none
  expect counted_verdict("OFF / FOR 33 / NEXT / halt") == (0, :short_sleep)
  expect counted_verdict("OFF / call f / halt / f: FOR 32 / NEXT / ret") is none
  expect counted_verdict("OFF / call f / halt / f: FOR 19 / delay 2 / NEXT / ret")
    == (0, :short_sleep)
  expect verdict("OFF / FOR 25 / in r1 / NEXT / halt") == (0, :short_sleep)
}

test "a switch right above a loop's label has all the passes ahead" {
  body = "top: addi r5,r5,-1 / bnz r5,top"
  expect counted_verdict("addi r5,r0,33 / OFF / {body} / delay 2 / halt") is none
  expect counted_verdict("addi r5,r0,33 / OFF / {body} / delay 1 / halt") == (1, :short_sleep)
  expect counted_verdict("OFF / delay 101 / addi r5,r0,2 / ON / {body} / USE / halt") is none
  expect counted_verdict("OFF / delay 101 / addi r5,r0,1 / ON, 1 / {body} / USE / halt")
    == (3, :woken_late)
}

test "a loop that may switch the unit counts for one pass" {
  source =
    "OFF / delay 101 / ON / addi r5,r0,9 / top: bz r1,end / NAP / end: addi r5,r5,-1 / bnz r5,top"
  var table = round_costs()
  table.units[Int(Unit.multiplier)].wake_cycles = 7
  audit(shorthand(source.replace("NAP", "delay 200") + " / USE / halt"), table, [], true)
  napping = shorthand(source.replace("NAP", "OFF / delay 200 / ON, 7") + " / USE / halt")
  expect audit(napping, table, [], true) fails Breach {
    unit: :multiplier,
    at: 2,
    problem: :woken_late,
  }
}

test "a counted loop can pay for a stall" {
  expect is_paid_for("OFF / FOR 50 / NEXT / ON, 5 / USE / halt", count_loops: true)
  expect not is_paid_for("OFF / delay 2 / FOR 49 / NEXT / ON, 5 / USE / halt", count_loops: true)
}

test "loops too long to count pay for any sleep, unless the unit doesn't leak" {
  nest = "FOR 32767 / ".repeat(15) + "NEXT / ".repeat(15)
  expect is_paid_for(
    "OFF / {nest}call f / ON, 5 / USE / halt / f: {nest}{nest}ret",
    count_loops: true,
  )
  source = "addi r1,r0,9 / sleep checksum / top: addi r1,r1,-1 / bnz r1,top / idle: jump idle"
  expect counted_verdict(source) == (1, :short_sleep)
}

fn is_accepted(code: [Instruction], table: Costs, count_loops: Bool) -> Bool {
  audit(code, table, [], count_loops) catch Breach(_) { return false }
  true
}

test "counting loops only adds to what's accepted, wherever the switches are" {
  set_time_limit(120s)
  var both = 0, only_counted = 0
  for seed in 0..2000 {
    code = samples.with_stray_switches(samples.looping_program(u32(seed), :wild), u32(seed))
    table = samples.random_costs(u32(seed))
    if is_accepted(code, table, false) {
      expect is_accepted(code, table, true)
      both += 1
    } else if is_accepted(code, table, true) {
      only_counted += 1
    }
  }

  expect both > 0 and only_counted > 0
}
