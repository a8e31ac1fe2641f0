// A certificate has a fact about one unit for each address that can be reached. Checking each
// instruction against its neighbors' facts shows that the rules hold on every path, however long
// it is and however deep its calls go. So the code that finds the facts needn't be trusted.
part proofs/certificate

import ./credit
import ./instructions { Instruction, Unit }
import ./loops { Loops }
import ./passes
import ./rules { AnyPath, Limits, State, Toll }
import ./timing { Cycles, far }

// The unit is `either` where that makes no difference: in a passive routine, or at its own sleep.
pub type Power = awake | asleep | either

// This is more than any wake time, toll or break-even time, unless the unit never breaks even.
const longest_wait = far / 4

// A time this long covers a break-even time and a toll, so it doesn't matter if it was capped.
const plenty = 2 * longest_wait

// A margin is negative where a toll is more than the time that's left before it's due.
pub type Margin = Int where -longest_wait <= it <= far

// What's known about the return from the current routine.
pub type Exit =
  | no_return
  | unchanged(Cycles)  // At least this long passes first, and the unit isn't switched.
  | settled(is_asleep: Bool, margin: Margin)  // Every caller is ready for this state.

// At least `margin` cycles pass before an awake unit is used, or before a sleep ends. Any toll
// on the way is taken off.
pub data Fact { power: Power, margin: Margin, exit: Exit }

pub type Problem = used_asleep | woken_late | short_sleep | needless_wake | paths_disagree

pub data Violation { at: Size, problem: Problem }

// Returns the first instruction that breaks a rule, or that doesn't fit the facts.
pub fn check(
  code: [Instruction],
  unit: Unit,
  limits: Limits,
  facts: [Fact?],
  tolls: [Toll] = [],
  counting: Loops = Loops([]),
) -> Violation? {
  claim if result is none {
    every path: AnyPath {
      if credit.is_earned(code, counting, path.choices) {
        rules.keeps_rules(code, unit, limits, path.choices)
      }
    }
  }

  claim if result is none {
    every path: AnyPath {
      if credit.is_earned(code, counting, path.choices) {
        rules.pays_tolls(code, unit, limits, tolls, path.choices)
      }
    }
  }

  if facts.size != code.size or not starts_awake(facts) {
    return Violation { at: 0, problem: :paths_disagree }
  }

  for at in 0..code.size {
    if problem_at(code, unit, limits, facts, counting, at) is some(problem) {
      return Violation { at, problem }
    }
  }

  if tolls.first_where(toll => not allows_for(code, unit, facts, toll)) is some(unpaid) {
    return Violation { at: unpaid.at, problem: :short_sleep }
  }

  prove every path: AnyPath {
    if credit.is_earned(code, counting, path.choices) {
      rules.keeps_rules(code, unit, limits, path.choices)
        and rules.pays_tolls(code, unit, limits, tolls, path.choices)
    }
  } by {
    every_path_is_safe(code, unit, limits, facts, counting, path.choices)
  }

  none
}

// A toll has to be at a switch, so that it isn't in a loop whose passes are still to be made.
fn allows_for(code: [Instruction], unit: Unit, facts: [Fact?], toll: Toll) -> Bool {
  fact = fact_at(facts, toll.at) else return true
  code[toll.at].switches(unit) and fact.margin <= -toll.cycles
}

fn starts_awake(facts: [Fact?]) -> Bool {
  fact_at(facts, 0) is some(first) and keeps_power(:awake, 0, 0, first) and first.exit is :no_return
}

fn fact_at(facts: [Fact?], at: Int) -> Fact? {
  if 0 <= at < facts.size { facts[at] } else { none }
}

fn problem_at(
  code: [Instruction],
  unit: Unit,
  limits: Limits,
  facts: [Fact?],
  counting: Loops,
  at: Size,
) -> Problem? {
  require at < code.size

  fact = try fact_at(facts, at)
  instruction = code[at]
  below = fact_at(facts, at + 1)
  cycles: Cycles = instruction.cycles()
  repeats = counting.credit(unit, at)
  fits = match instruction {
    :compute(operation, _, _, _) if unit.is_in(operation.units) => {
      if fact.power is not :awake { return :used_asleep }
      fact.margin == 0 and leads_to(fact, cycles + repeats, below)
    }
    :sleep(units) if unit.is_in(units) => {
      next = below else return :paths_disagree
      if min(next.margin + repeats, longest_wait) <= limits.break_even { return :short_sleep }
      next.power is not :awake and keeps_settled_exit(fact.exit, next.exit)
    }
    :wake(units, stall) if unit.is_in(units) => {
      if fact.power is not :asleep { return :needless_wake }
      next = below else return :paths_disagree
      if next.power is :awake and next.margin + repeats + stall < limits.wake_cycles {
        return :woken_late
      }

      fact.margin <= 0 and next.power is not :asleep and keeps_settled_exit(fact.exit, next.exit)
    }
    :jump(target) => leads_to(fact, cycles, fact_at(facts, target))
    :branch(_, _, target) => leads_to(
      fact,
      cycles - counting.refund(unit, at),
      fact_at(facts, target),
    ) and leads_to(fact, cycles, below)
    :call(target) => call_fits(fact, cycles, fact_at(facts, target), below)
    :ret => return_fits(fact, cycles)
    :halt => fact.power is :awake or fact.margin == 0
    else => leads_to(fact, cycles + repeats, below)
  }

  if fits { none } else { :paths_disagree }
}

// Whether `next` holds, in the same routine, once these cycles have passed without a switch.
fn leads_to(fact: Fact, cycles: Int, next: Fact?) -> Bool {
  to = next else return false
  keeps_power(fact.power, fact.margin, cycles, to) and match (fact.exit, to.exit) {
    (:unchanged(from_here), :unchanged(from_there)) => is_at_most(from_here, cycles, from_there)
    else => keeps_settled_exit(fact.exit, to.exit)
  }
}

// The margin of an `either` is to the end of a sleep, so it doesn't matter to a unit that's awake.
fn keeps_power(from: Power, margin: Margin, cycles: Int, to: Fact) -> Bool {
  if from is :awake and to.power is :either { return true }
  (to.power == from or to.power is :either) and is_at_most(margin, cycles, to.margin)
}

// `cycles` is negative where a pass is given back, which a time that was capped can't show.
fn is_at_most(time: Margin, cycles: Int, rest: Margin) -> Bool {
  time - rest <= cycles or (cycles < 0 and rest >= plenty)
}

fn keeps_settled_exit(exit: Exit, next: Exit) -> Bool {
  next is :no_return or (next is :settled(_, _) and next == exit)
}

fn call_fits(fact: Fact, cycles: Cycles, callee: Fact?, below: Fact?) -> Bool {
  entry = callee else return false
  keeps_power(fact.power, fact.margin, cycles, entry) and match entry.exit {
    :no_return => true
    :unchanged(inside) => leads_to(fact, cycles + inside, below)
    :settled(is_asleep, margin) => below is some(next)
      and keeps_power(power(is_asleep), margin, 0, next)
      and keeps_settled_exit(fact.exit, next.exit)
  }
}

fn return_fits(fact: Fact, cycles: Cycles) -> Bool {
  match fact.exit {
    :no_return => false
    :unchanged(left) => left <= cycles
    :settled(is_asleep, margin) => fact.power == power(is_asleep) and fact.margin <= cycles + margin
  }
}

pub fn power(is_asleep: Bool) -> Power {
  if is_asleep { :asleep } else { :awake }
}
