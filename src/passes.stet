// What a counted loop is, and what it means for a path to make its passes. None of this runs.
part proofs/passes

import ./effects { Effect, Effects }
import ./instructions { Instruction, Register, Unit }
import ./loops { Loop }
import ./rules { Limits, State }
import ./survey { Survey }

// The paths that the rules have to hold on. Unless loops are counted, that's all of them.
pub spec fn is_covered(code: [Instruction], count_loops: Bool, path: [Bool]) -> Bool {
  not count_loops or every counted: Loop {
    if is_counted(code, counted) { are_made(code, counted, path) }
  }
}

// Each time that the loop is entered, its closing `bnz` falls through on the Nth run, and no other.
pub spec fn are_made(code: [Instruction], counted: Loop, path: [Bool]) -> Bool {
  if path.size == 0 { return true }
  earlier = path[..path.size - 1]
  are_made(code, counted, earlier)
    and (place_after(code, earlier).at != counted.end
      or path[path.size - 1] == (left_after(code, counted, path) != 0))
}

// N, less the runs of the closing `bnz` since the loop was last entered. It's 0 until then.
pub spec fn left_after(code: [Instruction], counted: Loop, path: [Bool]) -> Int {
  if path.size == 0 { return 0 }
  earlier = path[..path.size - 1]
  left_step(counted, place_after(code, earlier).at, left_after(code, counted, earlier))
}

pub spec fn left_step(counted: Loop, at: Int, left: Int) -> Int {
  if at == counted.start - 1 { counted.passes } else if at == counted.end { left - 1 } else { left }
}

// A complete survey may have more than can run, but that only makes the conditions harder to meet.
pub spec fn is_counted(code: [Instruction], counted: Loop) -> Bool {
  any known: Survey { meets_conditions(code, known, counted) }
}

// These are the five conditions in README.md.
pub spec fn meets_conditions(code: [Instruction], known: Survey, counted: Loop) -> Bool {
  Loop { counter, passes, setup, start, label, decrement, end, .. } = counted
  known.is_complete(code)
    and counter != 0
    and setup < start <= label <= decrement < end < code.size
    and code[setup] == :add_constant(counter, 0, passes)
    and code[decrement] == :add_constant(counter, counter, -1)
    and (code[end] is :branch(:nonzero, tested, target) and tested == counter and target == label)
    and every at in 0..code.size {
      if known.reaches(at) {
        belongs(known, counted, at, code[at]) and not intrudes(counted, at, code[at])
      }
    }
}

pub spec fn belongs(known: Survey, counted: Loop, at: Int, instruction: Instruction) -> Bool {
  Loop { counter, setup, start, label, decrement, end, .. } = counted
  if at <= setup or at == decrement or at >= end { return true }
  if at < start {
    return not effects.has(instruction, :writes(counter))
      and instruction is not :jump(_) | :branch(_, _, _) | :call(_) | :ret | :halt
  }

  if not label <= at < decrement and instruction is not :sleep(_) | :wake(_, _) { return false }
  match instruction {
    :jump(to) | :branch(_, _, to) => start <= to <= decrement
    :call(to) => known.ahead.get(to) is some(does) and is_harmless(counted, does)
    :ret => false
    else => is_harmless(counted, effects.of(instruction))
  }
}

pub spec fn is_harmless(counted: Loop, does: Effects) -> Bool {
  not Effect.writes(counted.counter).is_in(does)
    and not Effect.halts.is_in(does)
    and effects.includes(counted.effects, does)
}

pub spec fn intrudes(counted: Loop, at: Int, instruction: Instruction) -> Bool {
  instruction is :jump(to) | :branch(_, _, to) | :call(to)
    and counted.setup < to <= counted.end
    and (instruction is :call(_) or not counted.start <= at <= counted.end)
}

// A run can only take a path on which each branch obeys its register, wherever `addi` alone decides
// what that holds. So this allows for any readings, any memory and any other arithmetic.
pub spec fn is_possible(code: [Instruction], path: [Bool]) -> Bool {
  if path.size == 0 { return true }
  earlier = path[..path.size - 1]
  if not is_possible(code, earlier) { return false }
  some(:branch(condition, tested, _)) = code.get(place_after(code, earlier).at) else return true
  value = value_after(code, tested, earlier) else return true
  path[path.size - 1] == if condition is :zero { value == 0 } else { value != 0 }
}

pub spec fn value_after(code: [Instruction], register: Register, path: [Bool]) -> u32? {
  if path.size == 0 { return none }
  earlier = path[..path.size - 1]
  instruction = try code.get(place_after(code, earlier).at)
  value_step(instruction, register, value_after(code, register, earlier))
}

pub spec fn value_step(instruction: Instruction, register: Register, value: u32?) -> u32? {
  if register == 0 { return none }
  if not effects.has(instruction, :writes(register)) { return value }
  :add_constant(_, from, constant) = instruction else return none
  if from == 0 { return u32.wrap(constant) }
  if from == register and value is some(held) { held +% u32.wrap(constant) } else { none }
}

// Every unit sees the same address and stack, whatever its limits.
pub spec fn place_after(code: [Instruction], path: [Bool]) -> State {
  rules.state_after(code, :multiplier, Limits { wake_cycles: 0, break_even: 0 }, path)
}

// This is rule 10.
pub proof fn every_run_makes_its_passes(code: [Instruction], path: [Bool]) {
  require is_possible(code, path)
  claim is_covered(code, true, path)

  prove every counted: Loop {
    if is_counted(code, counted) { are_made(code, counted, path) }
  } by {
    prove every known: Survey {
      if meets_conditions(code, known, counted) { are_made(code, counted, path) }
    } by {
      a_run_makes_its_passes(code, known, counted, path)
    }
  }
}

pub spec fn ends_idle_time(code: [Instruction], unit: Unit, at: Int) -> Bool {
  code.get(at) is some(next) and (next is :halt or effects.has(next, :touches(unit)))
}

// A loop has passes left at its closing `bnz`. It has none when it's about to be entered, or when a
// unit that it leaves idle is about to be used or switched, or the firmware is about to halt.
pub spec fn may_have_left(
  code: [Instruction],
  counted: Loop,
  unit: Unit,
  at: Int,
  left: Int,
) -> Bool {
  if at == counted.end {
    return left > 0 and at >= counted.start and code.get(at) is some(:branch(_, _, _))
  }

  left == 0
    or (at != counted.start - 1
      and not (counted.leaves_idle(unit) and ends_idle_time(code, unit, at)))
}

pub proof fn passes_are_left_only_inside(
  code: [Instruction],
  counted: Loop,
  unit: Unit,
  path: [Bool],
) {
  require is_counted(code, counted), are_made(code, counted, path)

  spec at = place_after(code, path).at
  spec left = left_after(code, counted, path)
  claim may_have_left(code, counted, unit, at, left)

  prove every known: Survey {
    if meets_conditions(code, known, counted) { may_have_left(code, counted, unit, at, left) }
  } by {
    a_path_is_tracked(code, known, counted, path)
    value = value_after(code, counted.counter, path)
    tracked_passes_may_be_left(code, known, counted, unit, place_after(code, path), left, value)
  }
}

pub proof fn units_share_a_place(code: [Instruction], unit: Unit, limits: Limits, path: [Bool]) {
  spec own = rules.state_after(code, unit, limits, path)
  claim own.at == place_after(code, path).at and own.stack == place_after(code, path).stack

  if path.size > 0 {
    units_share_a_place(code, unit, limits, path[..path.size - 1])
  }
}
