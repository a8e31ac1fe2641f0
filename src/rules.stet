// What it means for an image to treat a unit well. None of this runs: it's what is proved of the
// images that certificate.stet accepts.
import ./datasheet
import ./instructions { Instruction, Unit }
import ./timing { Cycles }

pub data Limits { wake_cycles: u16, break_even: Cycles }

// The processor as one unit sees it. `since` counts the cycles since its last sleep or wake.
pub spec data State { at: Int, stack: List<Int>, is_asleep: Bool, since: Int }

// A claim about every list only covers those that fit in memory, and this has no such limit.
pub spec data AnyPath { choices: List<Bool> }

// A path has one item for each instruction that has run, which says whether a branch is taken.
pub spec fn keeps_rules(code: [Instruction], unit: Unit, limits: Limits, path: [Bool]) -> Bool {
  is_allowed(code, unit, limits, state_after(code, unit, limits, path))
}

// A unit that's asleep at this address has to be this many cycles past its break-even time.
pub data Toll { at: Size, cycles: Cycles }

pub spec fn pays_tolls(
  code: [Instruction],
  unit: Unit,
  limits: Limits,
  tolls: [Toll],
  path: [Bool],
) -> Bool {
  state = state_after(code, unit, limits, path)
  every toll in tolls {
    if toll.at == state.at and state.is_asleep { state.since > limits.break_even + toll.cycles }
  }
}

// Whether the next instruction may run.
pub spec fn is_allowed(code: [Instruction], unit: Unit, limits: Limits, state: State) -> Bool {
  if not 0 <= state.at < code.size { return false }
  is_ready = not state.is_asleep and state.since >= limits.wake_cycles
  has_paid_off = state.since > limits.break_even
  if datasheet.needs(code[state.at], unit) { return is_ready }
  match code[state.at] {
    :wake(units, _) if unit.is_in(units) => state.is_asleep and has_paid_off
    :halt => not state.is_asleep or has_paid_off
    :ret => state.stack.size > 0
    else => true
  }
}

// At reset, the unit is awake and ready.
pub spec fn state_after(code: [Instruction], unit: Unit, limits: Limits, path: [Bool]) -> State {
  if path.size == 0 {
    return State { at: 0, stack: [], is_asleep: false, since: limits.wake_cycles }
  }

  step(code, unit, state_after(code, unit, limits, path[..path.size - 1]), path[path.size - 1])
}

pub spec fn step(code: [Instruction], unit: Unit, state: State, is_taken: Bool) -> State {
  if not 0 <= state.at < code.size { return state }
  next = State { ..state, at: state.at + 1, since: state.since + datasheet.cycles(code[state.at]) }
  match code[state.at] {
    :sleep(units) if unit.is_in(units) => State { ..next, is_asleep: true, since: 0 }
    :wake(units, stall) if unit.is_in(units) => State { ..next, is_asleep: false, since: stall }
    :jump(target) => State { ..next, at: target }
    :branch(_, _, target) if is_taken => State { ..next, at: target }
    :call(target) => State { ..next, at: target, stack: [next.at] + state.stack }
    :ret if state.stack.size > 0 => State { ..next, at: state.stack[0], stack: state.stack[1..] }
    :ret | :halt => state
    else => next
  }
}
