// Why a counted loop makes its passes: while any are left, control is in the loop or one of its
// calls, and the counter holds their number.
part of passes

spec fn is_set(flags: [Bool], at: Int) -> Bool { 0 <= at < flags.size and flags[at] }

// No return from here leads into the loop, however many follow it.
spec fn returns_outside(known: Survey, counted: Loop, at: Int, stack: [Int]) -> Bool {
  if not is_set(known.can_return, at) or stack.size == 0 { return true }
  is_set(known.is_reached, stack[0])
    and not counted.setup < stack[0] <= counted.end
    and returns_outside(known, counted, stack[0], stack[1..])
}

spec fn is_inside(known: Survey, counted: Loop, at: Int, stack: [Int]) -> Bool {
  if not is_set(known.is_reached, at) { return false }
  if counted.setup < at <= counted.end {
    return counted.start <= at and returns_outside(known, counted, at, stack)
  }

  if not (0 <= at < known.ahead.size and is_harmless(counted, known.ahead[at])) { return false }
  not is_set(known.can_return, at)
    or (stack.size > 0
      and not counted.decrement < stack[0] <= counted.end
      and is_inside(known, counted, stack[0], stack[1..]))
}

spec fn is_tracked(known: Survey, counted: Loop, state: State, left: Int, value: u32?) -> Bool {
  if left == 0 {
    return is_set(known.is_reached, state.at)
      and returns_outside(known, counted, state.at, state.stack)
      and (not counted.setup < state.at <= counted.end
        or (state.at < counted.start and value is some(held) and Int(held) == counted.passes))
  }

  0 < left <= counted.passes
    and is_inside(known, counted, state.at, state.stack)
    and value is some(held)
    and held == if counted.decrement < state.at <= counted.end { left - 1 } else { left }
}

proof fn less_is_harmless(counted: Loop, does: Effects, less: Effects) {
  claim if is_harmless(counted, does) and effects.includes(does, less) {
    is_harmless(counted, less)
  }
}

proof fn a_step_in_a_call_stays_inside(
  code: [Instruction],
  known: Survey,
  counted: Loop,
  state: State,
  is_taken: Bool,
) {
  require meets_conditions(code, known, counted), is_inside(known, counted, state.at, state.stack)
  require not counted.setup < state.at <= counted.end

  spec next = rules.step(code, :multiplier, state, is_taken)
  claim is_harmless(counted, effects.of(code[state.at]))
  claim is_inside(known, counted, next.at, next.stack)
    and not counted.decrement < next.at <= counted.end

  at = state.at
  prove known.allows_for(at, code[at]) and not intrudes(counted, at, code[at])
  prove at != counted.setup

  // Whichever way the step goes, there's no more ahead than there was.
  if at + 1 < code.size {
    less_is_harmless(counted, known.ahead[at], known.ahead[at + 1])
  }

  // That includes a deeper call.
  if code[at].target() is some(to) { less_is_harmless(counted, known.ahead[at], known.ahead[to]) }
}

proof fn a_step_in_the_loop_stays_inside(
  code: [Instruction],
  known: Survey,
  counted: Loop,
  state: State,
  is_taken: Bool,
) {
  require meets_conditions(code, known, counted), is_inside(known, counted, state.at, state.stack)
  require counted.setup < state.at <= counted.end, state.at != counted.end or is_taken

  spec next = rules.step(code, :multiplier, state, is_taken)
  claim is_inside(known, counted, next.at, next.stack)

  at = state.at
  prove known.allows_for(at, code[at]) and not intrudes(counted, at, code[at])
  prove belongs(known, counted, at, code[at])
}

proof fn a_step_is_tracked(
  code: [Instruction],
  known: Survey,
  counted: Loop,
  state: State,
  left: Int,
  value: u32?,
  is_taken: Bool,
) {
  require meets_conditions(code, known, counted), is_tracked(known, counted, state, left, value)
  require state.at != counted.end or is_taken == (left != 1)
  claim is_tracked(
    known,
    counted,
    rules.step(code, :multiplier, state, is_taken),
    left_step(counted, state.at, left),
    value_step(code[state.at], counted.counter, value),
  )

  at = state.at
  prove known.allows_for(at, code[at]) and not intrudes(counted, at, code[at])
  prove belongs(known, counted, at, code[at])
  if left > 0 {
    if not counted.setup < at <= counted.end {
      a_step_in_a_call_stays_inside(code, known, counted, state, is_taken)
    } else if at != counted.end or is_taken {
      a_step_in_the_loop_stays_inside(code, known, counted, state, is_taken)
    }
  }
}

spec fn is_tracked_after(code: [Instruction], known: Survey, counted: Loop, path: [Bool]) -> Bool {
  value = value_after(code, counted.counter, path)
  is_tracked(known, counted, place_after(code, path), left_after(code, counted, path), value)
}

proof fn a_path_is_tracked(code: [Instruction], known: Survey, counted: Loop, path: [Bool]) {
  require meets_conditions(code, known, counted), are_made(code, counted, path)
  claim is_tracked_after(code, known, counted, path)

  if path.size > 0 {
    earlier = path[..path.size - 1]
    a_path_is_tracked(code, known, counted, earlier)
    state = place_after(code, earlier)
    left = left_after(code, counted, earlier)
    value = value_after(code, counted.counter, earlier)
    a_step_is_tracked(code, known, counted, state, left, value, path[path.size - 1])
  }
}

proof fn a_run_makes_its_passes(code: [Instruction], known: Survey, counted: Loop, path: [Bool]) {
  require meets_conditions(code, known, counted), is_possible(code, path)
  claim are_made(code, counted, path)

  if path.size > 0 {
    a_run_makes_its_passes(code, known, counted, path[..path.size - 1])
    a_path_is_tracked(code, known, counted, path[..path.size - 1])
  }
}

proof fn tracked_passes_may_be_left(
  code: [Instruction],
  known: Survey,
  counted: Loop,
  unit: Unit,
  state: State,
  left: Int,
  value: u32?,
) {
  require meets_conditions(code, known, counted), is_tracked(known, counted, state, left, value)
  claim may_have_left(code, counted, unit, state.at, left)

  prove belongs(known, counted, state.at, code[state.at])
}
