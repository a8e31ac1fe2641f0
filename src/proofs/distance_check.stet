// Why bounds that pass the check cover every path. Together with the stack, they give a lower bound
// on the time to the next use. That's 0 at a use, and a step lowers it by no more than its cycles.
part of distance_check

spec fn is_checked(
  code: [Instruction],
  unit: Unit,
  listed: [Cycles?],
  bounds: Bounds,
  counting: Loops,
) -> Bool {
  listed.size == code.size
    and covers(bounds, code.size)
    and every at in 0..code.size { fits(code, unit, listed, bounds, counting, at) }
}

spec fn is_within(times: [Cycles?], at: Int, cycles: Int) -> Bool {
  0 <= at < times.size and times[at] is some(time) and time <= cycles
}

// The bounds allow for a use this soon, here or in one of the callers on the stack.
spec fn expects_use(bounds: Bounds, at: Int, stack: [Int], cycles: Int) -> Bool {
  claim if result { cycles >= 0 }

  is_within(bounds.to_use, at, cycles)
    or (stack.size > 0
      and 0 <= at < bounds.to_return.size
      and bounds.to_return[at] is some(run)
      and expects_use(bounds, stack[0], stack[1..], cycles - run))
}

// The address is reached, and its bound on a use after the return suits the caller on the stack.
spec fn suits(bounds: Bounds, at: Int, stack: [Int]) -> Bool {
  0 <= at < bounds.is_reached.size
    and bounds.is_reached[at]
    and (bounds.to_return.get(at) is some(none)
      or suits_callers(bounds, bounds.after_return.get(at) else none, stack))
}

spec fn suits_callers(bounds: Bounds, after_return: Cycles?, stack: [Int]) -> Bool {
  if stack.size == 0 { return true }
  back = stack[0]
  if not (covers(bounds, bounds.is_reached.size) and 1 <= back < bounds.is_reached.size) {
    return false
  }

  beyond = bounds.after_return[back - 1]
  bounds.is_reached[back]
    and is_below_both(after_return, bounds, back, beyond)
    and (bounds.to_return[back] is none
      or (is_at_most(bounds.after_return[back], 0, beyond)
        and suits_callers(bounds, beyond, stack[1..])))
}

proof fn callers_are_allowed_for(bounds: Bounds, after_return: Cycles?, stack: [Int], cycles: Int) {
  require suits_callers(bounds, after_return, stack), stack.size > 0
  require expects_use(bounds, stack[0], stack[1..], cycles)
  claim after_return is some(time) and time <= cycles

  if not is_within(bounds.to_use, stack[0], cycles) and bounds.to_return[stack[0]] is some(run) {
    callers_are_allowed_for(bounds, bounds.after_return[stack[0] - 1], stack[1..], cycles - run)
  }
}

proof fn a_step_still_suits(
  code: [Instruction],
  unit: Unit,
  listed: [Cycles?],
  bounds: Bounds,
  counting: Loops,
  state: State,
  is_taken: Bool,
) {
  require is_checked(code, unit, listed, bounds, counting), suits(bounds, state.at, state.stack)

  spec next = rules.step(code, unit, state, is_taken)
  claim suits(bounds, next.at, next.stack)
}

proof fn every_path_suits(
  code: [Instruction],
  unit: Unit,
  listed: [Cycles?],
  bounds: Bounds,
  counting: Loops,
  path: [Bool],
) {
  require is_checked(code, unit, listed, bounds, counting)

  spec state = state_after(code, unit, path)
  claim suits(bounds, state.at, state.stack)

  if path.size > 0 {
    earlier = path[..path.size - 1]
    every_path_suits(code, unit, listed, bounds, counting, earlier)
    a_step_still_suits(
      code,
      unit,
      listed,
      bounds,
      counting,
      state_after(code, unit, earlier),
      path[path.size - 1],
    )
  }
}

proof fn a_use_is_expected_a_step_sooner(
  code: [Instruction],
  unit: Unit,
  listed: [Cycles?],
  bounds: Bounds,
  counting: Loops,
  state: State,
  is_taken: Bool,
  cycles: Int,
  sooner: Int,
) {
  require is_checked(code, unit, listed, bounds, counting), suits(bounds, state.at, state.stack)

  spec next = rules.step(code, unit, state, is_taken)

  spec given = credit.given(code, counting, unit, state.at, is_taken)

  require expects_use(bounds, next.at, next.stack, cycles)
  require sooner >= cycles + cycles_at(code, state.at) + given, cycles < far or sooner >= cycles

  claim expects_use(bounds, state.at, state.stack, sooner)

  if state.stack.size > 0 and bounds.to_return[state.at] is some(run) {
    // This is the time that the step's bounds leave for after this routine's return.
    left = match code[state.at] {
      :ret => cycles
      :call(_) => cycles - run_from(bounds, next.at) - run_from(bounds, state.at + 1)
      else => cycles - run_from(bounds, next.at)
    }

    a_later_use_is_expected_too(bounds, state.stack[0], state.stack[1..], left, sooner - run)
  }
}

spec fn run_from(bounds: Bounds, at: Int) -> Int {
  if bounds.to_return.get(at) is some(some(run)) { run } else { 0 }
}

proof fn a_later_use_is_expected_too(
  bounds: Bounds,
  at: Int,
  stack: [Int],
  cycles: Int,
  more: Int,
) {
  claim if cycles <= more and expects_use(bounds, at, stack, cycles) {
    expects_use(bounds, at, stack, more)
  }

  if stack.size > 0 {
    run = run_from(bounds, at)
    a_later_use_is_expected_too(bounds, stack[0], stack[1..], cycles - run, more - run)
  }
}

// The bounds allow for the rest of the path, less what loops still owe. If the rest is too long to
// count, they only have to allow for some time, and no step adds more than three times `far`.
spec fn allowance(
  code: [Instruction],
  unit: Unit,
  counting: Loops,
  path: [Bool],
  done: Int,
) -> Int {
  if not 0 <= done <= path.size { return 0 }
  left = duration(code, unit, path) - duration(code, unit, path[..done])
  if left >= far { return 3 * far * (path.size - done) }
  left - credit.owed(code, counting, unit, path[..done])
}

proof fn a_use_is_expected_all_along(
  code: [Instruction],
  unit: Unit,
  listed: [Cycles?],
  bounds: Bounds,
  counting: Loops,
  path: [Bool],
  done: Int,
) {
  require is_checked(code, unit, listed, bounds, counting), 0 <= done <= path.size
  require credit.is_earned(code, counting, path)
  require code.get(state_after(code, unit, path).at) is some(last) and datasheet.needs(last, unit)

  spec state = state_after(code, unit, path[..done])
  spec left = duration(code, unit, path) - duration(code, unit, path[..done])
  spec allowed = allowance(code, unit, counting, path, done)
  claim expects_use(bounds, state.at, state.stack, allowed) and is_within(listed, state.at, left)

  decreases path.size - done

  every_path_suits(code, unit, listed, bounds, counting, path[..done])
  passes.units_share_a_place(code, unit, Limits { wake_cycles: 0, break_even: 0 }, path[..done])
  if done < path.size {
    a_use_is_expected_all_along(code, unit, listed, bounds, counting, path, done + 1)
    credit.it_was_earned_all_along(code, counting, path, done + 1)
    credit.what_is_given_is_owed(code, counting, unit, path[..done + 1])
    a_use_is_expected_a_step_sooner(
      code,
      unit,
      listed,
      bounds,
      counting,
      state,
      path[done],
      allowance(code, unit, counting, path, done + 1),
      allowed,
    )
  } else {
    credit.nothing_is_owed_when_it_matters(code, counting, unit, path)
  }

  an_expected_use_is_listed(code, unit, listed, bounds, counting, state, allowed)
}

proof fn an_expected_use_is_listed(
  code: [Instruction],
  unit: Unit,
  listed: [Cycles?],
  bounds: Bounds,
  counting: Loops,
  state: State,
  cycles: Int,
) {
  require is_checked(code, unit, listed, bounds, counting), suits(bounds, state.at, state.stack)
  require expects_use(bounds, state.at, state.stack, cycles)
  claim is_within(listed, state.at, cycles)

  if not is_within(bounds.to_use, state.at, cycles) and bounds.to_return[state.at] is some(run) {
    callers_are_allowed_for(bounds, bounds.after_return[state.at], state.stack, cycles - run)
  }
}

proof fn no_path_has_a_hidden_use(
  code: [Instruction],
  unit: Unit,
  listed: [Cycles?],
  bounds: Bounds,
  counting: Loops,
  path: [Bool],
) {
  require is_checked(code, unit, listed, bounds, counting), credit.is_earned(code, counting, path)
  claim hides_no_use(code, unit, listed, path)

  if code.get(state_after(code, unit, path).at) is some(last) and datasheet.needs(last, unit) {
    prove every done in 0..=path.size {
      is_within(
        listed,
        state_after(code, unit, path[..done]).at,
        duration(code, unit, path) - duration(code, unit, path[..done]),
      )
    } by {
      a_use_is_expected_all_along(code, unit, listed, bounds, counting, path, done)
    }
  }
}
