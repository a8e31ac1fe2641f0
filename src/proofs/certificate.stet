// Why a certificate that passes the check covers every path: the facts describe the state at reset,
// each step keeps them true, and a state that they describe is allowed.
part of certificate

spec fn is_checked(
  code: [Instruction],
  unit: Unit,
  limits: Limits,
  facts: [Fact?],
  counting: Loops,
) -> Bool {
  facts.size == code.size
    and starts_awake(facts)
    and every at in 0..code.size { problem_at(code, unit, limits, facts, counting, at) is none }
}

// The cycles that have to pass after a switch, before the unit is used or its sleep ends.
spec fn due(limits: Limits, is_asleep: Bool) -> Int {
  if is_asleep { limits.break_even + 1 } else { limits.wake_cycles }
}

// The fact at this address is true, and so are the ones for each return that's on the stack.
spec fn holds(
  facts: [Fact?],
  limits: Limits,
  at: Int,
  stack: [Int],
  is_asleep: Bool,
  since: Int,
) -> Bool {
  if not 0 <= at < facts.size { return false }
  fact = facts[at] else return false
  has_time = since + fact.margin >= due(limits, is_asleep)
  holds_here = match fact.power {
    :awake => not is_asleep and has_time
    :asleep => is_asleep and has_time
    :either => not is_asleep or has_time
  }

  holds_here and match fact.exit {
    :no_return => true
    :unchanged(cycles) =>
      stack.size > 0 and holds(facts, limits, stack[0], stack[1..], is_asleep, since + cycles)
    :settled(ends_asleep, margin) => stack.size > 0
      and holds(facts, limits, stack[0], stack[1..], ends_asleep, due(limits, ends_asleep) - margin)
  }
}

spec fn describes(facts: [Fact?], limits: Limits, state: State) -> Bool {
  holds(facts, limits, state.at, state.stack, state.is_asleep, state.since)
    and state.since >= 0
    and due(limits, state.is_asleep) <= longest_wait
}

proof fn more_time_is_harmless(
  facts: [Fact?],
  limits: Limits,
  at: Int,
  stack: [Int],
  is_asleep: Bool,
  since: Int,
  later: Int,
) {
  require holds(facts, limits, at, stack, is_asleep, since), since <= later
  claim holds(facts, limits, at, stack, is_asleep, later)

  if facts[at] is some(fact) and fact.exit is :unchanged(cycles) {
    more_time_is_harmless(
      facts,
      limits,
      stack[0],
      stack[1..],
      is_asleep,
      since + cycles,
      later + cycles,
    )
  }
}

proof fn plenty_is_enough(
  facts: [Fact?],
  limits: Limits,
  at: Int,
  stack: [Int],
  is_asleep: Bool,
  since: Int,
  later: Int,
) {
  require holds(facts, limits, at, stack, is_asleep, since)
  require due(limits, is_asleep) <= longest_wait, later >= plenty
  claim holds(facts, limits, at, stack, is_asleep, later)

  if facts[at] is some(fact) and fact.exit is :unchanged(cycles) {
    plenty_is_enough(facts, limits, stack[0], stack[1..], is_asleep, since + cycles, later + cycles)
  }
}

proof fn an_edge_keeps_the_facts(
  facts: [Fact?],
  limits: Limits,
  state: State,
  cycles: Int,
  to: Int,
  later: Int,
) {
  require describes(facts, limits, state), -far <= cycles <= 1 << 61, 0 <= to < facts.size
  require facts[state.at] is some(fact) and leads_to(fact, cycles, facts[to])
  require later >= max(state.since + cycles, 0)
  claim holds(facts, limits, to, state.stack, state.is_asleep, later)

  if facts[state.at] is some(here)
      and here.exit is :unchanged(from_here)
      and facts[to] is some(there)
      and there.exit is :unchanged(from_there) {
    (back, callers) = (state.stack[0], state.stack[1..])
    (promised, actual) = (state.since + from_here, later + from_there)
    if from_there >= plenty {
      plenty_is_enough(facts, limits, back, callers, state.is_asleep, promised, actual)
    } else {
      more_time_is_harmless(facts, limits, back, callers, state.is_asleep, promised, actual)
    }
  }
}

proof fn a_call_keeps_the_facts(
  facts: [Fact?],
  limits: Limits,
  state: State,
  cycles: Cycles,
  target: Size,
) {
  require describes(facts, limits, state)
  require facts[state.at] is some(fact)
    and call_fits(fact, cycles, fact_at(facts, target), fact_at(facts, state.at + 1))
  claim holds(
    facts,
    limits,
    target,
    [state.at + 1] + state.stack,
    state.is_asleep,
    state.since + cycles,
  )

  if facts[target] is some(entry) {
    if entry.exit is :unchanged(inside) {
      an_edge_keeps_the_facts(
        facts,
        limits,
        state,
        cycles + inside,
        state.at + 1,
        state.since + cycles + inside,
      )
    }
  }
}

proof fn a_return_keeps_the_facts(facts: [Fact?], limits: Limits, state: State, cycles: Cycles) {
  require describes(facts, limits, state)
  require facts[state.at] is some(fact) and return_fits(fact, cycles)
  claim state.stack.size > 0
    and holds(
      facts,
      limits,
      state.stack[0],
      state.stack[1..],
      state.is_asleep,
      state.since + cycles,
    )

  if facts[state.at] is some(here) {
    promised = match here.exit {
      :unchanged(left) => state.since + left
      :settled(ends_asleep, margin) => due(limits, ends_asleep) - margin
      :no_return => 0
    }

    more_time_is_harmless(
      facts,
      limits,
      state.stack[0],
      state.stack[1..],
      state.is_asleep,
      promised,
      state.since + cycles,
    )
  }
}

// The facts go by a clock that's ahead by the cycles that loops still owe.
spec fn with_credit(state: State, owed: Int) -> State {
  State { ..state, since: state.since + owed }
}

proof fn a_step_keeps_the_facts(
  code: [Instruction],
  unit: Unit,
  limits: Limits,
  facts: [Fact?],
  counting: Loops,
  state: State,
  is_taken: Bool,
  gained: Int,
) {
  require facts.size == code.size, describes(facts, limits, state)
  require problem_at(code, unit, limits, facts, counting, state.at) is none

  spec given = credit.given(code, counting, unit, state.at, is_taken)
  spec next = with_credit(rules.step(code, unit, state, is_taken), gained)

  require gained >= given, next.since >= 0

  claim describes(facts, limits, next)

  cycles = code[state.at].cycles()
  match code[state.at] {
    :sleep(units) if unit.is_in(units) => {}
    :wake(units, _) if unit.is_in(units) => {}
    :halt => {}
    :call(target) => a_call_keeps_the_facts(facts, limits, state, cycles, target)
    :ret => a_return_keeps_the_facts(facts, limits, state, cycles)
    else => an_edge_keeps_the_facts(facts, limits, state, cycles + given, next.at, next.since)
  }

  if code[state.at] is :halt | :call(_) | :ret {
    more_time_is_harmless(
      facts,
      limits,
      next.at,
      next.stack,
      next.is_asleep,
      next.since - gained,
      next.since,
    )
  }
}

proof fn every_path_is_described(
  code: [Instruction],
  unit: Unit,
  limits: Limits,
  facts: [Fact?],
  counting: Loops,
  path: [Bool],
) {
  require is_checked(code, unit, limits, facts, counting), credit.is_earned(code, counting, path)

  spec state = rules.state_after(code, unit, limits, path)
  spec owed = credit.owed(code, counting, unit, path)
  claim state.since >= 0 and describes(facts, limits, with_credit(state, owed))

  if path.size > 0 {
    earlier = path[..path.size - 1]
    credit.what_is_given_is_owed(code, counting, unit, path)
    passes.units_share_a_place(code, unit, limits, earlier)
    every_path_is_described(code, unit, limits, facts, counting, earlier)
    was_owed = credit.owed(code, counting, unit, earlier)
    before = with_credit(rules.state_after(code, unit, limits, earlier), was_owed)
    a_step_keeps_the_facts(
      code,
      unit,
      limits,
      facts,
      counting,
      before,
      path[path.size - 1],
      owed - was_owed,
    )
  }
}

proof fn every_path_is_safe(
  code: [Instruction],
  unit: Unit,
  limits: Limits,
  facts: [Fact?],
  counting: Loops,
  path: [Bool],
) {
  require is_checked(code, unit, limits, facts, counting), credit.is_earned(code, counting, path)

  spec state = rules.state_after(code, unit, limits, path)
  claim facts.get(state.at) is some(some(_))
  claim if passes.ends_idle_time(code, unit, state.at) { describes(facts, limits, state) }
  claim rules.keeps_rules(code, unit, limits, path)

  every_path_is_described(code, unit, limits, facts, counting, path)
  passes.units_share_a_place(code, unit, limits, path)
  credit.nothing_is_owed_when_it_matters(code, counting, unit, path)
}
