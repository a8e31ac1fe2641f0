// How the simulator's state lines up with the descriptions that the claims use.
part of machine

spec fn core_of(machine: Machine, status: Status) -> Core {
  Core {
    status,
    at: machine.at,
    stack: machine.stack,
    values: Values { registers: machine.registers, memory: machine.memory, sensor: machine.sensor },
    steps: machine.run.steps,
    cycles: working_cycles(machine.run),
  }
}

// What one instruction does to the core. A fault from a unit that isn't ready is left open.
spec fn is_step(code: [Instruction], before: Machine, after: Machine, ending: Ending?) -> Bool {
  core = core_of(before, :running)
  if 0 <= core.at < code.size and padding.is_added(code[core.at]) {
    return ending is none and core_of(after, :running) == Core { ..core, at: core.at + 1 }
  }

  last = ending else return core_of(after, :running) == execution.step(code, core)
  status = status_of(last) else return true
  status is not :running
    and core_of(after, status) == Core { ..execution.step(code, core), at: after.at }
}

// The machine has reached this core, and may have gone on through some sleeps and wakes.
spec fn has_reached(code: [Instruction], machine: Machine, core: Core) -> Bool {
  core_of(machine, :running) == Core { ..core, at: machine.at }
    and execution.past_switches(code, machine.at) == execution.past_switches(code, core.at)
}

spec fn takes_branch(code: [Instruction], machine: Machine) -> Bool {
  code.get(machine.at) is some(next) and execution.is_taken(next, core_of(machine, :running).values)
}

// The machine is where the rules say, and the unit is ready no later than they say.
spec fn agrees(machine: Machine, unit: Unit, state: State) -> Bool {
  depth = machine.stack.size
  state.at == machine.at
    and state.stack.size == depth
    and (every level in 0..depth { state.stack[level] == machine.stack[depth - 1 - level] })
    and match machine.power[Int(unit)] {
      :asleep(_) => state.is_asleep
      :awake(ready_at) => not state.is_asleep
        and ready_at - machine.run.cycles <= machine.costs.of(unit).wake_cycles - state.since
    }
}

// An instruction that the rules allow has no fault, and leads where they say.
spec fn follows_rules(
  code: [Instruction],
  before: Machine,
  after: Machine,
  ending: Ending?,
  unit: Unit,
  state: State,
) -> Bool {
  limits = audit.limits(before.costs, unit)
  if not agrees(before, unit, state) or not rules.is_allowed(code, unit, limits, state) {
    return true
  }

  match ending {
    none => agrees(after, unit, rules.step(code, unit, state, takes_branch(code, before)))
    some(:fault(_, :not_ready(late))) => late != unit
    some(:fault(_, fault)) => fault is :stack_full
    some(_) => true
  }
}

spec fn is_on_path(code: [Instruction], machine: Machine, path: [Bool]) -> Bool {
  every unit: Unit {
    agrees(machine, unit, rules.state_after(code, unit, audit.limits(machine.costs, unit), path))
  }
}

proof fn a_step_stays_on_a_path(
  code: [Instruction],
  before: Machine,
  after: Machine,
  ending: Ending?,
  path: [Bool],
) {
  require audit.keeps_rules(code, before.costs, count_loops: true),
    passes.is_covered(code, true, path),
    is_on_path(code, before, path),
    after.costs == before.costs
  require every unit: Unit {
    every state: State { follows_rules(code, before, after, ending, unit, state) }
  }

  claim if ending is none { is_on_path(code, after, path + [takes_branch(code, before)]) }
  claim if ending is some(:fault(_, fault)) { fault is :stack_full }
}

// Each branch so far has obeyed its register, and each register holds what the path says.
spec fn has_obeyed(code: [Instruction], machine: Machine, path: [Bool]) -> Bool {
  passes.is_possible(code, path) and machine.registers[0] == 0 and every register: Register {
    may_hold(machine, register, passes.value_after(code, register, path))
  }
}

spec fn may_hold(machine: Machine, register: Register, value: u32?) -> Bool {
  value is none or value == machine.registers[register]
}

proof fn a_step_keeps_a_value(
  code: [Instruction],
  before: Machine,
  after: Machine,
  register: Register,
  value: u32?,
) {
  require is_step(code, before, after, none),
    before.registers[0] == 0,
    may_hold(before, register, value)
  claim 0 <= before.at < code.size and after.registers[0] == 0
  claim may_hold(after, register, passes.value_step(code[before.at], register, value))
}

proof fn a_step_obeys(
  code: [Instruction],
  before: Machine,
  after: Machine,
  ending: Ending?,
  path: [Bool],
) {
  require is_on_path(code, before, path), has_obeyed(code, before, path)
  require is_step(code, before, after, ending)

  spec longer = path + [takes_branch(code, before)]
  claim passes.is_possible(code, longer)
  claim if ending is none { has_obeyed(code, after, longer) }

  passes.units_share_a_place(code, :multiplier, audit.limits(before.costs, :multiplier), path)
  if ending is none {
    prove every register: Register {
      may_hold(after, register, passes.value_after(code, register, longer))
    } by {
      a_step_keeps_a_value(code, before, after, register, passes.value_after(code, register, path))
    }
  }
}

spec fn can_use(machine: Machine, unit: Unit) -> Bool {
  machine.power[Int(unit)] is :awake(ready_at) and ready_at <= machine.run.cycles
}

spec fn is_left_alone(before: Machine, after: Machine, unit: Unit) -> Bool {
  after.power[Int(unit)] == before.power[Int(unit)]
    and after.run.sleeps[Int(unit)] == before.run.sleeps[Int(unit)]
}

spec fn follows_sleep(before: Machine, after: Machine, unit: Unit, units: Units) -> Bool {
  if not unit.is_in(units) or before.power[Int(unit)] is :asleep(_) {
    return is_left_alone(before, after, unit)
  }

  (was, now) = (before.run.sleeps[Int(unit)], after.run.sleeps[Int(unit)])
  after.power[Int(unit)] is :asleep(since)
    and since == before.run.cycles + 1
    and now.count == was.count + 1
    and now.cycles == was.cycles
}

spec fn follows_wake(before: Machine, after: Machine, unit: Unit, units: Units) -> Bool {
  if not unit.is_in(units) { return is_left_alone(before, after, unit) }
  :asleep(since) = before.power[Int(unit)] else return is_left_alone(before, after, unit)
  (was, now) = (before.run.sleeps[Int(unit)], after.run.sleeps[Int(unit)])
  after.power[Int(unit)] is :awake(ready_at)
    and ready_at == before.run.cycles + 1 + before.costs.of(unit).wake_cycles
    and now.count == was.count
    and now.cycles == was.cycles + before.run.cycles - since
}
