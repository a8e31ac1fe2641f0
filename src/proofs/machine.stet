// How the simulator's state lines up with the descriptions that the claims use.
part of machine

spec fn core_of(machine: Machine, status: Status) -> Core {
  Core {
    status,
    at: machine.at,
    stack: machine.stack,
    values: Values { registers: machine.registers, memory: machine.memory, sensor: machine.sensor },
    steps: machine.run.steps,
    cycles: working_cycles(machine.run),
  }
}

// What one instruction does to the core. A fault from a unit that isn't ready is left open.
spec fn is_step(code: [Instruction], before: Machine, after: Machine, ending: Ending?) -> Bool {
  core = core_of(before, :running)
  if 0 <= core.at < code.size and padding.is_added(code[core.at]) {
    return ending is none and core_of(after, :running) == Core { ..core, at: core.at + 1 }
  }

  last = ending else return core_of(after, :running) == execution.step(code, core)
  status = status_of(last) else return true
  status is not :running
    and core_of(after, status) == Core { ..execution.step(code, core), at: after.at }
}

// The machine has reached this core, and may have gone on through some sleeps and wakes.
spec fn has_reached(code: [Instruction], machine: Machine, core: Core) -> Bool {
  core_of(machine, :running) == Core { ..core, at: machine.at }
    and execution.past_switches(code, machine.at) == execution.past_switches(code, core.at)
}
