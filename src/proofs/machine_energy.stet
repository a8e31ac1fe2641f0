// The simulator counts the same sleeps and added cycles as energy.stet does for its path.
part of machine

// This includes a sleep that's still going on.
spec fn tally_of(machine: Machine, unit: Unit) -> Tally {
  sleeps = machine.run.sleeps[Int(unit)]
  so_far = if machine.power[Int(unit)] is :asleep(since) { machine.run.cycles - since } else { 0 }
  Tally { sleeps: sleeps.count, cycles_asleep: sleeps.cycles + so_far }
}

spec fn added_cycles(run: Run) -> Int { run.switches + run.stall_cycles }

spec fn is_counted(
  code: [Instruction],
  before: Machine,
  after: Machine,
  unit: Unit,
  state: State,
) -> Bool {
  if not agrees(before, unit, state) { return true }
  tally_of(after, unit) == energy.tally_step(code, unit, state, tally_of(before, unit))
    and added_cycles(after.run) == added_cycles(before.run) + energy.added_by(code.get(state.at))
}

spec fn has_counted(code: [Instruction], machine: Machine, path: [Bool]) -> Bool {
  added_cycles(machine.run) == energy.added_cycles(code, machine.costs, path) and every unit: Unit {
    tally_of(machine, unit) == energy.tally(code, machine.costs, unit, path)
  }
}

proof fn a_step_is_counted(
  code: [Instruction],
  before: Machine,
  after: Machine,
  path: [Bool],
  is_taken: Bool,
) {
  require is_on_path(code, before, path),
    has_counted(code, before, path),
    after.costs == before.costs
  require every unit: Unit {
    every state: State { is_counted(code, before, after, unit, state) }
  }

  claim has_counted(code, after, path + [is_taken])
  claim if code.get(before.at) is some(:halt) {
    energy.next_after(code, after.costs, path + [is_taken]) is some(:halt)
  }
}

proof fn a_run_is_repaid(code: [Instruction], machine: Machine, path: [Bool]) {
  require energy.never_wastes(code, machine.costs, count_loops: true),
    has_counted(code, machine, path)
  require passes.is_covered(code, true, path)
  require every unit: Unit { machine.power[Int(unit)] is :awake(_) }

  spec costs = machine.costs
  spec loss = machine.run.energy(costs) - working_cycles(machine.run) * costs.full_cycle()
  claim loss <= energy.outlay(costs)
  claim if energy.next_after(code, costs, path) is some(:halt) { loss <= 0 }

  prove energy.is_repaid(code, machine.costs, AnyPath { choices: path }.choices)

  // With no sleep still going on, the run's counts are the whole tally.
  prove every unit: Unit {
    machine.run.saved_by(unit, machine.costs)
      == energy.saving(tally_of(machine, unit), machine.costs, unit)
  }
}

spec fn has_never_switched(machine: Machine) -> Bool {
  added_cycles(machine.run) == 0 and every unit: Unit {
    can_use(machine, unit) and machine.run.sleeps[Int(unit)] == Sleeps {}
  }
}
