// What the sleeps and wakes cost and save along a path. None of this runs, and the simulator is
// proved to count the same.
import ./audit
import ./costs { Costs }
import ./datasheet
import ./instructions { Instruction, Unit }
import ./padding { is_added }
import ./passes
import ./rules { AnyPath, State }

pub spec fn never_wastes(code: [Instruction], costs: Costs, count_loops: Bool) -> Bool {
  every path: AnyPath {
    if passes.is_covered(code, count_loops, path.choices) { is_repaid(code, costs, path.choices) }
  }
}

// At a halt, the sleeps have saved at least what the switches and their stalls have cost. Anywhere
// else, however long the path, they're short by no more than the outlay.
pub spec fn is_repaid(code: [Instruction], costs: Costs, path: [Bool]) -> Bool {
  owing = if next_after(code, costs, path) is some(:halt) { 0 } else { outlay(costs) }
  added_cycles(code, costs, path) * costs.full_cycle()
    <= owing + Unit.all.sum(unit => saving(tally(code, costs, unit, path), costs, unit))
}

// What it costs to put each unit to sleep once.
pub spec fn outlay(costs: Costs) -> Int {
  Unit.all.sum(unit => costs.of(unit).wake_energy + costs.full_cycle())
}

pub spec data Tally { sleeps: Int, cycles_asleep: Int }

pub spec fn saving(counted: Tally, costs: Costs, unit: Unit) -> Int {
  counted.cycles_asleep * costs.of(unit).leak - counted.sleeps * costs.of(unit).wake_energy
}

pub spec fn tally(code: [Instruction], costs: Costs, unit: Unit, path: [Bool]) -> Tally {
  if path.size == 0 { return Tally { sleeps: 0, cycles_asleep: 0 } }
  earlier = path[..path.size - 1]
  tally_step(code, unit, state_after(code, costs, unit, earlier), tally(code, costs, unit, earlier))
}

// A unit leaks during the sleep that switches it off, and during its wake.
pub spec fn tally_step(code: [Instruction], unit: Unit, state: State, counted: Tally) -> Tally {
  instruction = code.get(state.at) else return counted
  if not state.is_asleep {
    is_its_sleep = instruction is :sleep(units) and unit.is_in(units)
    return if is_its_sleep { Tally { ..counted, sleeps: counted.sleeps + 1 } } else { counted }
  }

  if instruction is :wake(units, _) and unit.is_in(units) { return counted }
  Tally { ..counted, cycles_asleep: counted.cycles_asleep + datasheet.cycles(instruction) }
}

pub spec fn added_cycles(code: [Instruction], costs: Costs, path: [Bool]) -> Int {
  if path.size == 0 { return 0 }
  earlier = path[..path.size - 1]
  added_cycles(code, costs, earlier) + added_by(next_after(code, costs, earlier))
}

pub spec fn added_by(next: Instruction?) -> Int {
  if next is some(instruction) and is_added(instruction) {
    datasheet.cycles(instruction)
  } else {
    0
  }
}

pub spec fn state_after(code: [Instruction], costs: Costs, unit: Unit, path: [Bool]) -> State {
  rules.state_after(code, unit, audit.limits(costs, unit), path)
}

// Every unit sees the same address, so any one will do.
pub spec fn next_after(code: [Instruction], costs: Costs, path: [Bool]) -> Instruction? {
  code.get(state_after(code, costs, :multiplier, path).at)
}
