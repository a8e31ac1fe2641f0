// Slow and plain versions of the rules, for the tests of the whole pass.
import ./costs { Costs }
import ./instructions { Instruction, Unit }
import ./samples

// Searches forward from every sleep and wake, along every path with up to four calls open.
pub fn keeps_rules(code: [Instruction], costs: Costs, unit: Unit) -> Bool {
  own = costs.of(unit)
  cycle_energy = Int(costs.core) + costs.units.sum(it => Int(it.leak))
  moves = samples.all_moves(code)

  // For each move, awake and asleep, this is the least time since the last switch.
  var least = Map<(Int, Bool), Int>(), pending = Deque<(Int, Bool, Int)>()
  pending.push_back((0, false, own.wake_cycles))
  while pending.pop_front() is some((position, is_asleep, since)) {
    if least.get((position, is_asleep)) is some(known) and known <= since { continue }
    least[(position, is_asleep)] = since
    instruction = code[moves[position].at]
    if instruction.needs(unit) and (is_asleep or since < own.wake_cycles) { return false }

    ends_sleep = instruction is :halt or (instruction is :wake(units, _) and unit.is_in(units))
    if is_asleep and ends_sleep and since * own.leak <= own.wake_energy + 2 * cycle_energy {
      return false
    }

    after: (Bool, Int) = match instruction {
      :sleep(units) if unit.is_in(units) => (true, 0)
      :wake(units, stall) if unit.is_in(units) => (false, Int(stall))
      else => (is_asleep, since + instruction.cycles())
    }

    for next in moves[position].next { pending.push_back((next, after.0, after.1)) }
  }

  true
}
