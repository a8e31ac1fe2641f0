// Slow and plain versions of the rules, for the tests of several modules.
import ./costs { Costs }
import ./instructions { Instruction, Unit }
import ./samples
import ./timing { far }

// Searches forward from every sleep and wake, along every path with up to four calls open.
pub fn keeps_rules(code: [Instruction], costs: Costs, unit: Unit) -> Bool {
  own = costs.of(unit)
  cycle_energy = Int(costs.core) + costs.units.sum(it => Int(it.leak))
  moves = samples.all_moves(code)

  // For each move, awake and asleep, this is the least time since the last switch.
  var least = Map<(Int, Bool), Int>(), pending = Deque<(Int, Bool, Int)>()
  pending.push_back((0, false, own.wake_cycles))
  while pending.pop_front() is some((position, is_asleep, since)) {
    if least.get((position, is_asleep)) is some(known) and known <= since { continue }
    least[(position, is_asleep)] = since
    instruction = code[moves[position].at]
    if instruction.needs(unit) and (is_asleep or since < own.wake_cycles) { return false }

    ends_sleep = instruction is :halt or (instruction is :wake(units, _) and unit.is_in(units))
    if is_asleep and ends_sleep and since * own.leak <= own.wake_energy + 2 * cycle_energy {
      return false
    }

    after: (Bool, Int) = match instruction {
      :sleep(units) if unit.is_in(units) => (true, 0)
      :wake(units, stall) if unit.is_in(units) => (false, Int(stall))
      else => (is_asleep, since + instruction.cycles())
    }

    for next in moves[position].next { pending.push_back((next, after.0, after.1)) }
  }

  true
}

// Follows every path with a real stack, and returns the shortest distance from each address.
pub fn slow_distances(code: [Instruction], unit: Unit) -> Map<Int, Int> {
  moves = samples.all_moves(code)
  var best = List.filled(moves.size, far), is_changed = true
  while is_changed {
    is_changed = false
    for i, move in reverse moves {
      instruction = code[move.at]
      nearest = move.next.map(next => best[next] + instruction.cycles()).min() else far
      distance = if instruction.needs(unit) { 0 } else { nearest }
      if distance < best[i] { (best[i], is_changed) = (distance, true) }
    }
  }

  var shortest = Map<Int, Int>()
  for i, move in moves {
    shortest[move.at] = min(best[i], shortest.get(move.at) else far)
  }

  shortest
}
