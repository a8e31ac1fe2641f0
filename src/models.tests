// Slow and plain versions of the rules, for the tests of several modules.
import ./costs { Costs }
import ./instructions { Instruction, Register, Unit }
import ./stretches { Stretch }
import ./timing { far }

// An address with one particular stack, and the positions of the moves that can follow it.
pub data Move { at: Int, next: List<Int> }

// `repeats` has a loop's closing `bnz` once for each time that it's been taken since the entry.
data Place { at: Int = 0, stack: List<Int> = [], repeats: List<Int> = [] }

// Lists all that a program can do with up to four calls open, starting from reset. If a branch's
// address is in `passes`, it closes a loop that makes exactly that many.
pub fn all_moves(code: [Instruction], passes: Map<Int, Int> = Map()) -> List<Move> {
  var states: List<Place> = [Place {}], positions = Map.of_pairs([(states[0], 0)])
  var moves = List<Move>()
  while moves.size < states.size {
    Place { at, stack, repeats } = copy states[moves.size]
    below = Place { at: at + 1, stack, repeats }
    following: List<Place> = match code[at] {
      :halt => []
      :jump(target) => [Place { ..below, at: target }]
      :branch(_, _, target) if passes.get(at) is some(count) => {
        if repeats.count(it => it == at) + 1 < count {
          [Place { at: target, stack, repeats: repeats + [at] }]
        } else {
          [Place { ..below, repeats: repeats.filter(it => it != at) }]
        }
      }
      :branch(_, _, target) => [Place { ..below, at: target }, below]
      :call(_) if stack.size == 4 => []
      :call(target) => [Place { at: target, stack: stack + [at + 1], repeats }]
      :ret => [Place { at: stack[stack.size - 1], stack: copy stack[..stack.size - 1], repeats }]
      else => [below]
    }

    for state in following {
      if positions.has(state) { continue }
      positions[state] = states.size
      states.push(state)
    }

    moves.push(Move { at, next: following.map(state => positions.get(state) else panic("added")) })
  }

  moves
}

// Searches forward from every sleep and wake, along every path with up to four calls open.
pub fn keeps_rules(
  code: [Instruction],
  costs: Costs,
  unit: Unit,
  passes: Map<Int, Int> = Map(),
) -> Bool {
  own = costs.of(unit)
  cycle_energy = Int(costs.core) + costs.units.sum(it => Int(it.leak))
  moves = all_moves(code, passes)

  // For each move, awake and asleep, this is the least time since the last switch.
  var least = Map<(Int, Bool), Int>(), pending = Deque<(Int, Bool, Int)>()
  pending.push_back((0, false, own.wake_cycles))
  while pending.pop_front() is some((position, is_asleep, since)) {
    if least.get((position, is_asleep)) is some(known) and known <= since { continue }
    least[(position, is_asleep)] = since
    instruction = code[moves[position].at]
    if instruction.needs(unit) and (is_asleep or since < own.wake_cycles) { return false }

    ends_sleep = instruction is :halt or (instruction is :wake(units, _) and unit.is_in(units))
    if is_asleep and ends_sleep and since * own.leak <= own.wake_energy + 2 * cycle_energy {
      return false
    }

    after: (Bool, Int) = match instruction {
      :sleep(units) if unit.is_in(units) => (true, 0)
      :wake(units, stall) if unit.is_in(units) => (false, Int(stall))
      else => (is_asleep, since + instruction.cycles())
    }

    for next in moves[position].next { pending.push_back((next, after.0, after.1)) }
  }

  true
}

// Follows every path with a real stack, and returns the shortest distance from each address.
pub fn slow_distances(
  code: [Instruction],
  unit: Unit,
  passes: Map<Int, Int> = Map(),
) -> Map<Int, Int> {
  moves = all_moves(code, passes)
  var best = List.filled(moves.size, far), is_changed = true
  while is_changed {
    is_changed = false
    for i, move in reverse moves {
      instruction = code[move.at]
      nearest = move.next.map(next => best[next] + instruction.cycles()).min() else far
      distance = if instruction.needs(unit) { 0 } else { nearest }
      if distance < best[i] { (best[i], is_changed) = (distance, true) }
    }
  }

  var shortest = Map<Int, Int>()
  for i, move in moves {
    shortest[move.at] = min(best[i], shortest.get(move.at) else far)
  }

  shortest
}

// Returns the address in the gated code of each of the original's instructions.
pub fn new_addresses(gated: [Instruction]) -> List<Int> {
  List.filled_by(gated.size, at => at).filter(at => not gated[at].is_switch())
}

// Whether the kept instructions are still side by side, and still lead straight to each other.
pub fn keeps_stretches(code: [Instruction], gated: [Instruction], keep: [Stretch]) -> Bool {
  moved = new_addresses(gated)
  kept = addresses(keep)
  kept.all(at => {
    if kept.has(at + 1) and moved[at + 1] != moved[at] + 1 { return false }
    target = code[at].target() else return true
    not kept.has(target) or gated[moved[at]].target() == u32(moved[target])
  })
}

// Adds a stretch for each instruction on a detour, by searching onward from every one in turn.
pub fn with_detours(code: [Instruction], given: [Stretch]) -> List<Stretch> {
  kept = addresses(given)
  departures = kept.filter_map(at => if code[at] is :jump(to) | :branch(_, _, to) {
    some(Int(to))
  } else {
    none
  })

  on_detours = until_kept(code, kept, departures)
    .filter(at => until_kept(code, kept, [at]).any(end => kept.has(end) and kept.has(end - 1)))

  given + on_detours.map(at => Stretch { first: at, last: at })
}

fn addresses(keep: [Stretch]) -> Set<Int> {
  Set.of(keep.flat_map(it => List.filled_by(it.last + 1 - it.first, n => it.first + n)))
}

// All that's on the paths from these addresses, as far as the first kept instruction on each.
fn until_kept(code: [Instruction], kept: Set<Int>, starts: [Int]) -> List<Int> {
  var seen = Set<Int>(), pending: List<Int> = copy starts
  while pending.pop() is some(at) {
    if at == code.size or seen.has(at) { continue }
    seen.add(at)
    if kept.has(at) { continue }
    if code[at] is :jump(to) | :branch(_, _, to) { pending.push(to) }
    if code[at] is not :jump(_) | :ret | :halt { pending.push(at + 1) }
  }

  seen.keys()
}

// Tries README.md's five conditions on every branch of some code that has no sleeps or wakes.
// Returns the passes of each counted loop, by the address of its closing `bnz`.
pub fn slow_loops(code: [Instruction]) -> Map<Int, Int> {
  var returning = Set<Int>()
  for _ in code {
    before = returning.size
    for instruction in code {
      :call(target) = instruction else continue
      if can_run(code, target, returning, enters_calls: false).any(at => code[at] is :ret) {
        returning.add(target)
      }
    }

    if returning.size == before { break }
  }

  reached = can_run(code, 0, returning).sorted()
  var passes = Map<Int, Int>()
  for end in reached {
    :branch(:nonzero, counter, label) = code[end] else continue
    if counter == 0 or label >= end or code[end - 1] != :add_constant(counter, counter, -1) {
      continue
    }

    setup = reached.last_where(at => at < label and (writes(code[at], counter) or steers(code[at])))
      else continue
    :add_constant(_, 0, count) = code[setup] else continue
    body = reached.filter(at => label <= at < end - 1)
    called =
      body.flat_map(at => if code[at] is :call(to) { can_run(code, to, returning) } else { [] })
    is_spoiled = (body + called).any(at => writes(code[at], counter) or code[at] is :halt)
    is_left = body.any(
      at => code[at] is :ret
        or (code[at] is :jump(to) | :branch(_, _, to) and not label <= to < end)
    )
    is_entered = reached.any(
      at => code[at].target() is some(to)
        and setup < to <= end
        and (code[at] is :call(_) or not label <= at <= end)
    )
    if count >= 1 and not (is_spoiled or is_left or is_entered) { passes[end] = count }
  }

  passes
}

fn can_run(
  code: [Instruction],
  from: Int,
  returning: Set<Int>,
  enters_calls: Bool = true,
) -> List<Int> {
  var seen = Set<Int>(), pending: List<Int> = [from]
  while pending.pop() is some(at) {
    if at == code.size or seen.has(at) { continue }
    seen.add(at)
    match code[at] {
      :ret | :halt => {}
      :jump(target) => pending.push(target)
      :branch(_, _, target) => pending.extend([Int(target), at + 1])
      :call(target) => {
        if enters_calls { pending.push(target) }
        if returning.has(target) { pending.push(at + 1) }
      }
      else => pending.push(at + 1)
    }
  }

  seen.keys()
}

fn writes(instruction: Instruction, register: Register) -> Bool {
  instruction is :compute(_, to, _, _) | :add_constant(to, _, _) | :load(to, _, _) | :input(to)
    and to == register
}

fn steers(instruction: Instruction) -> Bool {
  instruction is :jump(_) | :branch(_, _, _) | :call(_) | :ret | :halt
}
