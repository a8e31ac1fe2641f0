// Checks a unit's listed distances against every path. As in certificate.stet, each instruction is
// only compared with its neighbors, so the searches that find the bounds needn't be trusted.
part proofs/distance_check

import ./credit
import ./datasheet { cycles_at }
import ./instructions { Instruction, Unit }
import ./loops { Loops }
import ./passes
import ./rules { AnyPath, Limits, State }
import ./timing { Cycles, far }

// On any path from reset to a use of the unit, each instruction has a distance listed, and that's
// no more than the rest of the path takes.
pub spec fn hides_no_use(code: [Instruction], unit: Unit, listed: [Cycles?], path: [Bool]) -> Bool {
  last = code.get(state_after(code, unit, path).at) else return true
  not datasheet.needs(last, unit) or every done in 0..=path.size {
    listed.get(state_after(code, unit, path[..done]).at) is some(some(distance))
      and distance <= duration(code, unit, path) - duration(code, unit, path[..done])
  }
}

spec fn duration(code: [Instruction], unit: Unit, path: [Bool]) -> Int {
  if path.size == 0 { return 0 }
  earlier = path[..path.size - 1]
  duration(code, unit, earlier) + cycles_at(code, state_after(code, unit, earlier).at)
}

// The limits make no difference to where a path leads.
spec fn state_after(code: [Instruction], unit: Unit, path: [Bool]) -> State {
  rules.state_after(code, unit, Limits { wake_cycles: 0, break_even: 0 }, path)
}

// For each address, these have a lower bound on some cycles, or none if that time never comes.
pub data Bounds {
  is_reached: [Bool],
  to_use: List<Cycles?>,        // until a use, before this routine returns
  to_return: List<Cycles?>,     // until it has returned
  after_return: List<Cycles?>,  // from then until a use
}

pub fn accepts(
  code: [Instruction],
  unit: Unit,
  listed: [Cycles?],
  bounds: Bounds,
  counting: Loops = Loops([]),
) -> Bool {
  claim if result {
    every path: AnyPath {
      if credit.is_earned(code, counting, path.choices) {
        hides_no_use(code, unit, listed, path.choices)
      }
    }
  }

  if not covers(bounds, code.size) or listed.size != code.size { return false }
  for at in 0..code.size {
    if not fits(code, unit, listed, bounds, counting, at) { return false }
  }

  prove every path: AnyPath {
    if credit.is_earned(code, counting, path.choices) {
      hides_no_use(code, unit, listed, path.choices)
    }
  } by {
    no_path_has_a_hidden_use(code, unit, listed, bounds, counting, path.choices)
  }

  true
}

fn covers(bounds: Bounds, size: Size) -> Bool {
  bounds.is_reached.size == size
    and bounds.to_use.size == size
    and bounds.to_return.size == size
    and bounds.after_return.size == size
    and reaches(bounds, 0)
}

fn reaches(bounds: Bounds, at: Int) -> Bool { bounds.is_reached.get(at) == true }

fn fits(
  code: [Instruction],
  unit: Unit,
  listed: [Cycles?],
  bounds: Bounds,
  counting: Loops,
  at: Size,
) -> Bool {
  if not bounds.is_reached[at] { return true }
  if code[at].needs(unit) and bounds.to_use[at] != 0 { return false }
  if not is_below_both(listed[at], bounds, at, bounds.after_return[at]) { return false }

  cycles = Int(code[at].cycles())
  match code[at] {
    :jump(target) => leads_to(bounds, at, cycles, target)
    :branch(_, _, target) => leads_to(bounds, at, cycles - counting.refund(unit, at), target)
      and leads_to(bounds, at, cycles, at + 1)
    :call(target) => call_fits(bounds, at, cycles, target)
    :ret => is_at_most(bounds.to_return[at], cycles, 0)
    :halt => true
    else => leads_to(bounds, at, cycles + counting.credit(unit, at), at + 1)
  }
}

// Whether the bounds at `from` allow for going on to `to`, in the same routine, after these cycles.
fn leads_to(bounds: Bounds, from: Size, cycles: Int, to: Int) -> Bool {
  reaches(bounds, to)
    and is_at_most(bounds.to_use[from], cycles, bounds.to_use[to])
    and is_at_most(bounds.to_return[from], cycles, bounds.to_return[to])
    and (bounds.to_return[to] is none
      or is_at_most(bounds.after_return[to], 0, bounds.after_return[from]))
}

fn call_fits(bounds: Bounds, at: Size, cycles: Int, target: Size) -> Bool {
  if not reaches(bounds, target) { return false }
  if not is_at_most(bounds.to_use[at], cycles, bounds.to_use[target]) { return false }
  inside = bounds.to_return[target] else return true
  leads_to(bounds, at, cycles + inside, at + 1)
    and is_below_both(bounds.after_return[target], bounds, at + 1, bounds.after_return[at])
}

// Whether a distance allows for a use before the return from `at`, and for one `beyond` it.
fn is_below_both(distance: Cycles?, bounds: Bounds, at: Int, beyond: Cycles?) -> Bool {
  if not is_at_most(distance, 0, bounds.to_use[at]) { return false }
  run = bounds.to_return[at] else return true
  is_at_most(distance, run, beyond)
}

// Whether `time` <= `cycles` + `rest`, where none is longer than any time. `cycles` is negative
// where a pass is given back, which a time that was capped can't show.
fn is_at_most(time: Cycles?, cycles: Int, rest: Cycles?) -> Bool {
  further = rest else return true
  time is some(known) and (known - further <= cycles or (cycles < 0 and further == far))
}
