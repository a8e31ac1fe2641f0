// Finds the counted loops. README.md says which those are.
import ./effects { Effect, Effects }
import ./instructions { Instruction }
import ./loops { Loop, Passes }
import ./passes
import ./survey { Survey }

// The first and the last of the addresses that lead to some target.
data Sources { first: Int, last: Int }

// No call may lead into a loop, so each is taken to come from above them all.
const any_caller = -1

// Returns the loops in the order that they end, so each comes before those around it.
pub fn find(code: [Instruction], known: Survey) -> List<Loop> {
  claim every counted in result { passes.meets_conditions(code, known, counted) }

  if not known.is_complete(code) { panic("the survey left out something that can run") }
  sources = find_sources(code, known)
  var found = List<Loop>(), last_two_writes: [(Size?, Size?); 16] = [(none, none); 16]
  for end, instruction in code {
    if not known.is_reached[end] { continue }
    if instruction.written() is some(register) {
      last_two_writes[register] = (last_two_writes[register].1, end)
    }

    :branch(:nonzero, counter, label) = instruction else continue
    (some(setup), some(decrement)) = last_two_writes[counter] else continue

    // Only the first `bnz` below a decrement can close its loop, and only the code below the setup
    // is looked at. So each address is looked at only a few times for each register.
    last_two_writes[counter] = (none, decrement)
    :add_constant(_, _, constant) = code[setup] else continue
    count = Passes.of(constant) else continue
    if not setup < label <= end { continue }

    start = first_target(sources, setup + 1, label)
    inside = effects_of_all(code, known, start, end)
    candidate = Loop {
      counter,
      passes: count,
      setup,
      start,
      label,
      decrement,
      end,
      effects: inside,
    }

    if qualifies(code, known, sources, candidate) { found.push(candidate) }
  }

  found
}

// Whether each instruction that's reached is among its target's sources.
spec fn has_sources(code: [Instruction], known: Survey, sources: [Sources?]) -> Bool {
  sources.size == code.size and every at in 0..code.size {
    if known.reaches(at) and code[at].target() is some(target) {
      target < sources.size
        and sources[target] is some(from)
        and if code[at] is :call(_) { from.first < 0 } else { from.first <= at <= from.last }
    }
  }
}

fn find_sources(code: [Instruction], known: Survey) -> List<Sources?> {
  claim has_sources(code, known, result)

  var sources = List<Sources?>.filled(code.size, none)
  for at, instruction in code {
    if not known.is_reached[at] { continue }
    target = instruction.target() else continue
    from = if instruction is :call(_) { any_caller } else { at }
    others = sources[target] else Sources { first: from, last: from }
    sources[target] = Sources { first: min(others.first, from), last: max(others.last, from) }
  }

  sources
}

fn first_target(sources: [Sources?], from: Size, label: Size) -> Size {
  for at in from..label {
    if sources[at] is not none { return at }
  }

  label
}

spec fn has_effects(
  code: [Instruction],
  known: Survey,
  start: Size,
  end: Int,
  set: Effects,
) -> Bool {
  every at in start..min(end, code.size) {
    if known.reaches(at) { effects.includes(set, known.effects_of(code[at])) }
  }
}

fn effects_of_all(code: [Instruction], known: Survey, start: Size, end: Size) -> Effects {
  claim has_effects(code, known, start, end, result)

  var all: Effects = 0
  for at in start..end {
    if known.is_reached[at] { all |= known.effects_of(code[at]) }
  }

  all
}

fn qualifies(code: [Instruction], known: Survey, sources: [Sources?], candidate: Loop) -> Bool {
  proved require known.is_complete(code), has_sources(code, known, sources)
  proved require has_effects(code, known, candidate.start, candidate.end, candidate.effects)
  claim if result { passes.meets_conditions(code, known, candidate) }

  Loop { counter, setup, start, label, decrement, end, .. } = candidate
  if counter == 0
      or not setup < start <= label <= decrement < end
      or code[end] != :branch(:nonzero, counter, u32(label))
      or code[setup] != :add_constant(counter, 0, candidate.passes)
      or code[decrement] != :add_constant(counter, counter, -1) {
    return false
  }

  for at in setup + 1..end + 1 {
    if sources[at] is some(from) and (from.first < start or from.last > end) { return false }
    if at == decrement or at == end or not known.is_reached[at] { continue }
    if not may_hold(candidate, at, code[at], known.effects_of(code[at])) { return false }
  }

  true
}

// Whether a loop may have this instruction between its setup and its closing `bnz`.
fn may_hold(candidate: Loop, at: Size, instruction: Instruction, does: Effects) -> Bool {
  Loop { counter, start, label, decrement, .. } = candidate
  if start <= at < label or at > decrement { return instruction.is_switch() }
  if Effect.writes(counter).is_in(does) or Effect.halts.is_in(does) { return false }
  match instruction {
    :jump(target) | :branch(_, _, target) => at >= start and start <= target <= decrement
    :call(_) => at >= start
    :ret => false
    else => true
  }
}
