// What it means for gated code to keep the timing of its stretches. None of this runs.
part proofs/cadence

import ./datasheet { cycles_at }
import ./instructions { Instruction }
import ./padding { is_added, old_address, pads }
import ./rules { State }
import ./stretches { Stretch }

// Stretches that overlap or touch are one, so it only matters which addresses are in any of them.
pub spec fn is_kept(keep: [Stretch], address: Int) -> Bool {
  any stretch in keep { stretch.first <= address <= stretch.last }
}

// What gate promises: the stretches and all their detours are intact together.
pub spec fn keeps_timing(gated: [Instruction], original: [Instruction], given: [Stretch]) -> Bool {
  any keep: List<Stretch> {
    includes_detours(original, given, keep) and is_intact(gated, keep)
  }
}

pub spec fn includes_detours(code: [Instruction], given: [Stretch], keep: [Stretch]) -> Bool {
  (every address: Int {
    if is_kept(given, address) { is_kept(keep, address) }
  })
    and every way: Way {
      if is_detour(code, given, way.addresses) {
        every address in way.addresses { is_kept(keep, address) }
      }
    }
}

// A claim about every list only covers those that fit in memory, and this has no such limit.
pub spec data Way { addresses: List<Int> }

// A detour starts at a kept jump or branch, takes it, and first comes back to kept code below a
// stretch's first instruction.
pub spec fn is_detour(code: [Instruction], given: [Stretch], way: [Int]) -> Bool {
  last = way.size - 1
  last >= 2
    and is_kept(given, way[0])
    and (code.get(way[0]) is some(:jump(to) | :branch(_, _, to)) and to == way[1])
    and (every step in 1..last {
      not is_kept(given, way[step]) and may_follow(code, way[step], way[step + 1])
    })
    and is_kept(given, way[last])
    and is_kept(given, way[last] - 1)
}

// This steps over a call, and never follows a `ret`.
pub spec fn may_follow(code: [Instruction], at: Int, next: Int) -> Bool {
  instruction = code.get(at) else return false
  match instruction {
    :jump(to) => next == to
    :branch(_, _, to) => next == to or next == at + 1
    :ret | :halt => false
    else => next == at + 1
  }
}

// No switch is between two kept instructions, or in the way of a jump from one to another.
pub spec fn is_intact(gated: [Instruction], keep: [Stretch]) -> Bool {
  every at in 0..gated.size { is_intact_at(gated, keep, at) }
}

pub spec fn is_intact_at(gated: [Instruction], keep: [Stretch], at: Int) -> Bool {
  address = old_address(gated, at)
  if not 0 <= at < gated.size or not is_kept(keep, address) { return true }
  match gated[at] {
    :sleep(_) | :wake(_, _) => not is_kept(keep, address - 1)
    :jump(to) | :branch(_, _, to) | :call(to) => is_straight(gated, keep, to)
    else => true
  }
}

// If the next of the original's instructions from here is kept, no switch comes before it.
pub spec fn is_straight(gated: [Instruction], keep: [Stretch], at: Int) -> Bool {
  not (0 <= at < gated.size and is_added(gated[at]) and is_kept(keep, old_address(gated, at)))
}

// This is rule 12. From any kept instruction, and whichever way the branches go, both programs take
// the same cycles for as long as the original runs only kept code, at any depth of calls.
pub proof fn kept_code_takes_as_long(
  gated: [Instruction],
  original: [Instruction],
  keep: [Stretch],
  start: Int,
  path: [Bool],
) {
  require pads(gated, original), is_intact(gated, keep)
  require 0 <= start < gated.size, not is_added(gated[start])
  require stays_kept(original, keep, old_address(gated, start), path)

  spec old_start = old_address(gated, start)
  claim cycles_along(gated, start, path) == cycles_along(original, old_start, path)
  claim old_address(gated, place_from(gated, start, path).at)
    == place_from(original, old_start, path).at

  they_keep_in_step(gated, original, keep, start, path)
}

// A path has one item for each instruction that has run, which says whether a branch is taken.
pub spec fn stays_kept(code: [Instruction], keep: [Stretch], start: Int, path: [Bool]) -> Bool {
  if path.size == 0 { return true }
  earlier = path[..path.size - 1]
  stays_kept(code, keep, start, earlier) and is_kept(keep, place_from(code, start, earlier).at)
}

pub spec fn cycles_along(code: [Instruction], start: Int, path: [Bool]) -> Int {
  if path.size == 0 { return 0 }
  earlier = path[..path.size - 1]
  cycles_along(code, start, earlier) + cycles_at(code, place_from(code, start, earlier).at)
}

// A path goes no further than the return from the routine that it starts in. Every unit sees the
// same address and stack, so any one will do.
pub spec fn place_from(code: [Instruction], start: Int, path: [Bool]) -> State {
  if path.size == 0 {
    return State { at: start, stack: [], is_asleep: false, since: 0 }
  }

  earlier = place_from(code, start, path[..path.size - 1])
  rules.step(code, :multiplier, earlier, path[path.size - 1])
}
