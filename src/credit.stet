// Why the checks may count a loop's passes as soon as it's entered. The cycles of those that
// haven't begun are *owed*, and none are by the time that the unit is next used or switched.
part proofs/credit

import ./effects
import ./instructions { Instruction, Unit }
import ./loops { Loop, Loops }
import ./passes { left_after, place_after }

// Each of these loops is a counted one, and the path makes its passes.
pub spec fn is_earned(code: [Instruction], counting: Loops, path: [Bool]) -> Bool {
  every counted in counting.all {
    passes.is_counted(code, counted) and passes.are_made(code, counted, path)
  }
}

// What the checks add to an instruction's cycles.
pub spec fn given(
  code: [Instruction],
  counting: Loops,
  unit: Unit,
  at: Int,
  is_taken: Bool,
) -> Int {
  if not 0 <= at < code.size { return 0 }
  match code[at] {
    :branch(_, _, _) if is_taken => -counting.refund(unit, at)
    :jump(_) | :branch(_, _, _) | :call(_) | :ret | :halt => 0
    else => counting.credit(unit, at)
  }
}

pub spec fn owed(code: [Instruction], counting: Loops, unit: Unit, path: [Bool]) -> Int {
  claim result >= 0

  owed_by_first(code, counting, unit, path, counting.all.size)
}

pub proof fn it_was_earned_all_along(
  code: [Instruction],
  counting: Loops,
  path: [Bool],
  done: Int,
) {
  require is_earned(code, counting, path), 0 <= done <= path.size
  claim is_earned(code, counting, path[..done])

  decreases path.size - done

  if done < path.size { it_was_earned_all_along(code, counting, path, done + 1) }
}

pub proof fn what_is_given_is_owed(code: [Instruction], counting: Loops, unit: Unit, path: [Bool]) {
  require is_earned(code, counting, path), path.size > 0

  spec earlier = path[..path.size - 1]
  spec at = place_after(code, earlier).at
  claim owed(code, counting, unit, path)
    >= owed(code, counting, unit, earlier) + given(code, counting, unit, at, path[path.size - 1])

  the_first_loops_owe_it(code, counting, unit, path, counting.all.size)
}

pub proof fn nothing_is_owed_when_it_matters(
  code: [Instruction],
  counting: Loops,
  unit: Unit,
  path: [Bool],
) {
  require is_earned(code, counting, path)
  claim if passes.ends_idle_time(code, unit, place_after(code, path).at) {
    owed(code, counting, unit, path) == 0
  }

  if passes.ends_idle_time(code, unit, place_after(code, path).at) {
    the_first_loops_owe_nothing(code, counting, unit, path, counting.all.size)
  }
}
