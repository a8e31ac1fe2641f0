// What's owed is a sum over the loops, and a step changes only the loop that it enters or closes.
part of credit

spec fn owed_by(counted: Loop, unit: Unit, left: Int) -> Int {
  claim result >= 0

  if counted.leaves_idle(unit) and left > 0 { (left - 1) * counted.shortest_pass } else { 0 }
}

spec fn owed_by_first(
  code: [Instruction],
  counting: Loops,
  unit: Unit,
  path: [Bool],
  count: Int,
) -> Int {
  claim result >= 0

  if not 0 < count <= counting.all.size { return 0 }
  last = counting.all[count - 1]
  owed_by_first(code, counting, unit, path, count - 1)
    + owed_by(last, unit, left_after(code, last, path))
}

spec fn position_at(counting: Loops, at: Int) -> Int {
  if counting.positions.get(at) is some(some(position)) { position } else { -1 }
}

proof fn one_loop_owes_it(
  code: [Instruction],
  counting: Loops,
  unit: Unit,
  path: [Bool],
  position: Int,
) {
  require is_earned(code, counting, path), path.size > 0, 0 <= position < counting.all.size

  spec counted = counting.all[position]
  spec earlier = path[..path.size - 1]
  spec at = place_after(code, earlier).at
  claim owed_by(counted, unit, left_after(code, counted, path))
    >= owed_by(counted, unit, left_after(code, counted, earlier))
      + if position_at(counting, at) == position {
        given(code, counting, unit, at, path[path.size - 1])
      } else {
        0
      }

  passes.passes_are_left_only_inside(code, counted, unit, earlier)
}

proof fn the_first_loops_owe_it(
  code: [Instruction],
  counting: Loops,
  unit: Unit,
  path: [Bool],
  count: Int,
) {
  require is_earned(code, counting, path), path.size > 0, 0 <= count <= counting.all.size

  spec earlier = path[..path.size - 1]
  spec at = place_after(code, earlier).at
  claim owed_by_first(code, counting, unit, path, count)
    >= owed_by_first(code, counting, unit, earlier, count)
      + if 0 <= position_at(counting, at) < count {
        given(code, counting, unit, at, path[path.size - 1])
      } else {
        0
      }

  if count > 0 {
    the_first_loops_owe_it(code, counting, unit, path, count - 1)
    one_loop_owes_it(code, counting, unit, path, count - 1)
  }
}

proof fn the_first_loops_owe_nothing(
  code: [Instruction],
  counting: Loops,
  unit: Unit,
  path: [Bool],
  count: Int,
) {
  require is_earned(code, counting, path), 0 <= count <= counting.all.size
  require passes.ends_idle_time(code, unit, place_after(code, path).at)
  claim owed_by_first(code, counting, unit, path, count) == 0

  if count > 0 {
    the_first_loops_owe_nothing(code, counting, unit, path, count - 1)
    passes.passes_are_left_only_inside(code, counting.all[count - 1], unit, path)
  }
}
