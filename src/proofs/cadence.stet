// Why kept code takes as long as before: the two programs keep in step, and each address that the
// new one goes to or will return to has no switch, if it stands for a kept instruction.
part of cadence

spec fn stands_for(gated: [Instruction], keep: [Stretch], at: Int, address: Int) -> Bool {
  0 <= at <= gated.size and old_address(gated, at) == address and is_straight(gated, keep, at)
}

spec fn are_in_step(gated: [Instruction], keep: [Stretch], new: State, was: State) -> Bool {
  stands_for(gated, keep, new.at, was.at)
    and new.stack.size == was.stack.size
    and every depth in 0..new.stack.size {
      stands_for(gated, keep, new.stack[depth], was.stack[depth])
    }
}

proof fn a_step_keeps_them_in_step(
  gated: [Instruction],
  original: [Instruction],
  keep: [Stretch],
  new: State,
  was: State,
  is_taken: Bool,
) {
  require pads(gated, original), is_intact(gated, keep)
  require are_in_step(gated, keep, new, was), is_kept(keep, was.at)
  claim cycles_at(gated, new.at) == cycles_at(original, was.at)
  claim are_in_step(
    gated,
    keep,
    rules.step(gated, :multiplier, new, is_taken),
    rules.step(original, :multiplier, was, is_taken),
  )
}

proof fn they_keep_in_step(
  gated: [Instruction],
  original: [Instruction],
  keep: [Stretch],
  start: Int,
  path: [Bool],
) {
  require pads(gated, original), is_intact(gated, keep)
  require 0 <= start < gated.size, not is_added(gated[start])
  require stays_kept(original, keep, old_address(gated, start), path)

  spec old_start = old_address(gated, start)
  claim cycles_along(gated, start, path) == cycles_along(original, old_start, path)
  claim are_in_step(
    gated,
    keep,
    place_from(gated, start, path),
    place_from(original, old_start, path),
  )

  if path.size > 0 {
    earlier = path[..path.size - 1]
    they_keep_in_step(gated, original, keep, start, earlier)
    a_step_keeps_them_in_step(
      gated,
      original,
      keep,
      place_from(gated, start, earlier),
      place_from(original, old_start, earlier),
      path[path.size - 1],
    )
  }
}
