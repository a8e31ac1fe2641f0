// What it means for gated code to keep the timing of its stretches. None of this runs.
import ./instructions { Instruction }
import ./padding { is_added, old_address }
import ./stretches { Stretch }

// Stretches that overlap or touch are one, so it only matters which addresses are in any of them.
pub spec fn is_kept(keep: [Stretch], address: Int) -> Bool {
  any stretch in keep { stretch.first <= address <= stretch.last }
}

// No switch is between two kept instructions, or in the way of a jump from one to another.
pub spec fn is_intact(gated: [Instruction], keep: [Stretch]) -> Bool {
  every at in 0..gated.size { is_intact_at(gated, keep, at) }
}

pub spec fn is_intact_at(gated: [Instruction], keep: [Stretch], at: Int) -> Bool {
  address = old_address(gated, at)
  if not 0 <= at < gated.size or not is_kept(keep, address) { return true }
  match gated[at] {
    :sleep(_) | :wake(_, _) => not is_kept(keep, address - 1)
    :jump(to) | :branch(_, _, to) | :call(to) => is_straight(gated, keep, to)
    else => true
  }
}

// If the next of the original's instructions from here is kept, no switch comes before it.
pub spec fn is_straight(gated: [Instruction], keep: [Stretch], at: Int) -> Bool {
  not (0 <= at < gated.size and is_added(gated[at]) and is_kept(keep, old_address(gated, at)))
}
