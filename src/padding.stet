// What it means for one program to be another with sleeps and wakes added. None of this runs, and
// it calls none of the code that rewrite.stet uses to move instructions.
import ./instructions { Instruction }

// Leaving out the sleeps and wakes gives the original's instructions, all of them and in order.
pub spec fn pads(padded: [Instruction], original: [Instruction]) -> Bool {
  original.size == old_address(padded, padded.size) and every at in 0..padded.size {
    if not is_added(padded[at]) {
      original.get(old_address(padded, at)) is some(was) and is_moved(padded, padded[at], was)
    }
  }
}

pub spec fn is_added(instruction: Instruction) -> Bool { instruction is :sleep(_) | :wake(_, _) }

// Counts the original instructions above this address. So a sleep or a wake has the old address of
// the next instruction that's kept.
pub spec fn old_address(padded: [Instruction], at: Int) -> Int {
  claim 0 <= result <= max(at, 0)

  if at <= 0 { return 0 }
  old_address(padded, at - 1) + if at <= padded.size and is_added(padded[at - 1]) { 0 } else { 1 }
}

// The two are the same, except that a target has moved with the instruction that it led to.
pub spec fn is_moved(padded: [Instruction], now: Instruction, was: Instruction) -> Bool {
  match now {
    :jump(to) => was is :jump(target) and leads_to(padded, to, target)
    :call(to) => was is :call(target) and leads_to(padded, to, target)
    :branch(condition, tested, to) => was is :branch(old_condition, old_tested, target)
      and condition == old_condition
      and tested == old_tested
      and leads_to(padded, to, target)
    else => now == was
  }
}

pub spec fn leads_to(padded: [Instruction], at: Int, target: Int) -> Bool {
  at < padded.size and old_address(padded, at) == target
}

pub proof fn addresses_depend_on_what_is_above(one: [Instruction], other: [Instruction], end: Int) {
  require 0 <= end <= min(one.size, other.size)
  require every at in 0..end { is_added(one[at]) == is_added(other[at]) }
  claim every at in 0..=end { old_address(one, at) == old_address(other, at) }

  if end > 0 { addresses_depend_on_what_is_above(one, other, end - 1) }
}
