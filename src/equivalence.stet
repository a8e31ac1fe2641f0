// Adding sleeps and wakes doesn't change what firmware computes. The two programs keep in step,
// with each address in the new one, on the stack too, standing for its old address.
import ./execution { Core, after, past_switches }
import ./instructions { Instruction }
import ./padding { is_added, old_address, pads }

pub proof fn padding_changes_nothing(
  padded: [Instruction],
  original: [Instruction],
  seed: u64,
  steps: Int,
) {
  require pads(padded, original)

  spec new = after(padded, seed, steps)
  spec was = after(original, seed, steps)
  claim new.values == was.values and new.status == was.status
  claim new.steps == was.steps and new.cycles == was.cycles
  claim execution.next_output(padded, new) == execution.next_output(original, was)

  they_keep_in_step(padded, original, seed, steps)
  they_fetch_alike(padded, original, new.at)
}

spec fn are_in_step(padded: [Instruction], new: Core, was: Core) -> Bool {
  was == Core { ..new, at: old_address(padded, new.at), stack: was.stack }
    and 0 <= new.at <= padded.size
    and new.stack.size == was.stack.size
    and every depth in 0..new.stack.size {
      0 <= new.stack[depth] <= padded.size
        and was.stack[depth] == old_address(padded, new.stack[depth])
    }
}

proof fn they_fetch_alike(padded: [Instruction], original: [Instruction], from: Int) {
  require pads(padded, original), 0 <= from <= padded.size

  spec at = past_switches(padded, from)
  spec was_at = old_address(padded, from)
  claim 0 <= at <= padded.size and old_address(padded, at) == was_at
  claim if at == padded.size {
    was_at == original.size
  } else {
    was_at < original.size and padding.is_moved(padded, padded[at], original[was_at])
  }

  claim past_switches(original, was_at) == was_at
}

proof fn a_step_keeps_them_in_step(
  padded: [Instruction],
  original: [Instruction],
  new: Core,
  was: Core,
) {
  require pads(padded, original), are_in_step(padded, new, was)
  claim are_in_step(padded, execution.step(padded, new), execution.step(original, was))

  they_fetch_alike(padded, original, new.at)
}

proof fn they_keep_in_step(padded: [Instruction], original: [Instruction], seed: u64, steps: Int) {
  require pads(padded, original)
  claim are_in_step(padded, after(padded, seed, steps), after(original, seed, steps))

  if steps > 0 {
    they_keep_in_step(padded, original, seed, steps - 1)
    a_step_keeps_them_in_step(
      padded,
      original,
      after(padded, seed, steps - 1),
      after(original, seed, steps - 1),
    )
  }
}
