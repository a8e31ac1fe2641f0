// Puts sleeps and wakes into an image, and takes them out again. Targets move with their code.
part proofs/rewrite

import ./instructions { Address, Instruction, Unit, Units, max_instructions }
import ./padding { is_added, old_address, pads }
import ./routes { Gap }

pub type Action = sleep | wake(stall: u16)

pub data Switch { gap: Gap, unit: Unit, action: Action }

// All that happens in one gap, which takes at most two instructions however many units it covers.
type Merged {
  sleeping: Units = 0,
  waking: Units = 0,
  stall: u16 = 0,
  sleep_payer: Unit? = none,
  wake_payer: Unit? = none,  // This is the unit with the longest stall.
}

// For each sleep and wake, `payers` has the unit whose sleep should pay for it.
pub data Padded { code: List<Instruction>, payers: List<Unit?> }

pub data TooLarge { size: Int }

TooLarge is Shown {
  fn text(self) -> Text {
    "the new image would need {@size} instructions, and only {max_instructions} have addresses"
  }
}

pub fn insert(code: [Instruction], switches: [Switch]) -> Padded fails TooLarge {
  claim if succeeds and not code.any(it => is_added(it)) {
    pads(result.code, code) and instructions.is_whole(result.code)
  }

  var above = List.filled(code.size, Merged {}), below = List.filled(code.size, Merged {})
  for switch in switches {
    match switch.gap {
      :above_label(at) => above[at].add(switch)
      :below_label(at) => below[at].add(switch)
    }
  }

  var output = List<Instruction>(), payers = List<Unit?>(), labels = List<Int>()
  for at, instruction in code {
    // The instructions so far are all in place, and each label leads to its own.
    invariant if not code.any(it => is_added(it)) { is_laid_out(output, labels, code) }

    spec before = output
    above[at].write(edit output, edit payers)
    labels.push(output.size)
    below[at].write(edit output, edit payers)
    output.push(instruction)
    payers.push(none)
    prove if not code.any(it => is_added(it)) { is_laid_out(output, labels, code) } by {
      one_more_is_laid_out(before, output, labels[..at], labels[at], code)
    }
  }

  if output.size > max_instructions { fail TooLarge { size: output.size } }
  moved = output.map(instruction => instruction.retargeted(target => Address(labels[target])))
  proof padding.addresses_depend_on_what_is_above(output, moved, output.size)
  Padded { code: moved, payers }
}

fn Merged.add(edit self, switch: Switch) {
  match switch.action {
    :sleep => {
      @sleeping |= switch.unit.bit
      @sleep_payer = switch.unit
    }
    :wake(stall) => {
      @waking |= switch.unit.bit
      if stall >= @stall { (@stall, @wake_payer) = (stall, switch.unit) }
    }
  }
}

// The sleep comes first, so that its units are off during a stall.
fn Merged.write(self, edit output: List<Instruction>, edit payers: List<Unit?>) {
  claim gains_only_switches(old output, output)

  if @sleeping != 0 {
    output.push(:sleep(@sleeping))
    payers.push(@sleep_payer)
  }

  if @waking != 0 {
    output.push(:wake(@waking, @stall))
    payers.push(@wake_payer)
  }
}

// Removes every sleep and wake. A target that was one moves to the next instruction that's kept,
// and the result is none if there's no such instruction.
pub fn strip(code: [Instruction]) -> List<Instruction>? {
  claim if result is some(stripped) { pads(code, stripped) and instructions.is_whole(stripped) }
  claim if result is none {
    any at in 0..code.size {
      code[at] is :jump(to) | :branch(_, _, to) | :call(to)
        and old_address(code, to) == old_address(code, code.size)
    }
  }

  var kept = List<Instruction>(), new_address = List<Address>()
  for done, instruction in code {
    invariant kept.size == old_address(code, done) <= max_instructions and new_address.size == done
    invariant every at in 0..done { new_address[at] == old_address(code, at) <= kept.size }
    invariant every at in 0..done { is_added(code[at]) or kept.get(new_address[at]) == code[at] }
    invariant every each in kept { code.has(each) }

    new_address.push(Address(kept.size))
    if not instruction.is_switch() { kept.push(instruction) }
  }

  moved = kept.map(instruction => instruction.retargeted(target => new_address[target]))
  if moved.any(it => it.target() is some(target) and target == moved.size) { none } else { moved }
}
