// What can run, and what it can do. Whether a loop is counted depends on this.
import ./effects { Effects }
import ./instructions { Instruction }

// Each list has an item for each address.
pub data Survey {
  is_reached: List<Bool>,
  ahead: List<Effects>,  // of all that can run from here until this routine returns
}

// The effects of an instruction, which for a call are those of all that it can run.
pub fn Survey.effects_of(self, instruction: Instruction) -> Effects {
  if instruction is :call(target) { @ahead[target] } else { effects.of(instruction) }
}
