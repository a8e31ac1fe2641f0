// What an instruction does that could matter to a loop around it.
import ./instructions { Instruction, Register, Unit, Units }

pub type Effect = writes(Register) | touches(Unit) | halts

// A set of effects, with one bit for each.
pub type Effects = u64

const first_unit_bit = 16

pub fn Effect.bit(self) -> Effects {
  match self {
    :writes(register) => u64(1) << register
    :touches(unit) => touching(unit.bit)
    :halts => 1 << 20
  }
}

pub fn Effect.is_in(self, set: Effects) -> Bool { set & @bit() != 0 }

// An instruction touches the units that it uses or switches.
pub fn of(instruction: Instruction) -> Effects {
  written = if instruction.written() is some(register) { Effect.writes(register).bit() } else { 0 }
  match instruction {
    :compute(operation, _, _, _) => written | touching(operation.units)
    :sleep(units) | :wake(units, _) => touching(units)
    :halt => Effect.halts.bit()
    else => written
  }
}

fn touching(units: Units) -> Effects { u64(units) << first_unit_bit }
