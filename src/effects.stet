// What an instruction does that could matter to a loop around it.
import ./datasheet
import ./instructions { Instruction, Register, Unit, Units }

pub type Effect = writes(Register) | touches(Unit) | halts

// A set of effects, with one bit for each.
pub type Effects = u64

const first_unit_bit = 16

pub fn Effect.bit(self) -> Effects {
  match self {
    :writes(register) => u64(1) << register
    :touches(unit) => touching(unit.bit)
    :halts => 1 << 20
  }
}

pub fn Effect.is_in(self, set: Effects) -> Bool { set & @bit() != 0 }

pub fn includes(set: Effects, subset: Effects) -> Bool {
  claim if result {
    every effect: Effect { effect.is_in(set) or not effect.is_in(subset) }
  }

  subset & ~set == 0
}

pub spec fn has(instruction: Instruction, effect: Effect) -> Bool {
  match effect {
    :writes(register) => instruction is :compute(_, to, _, _)
        | :add_constant(to, _, _)
        | :load(to, _, _)
        | :input(to)
      and to == register
    :touches(unit) => datasheet.needs(instruction, unit)
      or (instruction is :sleep(units) | :wake(units, _) and unit.is_in(units))
    :halts => instruction is :halt
  }
}

pub fn of(instruction: Instruction) -> Effects {
  claim every effect: Effect { effect.is_in(result) == has(instruction, effect) }

  written = if instruction.written() is some(register) { Effect.writes(register).bit() } else { 0 }
  match instruction {
    :compute(operation, _, _, _) => written | touching(operation.units)
    :sleep(units) | :wake(units, _) => touching(units)
    :halt => Effect.halts.bit()
    else => written
  }
}

fn touching(units: Units) -> Effects { u64(units) << first_unit_bit }
