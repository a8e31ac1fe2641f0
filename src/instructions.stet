// The processor's instructions: what each one needs, and how long it takes.
import ./datasheet

// An address has 20 bits, and counts instructions.
pub const max_instructions = 1 << 20

pub type Address = u32 where it < max_instructions
pub type Register = u8 where it < 16
pub type Delay = u32 where 1 <= it < 1 << 24

// The parts of the processor that can be switched off.
pub table Unit | bit: u8 {
  multiplier   | 1
  divider      | 2
  vector       | 4
  checksum     | 8
}

// A set of units, with one bit for each.
pub type Units = u8 where it < 16

pub fn Unit.is_in(self, units: Units) -> Bool { units & @bit != 0 }

pub proof fn each_unit_has_its_own_bit(unit: Unit, other: Unit) {
  claim unit.is_in(other.bit) == (unit == other)
}

// The operations that compute a register from two others.
pub table Operation | mnemonic: Str | cycles: u8 | units: Units {
  add               | "add"         | 1          | 0
  subtract          | "sub"         | 1          | 0
  bit_and           | "and"         | 1          | 0
  bit_or            | "or"          | 1          | 0
  bit_xor           | "xor"         | 1          | 0
  shift_left        | "shl"         | 1          | 0
  shift_right       | "shr"         | 1          | 0
  less              | "less"        | 1          | 0
  multiply          | "mul"         | 2          | Unit.multiplier.bit
  divide            | "div"         | 12         | Unit.divider.bit
  remainder         | "rem"         | 12         | Unit.divider.bit
  vector_add        | "vadd"        | 1          | Unit.vector.bit
  vector_dot        | "vdot"        | 3          | Unit.vector.bit + Unit.multiplier.bit
  crc               | "crc"         | 4          | Unit.checksum.bit
}

pub type Condition = zero | nonzero

// The register that's written comes first.
pub type Instruction =
  | compute(Operation, Register, Register, Register)
  | add_constant(Register, Register, i16)
  | load(Register, base: Register, offset: i16)
  | store(Register, base: Register, offset: i16)
  | input(Register)
  | output(Register)
  | delay(Delay)
  | jump(Address)
  | branch(Condition, Register, Address)
  | call(Address)
  | ret
  | halt
  | sleep(Units)
  | wake(Units, stall: u16)

// An instruction takes the same time whatever its data, and whether or not it branches.
pub fn Instruction.cycles(self) -> u32 {
  claim result == datasheet.cycles(self)

  match self {
    :compute(operation, _, _, _) => operation.cycles
    :add_constant(_, _, _) | :input(_) | :output(_) | :halt | :sleep(_) => 1
    :load(_, _, _) | :store(_, _, _) | :jump(_) | :branch(_, _, _) | :call(_) | :ret => 2
    :delay(cycles) => cycles
    :wake(_, stall) => 1 + u32(stall)
  }
}

pub fn Instruction.needs(self, unit: Unit) -> Bool {
  claim result == datasheet.needs(self, unit)

  self is :compute(operation, _, _, _) and unit.is_in(operation.units)
}

pub fn Instruction.is_switch(self) -> Bool { self is :sleep(_) | :wake(_, _) }

pub fn Instruction.switches(self, unit: Unit) -> Bool {
  self is :sleep(units) | :wake(units, _) and unit.is_in(units)
}

pub fn Instruction.written(self) -> Register? {
  match self {
    :compute(_, to, _, _) | :add_constant(to, _, _) | :load(to, _, _) | :input(to) => to
    else => none
  }
}

// Whether the instruction below can run next, or once a call has returned.
pub fn Instruction.has_next(self) -> Bool { self is not :jump(_) | :ret | :halt }

pub fn Instruction.target(self) -> Address? {
  match self {
    :jump(target) | :branch(_, _, target) | :call(target) => target
    else => none
  }
}

// Returns the same instruction, with its target, if it has one, moved to `new_address(target)`.
pub fn Instruction.retargeted(self, new_address: fn(Address) -> Address) -> Instruction {
  match self {
    :jump(target) => :jump(new_address(target))
    :branch(condition, tested, target) => :branch(condition, tested, new_address(target))
    :call(target) => :call(new_address(target))
    else => self
  }
}

// Whether the code fits the address space, and each of its targets is one of its addresses.
pub spec fn is_whole(code: [Instruction]) -> Bool {
  code.size <= max_instructions and every instruction in code {
    if instruction is :jump(to) | :branch(_, _, to) | :call(to) { to < code.size }
  }
}

// Returns, for each address, whether a jump, a branch or a call leads to it.
pub fn targets(code: [Instruction]) -> List<Bool> {
  var is_target = List.filled(code.size, false)
  for instruction in code {
    if instruction.target() is some(target) { is_target[target] = true }
  }

  is_target
}

test "an instruction needs the units of its operation, and no others" {
  needed = Unit.all.filter(unit => Instruction.compute(:vector_dot, 1, 2, 3).needs(unit))
  expect needed == [:multiplier, :vector]
  expect not Instruction.compute(:add, 1, 2, 3).needs(each(Unit.all))
  expect not Instruction.wake(15, 0).needs(each(Unit.all))
}
