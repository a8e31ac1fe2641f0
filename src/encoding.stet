// Each instruction is one 32-bit word. Bits that an instruction doesn't use are zero.
//
//   bits 31-24  the opcode
//   bits 23-20  the first register, or a set of units
//   bits 19-16  the second register
//   bits 15-0   the third register, a constant or a stall
//   bits 19-0   an address
//   bits 23-0   a delay
import ./instructions { Address, Delay, Instruction, Operation, Register }

// The opcodes of the operations start here, in the order of their table.
const first_operation: u32 = 0x20

pub fn encode(instruction: Instruction) -> u32 {
  match instruction {
    :halt => pack(0x01, 0, 0)
    :ret => pack(0x02, 0, 0)
    :call(target) => pack(0x03, 0, target)
    :jump(target) => pack(0x04, 0, target)
    :branch(:zero, tested, target) => pack(0x05, tested, target)
    :branch(:nonzero, tested, target) => pack(0x06, tested, target)
    :delay(cycles) => 0x07 << 24 | cycles
    :input(to) => pack(0x08, to, 0)
    :output(from) => pack(0x09, from, 0)
    :add_constant(to, from, constant) => pack(0x0a, to, pair(from, u16.wrap(constant)))
    :load(to, base, offset) => pack(0x0b, to, pair(base, u16.wrap(offset)))
    :store(from, base, offset) => pack(0x0c, from, pair(base, u16.wrap(offset)))
    :sleep(units) => pack(0x10, units, 0)
    :wake(units, stall) => pack(0x11, units, stall)
    :compute(operation, to, left, right) =>
      pack(first_operation + u32(Int(operation)), to, pair(left, right))
  }
}

// Returns none for a word that no instruction is encoded as.
pub fn decode(word: u32) -> Instruction? {
  claim if result is some(instruction) { encode(instruction) == word }

  instruction = try read_fields(word)

  // This refuses stray bits, which would be lost when the image was written back.
  if encode(instruction) == word { instruction } else { none }
}

pub proof fn decoding_undoes_encoding(instruction: Instruction) {
  claim decode(encode(instruction)) == instruction
}

fn read_fields(word: u32) -> Instruction? {
  first = nibble(word >> 20)
  second = nibble(word >> 16)
  address: Address = word & 0xf_ffff
  match word >> 24 {
    0x01 => :halt
    0x02 => :ret
    0x03 => :call(address)
    0x04 => :jump(address)
    0x05 => :branch(:zero, first, address)
    0x06 => :branch(:nonzero, first, address)
    0x07 => :delay(try Delay.of(word & 0xff_ffff))
    0x08 => :input(first)
    0x09 => :output(first)
    0x0a => :add_constant(first, second, i16.wrap(word))
    0x0b => :load(first, second, i16.wrap(word))
    0x0c => :store(first, second, i16.wrap(word))
    0x10 => :sleep(first)
    0x11 => :wake(first, u16.wrap(word))
    else => {
      operation = try Operation.all.get(Int(word >> 24) - first_operation)
      :compute(operation, first, second, nibble(word))
    }
  }
}

fn pack(opcode: u32, first: Register, rest: Address) -> u32 {
  require opcode <= 0xff

  opcode << 24 | u32(first) << 20 | rest
}

fn pair(second: Register, low: u16) -> Address { u32(second) << 16 | low }

fn nibble(bits: u32) -> Register { u8(bits & 0xf) }
