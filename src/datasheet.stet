// The cycles and units in PROCESSOR.md's table, written out a second time for the claims. The code
// takes them from instructions.stet and the rules take them from here, so a slip in either one
// fails a proof. Don't merge the two.
import ./instructions { Instruction, Unit }

pub spec fn cycles(instruction: Instruction) -> Int {
  match instruction {
    :compute(operation, _, _, _) => match operation {
      :add | :subtract | :bit_and | :bit_or | :bit_xor | :shift_left | :shift_right | :less => 1
      :multiply => 2
      :divide | :remainder => 12
      :vector_add => 1
      :vector_dot => 3
      :crc => 4
    }
    :add_constant(_, _, _) => 1
    :load(_, _, _) | :store(_, _, _) => 2
    :input(_) | :output(_) => 1
    :delay(count) => count
    :jump(_) | :branch(_, _, _) | :call(_) | :ret => 2
    :halt => 1
    :sleep(_) => 1
    :wake(_, stall) => 1 + stall
  }
}

// An address outside the code takes no time.
pub spec fn cycles_at(code: [Instruction], at: Int) -> Int {
  if code.get(at) is some(instruction) { cycles(instruction) } else { 0 }
}

pub spec fn needs(instruction: Instruction, unit: Unit) -> Bool {
  instruction is :compute(operation, _, _, _) and match unit {
    :multiplier => operation is :multiply | :vector_dot
    :divider => operation is :divide | :remainder
    :vector => operation is :vector_add | :vector_dot
    :checksum => operation is :crc
  }
}
