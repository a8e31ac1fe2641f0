// A firmware image is a series of little-endian 32-bit words:
//
//   the letters DOZE
//   the number of instructions
//   the instructions, of which the first runs at reset
//   the CRC-32 of all that comes before it
import crc
import ./encoding
import ./instructions { Instruction, max_instructions }

const magic = "DOZE"
const header_bytes = 8
const trailer_bytes = 4

pub const instruction_bytes = 4
pub const max_bytes = header_bytes + max_instructions * instruction_bytes + trailer_bytes

pub type Damaged =
  | not_an_image
  | wrong_size
  | wrong_checksum
  | bad_instruction(at: Size)
  | bad_target(at: Size)

Damaged is Shown {
  fn text(self) -> Text {
    match self {
      :not_an_image => "this isn't a firmware image"
      :wrong_size => "the image's size doesn't match its header"
      :wrong_checksum => "the image's checksum is wrong"
      :bad_instruction(at) => "the word at address {at} isn't an instruction"
      :bad_target(at) => "the instruction at address {at} leads outside the image"
    }
  }
}

// The format, as PROCESSOR.md gives it.
pub spec fn is_image_of(bytes: [u8], code: [Instruction]) -> Bool {
  end = 8 + 4 * code.size
  bytes.size == end + 4
    and bytes[..4] == "DOZE"
    and bytes.load_le32(4) == code.size
    and bytes.load_le32(end) == crc.crc32_of(0, bytes[..end])
    and every at in 0..code.size { bytes.load_le32(8 + 4 * at) == encoding.encode(code[at]) }
}

pub fn encode(code: [Instruction]) -> List<u8> {
  require code.size <= max_instructions
  claim is_image_of(result, code)

  var bytes = copy magic.bytes
  bytes.put_le32(u32(code.size))
  for done, instruction in code {
    invariant bytes.size == 8 + 4 * done
      and bytes[..4] == "DOZE"
      and bytes.load_le32(4) == code.size
    invariant every at in 0..done { bytes.load_le32(8 + 4 * at) == encoding.encode(code[at]) }

    bytes.put_le32(encoding.encode(instruction))
  }

  bytes.put_le32(crc.crc32(0, bytes))
  bytes
}

pub fn decode(bytes: [u8]) -> List<Instruction> fails Damaged {
  claim never panics
  claim if succeeds { is_image_of(bytes, result) and instructions.is_whole(result) }
  claim every written: List<Instruction> {
    if is_image_of(bytes, written) and instructions.is_whole(written) {
      succeeds and result == written
    }
  }

  if not bytes.starts_with(magic) { fail :not_an_image }
  count = Int(bytes.le32(magic.size) else fail :wrong_size)
  end = header_bytes + count * instruction_bytes
  if count > max_instructions or bytes.size != end + trailer_bytes { fail :wrong_size }
  if bytes.load_le32(end) != crc.crc32(0, bytes[..end]) { fail :wrong_checksum }

  var code = List<Instruction>()
  for at in 0..count {
    word = bytes.load_le32(header_bytes + at * instruction_bytes)
    prove every written: Instruction {
      if encoding.encode(written) == word { encoding.decode(word) == written }
    } by {
      encoding.decoding_undoes_encoding(written)
    }

    instruction = encoding.decode(word) else fail :bad_instruction(at)
    prove every written: List<Instruction> {
      if is_image_of(bytes, written) { written.size == count and written[at] == instruction }
    }

    if instruction.target() is some(target) and target >= count { fail :bad_target(at) }
    code.push(instruction)
  }

  code
}

pub proof fn an_image_reads_back(code: [Instruction]) {
  require instructions.is_whole(code)
  claim decode(encode(code)) == code
}
