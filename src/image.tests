const sample: List<Instruction> = [:compute(:multiply, 1, 2, 3), :branch(:zero, 1, 0), :halt]

test "the format, worked by hand" {
  expect encode([:halt])[..12] == concat(["DOZE", [1, 0, 0, 0], [0, 0, 0, 1]])
  expect encode([:halt]).size == 16
  expect encode([:halt]).le32(12) == 0x8c9e_c708  // as zlib gives it
}

test "an image reads back" (drawn: List<Instruction>) {
  size = u32(sample.size + drawn.size)
  code = sample + drawn.map(it => it.retargeted(target => target % size))
  expect decode(encode(code)) == code
}

test "each kind of target may be the last address, and no later one" {
  leading: Instruction = each(:jump(1), :branch(:zero, 2, 1), :branch(:nonzero, 2, 1), :call(1))
  expect decode(encode([leading, :halt])) == [leading, :halt]
  expect decode(encode([leading])) fails :bad_target(0)
}

test "any flipped bit is noticed" {
  var bytes = encode(sample)
  bytes[each(0..24)] ^= u8(1) << each(0..8)
  expect decode(bytes) fails _
}

test "an image that's cut short or padded is refused" {
  bytes = encode(sample)
  for size in 0..4 { expect decode(bytes[..size]) fails :not_an_image }
  for size in 4..bytes.size { expect decode(bytes[..size]) fails :wrong_size }
  expect decode(bytes + [0]) fails :wrong_size
}

test "a right checksum doesn't excuse a bad instruction or target" {
  expect decode(encode([:halt, :jump(2)])) fails :bad_target(1)

  var bytes = concat(["DOZE", [1, 0, 0, 0], [0xff, 0xff, 0xff, 0xff]])
  bytes.put_le32(crc.crc32(0, bytes))
  expect decode(bytes) fails :bad_instruction(0)
}
