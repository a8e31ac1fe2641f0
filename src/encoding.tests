test "words worked out by hand" {
  expect encode(:compute(:multiply, 1, 2, 3)) == 0x28_1_2_0003
  expect encode(:add_constant(15, 0, -2)) == 0x0a_f_0_fffe
  expect encode(:branch(:nonzero, 4, 0xabcde)) == 0x06_4_abcde
  expect encode(:delay(1000)) == 0x07_0003e8
  expect encode(:wake(0b0101, 7)) == 0x11_5_0_0007
}

test "erased flash, unknown opcodes, stray bits and an empty delay are refused" {
  expect decode(each(0, 0xffff_ffff, 0x2e00_0000, 0x0100_0001, 0x2000_0010, 0x0700_0000)) is none
}

test "every instruction reads back" (instruction: Instruction) {
  expect decode(encode(instruction)) == instruction
}
