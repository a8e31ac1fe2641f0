import ./samples

test "words worked out by hand" {
  expect encode(:compute(:multiply, 1, 2, 3)) == 0x28_1_2_0003
  expect encode(:add_constant(15, 0, -2)) == 0x0a_f_0_fffe
  expect encode(:branch(:nonzero, 4, 0xabcde)) == 0x06_4_abcde
  expect encode(:delay(1000)) == 0x07_0003e8
  expect encode(:wake(0b0101, 7)) == 0x11_5_0_0007
}

// A round trip would still hold if two opcodes changed places, but older images would be misread.
test "each instruction keeps its word" {
  words = samples.one_of_each().map(it => encode(it).hex(8))
  expect words.join(" ")
    == "20120003 21120003 22120003 23120003 24120003 25120003 26120003 "
      + "27120003 28120003 29120003 2a120003 2b120003 2c120003 2d120003 "
      + "0a120003 0b120003 0c120003 08100000 09100000 0700004d 0400000e "
      + "0510000e 0610000e 0300000e 02000000 01000000 10200000 11800009"
}

test "erased flash, unknown opcodes, stray bits and an empty delay are refused" {
  expect decode(each(0, 0xffff_ffff, 0x2e00_0000, 0x0100_0001, 0x2000_0010, 0x0700_0000)) is none
}

test "every instruction reads back" (instruction: Instruction) {
  expect decode(encode(instruction)) == instruction
}
