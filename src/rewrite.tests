import ./samples { Shape, program, random_program }

test "a jump passes the gap below its label, and skips the one above" {
  switches = [
    Switch { gap: :above_label(1), unit: :vector, action: :wake(0) },
    Switch { gap: :below_label(1), unit: :divider, action: :sleep },
  ]
  expect insert(program("in r1 / top: out r1 / jump top"), switches).code
    == program("in r1 / wake vector / top: sleep divider / out r1 / jump top")
}

test "units share a gap's instructions, and the longest stall" {
  switches = [
    Switch { gap: :above_label(0), unit: :multiplier, action: :wake(4) },
    Switch { gap: :above_label(0), unit: :divider, action: :sleep },
    Switch { gap: :above_label(0), unit: :vector, action: :wake(2) },
    Switch { gap: :above_label(0), unit: :checksum, action: :sleep },
  ]
  expect insert([:halt], switches).code
    == program("sleep divider+checksum / wake multiplier+vector, 4 / halt")
  expect insert([:halt], switches).payers == [:checksum, :multiplier, none]
}

test "stripping undoes any insertion" (
  seed: u32,
  shape: Shape,
  drawn: List<(u16, Bool, Unit, Action)>,
) {
  code = random_program(seed, shape)
  switches = drawn.map(((place, is_above, unit, action)) => {
    at = u32(Int(place) % code.size)
    Switch { gap: if is_above { :above_label(at) } else { :below_label(at) }, unit, action }
  })

  expect strip(insert(code, switches).code) == code
}

test "each kind of target moves both ways, and keeps its condition and register" {
  plain = program("top: bz r1,end / bnz r2,top / call end / jump top / end: halt")
  padded = program(
    "sleep vector / top: bz r1,end / bnz r2,top / call end / jump top / end: wake vector / halt"
  )
  switches = [
    Switch { gap: :above_label(0), unit: :vector, action: :sleep },
    Switch { gap: :below_label(4), unit: :vector, action: :wake(0) },
  ]
  expect insert(plain, switches).code == padded
  expect strip(padded) == plain
}

test "a jump to a last sleep can't be stripped" {
  expect strip(program("jump end / end: sleep vector")) is none
  expect strip(program("halt / sleep vector")) == program("halt")
}

test "the last address can be filled, but not passed" {
  switch = Switch { gap: :above_label(0), unit: :vector, action: :sleep }
  code = List.filled(max_instructions, Instruction.halt)
  expect insert(code[1..], [switch]).code.size == max_instructions
  expect insert(code, [switch]) fails TooLarge { size: 1_048_577 }
}
