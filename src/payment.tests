import ./samples { program, round_costs }

fn nap() -> List<Instruction> {
  program("sleep multiplier+vector / wake multiplier+vector, 3 / halt")
}

// A cycle costs 100, and the vector unit leaks 20.
test "a unit owes a toll for the switches that it pays for" {
  payers: List<Unit?> = [:multiplier, :vector, none]
  expect is_assigned(nap(), round_costs(), payers)
  expect tolls(nap(), round_costs(), payers, :multiplier) == [Toll { at: 0, cycles: 0 }]
  expect tolls(nap(), round_costs(), payers, :vector) == [Toll { at: 1, cycles: 15 }]
}

test "each switch needs a payer among its units, which all have to leak" {
  expect not is_assigned(nap(), round_costs(), [:multiplier, none, none])
  expect not is_assigned(nap(), round_costs(), [:multiplier, :divider, none])
  expect not is_assigned(program("sleep vector+checksum"), round_costs(), [:vector])
}
