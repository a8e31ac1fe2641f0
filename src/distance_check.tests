import ./samples { shorthand }

const exact: List<Cycles?> = [23, 9, 0, none, 21, 11]

fn is_accepted(listed: [Cycles?], after_return: Cycles? = 9) -> Bool {
  code = shorthand("call f / delay 9 / USE / halt / f: delay 10 / ret")
  is_reached = List.filled(code.size, true)
  to_use: List<Cycles?> = [23, 9, 0, none, none, none]
  to_return: List<Cycles?> = [none, none, none, none, 12, 2]
  after: List<Cycles?> = [none, none, none, none, after_return, after_return]
  accepts(code, :multiplier, listed, Bounds { is_reached, to_use, to_return, after_return: after })
}

test "distances and bounds that were worked out by hand are accepted" { expect is_accepted(exact) }

test "a distance that's missing or a cycle too long is refused" {
  var listed = copy exact
  at = each(0, 1, 2, 4, 5)
  listed[at] = each(none, exact[at].map(distance => Cycles(distance + 1)))
  expect not is_accepted(listed)
}

test "bounds that would excuse a wrong listing are refused" {
  expect not is_accepted([23, 9, 0, none, 22, 12], after_return: 10)
  expect not is_accepted([23, 9, 0, none, none, none], after_return: none)
}
