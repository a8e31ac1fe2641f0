import ./samples { round_costs, round_table, written }

test "break-even times, worked by hand" {
  expect round_costs().full_cycle() == 100
  expect Unit.all.map(unit => round_costs().break_even(unit)) == [100, 200, 50, far]
}

test "rows may come in any order, among comments and blank lines" {
  shuffled = "# costs\n\n" + round_table.lines().reversed().join("  # a note\r\n") + "\r\n"
  expect parse(shuffled) == round_costs()
  expect parse(shuffled).of(:divider) == UnitCosts { leak: 10, wake_cycles: 8, wake_energy: 1800 }
}

test "a table needs each row once, with numbers in range" {
  expect parse("") fails :cut_off
  expect parse("\n") fails :missing("multiplier")
  expect parse(round_table.replace("core 60", "")) fails :missing("core")
  expect parse(round_table + "core 1\n") fails :repeated(6, "core")
  expect parse(round_table + "vector 1 1 1\n") fails :repeated(6, "vector")
  row = each("radio 1 2 3", "vector 1 2", "core -1", "core 4294967296", "vector 1 65536 1")
  expect parse("{row}\n") fails :bad_row(1, _)
}

test "a table that's cut at any byte is refused, or has the same costs" (
  table: Costs,
  layout: u32,
) {
  whole = written(table, layout)
  for size in 0..=whole.size {
    given = parse(whole.bytes[..size]) catch _ { continue }
    expect given == table
  }
}

test "a table reads back as it was written" (table: Costs, layout: u32) {
  expect parse(written(table, layout)) == table
}

test "the largest numbers are accepted, and one that's out of range is refused in any column" {
  most = UnitCosts { leak: 4294967295, wake_cycles: 65535, wake_energy: 4294967295 }
  largest = Costs { core: 4294967295, units: [most; 4] }
  expect parse(written(largest, 0)) == largest

  numbers = each("4294967296 0 0", "0 65536 0", "0 0 4294967296", "-1 0 0", "0 -1 0", "0 0 -1")
  expect parse(round_table.replace("20 3 800", numbers)) fails :bad_row(4, _)
}

test "a number isn't rounded, or read only in part" {
  number = each("2.5", "4e4", "40k", "40,000", "40 000", "0x10", "18446744073709551621")
  numbers = each("N 3 800", "20 N 800", "20 3 N").replace("N", number)
  expect parse(round_table.replace("20 3 800", numbers)) fails :bad_row(4, _)
  expect parse(round_table.replace("60", number)) fails :bad_row(1, _)
}
