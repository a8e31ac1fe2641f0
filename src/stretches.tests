import ./models
import ./samples { program }

fn closed_gaps(source: Str, ends: [(Size, Size)]) -> List<Gap> {
  code = program(source)
  kept = Kept.of(code, ends.map(((first, last)) => Stretch { first, last }))
  List
    .filled_by(code.size, at => u32(at))
    .flat_map(at => [Gap.above_label(at), Gap.below_label(at)])
    .filter(gap => kept.closes(gap))
}

const plain = "in r1 / in r2 / in r3 / in r4 / halt"

test "a stretch closes the gaps between its instructions, and none at its ends" {
  expect closed_gaps(plain, [(1, 2)]) == [:above_label(2), :below_label(2)]
  expect closed_gaps(plain, [(0, 0), (2, 2), (4, 4)]) == []
  expect closed_gaps(plain, []) == []
}

test "stretches that overlap or touch are one, in any order" {
  whole = closed_gaps(plain, [(0, 3)])
  expect closed_gaps(plain, [(2, 3), (0, 1)]) == whole
  expect closed_gaps(plain, [(0, 2), (1, 3)]) == whole
  expect closed_gaps(plain, [(0, 3), (0, 0), (1, 1), (0, 3)]) == whole
}

test "the gap below a first instruction's label is closed only if kept code leads there" {
  source = "in r1 / top: in r2 / halt / {each("jump", "bz r1,", "call")} top"
  expect closed_gaps(source, [(1, 1), (3, 3)]) == [:below_label(1)]
  expect closed_gaps(source, [(1, 1)]) == []
  expect closed_gaps(source, [(3, 3)]) == []
}

test "a stretch may end at the last instruction, but not past it" {
  expect closed_gaps(plain, [(4, 4)]) succeeds
  expect closed_gaps(plain, [(0, 1), (4, 5)]) fails PastTheEnd { size: 5 }
  expect Kept.of([], [Stretch { first: 0, last: 0 }]) fails PastTheEnd { size: 0 }
}

test "any two numbers are a stretch if they're in order" (first: u32, last: u32) {
  zeros = each("", "000")
  expected: Stretch? = if first <= last { Stretch { first, last } } else { none }
  expect Stretch.read("{zeros}{first}-{last}") == expected
  expect Stretch.read("{first}-{zeros}{last}") == expected
}

test "a stretch is two runs of digits and one dash" {
  for text in [
    "", "-", "4", "4-", "-4", "4--9", "1-4-9", "+4-9", "4-+9", "4 -9", "4-9.0", "0x4-9",
  ] {
    expect Stretch.read(text) is none
  }
}

test "numbers of any length have to be in order" {
  huge = "9".repeat(30)
  expect Stretch.read("{huge}8-{huge}9") is some(stretch) and stretch.last > 1 << 20
  expect Stretch.read("{huge}9-{huge}8") is none
  expect Stretch.read("1{huge}-00{huge}") is none
}

test "the check of the finished code agrees with a plain one, wherever switches are put" {
  var refused = 0
  for seed in 0..1000 {
    code = samples.busy_program(u32(seed))
    gated = samples.with_stray_switches(code, u32(seed))
    keep = samples.random_stretches(u32(seed), code.size)
    expect are_intact(keep, gated) == models.keeps_stretches(code, gated, keep)
    if not are_intact(keep, gated) { refused += 1 }
  }

  expect 100 < refused < 900
}
