import ./timing { far }
import ./samples { program }

fn flow(source: Str) -> Flow { Flow.of(program(source)) }

test "the time to return takes the shorter arm, and adds up calls" {
  source = "call f / halt / f: bz r1,short / delay 50 / short: call g / ret / g: delay 7 / ret"
  expect flow(source).to_return == [none, none, 15, 63, 13, 2, 9, 2]
}

test "a recursion returns by its base case, if it has one" {
  expect flow("call f / halt / f: bz r1,base / call f / ret / base: delay 9 / ret").to_return[2..]
    == [13, 17, 2, 11, 2]
  endless = flow("call f / halt / f: call f / ret")
  expect endless.to_return[2] is none and endless.is_reached == [true, false, true, false]
}

test "a time too long to count is far" {
  var source = "call f0 / halt"
  for depth in 0..70 {
    source += " / f{depth}: call f{depth + 1} / call f{depth + 1} / ret"
  }

  expect flow(source + " / f70: ret").to_return[2] == far
}

test "a tail call joins two routines, but a call that never returns doesn't" {
  source = "call f / call h / f: jump g / g: ret / h: halt / dead: jump f"
  expect flow(source).routine == [0, 0, 1, 1, 2, 3]
}

test "a routine is active if anything below it uses the unit" {
  code = program("call f / call h / halt / f: call g / ret / g: mul r1,r1,r1 / ret / h: ret")
  expect Flow.of(code).roles(code, :multiplier) == [:active, :active, :active, :passive]
  expect Flow.of(code).roles(code, :divider) == [:active, :passive, :passive, :passive]
}

test "code that can lose its way is refused, unless nothing reaches it" {
  expect flow(
    each("", "in r1", "top: bz r1,top", "jump end / f: ret / end: call f")
  ) fails :runs_past_the_end
  expect flow("bz r1,end / halt / end: ret") fails :returns_without_a_call
  expect flow("halt / ret / in r1").is_reached == [true, false, false]
}
