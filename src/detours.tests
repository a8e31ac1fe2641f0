import ./models
import ./samples { program }

// The addresses that are kept as well as these stretches.
fn added(source: Str, ends: [(Size, Size)]) -> List<Int> {
  given = ends.map(((first, last)) => Stretch { first, last })
  added_to(given, program(source))
    .map(it => Int(it.first))
    .filter(at => not given.any(it => it.first <= at <= it.last))
}

test "a detour has all the ways back, and none that only lead elsewhere" {
  source = "bz r1,arm / back: halt / arm: bz r2,stop / bz r3,arm / jump back / stop: halt"
  expect added(source, [(0, 1)]) == [2, 3, 4]
}

test "a path that first comes back at a first instruction is a new visit" {
  source = "top: bz r1,arm / other: in r1 / halt / arm: jump"
  expect added("{source} top", [(0, 2)]) == []
  expect added("{source} other", [(0, 0), (1, 2)]) == [3]
  expect added("bz r1,arm / halt / arm: in r1 / in r2 / halt", [(0, 1), (3, 4)]) == []
}

test "a detour may end in another stretch, and doesn't change which instruction is first" {
  source = "bz r1,arm / halt / arm: bz r2,new / jump back / top: in r1 / back: halt / new: jump top"
  expect added(source, [(0, 0), (4, 5)]) == [2, 3]
}

test "a detour starts only where a jump or a branch is taken" {
  expect added("in r1 / back: bz r1,back / jump back", [(0, 1)]) == []
  expect added("in r1 / back: bz r1,next / next: jump back", [(0, 1)]) == [2]
  expect added("call f / back: halt / f: jump back", [(0, 1)]) == []
}

test "a detour steps over a call, and ends at a return or a halt" {
  expect added("jump arm / back: halt / arm: call f / jump back / f: ret", [(0, 1)]) == [2, 3]
  expect added("jump arm / back: halt / arm: {each("ret", "halt")} / jump back", [(0, 1)]) == []
}

test "the detours are just those that a plain search finds" {
  var with_any = 0
  for seed in 0..4000 {
    code = samples.busy_program(u32(seed))
    given = samples.random_stretches(u32(seed), code.size)
    kept = stretches.covered(added_to(given, code), code.size)
    expect kept == stretches.covered(models.with_detours(code, given), code.size)
    if kept != stretches.covered(given, code.size) { with_any += 1 }
  }

  expect with_any > 100
}
