import ./models
import ./samples { Shape, program, random_program }

fn to_next_use(code: [Instruction], unit: Unit) -> List<Cycles> {
  routes = Routes.of(code, Flow.of(code), unit)
  copy routes.distances(code, instruction => instruction.needs(unit))[..code.size]
}

fn to_multiply(source: Str) -> List<Cycles> { to_next_use(program(source), :multiplier) }

test "the distance takes the shorter arm, and goes around a loop" {
  expect to_multiply("bz r1,near / delay 50 / near: delay 5 / mul r1,r1,r1 / halt")
    == [7, 55, 5, 0, far]
  expect to_multiply("top: delay 3 / mul r1,r1,r1 / delay 20 / bnz r1,top / halt")
    == [3, 0, 25, 5, far]
}

test "a passive routine returns only to the place that called it" {
  expect to_multiply("call f / mul r1,r1,r1 / call f / delay 90 / mul r1,r1,r1 / halt / f: ret")
    == [4, 0, 94, 90, 0, far, far]
}

test "in an active routine, the caller that needs the unit soonest counts" {
  source = "call f / delay 90 / call f / delay 9 / mul r1,r1,r1 / halt / f: mul r1,r1,r1 / ret"
  expect to_multiply(source) == [2, 92, 2, 9, 0, far, 0, 11]
}

test "no path is shorter than its distance, and one is as short if nothing active is shared" (
  seed: u32,
  shape: Shape,
  unit: Unit,
) {
  code = random_program(seed, shape)
  flow = Flow.of(code)
  roles = flow.roles(code, unit)
  found = to_next_use(code, unit)
  for at, distance in models.slow_distances(code, unit) {
    if roles[flow.routine[at]] is :passive { continue }
    expect if shape is :tame { found[at] == distance } else { found[at] <= distance }
  }
}
