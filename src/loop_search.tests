import random
import ./flow { Flow }
import ./machine { Trial }
import ./models
import ./samples { Shape, looping_program, round_costs }

fn loops_of(code: [Instruction]) -> List<Loop> { Flow.of(code, count_loops: true).loops.all }

// SET and END are the two ends of a loop of nine passes, whose label is `top`.
fn counts(source: Str) -> List<Int> {
  whole = source.replace("SET", "addi r5,r0,9").replace("END", "addi r5,r5,-1 / bnz r5,top")
  loops_of(samples.shorthand(whole)).map(it => Int(it.passes))
}

test "the counter has to fall by one, right before a bnz" {
  expect counts("SET / top: END / halt") == [9]
  ending = each(
    "addi r5,r5,-2 / bnz r5,top",
    "addi r5,r4,-1 / bnz r5,top",
    "addi r5,r5,-1 / bz r5,top",
    "addi r5,r5,-1 / out r5 / bnz r5,top",
  )
  expect counts("SET / top: {ending} / halt") == []
  expect counts("addi r0,r0,9 / top: addi r0,r0,-1 / bnz r0,top / halt") == []
}

test "the setup has to give a count from 1 to 32767, and lead straight to the label" {
  for count in [1, 32767] {
    expect counts("addi r5,r0,{count} / top: END / halt") == [count]
  }

  expect counts("SET / again: SET / USE / store r5,r5,0 / top: END / jump again") == [9]
  for setup in ["addi r5,r0,0", "addi r5,r0,-1", "addi r5,r1,9", "in r4"] {
    expect counts("{setup} / top: END / halt") == []
  }

  between = each("in r5", "jump top", "bz r1,top", "bz r1,out", "call f")
  expect counts("SET / {between} / top: END / out: halt / f: ret") == []
}

test "nothing that the loop can run may write its counter or halt" {
  spoiler = each("in r5", "load r5,r1,0", "add r5,r5,r0", "addi r5,r5,0", "halt")
  expect counts("SET / top: bz r1,end / {spoiler} / end: END / halt") == []
  routines = "f: call g / ret / g: bz r1,h / {spoiler} / h: ret"
  expect counts("SET / top: call f / END / halt / {routines}") == []
  expect counts("SET / top: call h / END / call f / halt / {routines}") == [9]
  expect counts("call f / halt / f: SET / top: bz r1,end / call f / end: END / ret") == []
}

test "the only way out is past the decrement and the closing bnz" {
  for inside in ["bz r1,top", "bnz r5,top", "bz r1,end", "spin: jump spin"] {
    expect counts("SET / top: bz r2,end / {inside} / end: END / halt") == [9]
  }

  exit = each("ret", "jump out", "bz r1,f", "bz r1,above", "bz r1,last")
  expect counts(
    "call f / halt / f: SET / above: in r1 / top: bz r2,end / {exit}"
      + " / end: addi r5,r5,-1 / last: bnz r5,top / out: ret"
  ) == []
}

test "the only way in is past the setup" {
  entry = "{each("jump", "bz r1,", "call")} {each("above", "top", "end")}"
  expect counts("SET / above: in r1 / top: in r1 / end: END / {entry} / halt") == []
  expect counts("SET / top: bz r1,end / call spin / spin: jump spin / end: END / halt") == []
}

test "code that nothing reaches is left aside" {
  dead = each("in r5", "halt", "ret", "jump out")
  expect counts("SET / top: jump end / {dead} / end: END / out: halt / jump top / call end") == [9]
  expect counts("SET / top: bz r1,end / call f / {dead} / end: END / out: halt / f: jump f") == [9]
}

test "of two loops with one label, only the outer one counts" {
  inner = "addi r6,r6,-1 / bnz r6,inner"
  expect counts("SET / top: addi r6,r0,4 / inner: {inner} / END / halt") == [4, 9]
  expect counts("SET / addi r6,r0,4 / top: / inner: {inner} / END / halt") == [9]
}

test "the loops are just those that meet the five conditions" {
  set_time_limit(120s)
  var counted = 0, ordinary = 0
  for seed in 0..500 {
    code = looping_program(u32(seed), :wild)
    found = loops_of(code)
    expect Map.of(found, it => (Int(it.end), Int(it.passes))) == models.slow_loops(code)
    counted += found.size
    ordinary += code.count(it => it is :add_constant(_, _, -1)) - found.size
  }

  expect counted > 500 and ordinary > 500
}

test "sleeps and wakes make no difference, even if jumps lead among them" (
  seed: u32,
  shape: Shape,
) {
  code = looping_program(seed, shape)
  var rng = random.new(seed), padded = List<Instruction>()
  for instruction in code {
    skipped = u32(rng.below(3))
    padded.extend([:sleep(1), :wake(1, 0), instruction.retargeted(target => 3 * target + skipped)])
  }

  expect loops_of(padded).map(it => (it.end / 3, it.passes))
    == loops_of(code).map(it => (Int(it.end), it.passes))
}

test "a run that leaves a counted loop has made exactly its passes" (seed: u32, shape: Shape) {
  code = looping_program(seed, shape)

  // This outputs each instruction's address before running it, and nothing else.
  var traced = List<Instruction>(), addresses = List<Int>()
  for at, instruction in code {
    moved: Instruction = if instruction is :output(_) {
      :delay(1)
    } else {
      instruction.retargeted(to => 3 * to)
    }

    traced.extend([:add_constant(14, 0, i16(at)), :output(14), moved])
  }

  _ = machine.run(traced, round_costs(), Trial { steps: 3000, seed }, at => addresses.push(at))
  for counted in loops_of(code) {
    var depth = 0, entry_depth: Int? = none, closings = 0
    for at in addresses {
      is_inside = counted.label <= at <= counted.end
      if is_inside and entry_depth is none { (entry_depth, closings) = (depth, 0) }
      if not is_inside and entry_depth is some(entered) and depth <= entered {
        expect closings == counted.passes
        entry_depth = none
      }

      if at == counted.end { closings += 1 }
      if code[at] is :call(_) { depth += 1 }
      if code[at] is :ret { depth -= 1 }
    }
  }
}
