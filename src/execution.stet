// What firmware computes, if each unit is ready when it's needed. None of this runs: the simulator
// is proved to follow it, and sleeps and wakes are proved to make no difference to it.
import random { Rng }
import ./datasheet
import ./instructions { Instruction, Register }
import ./machine
import ./padding { is_added }

pub type Status = running | halted | stack_full | stack_empty | past_the_end

pub spec data Values { registers: List<u32>, memory: List<u32>, sensor: Rng }

// `steps` and `cycles` leave out the sleeps and wakes.
pub spec data Core {
  status: Status,
  at: Int,
  stack: List<Int>,
  values: Values,
  steps: Int,
  cycles: Int,
}

pub spec fn after(code: [Instruction], seed: u64, steps: Int) -> Core {
  if steps > 0 { return step(code, after(code, seed, steps - 1)) }
  values = Values { registers: zeros(16), memory: zeros(65_536), sensor: random.new(seed) }
  Core { status: :running, at: 0, stack: [], values, steps: 0, cycles: 0 }
}

// Passes over any sleeps and wakes, and carries out the instruction after them.
pub spec fn step(code: [Instruction], core: Core) -> Core {
  if core.status is not :running { return core }
  at = past_switches(code, core.at)
  instruction = code.get(at) else return Core { ..core, at, status: :past_the_end }
  execute(instruction, Core { ..core, at })
}

// The value that the next step sends, if it sends one.
pub spec fn next_output(code: [Instruction], core: Core) -> u32? {
  if core.status is not :running { return none }
  some(:output(from)) = code.get(past_switches(code, core.at)) else return none
  value_of(core.values, from)
}

pub spec fn past_switches(code: [Instruction], at: Int) -> Int {
  decreases max(code.size - at, 0)

  if 0 <= at < code.size and is_added(code[at]) { past_switches(code, at + 1) } else { at }
}

pub spec fn execute(instruction: Instruction, core: Core) -> Core {
  next = Core {
    ..core,
    at: core.at + 1,
    values: changed(core.values, instruction),
    steps: core.steps + 1,
    cycles: core.cycles + datasheet.cycles(instruction),
  }

  depth = core.stack.size
  match instruction {
    :jump(target) => Core { ..next, at: target }
    :branch(_, _, target) if is_taken(instruction, core.values) => Core { ..next, at: target }
    :call(_) if depth == 65_536 => Core { ..core, status: :stack_full }
    :call(target) => Core { ..next, at: target, stack: core.stack + [next.at] }
    :ret if depth == 0 => Core { ..core, status: :stack_empty }
    :ret => Core { ..next, at: core.stack[depth - 1], stack: core.stack[..depth - 1] }
    :halt => Core { ..next, status: :halted }
    else => next
  }
}

pub spec fn is_taken(instruction: Instruction, values: Values) -> Bool {
  match instruction {
    :branch(:zero, tested, _) => value_of(values, tested) == 0
    :branch(:nonzero, tested, _) => value_of(values, tested) != 0
    else => false
  }
}

spec fn changed(values: Values, instruction: Instruction) -> Values {
  match instruction {
    :compute(operation, to, left, right) =>
      set(values, to, machine.compute(operation, value_of(values, left), value_of(values, right)))
    :add_constant(to, from, constant) =>
      set(values, to, value_of(values, from) +% u32.wrap(constant))
    :load(to, base, offset) =>
      set(values, to, values.memory.get(address(values, base, offset)) else 0)
    :store(from, base, offset) => Values {
      ..values,
      memory: stored(values.memory, address(values, base, offset), value_of(values, from)),
    }
    :input(to) => {
      (reading, sensor) = read_sensor(values.sensor)
      Values { ..set(values, to, reading), sensor }
    }
    else => values
  }
}

spec fn value_of(values: Values, register: Register) -> u32 {
  values.registers.get(register) else 0
}

spec fn set(values: Values, register: Register, value: u32) -> Values {
  if register == 0 { return values }
  Values { ..values, registers: stored(values.registers, register, value) }
}

spec fn address(values: Values, base: Register, offset: i16) -> u16 {
  u16.wrap(value_of(values, base)) +% u16.wrap(offset)
}

spec fn stored(words: [u32], at: Int, value: u32) -> [u32] {
  if 0 <= at < words.size { words.with_item_at(at, value) } else { words }
}

spec fn zeros(count: Int) -> [u32] { range_list(0, count).map(_ => u32(0)) }

fn read_sensor(sensor: Rng) -> (u32, Rng) {
  var next = copy sensor
  reading = u32(next.next() >> 32)
  (reading, next)
}

pub proof fn an_ending_is_final(code: [Instruction], seed: u64, steps: Int, more: Int) {
  require 0 <= steps <= more
  claim after(code, seed, steps).status is :running
    or after(code, seed, more) == after(code, seed, steps)

  if steps < more { an_ending_is_final(code, seed, steps, more - 1) }
}
