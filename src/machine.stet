// Runs firmware cycle by cycle, and keeps count of each unit's time asleep.
part proofs/machine, proofs/machine_energy

import crc
import random
import ./audit
import ./costs { Costs }
import ./energy { Tally }
import ./execution { Core, Status, Values }
import ./instructions { Instruction, Operation, Register, Unit, Units }
import ./padding
import ./passes
import ./rules { AnyPath, State }

const memory_words = 1 << 16
const max_call_depth = 1 << 16
const all_units: Units = 0b1111

pub data Trial {
  steps: u32,  // Sleeps and wakes aren't counted, so both images stop at one place.
  seed: u64,   // This chooses the sensor's readings.
}

pub type Ending = halted | out_of_steps | fault(at: Int, Fault)
pub type Fault = not_ready(Unit) | stack_full | stack_empty | past_the_end

Ending is Shown {
  fn text(self) -> Text {
    match self {
      :halted => "halted"
      :out_of_steps => "was stopped"
      :fault(at, :not_ready(unit)) => "used the {unit.name} unit before it was ready, at {at}"
      :fault(at, :stack_full) => "overflowed the return stack, at {at}"
      :fault(at, :stack_empty) => "returned without a call, at {at}"
      :fault(_, :past_the_end) => "ran past the last instruction"
    }
  }
}

pub data Sleeps { count: Int = 0, cycles: Int = 0 }

pub data Run {
  ending: Ending = :out_of_steps,
  steps: Int = 0,
  cycles: Int = 0,
  switches: Int = 0,      // Each sleep or wake instruction takes a cycle,
  stall_cycles: Int = 0,  // and a wake may stall for more.
  sleeps: [Sleeps; 4] = [Sleeps {}; 4],
}

pub fn Run.energy(self, costs: Costs) -> i128 {
  i128(@cycles) * costs.full_cycle() - Unit.all.sum(unit => @saved_by(unit, costs))
}

// The leakage that a unit's sleeps avoided, less the energy of switching it.
pub fn Run.saved_by(self, unit: Unit, costs: Costs) -> i128 {
  sleeps = @sleeps[Int(unit)]
  i128(sleeps.cycles) * costs.of(unit).leak - i128(sleeps.count) * costs.of(unit).wake_energy
}

// The cycles of all but the sleeps and wakes.
pub spec fn working_cycles(run: Run) -> Int { run.cycles - run.switches - run.stall_cycles }

pub spec fn status_of(ending: Ending) -> Status? {
  match ending {
    :halted => :halted
    :out_of_steps => :running
    :fault(_, :not_ready(_)) => none
    :fault(_, :stack_full) => :stack_full
    :fault(_, :stack_empty) => :stack_empty
    :fault(_, :past_the_end) => :past_the_end
  }
}

type Power = asleep(since: Int) | awake(ready_at: Int)

type Machine {
  costs: Costs,
  sensor: random.Rng,
  memory: List<u32>,
  registers: [u32; 16] = [0; 16],
  stack: List<Int> = [],
  power: [Power; 4] = [:awake(0); 4],
  at: Int = 0,
  run: Run = Run {},
}

// Passes each value that the firmware outputs to `output`.
pub fn run<E>(code: [Instruction], costs: Costs, trial: Trial, output: fn(u32) fails E) -> Run {
  // Unless a unit isn't ready, the run is the one that execution.stet describes.
  claim if succeeds and status_of(result.ending) is some(status) {
    core = execution.after(code, trial.seed, trial.steps)
    status == core.status and result.steps == core.steps and working_cycles(result) == core.cycles
  }

  // Firmware that keeps the rules never finds a unit unready, and never loses its way. It only has
  // to keep them where counted loops make their passes, since every run does.
  claim if succeeds
      and audit.keeps_rules(code, costs, count_loops: true)
      and result.ending is :fault(_, fault) {
    fault is :stack_full
  }

  // If it also never wastes energy, it takes no more than it would have with every unit awake,
  // apart from the sleeps that a stop cuts short.
  claim if succeeds
      and audit.keeps_rules(code, costs, count_loops: true)
      and energy.never_wastes(code, costs, count_loops: true) {
    loss = result.energy(costs) - working_cycles(result) * costs.full_cycle()
    match result.ending {
      :halted => loss <= 0
      :out_of_steps => loss <= energy.outlay(costs)
      :fault(_, _) => true
    }
  }

  // Without a sleep or a wake, each unit is always ready, and always leaks.
  claim if succeeds and not code.any(it => padding.is_added(it)) {
    result.ending is not :fault(_, :not_ready(_))
      and result.energy(costs) == working_cycles(result) * costs.full_cycle()
  }

  spec var path: List<Bool> = []
  memory = List.filled(memory_words, u32(0))
  var machine = Machine { costs, sensor: random.new(trial.seed), memory }
  while machine.run.steps < trial.steps {
    invariant machine.run.ending is :out_of_steps and 0 <= machine.run.steps <= trial.steps
    invariant has_reached(code, machine, execution.after(code, trial.seed, machine.run.steps))
    invariant machine.costs == costs
    invariant if audit.keeps_rules(code, costs, count_loops: true) {
      is_on_path(code, machine, path)
        and has_counted(code, machine, path)
        and has_obeyed(code, machine, path)
    }

    invariant if not code.any(it => padding.is_added(it)) { has_never_switched(machine) }

    proof execution.an_ending_is_final(code, trial.seed, machine.run.steps + 1, trial.steps)
    spec before = machine
    outcome = machine.step(code, output)
    proof {
      if audit.keeps_rules(code, costs, count_loops: true) {
        passes.every_run_makes_its_passes(code, path)
        a_step_obeys(code, before, machine, outcome, path)
        a_step_stays_on_a_path(code, before, machine, outcome, path)
        if outcome is none | some(:halted) {
          a_step_is_counted(code, before, machine, path, takes_branch(code, before))
        }
      }
    }

    spec path = path + [takes_branch(code, before)]
    if outcome is some(ending) {
      machine.run.ending = ending
      break
    }
  }

  // Waking everything counts the sleeps that are still going on.
  machine.wake(all_units)
  proof {
    if audit.keeps_rules(code, costs, count_loops: true)
        and energy.never_wastes(code, costs, count_loops: true)
        and machine.run.ending is :halted | :out_of_steps {
      passes.every_run_makes_its_passes(code, path)
      a_run_is_repaid(code, machine, path)
    }
  }

  machine.run
}

// Carries out one instruction, and returns an Ending if that was the last.
inline fn Machine.step<E>(edit self, code: [Instruction], output: fn(u32) fails E) -> Ending? {
  claim if succeeds {
    is_step(code, old self, self, result) and @run.ending == old @run.ending
  }

  claim @costs == old @costs
  claim if succeeds {
    every unit: Unit {
      every state: State { follows_rules(code, old self, self, result, unit, state) }
    }
  }

  claim if succeeds and result is none | some(:halted) {
    every unit: Unit {
      every state: State { is_counted(code, old self, self, unit, state) }
    }
  }

  claim if succeeds and result is some(:halted) { code.get(old @at) is some(:halt) }
  claim if has_never_switched(old self) and energy.added_by(code.get(old @at)) == 0 {
    has_never_switched(self) and (fails or result is not some(:fault(_, :not_ready(_))))
  }

  at = @at
  instruction = code.get(at) else return :fault(at, :past_the_end)
  @at += 1
  match instruction {
    :compute(operation, to, left, right) => {
      if @unready(operation.units) is some(unit) { return :fault(at, :not_ready(unit)) }
      @set(to, compute(operation, @registers[left], @registers[right]))
    }
    :add_constant(to, from, value) => @set(to, @registers[from] +% u32.wrap(value))
    :load(to, base, offset) => @set(to, @memory[@address(base, offset)])
    :store(from, base, offset) => @memory[@address(base, offset)] = @registers[from]
    :input(to) => @set(to, u32(@sensor.next() >> 32))
    :output(from) => output(@registers[from])
    :delay(_) | :halt => {}
    :jump(target) => @at = target
    :branch(condition, tested, target) => if (@registers[tested] == 0) == (condition is :zero) {
      @at = target
    }
    :call(target) => {
      if @stack.size == max_call_depth { return :fault(at, :stack_full) }
      @stack.push(at + 1)
      @at = target
    }
    :ret => @at = @stack.pop() else return :fault(at, :stack_empty)
    :sleep(units) => @sleep(units)
    :wake(units, stall) => {
      @wake(units)
      @run.stall_cycles += stall
    }
  }

  @run.cycles += instruction.cycles()
  if instruction.is_switch() { @run.switches += 1 } else { @run.steps += 1 }
  if instruction is :halt { :halted } else { none }
}

// r0 is always zero.
fn Machine.set(edit self, register: Register, value: u32) {
  if register != 0 { @registers[register] = value }
}

// An address in memory is the low 16 bits of the sum.
fn Machine.address(self, base: Register, offset: i16) -> u16 {
  u16.wrap(@registers[base]) +% u16.wrap(offset)
}

fn Machine.unready(self, units: Units) -> Unit? {
  claim if result is some(unit) {
    unit.is_in(units) and not can_use(self, unit)
  } else {
    every unit: Unit {
      if unit.is_in(units) { can_use(self, unit) }
    }
  }

  if units == 0 { return none }
  for unit in Unit.all {
    is_ready = @power[Int(unit)] is :awake(ready_at) and ready_at <= @run.cycles
    if unit.is_in(units) and not is_ready { return unit }
  }

  none
}

// A unit still leaks during the cycle of the sleep instruction.
fn Machine.sleep(edit self, units: Units) {
  claim every unit: Unit { follows_sleep(old self, self, unit, units) }

  for unit in Unit.all {
    if unit.is_in(units) and @power[Int(unit)] is :awake(_) {
      @power[Int(unit)] = :asleep(@run.cycles + 1)
      @run.sleeps[Int(unit)].count += 1
    }
  }
}

// A unit leaks during the first cycle of the wake instruction, and starts to wake after it.
fn Machine.wake(edit self, units: Units) {
  claim every unit: Unit { follows_wake(old self, self, unit, units) }

  for unit in Unit.all {
    if unit.is_in(units) and @power[Int(unit)] is :asleep(since) {
      @run.sleeps[Int(unit)].cycles += @run.cycles - since
      @power[Int(unit)] = :awake(@run.cycles + 1 + @costs.of(unit).wake_cycles)
    }
  }
}

// Numbers are unsigned, and wrap. The vector operations work on four lanes of one byte each.
pub fn compute(operation: Operation, left: u32, right: u32) -> u32 {
  claim never panics

  match operation {
    :add => left +% right
    :subtract => left -% right
    :bit_and => left & right
    :bit_or => left | right
    :bit_xor => left ^ right
    :shift_left => left <<% (right & 31)
    :shift_right => left >> (right & 31)
    :less => if left < right { 1 } else { 0 }
    :multiply => left *% right
    :divide => if right == 0 { 0xffff_ffff } else { left / right }
    :remainder => if right == 0 { left } else { left % right }
    :vector_add => ((left & 0x7f7f_7f7f) + (right & 0x7f7f_7f7f)) ^ ((left ^ right) & 0x8080_8080)
    :vector_dot => {
      var sum = u32(0)
      for shift in 0..32 by 8 { sum += ((left >> shift) & 0xff) * ((right >> shift) & 0xff) }
      sum
    }
    :crc => crc.crc32(left, right.le_bytes())
  }
}
