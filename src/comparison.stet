// The two trial runs behind the estimate. Their claims tie the other proofs together.
import ./costs { Costs }
import ./energy
import ./equivalence
import ./gating
import ./instructions { Instruction }
import ./machine { Run, Trial, status_of, working_cycles }

pub data Comparison { before: Run, after: Run }

pub fn Comparison.of(
  code: [Instruction],
  gated: [Instruction],
  costs: Costs,
  trial: Trial,
) -> Comparison {
  // What holds on every path also holds on those that make their passes.
  proved require gating.is_gated(gated, code, costs, count_loops: true)

  // The new firmware never uses a unit too soon, does the same work and ends in the same way.
  claim result.after.ending is :halted | :out_of_steps | :fault(_, :stack_full)
  claim status_of(result.after.ending) == status_of(result.before.ending)
  claim result.after.steps == result.before.steps
  claim working_cycles(result.after) == working_cycles(result.before)

  // A run that halts never takes more energy than it did before.
  claim if result.after.ending is :halted {
    result.after.energy(costs) <= result.before.energy(costs)
  }

  // One that's stopped, however late, has lost no more than the cost of one sleep for each unit.
  claim if result.after.ending is :out_of_steps {
    result.after.energy(costs) <= result.before.energy(costs) + energy.outlay(costs)
  }

  proof equivalence.padding_changes_nothing(gated, code, trial.seed, trial.steps)
  Comparison {
    before: machine.run(code, costs, trial, _ => {}),
    after: machine.run(gated, costs, trial, _ => {}),
  }
}
