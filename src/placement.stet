// Decides where one unit sleeps and wakes, by choosing which routines may have its switches.
//
// A routine that never uses the unit is usually passive, and has none. But if the unit is awake at
// all its calls, it can be made active, so that the unit sleeps inside it. Only a plan shows where
// the unit is awake, so this takes up to four:
//
// 1. The usual plan shows the calls that active routines make.
// 2. A preview shows the calls that the other routines make, at every depth at once.
// 3. The widest plan has every routine active that's still called only with the unit awake.
// 4. The last makes those passive again that got no switch from it.
//
// The first, third and fourth each keep the rules by themselves. So a fifth could only save a
// little more, and with a fixed number, no nesting of calls can make this slow.
import ./costs { Costs }
import ./flow { Flow }
import ./instructions { Instruction, Unit }
import ./planner { Job, Plan }
import ./plans
import ./rewrite { Switch }
import ./routes { Role }
import ./short_times { max_revisions }
import ./stretches { Kept }
import ./waiting

pub fn place(
  code: [Instruction],
  flow: Flow,
  costs: Costs,
  unit: Unit,
  max_stall: u16,
  kept: Kept,
  exact_revisions: Size = max_revisions,
) -> List<Switch> {
  // A unit that doesn't leak gains nothing, even from a sleep that never ends.
  if costs.of(unit).leak == 0 { return [] }

  job = Job { code, flow, costs, unit, max_stall, kept, exact_revisions }
  is_active = flow.active_routines(code, unit)
  usual = plans.make(job, is_active.map(it => routes.role(it)))
  widest = widest_roles(job, is_active, usual) else return usual.switches
  switches = plans.make(job, widest).switches

  // An active routine has to suit all its callers, which is a loss if it has no switch.
  needed = waiting.active_routines(flow, is_active, switches)
  if needed == is_active { return usual.switches }
  roles = needed.map(it => routes.role(it))
  if roles == widest { switches } else { plans.make(job, roles).switches }
}

// Makes each routine active that's only called with the unit awake. Returns none if the usual plan
// already rules out all the passive ones.
fn widest_roles(job: Job, is_active: [Bool], usual: Plan) -> List<Role>? {
  Job { code, flow, kept, .. } = job
  on_trial = waiting.narrowed(waiting.candidates(code, flow, is_active, kept), code, flow, at => {
    is_active[flow.routine[at]] and not usual.is_awake[at]
  })

  if not on_trial.has(:on_trial) { return none }

  // No edge leads from a call into a routine that's on trial, so it takes the usual plan to show a
  // halt in there.
  preview = plans.make(job, on_trial, usual.call_limits(code))
  passed = waiting.narrowed(on_trial, code, flow, at => not preview.is_awake[at])
  passed.map(it => routes.role(it is not :passive))
}
