// Decides where one unit sleeps and wakes, by choosing which routines may have its switches.
//
// A routine that never uses the unit is usually passive, and has none. But if the unit is awake at
// all its calls, it can be made active, so that the unit sleeps inside it. Only a plan shows where
// the unit is awake, so this takes up to four:
//
// 1. The usual plan shows the calls that active routines make.
// 2. A preview shows the calls that the other routines make, at every depth at once.
// 3. The widest plan has every routine active that's still called only with the unit awake.
// 4. The last makes those passive again that got no switch from it.
//
// The first, third and fourth each keep the rules by themselves. If a routine loses its last
// switch in the fourth, that can only cost some of the saving, so there's no fifth. With a fixed
// number of plans, no nesting of calls can make this slow.
import ./costs { Costs }
import ./flow { Flow, Role }
import ./instructions { Instruction, Unit }
import ./planner { Job, Plan }
import ./plans
import ./rewrite { Switch }
import ./short_times { max_revisions }
import ./stretches { Kept }
import ./waiting

pub fn place(
  code: [Instruction],
  flow: Flow,
  costs: Costs,
  unit: Unit,
  max_stall: u16,
  kept: Kept,
  exact_revisions: Size = max_revisions,
) -> List<Switch> {
  // A unit that doesn't leak gains nothing, even from a sleep that never ends.
  if costs.of(unit).leak == 0 { return [] }

  job = Job { code, flow, costs, unit, max_stall, kept, exact_revisions }
  roles = flow.roles(code, unit)
  usual = plans.make(job, roles)
  widest = widest_roles(job, roles, usual) else return usual.switches
  switches = plans.make(job, widest).switches

  // An active routine has to suit all its callers, which is a loss if it has no switch.
  needed = waiting.with_switches(roles, flow, switches)
  if needed == roles { return usual.switches }
  if needed == widest { switches } else { plans.make(job, needed).switches }
}

// Makes each routine active that's only called with the unit awake. Returns none if the usual plan
// already rules out all the passive ones.
fn widest_roles(job: Job, roles: [Role], usual: Plan) -> List<Role>? {
  Job { code, flow, kept, .. } = job
  hopeful = waiting.narrowed(waiting.with_candidates(roles, code, flow, kept), code, flow, at => {
    roles[flow.routine[at]] is :active and not usual.is_awake[at]
  })

  if not hopeful.has(:candidate) { return none }

  // No edge leads from a call into a candidate, so it takes the usual plan to show a halt in there.
  preview = plans.make(job, hopeful, usual.call_limits(code))
  waiting.promoted(waiting.narrowed(hopeful, code, flow, at => not preview.is_awake[at]))
}
