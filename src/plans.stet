// Makes one plan for a unit, once each routine has its role.
import ./flow { Role }
import ./planner { CallLimits, Job, Plan }
import ./routes { Routes }
import ./stretch_times

// A kept stretch that doesn't use the unit can pay for a stall just after it. But other paths may
// join the stretch on its way there. If one of them can't pay, the search gives up the stall,
// though only after it has cost all their sleeps. So a second search leaves that stall out from the
// start.
//
// Either search keeps the rules by itself. If the second gives up another stall, that only costs
// sleeps, so there's no third.
pub fn make(job: Job, roles: [Role], limits: CallLimits = Map()) -> Plan {
  Job { code, flow, unit, kept, .. } = job
  var graph = Routes.with_roles(code, flow, unit, roles)
  graph.close_gaps(gap => kept.closes(gap))
  ties = graph.tied_groups()
  var time_in_stretch = stretch_times.shortest(code, flow, unit, kept, graph)
  first = planner.search(job, graph, ties, time_in_stretch, limits)
  if not first.gave_up_a_stall() { return first }

  for node, is_awake in first.is_awake {
    if is_awake { time_in_stretch[node] = none }
  }

  planner.search(job, graph, ties, time_in_stretch, limits)
}
