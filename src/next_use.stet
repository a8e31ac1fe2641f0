// The distance from every instruction to a unit's next use, for the listing.
//
// A unit's routes end at the returns of a passive routine, since each call of it is a single edge.
// This carries the distances on from the callers into those routines.
import ./credit
import ./distance_check { Bounds }
import ./flow { Call, Flow, Role }
import ./instructions { Instruction, Unit }
import ./routes { Routes }
import ./rules { AnyPath }
import ./timing { Cycles, Nearest, far, later }

// Returns the fewest cycles from each address to the start of a use, or none if no use is ahead.
pub fn distances(code: [Instruction], flow: Flow, unit: Unit) -> List<Cycles?> {
  claim every path: AnyPath {
    if credit.is_earned(code, flow.loops, path.choices) {
      distance_check.hides_no_use(code, unit, result, path.choices)
    }
  }

  (listed, bounds) = search(code, flow, unit)
  if not distance_check.accepts(code, unit, listed, bounds, flow.loops) {
    panic("a distance is missing or too long")
  }

  listed
}

// Returns the distances, and the bounds that show that none is missing or too long.
fn search(code: [Instruction], flow: Flow, unit: Unit) -> (List<Cycles?>, Bounds) {
  graph = Routes.of(code, flow, unit)
  along_routes = graph.distances(code, it => it.needs(unit))
  after_passive = after_passive_returns(code, flow, graph.roles, along_routes)
  ahead = flow.uses_ahead(code, unit)
  listed = List<Cycles?>.filled_by(code.size, at => {
    if along_routes[at] < far { return some(along_routes[at]) }
    has_use_ahead = flow.is_reached[at] and (ahead.before_return[at] or ahead.after_return[at])
    if not has_use_ahead { return none }
    if graph.roles[flow.routine[at]] is :active { return some(far) }
    run = flow.to_return[at] else panic("a passive routine has to return before a use")
    some(later(run, after_passive[flow.routine[at]]))
  })

  to_use = List<Cycles?>.filled_by(code.size, at => {
    if ahead.before_return[at] { along_routes[at] } else { none }
  })

  after_return = List<Cycles?>.filled_by(code.size, at => {
    if not ahead.after_return[at] { return none }
    routine = flow.routine[at]
    if graph.roles[routine] is :active {
      along_routes[routes.return_node(flow, at)]
    } else {
      after_passive[routine]
    }
  })

  to_return = flow.to_return_for(code, unit)
  (listed, Bounds { is_reached: flow.is_reached, to_use, to_return, after_return })
}

// Returns, for each passive routine, the least distance just after any call of it. The search goes
// from callers to the routines that they call, nearest first, so recursion is no trouble.
fn after_passive_returns(
  code: [Instruction],
  flow: Flow,
  roles: [Role],
  along_routes: [Cycles],
) -> List<Cycles> {
  var best = List<Cycles>.filled(flow.routine_count(), far), queue = Nearest()
  var nested_calls = Map<Int, List<Call>>()  // by the passive routine that makes them
  for call in flow.returning_calls(code) {
    (caller, callee) = (flow.routine[call.returns_to], flow.routine[call.target])
    if roles[callee] is :active { continue }
    if roles[caller] is :active {
      queue.push(callee, along_routes[call.returns_to])
    } else {
      nested_calls.get_or_insert(caller, []).push(call)
    }
  }

  while queue.pop() is some((routine, distance)) {
    if distance >= best[routine] { continue }
    best[routine] = distance
    calls = nested_calls.get(routine) else continue
    for call in calls {
      rest = flow.to_return[call.returns_to] else continue
      queue.push(flow.routine[call.target], later(rest, distance))
    }
  }

  best
}
