// Checks a whole image against the rules, by finding a certificate for each unit. It goes by the
// instructions, and takes nothing on trust from the code that placed them.
import parallel
import ./certificate { Exit, Fact, Margin, Power, Problem, Violation }
import ./costs { Costs }
import ./flow { BadFlow, Flow }
import ./instructions { Instruction, Unit }
import ./passes
import ./payment
import ./routes { Routes }
import ./rules { AnyPath, Limits, Toll }

pub data Breach { unit: Unit, at: Size, problem: Problem }

Breach is Shown {
  fn text(self) -> Text {
    what = match @problem {
      :used_asleep => "is used while it may be asleep"
      :woken_late => "is woken too late for its next use"
      :short_sleep => "is put to sleep for what may be no more than its break-even time"
      :needless_wake => "is woken while it may be awake already"
      :paths_disagree => "is asleep on one path and awake on another that it meets"
    }

    "at address {@at}, the {@unit.name} unit {what}"
  }
}

pub spec fn keeps_rules(code: [Instruction], costs: Costs, count_loops: Bool) -> Bool {
  every unit: Unit {
    every path: AnyPath {
      if passes.is_covered(code, count_loops, path.choices) {
        rules.keeps_rules(code, unit, limits(costs, unit), path.choices)
      }
    }
  }
}

pub fn limits(costs: Costs, unit: Unit) -> Limits {
  claim result.wake_cycles == costs.of(unit).wake_cycles
  claim result.break_even == costs.break_even(unit)

  Limits { wake_cycles: costs.of(unit).wake_cycles, break_even: costs.break_even(unit) }
}

// If it's given the payer of each switch, this checks their tolls too.
pub fn audit(code: [Instruction], costs: Costs, payers: [Unit?] = [], count_loops: Bool = false)
    fails BadFlow | Breach {
  claim if succeeds { keeps_rules(code, costs, count_loops) }
  claim if succeeds {
    every unit: Unit { payment.always_pays(code, costs, payers, unit, count_loops) }
  }

  flow = Flow.of(code, count_loops)
  tolls = Unit.all.map(unit => payment.tolls(code, costs, payers, unit))
  certificates = parallel.map(Unit.all, unit => find_facts(code, flow, unit, tolls[Int(unit)]))
  for index, unit in Unit.all {
    verdict = certificate.check(
      code,
      unit,
      limits(costs, unit),
      certificates[index],
      tolls[index],
      flow.loops,
    )
    if verdict is some(violation) {
      fail Breach { unit, at: violation.at, problem: violation.problem }
    }

    proof payment.tolls_are_enough(code, costs, payers, unit, tolls[index], count_loops)
  }
}

fn find_facts(code: [Instruction], flow: Flow, unit: Unit, tolls: [Toll]) -> List<Fact?> {
  graph = Routes.of(code, flow, unit)
  is_asleep = find_sleep(code, graph, unit)
  to_use = graph.distances(code, it => it.needs(unit))
  to_waking = sleep_margins(code, graph, unit, tolls)
  List.filled_by(code.size, at => {
    if not flow.is_reached[at] { return none }
    is_active = graph.roles[flow.routine[at]] is :active
    is_either = not is_active or (code[at] is :sleep(_) and code[at].switches(unit))
    power: Power = if is_either { :either } else { certificate.power(is_asleep[at]) }
    end = routes.return_node(flow, at)
    exit: Exit = match flow.to_return[at] {
      none => :no_return
      some(cycles) if not is_active => :unchanged(cycles)
      some(_) => :settled(is_asleep[end], if is_asleep[end] { to_waking[end] } else { to_use[end] })
    }

    some(Fact { power, margin: if power is :awake { to_use[at] } else { to_waking[at] }, exit })
  })
}

// Returns the fewest cycles from each node to the end of a sleep, less any toll that's due there.
fn sleep_margins(code: [Instruction], graph: Routes, unit: Unit, tolls: [Toll]) -> List<Margin> {
  // Distances can't be negative, so the search adds the highest toll to all of them.
  offset = tolls.map(toll => toll.cycles).max() else 0
  var ends =
    graph.goals(code, it => it is :halt or (it is :wake(_, _) and it.switches(unit)), offset)
  for toll in tolls { ends[toll.at] = offset - toll.cycles }
  graph.spread_back(ends).map(distance => Margin(distance - offset))
}

// Returns whether the unit is asleep at each node, by the first path that's found to it. If another
// path disagrees, the check will notice.
fn find_sleep(code: [Instruction], graph: Routes, unit: Unit) -> List<Bool> {
  var is_asleep = List.filled(graph.node_count, false)
  var is_seen = List.filled(graph.node_count, false)
  var pending: List<u32> = [graph.reset]
  while pending.pop() is some(node) {
    leaves_asleep = if code.get(node) is some(instruction) and instruction.switches(unit) {
      instruction is :sleep(_)
    } else {
      is_asleep[node]
    }

    for index in graph.leaving(node) {
      next = graph.edges[index].to
      if is_seen[next] { continue }
      is_seen[next] = true
      is_asleep[next] = leaves_asleep
      pending.push(next)
    }
  }

  is_asleep
}
