// What the commands tell the user.
import ./assembly
import ./costs { Costs }
import ./flow { Flow }
import ./instructions { Instruction, Unit }
import ./machine { Run }
import ./routes { Routes }
import ./timing { far }

// A listing that gives the distance to each unit's next use, wherever there's one ahead.
pub fn of_distances(code: [Instruction], flow: Flow) -> Text {
  distances =
    Unit.all.map(unit => Routes.of(code, flow, unit).distances(code, it => it.needs(unit)))
  assembly.listing(code, at => {
    var comment = "{at}"
    for unit in Unit.all {
      distance = distances[Int(unit)][at]
      if distance < far { comment.add("  {unit.name} {distance}") }
    }

    comment
  })
}

pub fn of_run(run: Run, costs: Costs) -> Text {
  "The firmware {run.ending} after {run.steps.with_noun("instruction", "instructions")}, "
    + "{run.cycles.with_noun("cycle", "cycles")} and {energy(run.energy(costs))}."
}

fn energy(femtojoules: i128) -> Text {
  if -1000 < femtojoules < 1000 { return "{femtojoules} fJ" }
  var amount = F64(femtojoules) / 1000.0
  for unit in ["pJ", "nJ", "µJ", "mJ"] {
    if amount.abs() < 1000.0 { return "{amount.to_fixed(2)} {unit}" }
    amount /= 1000.0
  }

  "{amount.to_fixed(2)} J"
}

expect energy(999) == "999 fJ" and energy(-1500) == "-1.50 pJ" and energy(2_340_000) == "2.34 nJ"
