// What the commands tell the user.
import unicode
import ./assembly
import ./costs { Costs }
import ./flow { Flow }
import ./image
import ./instructions { Instruction, Unit }
import ./machine { Run }
import ./next_use
import ./timing { far }

// A listing that gives the passes of each counted loop.
pub fn of_loops(code: [Instruction], flow: Flow) -> Text {
  assembly.listing(code, at => address_and_passes(flow, at))
}

// A listing that also gives the distance to each unit's next use, wherever there's one ahead.
pub fn of_distances(code: [Instruction], flow: Flow) -> Text {
  distances = Unit.all.map(unit => next_use.distances(code, flow, unit))
  assembly.listing(code, at => {
    var comment = address_and_passes(flow, at)
    for unit in Unit.all {
      if distances[Int(unit)][at] is some(distance) { comment.add("  {unit.name} {distance}") }
    }

    comment
  })
}

fn address_and_passes(flow: Flow, at: Int) -> Text {
  if flow.loops.closed_by(at) is some(counted) { "{at}  passes {counted.passes}" } else { "{at}" }
}

pub fn of_run(run: Run, costs: Costs) -> Text {
  "The firmware {run.ending} after {run.steps.with_noun("instruction", "instructions")}, "
    + "{run.cycles.with_noun("cycle", "cycles")} and {energy(run.energy(costs))}."
}

pub fn of_growth(code: [Instruction], gated: [Instruction]) -> Text {
  sleeps = gated.count(it => it is :sleep(_))
  wakes = gated.count(it => it is :wake(_, _))
  bytes = (gated.size - code.size) * image.instruction_bytes
  "Added {sleeps.with_noun("sleep", "sleeps")} and {wakes.with_noun("wake", "wakes")}: "
    + "{bytes.with_commas()} bytes, or {percent(gated.size - code.size, code.size)} more code.\n"
}

// Compares a run of the old image with the same run of the new one.
pub fn of_saving(before: Run, after: Run, costs: Costs) -> Text {
  var rows: List<List<Text>> = [["unit", "break-even", "sleeps", "asleep", "saved"]]
  for unit in Unit.all {
    sleeps = after.sleeps[Int(unit)]
    break_even = costs.break_even(unit)
    rows.push([
      unit.name,
      if break_even == far { "never" } else { break_even.with_noun("cycle", "cycles") },
      sleeps.count.with_commas(),
      percent(sleeps.cycles, after.cycles),
      energy(after.saved_by(unit, costs)),
    ])
  }

  added_cycles = after.cycles - before.cycles
  rows.push(["added cycles", "", "", "", energy(-i128(added_cycles) * costs.full_cycle())])
  saved = before.energy(costs) - after.energy(costs)
  "In a trial run, the firmware {after.ending} after "
    + "{after.steps.with_noun("instruction", "instructions")}.\n\n"
    + unicode.format_table(rows, [:left, :right, :right, :right, :right])
    + "\nTime:    {added_cycles.with_noun("cycle", "cycles")} more "
    + "({percent(added_cycles, before.cycles)}), with {after.stall_cycles.with_commas()} stalled\n"
    + "Energy:  {energy(before.energy(costs))} before and {energy(after.energy(costs))} after, "
    + "which saves {energy(saved)} ({percent(saved, before.energy(costs))})\n"
}

// A run of no steps, or a table of zeros, has a whole of 0, and then the part is 0 too.
fn percent(part: i128, whole: i128) -> Text {
  share = if whole == 0 { 0.0 } else { F64(part) / F64(whole) }
  "{(100.0 * share).to_fixed(2)}%"
}

fn energy(femtojoules: i128) -> Text {
  if -1000 < femtojoules < 1000 { return "{femtojoules} fJ" }
  var amount = F64(femtojoules) / 1000.0
  for unit in ["pJ", "nJ", "µJ", "mJ"] {
    if amount.abs() < 1000.0 { return "{amount.to_fixed(2)} {unit}" }
    amount /= 1000.0
  }

  "{amount.to_fixed(2)} J"
}

expect energy(999) == "999 fJ" and energy(-1500) == "-1.50 pJ" and energy(2_340_000) == "2.34 nJ"
