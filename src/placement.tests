import ./audit
import ./models
import ./samples { busy_program, random_costs, random_program }
import ./stretches { Stretch }

// Places every unit with this many exact revisions, and returns the new code once it has passed its
// audit, which includes that each sleep pays its way.
fn audited(
  code: [Instruction],
  table: Costs,
  revisions: Size,
  max_stall: u16 = 65535,
  count_loops: Bool = false,
  keep: [Stretch] = [],
) -> List<Instruction> {
  (flow, kept) = (Flow.of(code, count_loops), Kept.of(code, keep))
  switches = Unit.all.flat_map(unit => place(code, flow, table, unit, max_stall, kept, revisions))
  padded = rewrite.insert(code, switches)
  expect audit.audit(padded.code, table, padded.payers, count_loops) succeeds
  padded.code
}

test "a placement that runs out of exact revisions still keeps the rules and pays its way" {
  set_time_limit(120s)
  var coarser = 0
  for seed in 0..1500 {
    table = random_costs(u32(seed))
    for code in [busy_program(u32(seed)), random_program(u32(seed), :wild)] {
      gated = audited(code, table, revisions: seed % 3)
      for unit in Unit.all { expect models.keeps_rules(gated, table, unit) }
      if gated != audited(code, table, max_revisions) { coarser += 1 }
    }
  }

  expect coarser > 10
}

test "a placement that runs out of exact revisions among counted loops passes its audit" {
  set_time_limit(120s)
  for seed in 0..1000 {
    (code, table) = (samples.looping_program(u32(seed), :tame), random_costs(u32(seed)))
    _ = audited(code, table, revisions: seed % 3, max_stall: u16(seed % 20), count_loops: true)
  }
}

test "a placement that runs out of exact revisions among kept stretches passes its audit" {
  set_time_limit(120s)
  for seed in 0..2000 {
    (code, table) = (busy_program(u32(seed)), random_costs(u32(seed)))
    keep = samples.random_stretches(u32(seed), code.size)
    _ = audited(code, table, revisions: seed % 3, keep: keep)
  }
}
