import ./audit
import ./models
import ./samples { busy_program, random_costs, random_program }

test "a placement that runs out of exact revisions still keeps the rules and pays its way" {
  set_time_limit(120s)
  var coarser = 0
  for seed in 0..1500 {
    table = random_costs(u32(seed))
    for code in [busy_program(u32(seed)), random_program(u32(seed), :wild)] {
      (flow, kept) = (Flow.of(code), Kept.of(code, []))
      switches = Unit.all.flat_map(unit => place(code, flow, table, unit, 65535, kept, seed % 3))
      padded = rewrite.insert(code, switches)
      audit.audit(padded.code, table, padded.payers)
      for unit in Unit.all { expect models.keeps_rules(padded.code, table, unit) }

      exact = Unit.all.flat_map(unit => place(code, flow, table, unit, 65535, kept))
      if switches != exact { coarser += 1 }
    }
  }

  expect coarser > 10
}

test "a placement that runs out of exact revisions among counted loops passes its audit" {
  set_time_limit(120s)
  for seed in 0..1000 {
    (code, table) = (samples.looping_program(u32(seed), :tame), random_costs(u32(seed)))
    (flow, kept) = (Flow.of(code, count_loops: true), Kept.of(code, []))
    max_stall = u16(seed % 20)
    switches = Unit.all.flat_map(unit => place(code, flow, table, unit, max_stall, kept, seed % 3))
    padded = rewrite.insert(code, switches)
    expect audit.audit(padded.code, table, padded.payers, count_loops: true) succeeds
  }
}

test "a placement that runs out of exact revisions among kept stretches passes its audit" {
  set_time_limit(120s)
  for seed in 0..2000 {
    (code, table) = (busy_program(u32(seed)), random_costs(u32(seed)))
    (flow, kept) = (Flow.of(code), Kept.of(code, samples.random_stretches(u32(seed), code.size)))
    switches = Unit.all.flat_map(unit => place(code, flow, table, unit, 65535, kept, seed % 3))
    padded = rewrite.insert(code, switches)
    expect audit.audit(padded.code, table, padded.payers) succeeds
  }
}
