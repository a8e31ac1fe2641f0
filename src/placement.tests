import ./audit
import ./models
import ./samples { busy_program, random_costs, random_program }

test "a placement that runs out of exact revisions still keeps the rules and pays its way" {
  set_time_limit(120s)
  var coarser = 0
  for seed in 0..1500 {
    table = random_costs(u32(seed))
    for code in [busy_program(u32(seed)), random_program(u32(seed), :wild)] {
      flow = Flow.of(code)
      switches = Unit.all.flat_map(unit => place(code, flow, table, unit, 65535, seed % 3))
      padded = rewrite.insert(code, switches)
      audit.audit(padded.code, table, padded.payers)
      for unit in Unit.all { expect models.keeps_rules(padded.code, table, unit) }

      exact = Unit.all.flat_map(unit => place(code, flow, table, unit, 65535))
      if switches != exact { coarser += 1 }
    }
  }

  expect coarser > 10
}
