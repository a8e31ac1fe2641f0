import ./samples { program }

const limits = Limits { wake_cycles: 5, break_even: 100 }

fn nap() -> List<Instruction> {
  program("sleep multiplier / delay 101 / wake multiplier / delay 5 / mul r1,r1,r1 / halt")
}

fn nap_facts() -> List<Fact?> {
  states: List<(Power, Cycles)> = [
    (:awake, 0),
    (:asleep, 101),
    (:asleep, 0),
    (:awake, 5),
    (:awake, 0),
    (:awake, 0),
  ]
  states.map(((power, margin)) => some(Fact { power, margin, exit: :no_return }))
}

test "a certificate written by hand is accepted, up to its limits" {
  expect check(nap(), :multiplier, limits, nap_facts()) is none
  expect check(nap(), :multiplier, Limits { ..limits, break_even: 101 }, nap_facts())
    == Violation { at: 0, problem: :short_sleep }
  expect check(nap(), :multiplier, Limits { ..limits, wake_cycles: 6 }, nap_facts())
    == Violation { at: 2, problem: :woken_late }
}

test "a fact that's missing or too hopeful is refused" {
  var facts = nap_facts()
  at = each(1..5)
  fact = facts[at] else panic("every address has a fact")
  facts[at] = each(none, some(Fact { ..fact, margin: fact.margin + 1 }))
  expect check(nap(), :multiplier, limits, facts) is not none
}
