// Each unit has a balance, which is what its sleeps have saved less the instructions that it pays
// for. That's only overdrawn early in a sleep, and the four balances add up to the whole saving.
part of payment

// The cycles of the switches that this unit has paid for.
spec fn charged(
  code: [Instruction],
  costs: Costs,
  payers: [Unit?],
  unit: Unit,
  path: [Bool],
) -> Int {
  if path.size == 0 { return 0 }
  earlier = path[..path.size - 1]
  at = energy.state_after(code, costs, unit, earlier).at
  charged(code, costs, payers, unit, earlier) + charge_at(code, payers, unit, at)
}

spec fn charge_at(code: [Instruction], payers: [Unit?], unit: Unit, at: Int) -> Int {
  if is_payer(payers, unit, at) { energy.added_by(code.get(at)) } else { 0 }
}

spec fn balance(costs: Costs, unit: Unit, counted: energy.Tally, charge: Int) -> Int {
  energy.saving(counted, costs, unit) - charge * costs.full_cycle()
}

spec fn is_solvent(costs: Costs, unit: Unit, state: State, funds: Int) -> Bool {
  own = costs.of(unit)
  if not state.is_asleep { return funds >= 0 }
  own.leak > 0
    and state.since >= 0
    and funds >= state.since * own.leak - own.wake_energy - costs.full_cycle()
}

proof fn a_step_stays_solvent(
  code: [Instruction],
  costs: Costs,
  payers: [Unit?],
  unit: Unit,
  state: State,
  is_taken: Bool,
  counted: energy.Tally,
  charge: Int,
) {
  require rules.is_allowed(code, unit, audit.limits(costs, unit), state)
  require payers.size == code.size, can_pay(code[state.at], costs, payers[state.at])
  require pays(code, costs, payers, unit, state)
  require is_solvent(costs, unit, state, balance(costs, unit, counted, charge))
  claim is_solvent(
    costs,
    unit,
    rules.step(code, unit, state, is_taken),
    balance(
      costs,
      unit,
      energy.tally_step(code, unit, state, counted),
      charge + charge_at(code, payers, unit, state.at),
    ),
  )
}

proof fn a_unit_stays_solvent(
  code: [Instruction],
  costs: Costs,
  payers: [Unit?],
  unit: Unit,
  count_loops: Bool,
  path: [Bool],
) {
  require passes.is_covered(code, count_loops, path)
  require audit.keeps_rules(code, costs, count_loops), is_assigned(code, costs, payers)
  require always_pays(code, costs, payers, unit, count_loops)
  claim is_solvent(
    costs,
    unit,
    energy.state_after(code, costs, unit, path),
    balance_after(code, costs, payers, unit, path),
  )

  if path.size > 0 {
    earlier = AnyPath { choices: path[..path.size - 1] }.choices
    a_unit_stays_solvent(code, costs, payers, unit, count_loops, earlier)
    state = energy.state_after(code, costs, unit, earlier)
    counted = energy.tally(code, costs, unit, earlier)
    charge = charged(code, costs, payers, unit, earlier)
    a_step_stays_solvent(code, costs, payers, unit, state, path[path.size - 1], counted, charge)
  }
}

spec fn balance_after(
  code: [Instruction],
  costs: Costs,
  payers: [Unit?],
  unit: Unit,
  path: [Bool],
) -> Int {
  balance(
    costs,
    unit,
    energy.tally(code, costs, unit, path),
    charged(code, costs, payers, unit, path),
  )
}

proof fn units_share_a_place(code: [Instruction], costs: Costs, unit: Unit, path: [Bool]) {
  spec own = energy.state_after(code, costs, unit, path)
  spec first = energy.state_after(code, costs, :multiplier, path)
  claim own.at == first.at and own.stack == first.stack

  passes.units_share_a_place(code, unit, audit.limits(costs, unit), path)
  passes.units_share_a_place(code, :multiplier, audit.limits(costs, :multiplier), path)
}

proof fn each_cycle_is_charged_once(
  code: [Instruction],
  costs: Costs,
  payers: [Unit?],
  path: [Bool],
) {
  require is_assigned(code, costs, payers)
  claim energy.added_cycles(code, costs, path)
    == Unit.all.sum(unit => charged(code, costs, payers, unit, path))

  if path.size > 0 {
    earlier = path[..path.size - 1]
    each_cycle_is_charged_once(code, costs, payers, earlier)
    at = energy.state_after(code, costs, :multiplier, earlier).at
    prove every unit: Unit { energy.state_after(code, costs, unit, earlier).at == at } by {
      units_share_a_place(code, costs, unit, earlier)
    }
  }
}

proof fn a_path_is_repaid(
  code: [Instruction],
  costs: Costs,
  payers: [Unit?],
  count_loops: Bool,
  path: [Bool],
) {
  require passes.is_covered(code, count_loops, path)
  require audit.keeps_rules(code, costs, count_loops), is_assigned(code, costs, payers)
  require every unit: Unit { always_pays(code, costs, payers, unit, count_loops) }

  claim energy.is_repaid(code, costs, path)

  each_cycle_is_charged_once(code, costs, payers, path)
  prove every unit: Unit {
    funds = balance_after(code, costs, payers, unit, path)
    if energy.next_after(code, costs, path) is some(:halt) {
      funds >= 0
    } else {
      funds + costs.of(unit).wake_energy + costs.full_cycle() >= 0
    }
  } by {
    a_unit_stays_solvent(code, costs, payers, unit, count_loops, path)
    units_share_a_place(code, costs, unit, path)
  }
}
