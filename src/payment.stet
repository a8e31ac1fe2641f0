// Why gated firmware never wastes energy. Each sleep or wake has a *payer*, which is one of the
// units that it switches. If that unit arrives asleep, it must have slept past its break-even time,
// and for a *toll* of more cycles that covers any stall.
part proofs/payment

import ./audit
import ./costs { Costs }
import ./energy
import ./instructions { Instruction, Unit }
import ./passes
import ./rules { AnyPath, State, Toll }

// Whether each switch has a payer, and switches only units that leak.
pub fn is_assigned(code: [Instruction], costs: Costs, payers: [Unit?]) -> Bool {
  payers.size == code.size and every at in 0..code.size { can_pay(code[at], costs, payers[at]) }
}

fn can_pay(instruction: Instruction, costs: Costs, payer: Unit?) -> Bool {
  if not instruction.is_switch() { return payer is none }
  payer is some(unit)
    and instruction.switches(unit)
    and Unit.all.all(each => costs.of(each).leak > 0 or not instruction.switches(each))
}

pub fn tolls(code: [Instruction], costs: Costs, payers: [Unit?], unit: Unit) -> List<Toll> {
  claim covers_stalls(code, costs, payers, unit, result)

  var due = List<Toll>()
  for at, payer in payers {
    if payer != unit { continue }
    stall: u16 = if code[at] is :wake(_, cycles) { cycles } else { 0 }
    due.push(Toll { at, cycles: costs.stall_price(unit, stall) })
  }

  due
}

pub spec fn covers_stalls(
  code: [Instruction],
  costs: Costs,
  payers: [Unit?],
  unit: Unit,
  due: [Toll],
) -> Bool {
  every at in 0..payers.size {
    if payers[at] == unit {
      any toll in due {
        toll.at == at
          and toll.cycles * costs.of(unit).leak >= stall_at(code, at) * costs.full_cycle()
      }
    }
  }
}

spec fn stall_at(code: [Instruction], at: Int) -> Int {
  if code.get(at) is some(:wake(_, stall)) { stall } else { 0 }
}

// Wherever the unit is the payer, its sleep so far covers itself, two instructions and the stall.
// A unit that doesn't leak is left to `is_assigned`.
pub spec fn always_pays(
  code: [Instruction],
  costs: Costs,
  payers: [Unit?],
  unit: Unit,
  count_loops: Bool,
) -> Bool {
  costs.of(unit).leak == 0 or every path: AnyPath {
    if passes.is_covered(code, count_loops, path.choices) {
      pays(code, costs, payers, unit, energy.state_after(code, costs, unit, path.choices))
    }
  }
}

spec fn pays(code: [Instruction], costs: Costs, payers: [Unit?], unit: Unit, state: State) -> Bool {
  if not state.is_asleep or not is_payer(payers, unit, state.at) { return true }
  state.since * costs.of(unit).leak
    > costs.of(unit).wake_energy + (2 + stall_at(code, state.at)) * costs.full_cycle()
}

spec fn is_payer(payers: [Unit?], unit: Unit, at: Int) -> Bool {
  0 <= at < payers.size and payers[at] == unit
}

pub proof fn tolls_are_enough(
  code: [Instruction],
  costs: Costs,
  payers: [Unit?],
  unit: Unit,
  due: [Toll],
  count_loops: Bool,
) {
  require covers_stalls(code, costs, payers, unit, due)
  require every path: AnyPath {
    if passes.is_covered(code, count_loops, path.choices) {
      rules.pays_tolls(code, unit, audit.limits(costs, unit), due, path.choices)
    }
  }

  claim always_pays(code, costs, payers, unit, count_loops)

  if costs.of(unit).leak > 0 {
    prove every path: AnyPath {
      if passes.is_covered(code, count_loops, path.choices) {
        pays(code, costs, payers, unit, energy.state_after(code, costs, unit, path.choices))
      }
    }
  }
}

pub proof fn payers_prevent_waste(
  code: [Instruction],
  costs: Costs,
  payers: [Unit?],
  count_loops: Bool,
) {
  require audit.keeps_rules(code, costs, count_loops), is_assigned(code, costs, payers)
  require every unit: Unit { always_pays(code, costs, payers, unit, count_loops) }

  claim energy.never_wastes(code, costs, count_loops)

  prove every path: AnyPath {
    if passes.is_covered(code, count_loops, path.choices) {
      energy.is_repaid(code, costs, path.choices)
    }
  } by {
    a_path_is_repaid(code, costs, payers, count_loops, path.choices)
  }
}
