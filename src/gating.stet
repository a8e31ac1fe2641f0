// The whole pass. Placement only proposes: an image that breaks a rule is never returned.
import parallel
import ./audit
import ./cadence
import ./costs { Costs }
import ./energy
import ./flow { BadFlow, Flow }
import ./instructions { Instruction, Unit }
import ./padding
import ./payment
import ./placement
import ./rewrite { Padded, TooLarge }
import ./stretches { Kept, PastTheEnd, Stretch }

pub data AlreadyGated { at: Size }

AlreadyGated is Shown {
  fn text(self) -> Text {
    "there's already a sleep or a wake at address {@at}, so strip it first"
  }
}

// What the pass promises of its result, whatever the limit on stalls.
pub spec fn is_gated(
  gated: [Instruction],
  code: [Instruction],
  costs: Costs,
  count_loops: Bool,
) -> Bool {
  audit.keeps_rules(gated, costs, count_loops)
    and energy.never_wastes(gated, costs, count_loops)
    and padding.pads(gated, code)
    and not code.any(it => padding.is_added(it))
    and instructions.is_whole(gated)
}

pub spec fn stalls_at_most(code: [Instruction], cycles: u16) -> Bool {
  every instruction in code {
    if instruction is :wake(_, stall) { stall <= cycles }
  }
}

pub fn gate(
  code: [Instruction],
  costs: Costs,
  max_stall: u16,
  count_loops: Bool = false,
  keep: [Stretch] = [],
) -> List<Instruction> fails AlreadyGated | BadFlow | PastTheEnd | TooLarge {
  claim if succeeds {
    is_gated(result, code, costs, count_loops) and stalls_at_most(result, max_stall)
  }

  claim if succeeds { cadence.keeps_timing(result, code, keep) }
  claim if succeeds { rewrite.strip(result) is some(stripped) and stripped == code }

  kept = Kept.of(code, keep)
  if code.find_where(it => it.is_switch()) is some(at) { fail AlreadyGated { at } }
  flow = Flow.of(code, count_loops)
  switches =
    parallel.map(Unit.all, unit => placement.place(code, flow, costs, unit, max_stall, kept))
  Padded { code: gated, payers } = rewrite.insert(code, switches.flat_map(of_unit => of_unit))

  if not payment.is_assigned(gated, costs, payers) { panic("a switch has no unit to pay for it") }
  audit.audit(gated, costs, payers, count_loops) catch e { panic("the pass broke a rule: {e}") }
  if rewrite.strip(gated) != code { panic("the pass changed the original instructions") }
  if gated.any(it => it is :wake(_, stall) and stall > max_stall) { panic("a stall is too long") }
  if not stretches.are_intact(kept.stretches, gated) { panic("the pass added to a kept stretch") }
  proof payment.payers_prevent_waste(gated, costs, payers, count_loops)
  gated
}
