// The steps in choosing the routines that a unit may sleep inside, although they never use it. Each
// takes every routine's role, and returns them all with some changed.
import ./flow { Flow, Role }
import ./instructions { Instruction }
import ./rewrite { Switch }
import ./stretches { Kept }

// Makes each passive routine a candidate, unless nothing calls it or kept code can.
pub fn with_candidates(roles: [Role], code: [Instruction], flow: Flow, kept: Kept) -> List<Role> {
  // allow(slow-guard): the loop is over the one start.
  is_called = flow.calls.reached([flow.routine[0]])
  is_timed = below_calls(code, flow, (at, _) => kept.is_kept[at])
  List.filled_by(roles.size, routine => {
    may_try = roles[routine] is :passive and is_called[routine] and not is_timed[routine]
    if may_try { Role.candidate } else { roles[routine] }
  })
}

// Makes a candidate passive again if a caller has the unit asleep, and so too all that it calls. A
// recursive call doesn't count, since it only runs in the state that the routine itself chooses.
pub fn narrowed(
  roles: [Role],
  code: [Instruction],
  flow: Flow,
  is_asleep: fn(Int) -> Bool,
) -> List<Role> {
  recursions = flow.calls.strongly_connected_components().labels
  is_slept_through = below_calls(code, flow, (at, callee) => {
    roles[callee] is :candidate
      and is_asleep(at)
      and recursions[flow.routine[at]] != recursions[callee]
  })

  List.filled_by(roles.size, routine => {
    if is_slept_through[routine] { Role.passive } else { roles[routine] }
  })
}

// Makes each candidate active. All its callers are either active or candidates.
pub fn promoted(roles: [Role]) -> List<Role> {
  roles.map(role => if role is :candidate { Role.active } else { role })
}

// Makes each routine active that has one of these switches, or calls a routine that does.
pub fn with_switches(roles: [Role], flow: Flow, switches: [Switch]) -> List<Role> {
  var has_switch = List.filled(roles.size, false)
  for switch in switches {
    :above_label(at) | :below_label(at) = switch.gap
    has_switch[flow.routine[at]] = true
  }

  flow.with_active(roles, has_switch)
}

// Returns, for each routine, whether one of the chosen calls can run it, however deep.
fn below_calls(code: [Instruction], flow: Flow, is_chosen: fn(Int, u32) -> Bool) -> List<Bool> {
  var is_called = List.filled(flow.routine_count(), false)
  for at, instruction in code {
    :call(target) = instruction else continue
    callee = flow.routine[target]
    if flow.is_reached[at] and is_chosen(at, callee) { is_called[callee] = true }
  }

  flow.calls.descendants(is_called)
}
