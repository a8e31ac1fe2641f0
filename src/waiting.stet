// Chooses the routines that a unit may sleep inside, although they never use it.
import ./flow { Flow }
import ./instructions { Instruction }
import ./rewrite { Switch }
import ./routes { Role }
import ./stretches { Kept }

// Puts each passive routine on trial, unless nothing calls it or kept code can.
pub fn candidates(code: [Instruction], flow: Flow, is_active: [Bool], kept: Kept) -> List<Role> {
  // allow(slow-guard): the loop is over the one start.
  is_called = flow.calls.reached([flow.routine[0]])
  is_timed = below_calls(code, flow, (at, _) => kept.is_kept[at])
  List.filled_by(is_active.size, routine => {
    may_try = not is_active[routine] and is_called[routine] and not is_timed[routine]
    if may_try { Role.on_trial } else { routes.role(is_active[routine]) }
  })
}

// Takes a routine off trial if a caller has the unit asleep, and so too all that it calls. A
// recursive call doesn't count, since it only runs in the state that the routine itself chooses.
pub fn narrowed(
  roles: [Role],
  code: [Instruction],
  flow: Flow,
  is_asleep: fn(Int) -> Bool,
) -> List<Role> {
  recursions = flow.calls.strongly_connected_components().labels
  is_slept_through = below_calls(code, flow, (at, callee) => {
    roles[callee] is :on_trial
      and is_asleep(at)
      and recursions[flow.routine[at]] != recursions[callee]
  })

  List.filled_by(roles.size, routine => {
    if is_slept_through[routine] { Role.passive } else { roles[routine] }
  })
}

// Returns, for each routine, whether one of the chosen calls can run it, however deep.
fn below_calls(code: [Instruction], flow: Flow, is_chosen: fn(Int, u32) -> Bool) -> List<Bool> {
  var is_called = List.filled(flow.routine_count(), false)
  for at, instruction in code {
    :call(target) = instruction else continue
    callee = flow.routine[target]
    if flow.is_reached[at] and is_chosen(at, callee) { is_called[callee] = true }
  }

  flow.calls.descendants(is_called)
}

// Returns, for each routine, whether it's active once these switches are in.
pub fn active_routines(flow: Flow, is_active: [Bool], switches: [Switch]) -> List<Bool> {
  var touches: List<Bool> = copy is_active
  for switch in switches {
    :above_label(at) | :below_label(at) = switch.gap
    touches[flow.routine[at]] = true
  }

  flow.calls.ancestors(touches)
}
