// How control moves through an image, whatever the data: any branch may go either way, unless it
// closes a loop that's counted.
import graph { Graph }
import ./timing { Cycles, Nearest, later }
import ./effects { Effect }
import ./instructions { Instruction, Unit }
import ./loop_search
import ./loops { Loop, Loops }
import ./passes
import ./survey { Survey }

pub type Flow {
  // The fewest cycles from each address until its routine has returned, if it can. This counts
  // every loop in `loops`, which suits any unit that the routine leaves alone.
  pub readonly to_return: List<Cycles?>,
  pub readonly is_reached: List<Bool>,

  // A routine is the code that's joined by anything but calls and returns, so two that jump into
  // each other are one. This is the number of each address's routine.
  pub readonly routine: List<u32>,
  pub readonly calls: Graph,  // from each routine to those that it calls

  // There are none unless they were asked for.
  pub readonly loops: Loops,
}

pub type BadFlow = runs_past_the_end | returns_without_a_call

BadFlow is Shown {
  fn text(self) -> Text {
    match self {
      :runs_past_the_end => "a path runs past the last instruction"
      :returns_without_a_call => "a path from reset returns without a call"
    }
  }
}

pub fn Flow.of(code: [Instruction], count_loops: Bool = false) -> Flow fails BadFlow {
  claim if succeeds {
    every counted in result.loops.all { count_loops and passes.is_counted(code, counted) }
  }

  var flow = with_ordinary_loops(code)
  if not count_loops { return flow }
  found = loop_search.find(code, flow.survey(code))
  to_end = cycles_to_end(code, Loops(found))
  flow.loops = Loops(found.map(counted => {
    shortest_pass = to_end[counted.label] else panic("a closing bnz is reached from its label")
    Loop { ..counted, shortest_pass }
  }))

  flow.to_return = past_loops(to_end, flow.loops)
  flow
}

fn with_ordinary_loops(code: [Instruction]) -> Flow fails BadFlow {
  if code.is_empty() { fail :runs_past_the_end }
  to_return = cycles_to_end(code, Loops([]))
  if to_return[0] is not none { fail :returns_without_a_call }

  // allow(slow-guard): the loop is over the one start.
  is_reached = successors(code, at => continues(code[at], to_return)).reached([0])
  last = code.size - 1
  if is_reached[last] and continues(code[last], to_return) { fail :runs_past_the_end }

  routines = Graph
    .filled_by(code.size, (edit local, at) => {
      if not is_reached[at] { return }
      if continues(code[at], to_return) { local.add(at + 1) }
      if code[at] is :jump(target) | :branch(_, _, target) { local.add(target) }
    })
    .connected_components()
  calls = Graph.filled_by(routines.count, (edit callees, caller) => {
    for at in routines.members(caller) {
      if is_reached[at] and code[at] is :call(target) { callees.add(routines.labels[target]) }
    }
  })

  Flow { to_return, is_reached, routine: routines.labels, calls, loops: Loops([]) }
}

// A call of an active routine is taken to touch its unit, wherever in that routine it leads.
fn Flow.survey(self, code: [Instruction]) -> Survey {
  var own = code.map(instruction => effects.of(instruction))
  for unit in Unit.all {
    roles = @roles(code, unit)
    for at, routine in @routine {
      if roles[routine] is :active { own[at] |= Effect.touches(unit).bit() }
    }
  }

  onward = successors(code, at => @continues(code[at]))
  ahead = onward.gather_bits(onward.strongly_connected_components(), own)
  Survey { is_reached: @is_reached, can_return: @to_return.map(it => it is not none), ahead }
}

pub fn Flow.routine_count(self) -> Size { @calls.node_count }

// What a routine is to one unit.
pub type Role =
  | active     // It uses or switches the unit, or calls a routine that's active.
  | passive    // It leaves the unit as it finds it, so each caller can have it asleep or awake.
  | candidate  // It's passive, but the placement is seeing whether to make it active.

// Returns each routine's role in the code as it stands. The first routine is always active, since
// it starts with the unit awake.
pub fn Flow.roles(self, code: [Instruction], unit: Unit) -> List<Role> {
  var touches = List.filled(@routine_count(), false)
  touches[@routine[0]] = true
  for at, instruction in code {
    if instruction.needs(unit) or instruction.switches(unit) { touches[@routine[at]] = true }
  }

  @with_active(List.filled(touches.size, Role.passive), touches)
}

// Makes the chosen routines active, and so too all that call them.
pub fn Flow.with_active(self, take roles: List<Role>, is_chosen: [Bool]) -> List<Role> {
  for routine, leads_to_one in @calls.ancestors(is_chosen) {
    if leads_to_one { roles[routine] = :active }
  }

  roles
}

// Whether a path from reset calls an active routine from this address.
pub fn Flow.calls_active(self, code: [Instruction], roles: [Role], at: Int) -> Bool {
  @is_reached[at] and code[at] is :call(target) and roles[@routine[target]] is :active
}

// This is `to_return` as one unit sees it, for which a loop that touches it is ordinary.
pub fn Flow.to_return_for(self, code: [Instruction], unit: Unit) -> List<Cycles?> {
  idle = Loops(@loops.all.filter(counted => counted.leaves_idle(unit)))
  if idle.all.size == @loops.all.size { return @to_return }
  past_loops(cycles_to_end(code, idle), idle)
}

pub data Call { target: Int, returns_to: Int }

// The calls that a path from reset can make and then return from.
pub fn Flow.returning_calls(self, code: [Instruction]) -> List<Call> {
  var calls = List<Call>()
  for at, instruction in code {
    if @is_reached[at] and instruction is :call(target) and @continues(instruction) {
      calls.push(Call { target, returns_to: at + 1 })
    }
  }

  calls
}

// For each address that's reached, these say whether a path from reset passes it and goes on to use
// a unit, either before its routine returns or after.
pub data UsesAhead { before_return: List<Bool>, after_return: List<Bool> }

// This is exact, even where routines are shared or jump into each other.
pub fn Flow.uses_ahead(self, code: [Instruction], unit: Unit) -> UsesAhead {
  onward = successors(code, at => @continues(code[at]))
  before_return = onward.ancestors(code.map(it => it.needs(unit)))

  // A use after a call is ahead of all that's on a way through that call, at any depth.
  entries = @returning_calls(code).filter(it => before_return[it.returns_to]).map(it => it.target)

  // allow(slow-guard): the loop is over the entries, once for each search.
  after_return = onward.reached_along(entries, (_, to) => @to_return[to] is not none)
  UsesAhead { before_return, after_return }
}

// Whether the instruction below this one can be the next of its routine to run.
pub fn Flow.continues(self, instruction: Instruction) -> Bool { continues(instruction, @to_return) }

fn continues(instruction: Instruction, to_return: [Cycles?]) -> Bool {
  if instruction is :call(target) { to_return[target] is not none } else { instruction.has_next() }
}

// Links each address to its target, and to the next address if `leads_on` says so.
fn successors(code: [Instruction], leads_on: fn(Int) -> Bool) -> Graph {
  Graph.filled_by(code.size, (edit edges, at) => {
    if at + 1 < code.size and leads_on(at) { edges.add(at + 1) }
    if code[at].target() is some(target) { edges.add(target) }
  })
}

// Returns the fewest cycles from each address to the end of its pass of the innermost of these
// loops, or outside them, until its routine has returned.
//
// This is Dijkstra's search backward from every such end, as Knuth extended it to grammars: a call
// has a distance once both its routine and the code below it have one. So recursion is no trouble.
// Entering a loop is much like a call.
fn cycles_to_end(code: [Instruction], counting: Loops) -> List<Cycles?> {
  predecessors = successors(code, at => code[at].has_next()).reversed()
  var best = List<Cycles?>.filled(code.size, none), queue = Nearest()
  for at, instruction in code {
    if instruction is :ret or counting.closed_by(at) is not none {
      best[at] = instruction.cycles()
      queue.push(at, instruction.cycles())
    }
  }

  while queue.pop() is some((at, cycles)) {
    if best[at] != cycles { continue }
    for previous in predecessors.successors(at) {
      // What's below a closing `bnz` only matters to the instruction that enters its loop.
      before = if counting.closed_by(previous) is some(closed) {
        closed.start - 1
      } else {
        Int(previous)
      }

      rest = if code[before] is :call(target) {
        (some(callee), some(some(below))) = (best[target], best.get(before + 1)) else continue
        later(callee, below)
      } else if counting.entered_by(before) is some(counted) {
        (some(first), some(pass), some(below)) =
          (best[counted.start], best[counted.label], best[counted.end + 1]) else continue
        later(later(first, counted.repeats(pass)), below)
      } else {
        cycles
      }

      total = later(rest, code[before].cycles())
      if best[before] is some(known) and known <= total { continue }
      best[before] = total
      queue.push(before, total)
    }
  }

  best
}

// Carries the cycles to the end of a pass on to the return, through one more loop at a time.
fn past_loops(take to_end: List<Cycles?>, counting: Loops) -> List<Cycles?> {
  var best = to_end
  for counted in counting.all {
    below = best[counted.end + 1]
    for at in counted.start..=counted.end {
      if best[at] is some(inside) { best[at] = below.map(rest => later(inside, rest)) }
    }
  }

  best
}
