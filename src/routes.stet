// Every way through an image, as one unit sees it.
//
// A call to a passive routine is a single edge, as long as that routine's shortest run. An active
// routine is shared by its callers, so its returns lead to all of them.
//
// A candidate is a single edge to its callers too, so it makes no difference to them.
// But it has gaps, starts with the unit awake, and looks ahead past its returns.
//
// A counted loop that leaves the unit idle is a single edge too, from a node for its entry to the
// gap below its closing `bnz`. Its own edges hang from that node, as those of an ordinary loop.
import graph { Components, Graph, Network }
import ./flow { Flow, Role }
import ./instructions { Instruction, Unit }
import ./loops { Loop, Loops }
import ./nesting { Nesting }
import ./timing { Cycles, Nearest, far, later }

// A place for new instructions. Only the code above passes `above_label`, while jumps to the
// address pass `below_label` too.
pub type Gap = above_label(u32) | below_label(u32)

pub type Link =
  | gap(Gap)  // The unit may be switched along this edge.
  | tied      // There's no room for a switch, so the unit is the same at both ends.
  | closed    // This is like `tied`, but there would be a gap if the code's timing weren't kept.
  | passive   // This edge is in a passive routine, leads into one, or ends an idle loop.
  | ahead     // This looks past the return of a candidate.

// `cycles` pass before the edge's gap is reached.
pub data Edge { from: u32, to: u32, cycles: Cycles, link: Link }

// Node n is the moment when the instruction at address n starts. After those come a node for reset,
// one for each routine's return, one for each label and one for each idle loop's entry.
pub type Routes {
  pub readonly edges: List<Edge>,
  pub readonly node_count: Size,
  pub readonly reset: u32,
  pub readonly roles: List<Role>,  // for each routine
  pub readonly nesting: Nesting,
  forward: Network,
  backward: Network,
}

pub fn Routes.of(code: [Instruction], flow: Flow, unit: Unit) -> Routes {
  Routes.with_roles(code, flow, unit, flow.roles(code, unit))
}

pub fn Routes.with_roles(code: [Instruction], flow: Flow, unit: Unit, roles: [Role]) -> Routes {
  idle = idle_loops(code, flow, unit, roles)
  reset = u32(code.size)
  var edges = List<Edge>(), node_count = code.size + 1 + flow.routine_count()

  // This is the node that control arrives at for each address, which is its label if it has one.
  var arrival = List.filled_by(code.size, at => u32(at))
  for at, is_target in instructions.targets(code) {
    if not is_target or not flow.is_reached[at] { continue }
    arrival[at] = u32(node_count)
    node_count += 1
    has_gaps = roles[flow.routine[at]] is not :passive
    link: Link = if has_gaps { :gap(:below_label(u32(at))) } else { :passive }
    edges.push(Edge { from: arrival[at], to: u32(at), cycles: 0, link })
  }

  edges.push(Edge { from: reset, to: arrival[0], cycles: 0, link: :gap(:above_label(0)) })
  var nested = Nesting(), entry: u32? = none
  for at, instruction in code {
    if not flow.is_reached[at] { continue }
    if entry is some(around) {
      nested.add(around, u32(at))
      if arrival[at] != at { nested.add(around, arrival[at]) }
    }

    has_gaps = roles[flow.routine[at]] is not :passive
    var from = u32(at), cycles: Cycles = instruction.cycles()
    if instruction.target() is some(target) {
      to = arrival[target]
      edges.push(match roles[flow.routine[target]] {
        :passive => Edge { from, to, cycles, link: :passive }
        :candidate if instruction is :call(_) => Edge { from: reset, to, cycles: far, link: :tied }
        else => Edge { from, to, cycles, link: :tied }
      })
    }

    if instruction is :ret and has_gaps {
      edges.push(Edge { from, to: return_node(flow, at), cycles, link: :tied })
    }

    if not flow.continues(instruction) { continue }
    if instruction is :call(target) {
      if roles[flow.routine[target]] is :active {
        (from, cycles) = (return_node(flow, target), 0)
      } else {
        cycles = later(cycles, flow.to_return[target] else panic("a call that continues returns"))
      }
    }

    var to = arrival[at + 1]
    if idle.entered_by(at) is some(counted) {
      to = u32(node_count)
      node_count += 1
      edges.extend(from_entry(code, counted, to, arrival, has_gaps))
      if entry is some(around) { nested.add(around, to) }
      entry = to
    }

    ends_idle_loop = idle.closed_by(at) is not none
    if ends_idle_loop {
      entry = nested.around(entry else panic("a loop is entered before it ends"))
    }

    edges.push(Edge { from, to, cycles, link: link_below(at, has_gaps and not ends_idle_loop) })
    if instruction is :call(target) and roles[flow.routine[target]] is :candidate {
      edges.push(Edge { from: return_node(flow, target), to, cycles: 0, link: :ahead })
    }
  }

  ends = edges.map(edge => (Int(edge.from), Int(edge.to)))
  forward = Network.from_edges(node_count, ends) else panic("each edge joins two nodes")
  backward = forward.reversed()
  Routes { edges, node_count, reset, roles, nesting: nested, forward, backward }
}

// A loop that calls an active routine is ordinary, even if that routine never uses the unit.
fn idle_loops(code: [Instruction], flow: Flow, unit: Unit, roles: [Role]) -> Loops {
  var calls = List<Size>()
  for at in 0..code.size {
    if flow.calls_active(code, roles, at) { calls.push(at) }
  }

  Loops(flow.loops.all.filter(counted => {
    next_call = calls.get(calls.partition_point(at => at < counted.start))
    counted.leaves_idle(unit) and (next_call is not some(at) or at > counted.end)
  }))
}

// The edges from an idle loop's entry, one into the loop and one right through it.
fn from_entry(
  code: [Instruction],
  counted: Loop,
  entry: u32,
  arrival: [u32],
  has_gaps: Bool,
) -> [Edge; 2] {
  Loop { start, label, end, shortest_pass, .. } = counted
  repeats = counted.repeats(shortest_pass)
  first_pass = later(code[start..label].sum(it => Int(it.cycles())), shortest_pass)
  whole = later(first_pass, repeats)
  inward: Link = if has_gaps { :tied } else { :passive }
  [
    Edge { from: entry, to: arrival[start], cycles: repeats, link: inward },
    Edge { from: entry, to: arrival[end + 1], cycles: whole, link: link_below(end, has_gaps) },
  ]
}

fn link_below(at: Size, may_switch: Bool) -> Link {
  if may_switch { :gap(:above_label(u32(at + 1))) } else { :passive }
}

pub fn Routes.close_gaps(edit self, is_closed: fn(Gap) -> Bool) {
  for edit edge in @edges {
    if edge.link is :gap(gap) and is_closed(gap) { edge.link = :closed }
  }
}

// The groups of nodes that have no gap between them, and so have the unit in one state.
pub fn Routes.tied_groups(self) -> Components {
  Graph
    .filled_by(@node_count, (edit tied, node) => {
      for index in @leaving(node) {
        if @edges[index].link is :tied | :closed { tied.add(@edges[index].to) }
      }
    })
    .connected_components()
}

// The node for the moment when the routine that holds this address has returned.
pub fn return_node(flow: Flow, at: Int) -> u32 { u32(flow.routine.size) + 1 + flow.routine[at] }

// These two return positions in `edges`.
pub fn Routes.leaving(self, node: Size) -> [u32] { @forward.out_edges(node) }
pub fn Routes.entering(self, node: Size) -> [u32] { @backward.out_edges(node) }

// Returns the fewest cycles from each node to the start of a goal, or `far` if none is ahead. From
// inside a passive routine, it only looks as far as that routine's return.
pub fn Routes.distances(
  self,
  code: [Instruction],
  is_goal: fn(Instruction) -> Bool,
) -> List<Cycles> {
  @spread_back(@goals(code, is_goal, 0))
}

// Gives each goal this distance, and every other node `far`.
pub fn Routes.goals(
  self,
  code: [Instruction],
  is_goal: fn(Instruction) -> Bool,
  distance: Cycles,
) -> List<Cycles> {
  var starts = List<Cycles>.filled(@node_count, far)
  for at, instruction in code {
    if is_goal(instruction) { starts[at] = distance }
  }

  starts
}

// Lowers each node's distance to the least that it can have by way of another node.
pub fn Routes.spread_back(self, take starts: List<Cycles>) -> List<Cycles> {
  var best = starts, queue = Nearest()
  for node, distance in best {
    if distance < far { queue.push(node, distance) }
  }

  while queue.pop() is some((node, distance)) {
    if distance > best[node] { continue }
    for index in @entering(node) {
      edge = @edges[index]
      total = later(edge.cycles, distance)
      if total < best[edge.from] {
        best[edge.from] = total
        queue.push(edge.from, total)
      }
    }
  }

  best
}
