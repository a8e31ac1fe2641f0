// Every way through an image, as one unit sees it.
//
// A call to a passive routine is a single edge, as long as that routine's shortest run. An active
// routine is shared by its callers, so its returns lead to all of them.
//
// A candidate routine is a single edge to its callers too, so it makes no difference to them. But
// it has gaps, starts with the unit awake, and looks ahead past its returns.
//
// A counted loop that leaves the unit idle is a single edge too, from a node for its entry to the
// gap below its closing `bnz`. Its own edges hang from that node, as those of an ordinary loop.
part route_builder

import graph { Components, Graph, Network }
import ./flow { Flow, Role }
import ./instructions { Instruction, Unit }
import ./loops { Loop, Loops }
import ./nesting { Nesting }
import ./timing { Cycles, Nearest, far, later }

// A place for new instructions. Only the code above passes `above_label`, while jumps to the
// address pass `below_label` too.
pub type Gap = above_label(u32) | below_label(u32)

pub type Link =
  | gap(Gap)  // The unit may be switched along this edge.
  | tied      // There's no room for a switch, so the unit is the same at both ends.
  | closed    // This is like `tied`, but there would be a gap if the code's timing weren't kept.
  | passive   // This edge is in a passive routine, leads into one, or ends an idle loop.
  | ahead     // This looks past the return of a candidate.

// `cycles` pass before the edge's gap is reached.
pub data Edge { from: u32, to: u32, cycles: Cycles, link: Link }

// Node n is the moment when the instruction at address n starts. After those come a node for reset,
// one for each routine's return, one for each label and one for each idle loop's entry.
pub type Routes {
  pub readonly edges: List<Edge>,
  pub readonly node_count: Size,
  pub readonly reset: u32,
  pub readonly roles: List<Role>,  // for each routine
  pub readonly nesting: Nesting,
  forward: Network,
  backward: Network,
}

pub fn Routes.of(code: [Instruction], flow: Flow, unit: Unit) -> Routes {
  Routes.with_roles(code, flow, unit, flow.roles(code, unit))
}

pub fn Routes.with_roles(code: [Instruction], flow: Flow, unit: Unit, roles: [Role]) -> Routes {
  var builder = Builder(code, flow, unit, roles)
  builder.add_all()
  Builder { edges, node_count, reset, nesting: nested, .. } = take builder
  ends = edges.map(edge => (Int(edge.from), Int(edge.to)))
  forward = Network.from_edges(node_count, ends) else panic("each edge joins two nodes")
  backward = forward.reversed()
  Routes { edges, node_count, reset, roles, nesting: nested, forward, backward }
}

pub fn Routes.close_gaps(edit self, is_closed: fn(Gap) -> Bool) {
  for edit edge in @edges {
    if edge.link is :gap(gap) and is_closed(gap) { edge.link = :closed }
  }
}

// The groups of nodes that have no gap between them, and so have the unit in one state.
pub fn Routes.tied_groups(self) -> Components {
  Graph
    .filled_by(@node_count, (edit tied, node) => {
      for index in @leaving(node) {
        if @edges[index].link is :tied | :closed { tied.add(@edges[index].to) }
      }
    })
    .connected_components()
}

// The node for the moment when the routine that holds this address has returned.
pub fn return_node(flow: Flow, at: Int) -> u32 { u32(flow.routine.size) + 1 + flow.routine[at] }

// These two return positions in `edges`.
pub fn Routes.leaving(self, node: Size) -> [u32] { @forward.out_edges(node) }
pub fn Routes.entering(self, node: Size) -> [u32] { @backward.out_edges(node) }

// Returns the fewest cycles from each node to the start of a goal, or `far` if none is ahead. From
// inside a passive routine, it only looks as far as that routine's return.
pub fn Routes.distances(
  self,
  code: [Instruction],
  is_goal: fn(Instruction) -> Bool,
) -> List<Cycles> {
  @spread_back(@goals(code, is_goal, 0))
}

// Gives each goal this distance, and every other node `far`.
pub fn Routes.goals(
  self,
  code: [Instruction],
  is_goal: fn(Instruction) -> Bool,
  distance: Cycles,
) -> List<Cycles> {
  var starts = List<Cycles>.filled(@node_count, far)
  for at, instruction in code {
    if is_goal(instruction) { starts[at] = distance }
  }

  starts
}

// Lowers each node's distance to the least that it can have by way of another node.
pub fn Routes.spread_back(self, take starts: List<Cycles>) -> List<Cycles> {
  var best = starts, queue = Nearest()
  for node, distance in best {
    if distance < far { queue.push(node, distance) }
  }

  while queue.pop() is some((node, distance)) {
    if distance > best[node] { continue }
    for index in @entering(node) {
      edge = @edges[index]
      total = later(edge.cycles, distance)
      if total < best[edge.from] {
        best[edge.from] = total
        queue.push(edge.from, total)
      }
    }
  }

  best
}
