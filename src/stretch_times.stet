// How long a unit must have been in a stretch that doesn't use it. That can pay for a stall.
import ./flow { Flow, Role }
import ./instructions { Instruction, Unit }
import ./routes { Routes }
import ./stretches { Kept }
import ./timing { Cycles, Nearest, later }

// Returns the fewest cycles from entering such a stretch to each of its nodes, and to each label or
// return that it leads straight to. The list is empty if nothing is kept.
pub fn shortest(
  code: [Instruction],
  flow: Flow,
  unit: Unit,
  kept: Kept,
  graph: Routes,
) -> List<Cycles?> {
  if kept.stretches.is_empty() { return [] }
  is_idle = idle_stretches(code, flow, unit, kept, graph.roles)
  var best = List<Cycles?>.filled(graph.node_count, none), queue = Nearest()
  for edge in graph.edges {
    enters = match edge.link {
      :gap(:above_label(at) | :below_label(at)) => is_idle[at]
      :tied => code.get(edge.from)?.target() is some(to) and is_idle[to] and not is_idle[edge.from]
      else => false
    }

    if enters { queue.push(edge.to, 0) }
  }

  while queue.pop() is some((node, cycles)) {
    if best[node] is not none { continue }
    best[node] = cycles
    for index in graph.leaving(node) {
      edge = graph.edges[index]
      stays_in = edge.link is :tied | :closed
        or (edge.link is :passive and flow.loops.closed_by(node) is not none and is_idle[node + 1])
      if stays_in { queue.push(edge.to, later(cycles, edge.cycles)) }
    }
  }

  best
}

// Returns, for each address, whether it's in a stretch that neither uses the unit nor calls a
// routine that does.
fn idle_stretches(
  code: [Instruction],
  flow: Flow,
  unit: Unit,
  kept: Kept,
  roles: [Role],
) -> List<Bool> {
  var is_idle = List<Bool>()
  addresses = List.filled_by(code.size, at => at)
  for part in addresses.chunks_by(at => kept.is_kept[at]) {
    uses_unit = part.any(at => {
      (flow.is_reached[at] and code[at].needs(unit)) or flow.calls_active(code, roles, at)
    })

    is_idle.grow_by(part.size, kept.is_kept[part[0]] and not uses_unit)
  }

  is_idle
}
