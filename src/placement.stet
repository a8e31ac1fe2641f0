// Decides where one unit sleeps and wakes.
//
// Each node of the unit's routes is either awake or asleep, on all paths alike, and a switch goes
// on each edge where that changes. So no wake ever runs for nothing, and one can't be left inside a
// loop that has no sleep.
//
// At first, a node is awake only if a use is too near for a wake to be in time. Then, wherever a
// sleep could end within its break-even time, the node after it stays awake too. That may bring a
// wake nearer to some other sleep, so it goes on until every sleep is long enough.
//
// A wake can't go in the middle of a long delay or a passive call. If a use comes right after one,
// the unit may sleep through it and then stall, where that costs less than staying awake.
import graph { Components, Graph }
import ./costs { Costs }
import ./flow { Flow }
import ./instructions { Instruction, Unit }
import ./rewrite { Action, Switch }
import ./routes { Edge, Gap, Routes }
import ./timing { Cycles, Nearest, later }

// Each wake that comes nearer revises all the code above it, which can take quadratic time. So
// after this many revisions, any more go straight to 0. That's final, and can only cost a sleep.
const max_revisions = 1 << 24

type Planner {
  routes: Routes,
  ties: Components,     // groups of nodes that have no gap between them
  stalls: List<Stall>,  // for a wake on each edge
  is_awake: List<Bool>,
  to_keep_awake: List<u32> = [],
  sleeps: ShortSleeps,
}

// `price` is the cycles of sleep that it takes to pay for the stall.
data Stall { cycles: u16 = 0, price: Cycles = 0 }

type ShortSleeps {
  break_even: Cycles,

  // The shortest that a sleep can last from each node. It only falls as more nodes wake, and is
  // none while it's more than the break-even time.
  left: List<Cycles?>,
  shortened: Nearest = Nearest(),
  exact_revisions: Size,  // how many more times an item of `left` may fall by just what it has to
}

pub fn place(
  code: [Instruction],
  flow: Flow,
  costs: Costs,
  unit: Unit,
  max_stall: u16,
  exact_revisions: Size = max_revisions,
) -> List<Switch> {
  // A unit that doesn't leak gains nothing, even from a sleep that never ends.
  if costs.of(unit).leak == 0 { return [] }

  var planner = Planner(Routes.of(code, flow, unit), costs.break_even(unit), exact_revisions)
  planner.to_keep_awake.push(planner.routes.reset)
  for at, instruction in code {
    if not flow.is_reached[at] { continue }
    if instruction.needs(unit) { planner.to_keep_awake.push(u32(at)) }
    if instruction is :halt { planner.sleeps.shorten(u32(at), 0) }
  }

  to_use = planner.routes.distances(code, instruction => instruction.needs(unit))
  for index, edge in planner.routes.edges {
    late_by = costs.of(unit).wake_cycles - to_use[edge.to]
    if late_by <= 0 { continue }
    if late_by <= max_stall and worthwhile_stall(edge, u16(late_by), costs, unit) is some(stall) {
      planner.stalls[index] = stall
    } else {
      planner.to_keep_awake.push(edge.from)
    }
  }

  planner.settle()
  planner.switches(unit)
}

// A stall at the end of an edge is worthwhile if sleeping along the edge more than pays for it.
fn worthwhile_stall(edge: Edge, cycles: u16, costs: Costs, unit: Unit) -> Stall? {
  price = costs.stall_price(unit, cycles)
  if edge.link is :gap(_) and edge.cycles > price { Stall { cycles, price } } else { none }
}

fn Planner.new(take routes: Routes, break_even: Cycles, exact_revisions: Size) -> Planner {
  ties = Graph
    .filled_by(routes.node_count, (edit tied, node) => {
      for index in routes.leaving(node) {
        if routes.edges[index].link is :tied { tied.add(routes.edges[index].to) }
      }
    })
    .connected_components()
  is_awake = List.filled(routes.node_count, false)
  left = List<Cycles?>.filled(routes.node_count, none)
  sleeps = ShortSleeps { break_even, left, exact_revisions }
  stalls = List.filled(routes.edges.size, Stall {})
  Planner { routes, ties, stalls, is_awake, sleeps }
}

// Waking comes first, so that the search doesn't spread distances that are about to fall again.
fn Planner.settle(edit self) {
  loop {
    while @to_keep_awake.pop() is some(node) { @keep_awake(node) }
    (node, left) = @sleeps.shortened.pop() else return
    if not @is_awake[node] and @sleeps.left[node] == left { @spread_back(u32(node), left) }
  }
}

// Keeps a node awake, along with all that are tied to it.
fn Planner.keep_awake(edit self, node: u32) {
  if @is_awake[node] { return }
  group = @ties.members(@ties.labels[node])
  for member in group { @is_awake[member] = true }
  for member in group {
    for index in @routes.entering(member) {
      edge = @routes.edges[index]
      if not @is_awake[edge.from] {
        @sleeps.shorten(edge.from, edge.cycles - @stalls[index].price)
      }
    }

    for index in @routes.leaving(member) {
      edge = @routes.edges[index]
      if edge.link is :gap(_) and @sleeps.left[edge.to] is not none { @to_keep_awake.push(edge.to) }
    }
  }
}

// A sleep at this node could end too soon. So one can't start here, and those before it are
// shorter.
fn Planner.spread_back(edit self, node: u32, left: Cycles) {
  for index in @routes.entering(node) {
    edge = @routes.edges[index]
    if not @is_awake[edge.from] {
      @sleeps.shorten(edge.from, later(edge.cycles, left))
    } else if edge.link is :gap(_) {
      @to_keep_awake.push(node)
    }
  }
}

fn ShortSleeps.shorten(edit self, node: u32, left: Cycles) {
  if left > @break_even or (@left[node] is some(known) and known <= left) { return }
  var bound = left
  if @left[node] is not none {
    if @exact_revisions > 0 { @exact_revisions -= 1 } else { bound = 0 }
  }

  @left[node] = bound
  @shortened.push(node, bound)
}

fn Planner.switches(self, unit: Unit) -> List<Switch> {
  var switches = List<Switch>()
  for index, edge in @routes.edges {
    :gap(gap) = edge.link else continue
    if @is_awake[edge.from] == @is_awake[edge.to] { continue }
    if @is_awake[edge.to] and @sleeps_at_once(gap) { continue }
    action: Action = if @is_awake[edge.to] { :wake(@stalls[index].cycles) } else { :sleep }
    switches.push(Switch { gap, unit, action })
  }

  switches
}

// Whether the gap is above a label that has a sleep right below it. The jumps that arrive there
// awake need that sleep, but code that arrives asleep can pass through it without waking first.
fn Planner.sleeps_at_once(self, gap: Gap) -> Bool { gap is :above_label(at) and not @is_awake[at] }
