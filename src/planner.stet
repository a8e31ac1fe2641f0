// The search for where one unit sleeps and wakes, along given routes.
//
// Each node of the routes is either awake or asleep, on all paths alike, and a switch goes on each
// edge where that changes. So no wake ever runs for nothing, and one can't be left inside a loop
// that has no sleep.
//
// At first, a node is awake only if a use is too near for a wake to be in time. Then, wherever a
// sleep could end within its break-even time, the node after it stays awake too. That may bring a
// wake nearer to some other sleep, so it goes on until every sleep is long enough.
import graph { Components }
import ./costs { Costs }
import ./flow { Flow }
import ./instructions { Instruction, Unit }
import ./rewrite { Action, Switch }
import ./routes { Edge, Gap, Routes }
import ./short_times { ShortTimes, Time }
import ./stretches { Kept }
import ./timing { Cycles }

// What all the plans for a unit have in common.
pub data Job {
  code: [Instruction],
  flow: read Flow,
  costs: Costs,
  unit: Unit,
  max_stall: u16,
  kept: read Kept,
  exact_revisions: Size,
}

// The last two lists have an item for each node.
pub type Plan {
  pub readonly switches: List<Switch>,
  pub readonly is_awake: List<Bool>,
  shortest_sleeps: List<Time?>,
}

// By a call's address, the soonest that a sleep could end from there. A search takes these on
// trust, besides what its own routes show.
pub type CallLimits = Map<Int, Time>

// Returns what this plan found at the calls, for a later plan whose routes show less of them.
pub fn Plan.call_limits(self, code: [Instruction]) -> CallLimits {
  var limits = CallLimits()
  for at, instruction in code {
    if instruction is :call(_) and @shortest_sleeps[at] is some(left) { limits[at] = left }
  }

  limits
}

// Whether the unit is awake at a node from which it was meant to sleep on to a stall after a
// stretch. Only there can a time be below 0.
pub fn Plan.gave_up_a_stall(self) -> Bool {
  any node, left in @shortest_sleeps { @is_awake[node] and (left else 0) < 0 }
}

type Planner {
  job: read Job,
  routes: read Routes,
  ties: read Components,       // groups of nodes that have no gap between them
  time_in_stretch: [Cycles?],  // how long each node must have been in an idle stretch
  is_awake: List<Bool>,
  to_keep_awake: List<u32> = [],
  sleeps: ShortTimes,  // the shortest that a sleep can last from each node
  uses: ShortTimes,    // the fewest cycles from each node to a use

  // An idle loop whose entry has to be awake is *opened*: its nodes are planned like any others, so
  // that a sleep can go in each pass.
  newly_opened: List<u32> = [],
  uncounted: Set<u32> = Set(),  // the loops that were found to have a sleep in them
}

pub fn search(
  job: Job,
  routes: Routes,
  ties: Components,
  time_in_stretch: [Cycles?],
  limits: CallLimits,
) -> Plan {
  var planner = Planner(job, routes, ties, time_in_stretch)
  planner.to_keep_awake.push(routes.reset)
  for at, instruction in job.code {
    if not job.flow.is_reached[at] { continue }
    if instruction.needs(job.unit) { planner.to_keep_awake.push(u32(at)) }
    if instruction is :halt { planner.sleeps.shorten(u32(at), 0) }
    if instruction is :call(_) and limits.get(at) is some(left) {
      planner.sleeps.shorten(u32(at), left)
    }
  }

  planner.settle()
  Plan {
    switches: planner.switches(),
    is_awake: planner.is_awake,
    shortest_sleeps: planner.sleeps.left,
  }
}

fn Planner.new(job: Job, routes: Routes, ties: Components, time_in_stretch: [Cycles?]) -> Planner {
  Job { costs, unit, exact_revisions, .. } = job
  wake_cycles = costs.of(unit).wake_cycles
  sleeps = ShortTimes(
    routes,
    List.filled(routes.node_count, none),
    lowest: -costs.stall_price(unit, wake_cycles),
    longest: costs.break_even(unit),
    exact_revisions,
  )

  to_use = routes
    .distances(job.code, instruction => instruction.needs(unit))
    .map(cycles => if cycles <= wake_cycles { some(Time(cycles)) } else { none })
  uses = ShortTimes(routes, to_use, lowest: 0, longest: wake_cycles, exact_revisions)
  is_awake = List.filled(routes.node_count, false)
  Planner { job, routes, ties, time_in_stretch, is_awake, sleeps, uses }
}

// Waking comes first, so that the search doesn't spread distances that are about to fall again.
fn Planner.settle(edit self) {
  loop {
    while @to_keep_awake.pop() is some(node) { @keep_awake(node) }
    if @uses.next_shortened() is some((node, left)) {
      @spread_use_back(node, left)
    } else if @sleeps.next_shortened() is some((node, left)) {
      if not @is_awake[node] { @spread_back(node, left) }
    } else if @newly_opened.is_empty() {
      return
    } else {
      while @newly_opened.pop() is some(entry) {
        if @routes.nesting.inside(entry).any(node => not @is_awake[node]) { @uncount(entry) }
      }
    }
  }
}

// Keeps a node awake, along with all that are tied to it. A kept stretch is tied from end to end,
// so this is what moves a wake to above it, and a sleep to below it.
fn Planner.keep_awake(edit self, node: u32) {
  if @is_awake[node] { return }
  group = @ties.members(@ties.labels[node])
  for member in group { @is_awake[member] = true }
  for member in group {
    if not @routes.nesting.inside(member).is_empty() { @newly_opened.push(member) }
    for index in @routes.entering(member) { @end_sleep(index) }
    for index in @routes.leaving(member) {
      edge = @routes.edges[index]
      if edge.link is :gap(_) and @sleeps.left[edge.to] is not none { @to_keep_awake.push(edge.to) }
    }
  }
}

// The unit is awake at the end of this edge, which may be a long delay, a passive call or an idle
// loop, with no room for a wake in its middle. If a wake at the end would be late, it has to stall,
// and sleeping along the edge, or through the stretch that it leaves, has to more than pay for
// that. Or else the unit has to be awake already.
fn Planner.end_sleep(edit self, index: Size) {
  edge = @routes.edges[index]
  if @is_awake[edge.from] { return }
  stall: u16 = if edge.link is :passive { 0 } else { @stall_before(edge.to) }
  price = @job.costs.stall_price(@job.unit, stall)
  spent = if @time_in_stretch.get(edge.from) is some(some(cycles)) { cycles } else { 0 }
  if stall == 0 or (stall <= @job.max_stall and spent + edge.cycles > price) {
    @sleeps.shorten(edge.from, edge.cycles - price)
  } else {
    @to_keep_awake.push(edge.from)
  }
}

// How long a wake has to stall, if it comes just before this node.
fn Planner.stall_before(self, node: u32) -> u16 {
  to_use = @uses.left[node] else return 0
  u16(@job.costs.of(@job.unit).wake_cycles - to_use)
}

// A loop that switches the unit is an ordinary one, and so are those around it. They no longer
// count for all their passes, which brings the next use nearer to the code above them.
fn Planner.uncount(edit self, entry: u32) {
  if @uncounted.has(entry) { return }
  @uncounted.add(entry)
  for index in @routes.leaving(entry) {
    edge = @routes.edges[index]
    if @uses.left[edge.to] is some(left) { @uses.shorten(entry, @cycles_of(edge) + left) }
  }

  if @routes.nesting.around(entry) is some(outer) { @uncount(outer) }
}

// The tied edge from an entry has the loop's repeats, for as long as they count.
fn Planner.cycles_of(self, edge: Edge) -> Cycles {
  if edge.link is :tied and @uncounted.has(edge.from) { 0 } else { edge.cycles }
}

// A use has come nearer to this node, so the wakes before it have less time.
fn Planner.spread_use_back(edit self, node: u32, left: Int) {
  for index in @routes.entering(node) {
    edge = @routes.edges[index]
    @uses.shorten(edge.from, @cycles_of(edge) + left)
    if @is_awake[node] { @end_sleep(index) }
  }
}

// A sleep at this node could end too soon. So one can't start here, and those before it are
// shorter.
fn Planner.spread_back(edit self, node: u32, left: Int) {
  for index in @routes.entering(node) {
    edge = @routes.edges[index]
    if not @is_awake[edge.from] {
      @sleeps.shorten(edge.from, edge.cycles + left)
    } else if edge.link is :gap(_) {
      @to_keep_awake.push(node)
    }
  }
}

fn Planner.switches(self) -> List<Switch> {
  var switches = List<Switch>()
  for edge in @routes.edges {
    :gap(gap) = edge.link else continue
    if @is_awake[edge.from] == @is_awake[edge.to] { continue }
    if @is_awake[edge.to] and @sleeps_at_once(gap) { continue }
    action: Action = if @is_awake[edge.to] { :wake(@stall_before(edge.to)) } else { :sleep }
    switches.push(Switch { gap, unit: @job.unit, action })
  }

  switches
}

// Whether the gap is above a label that has a sleep right below it. The jumps that arrive there
// awake need that sleep, but code that arrives asleep can pass through it without waking first.
fn Planner.sleeps_at_once(self, gap: Gap) -> Bool { gap is :above_label(at) and not @is_awake[at] }
