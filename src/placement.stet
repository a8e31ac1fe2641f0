// Decides where one unit sleeps and wakes.
//
// Each node of the unit's routes is either awake or asleep, on all paths alike, and a switch goes
// on each edge where that changes. So no wake ever runs for nothing, and one can't be left inside a
// loop that has no sleep.
//
// At first, a node is awake only if a use is too near for a wake to be in time. Then, wherever a
// sleep could end within its break-even time, the node after it stays awake too. That may bring a
// wake nearer to some other sleep, so it goes on until every sleep is long enough.
//
// A wake can't go in the middle of a long delay or a passive call. If a use comes right after one,
// the unit may sleep through it and then stall, where that costs less than staying awake.
//
// An idle loop is slept through in the same way. If its entry has to be awake, it's *opened*: its
// nodes are planned like any others, so that a sleep can go in each pass. One that does get a sleep
// no longer counts for all its passes, which brings the next use nearer to the code above it.
//
// A kept stretch has no gaps, so its nodes are tied together. If one has to be awake they all are,
// which moves a wake to above the stretch, and a sleep to below it. But if the stretch doesn't use
// the unit, the whole run through it can pay for a stall just after it.
//
// A passive routine has no gaps either. If the unit turns out to be awake at all its calls, the
// plan is made again with that routine active, and it stays so if it gets a switch.
import graph { Components, Graph }
import ./costs { Costs }
import ./flow { Flow }
import ./instructions { Instruction, Unit }
import ./rewrite { Action, Switch }
import ./routes { Edge, Gap, Role, Routes }
import ./runs
import ./short_times { ShortTimes, Time, max_revisions }
import ./stretches { Kept }
import ./timing { Cycles }
import ./waiting

type Planner {
  routes: read Routes,
  costs: Costs,
  unit: Unit,
  max_stall: u16,
  ties: read Components,  // groups of nodes that have no gap between them
  runs: [Cycles?],        // how long each node must have been in an idle stretch
  is_awake: List<Bool>,
  to_keep_awake: List<u32> = [],
  sleeps: ShortTimes,  // the shortest that a sleep can last from each node
  uses: ShortTimes,    // the fewest cycles from each node to a use
  newly_opened: List<u32> = [],
  uncounted: Set<u32> = Set(),  // the loops that were found to have a sleep in them
}

// All that a plan goes by, apart from the routines' roles.
type Job {
  code: [Instruction],
  flow: read Flow,
  costs: Costs,
  unit: Unit,
  max_stall: u16,
  kept: read Kept,
  exact_revisions: Size,
}

// The lists are the planner's, with an item for each node.
data Plan { switches: List<Switch>, is_awake: List<Bool>, sleep_left: List<Time?> }

pub fn place(
  code: [Instruction],
  flow: Flow,
  costs: Costs,
  unit: Unit,
  max_stall: u16,
  kept: Kept,
  exact_revisions: Size = max_revisions,
) -> List<Switch> {
  // A unit that doesn't leak gains nothing, even from a sleep that never ends.
  if costs.of(unit).leak == 0 { return [] }

  job = Job { code, flow, costs, unit, max_stall, kept, exact_revisions }
  is_active = flow.active_routines(code, unit)
  usual = job.plan(is_active.map(it => routes.role(it)))
  on_trial = waiting.narrowed(waiting.candidates(code, flow, is_active, kept), code, flow, at => {
    is_active[flow.routine[at]] and not usual.is_awake[at]
  })

  if not on_trial.has(:on_trial) { return usual.switches }

  // That plan only shows the calls from active routines, and the trial shows the nested ones.
  trial = job.plan(on_trial, usual.sleep_left)
  passed = waiting.narrowed(on_trial, code, flow, at => not trial.is_awake[at])
  widest = passed.map(it => routes.role(it is not :passive))
  switches = job.plan(widest).switches

  // An active routine has to suit all its callers, which is a loss if it has no switch.
  needed = waiting.active_routines(flow, is_active, switches)
  if needed == is_active { return usual.switches }
  roles = needed.map(it => routes.role(it))
  if roles == widest { switches } else { job.plan(roles).switches }
}

// No edge leads from a call into a routine that's on trial, so it takes an earlier plan's
// `sleep_left` to show a halt in there.
fn Job.plan(self, roles: [Role], sleep_left: [Time?] = []) -> Plan {
  var graph = Routes.with_roles(@code, @flow, @unit, roles)
  graph.close_gaps(gap => @kept.closes(gap))
  ties = tied_groups(graph)
  var idle_runs = runs.shortest(@code, @flow, @unit, @kept, graph)
  first = @attempt(graph, ties, idle_runs, sleep_left)

  // Other paths may join a stretch on its way to a stall. If one of them couldn't pay, the stall
  // was given up, but only after it had cost all their sleeps. So try again without it.
  is_given_up = any node, left in first.sleep_left { first.is_awake[node] and (left else 0) < 0 }
  if not is_given_up { return first }
  for node, is_awake in first.is_awake {
    if is_awake { idle_runs[node] = none }
  }

  @attempt(graph, ties, idle_runs, sleep_left)
}

fn Job.attempt(
  self,
  graph: Routes,
  ties: Components,
  idle_runs: [Cycles?],
  sleep_left: [Time?],
) -> Plan {
  var planner = Planner(self, graph, ties, idle_runs)
  planner.to_keep_awake.push(graph.reset)
  for at, instruction in @code {
    if not @flow.is_reached[at] { continue }
    if instruction.needs(@unit) { planner.to_keep_awake.push(u32(at)) }
    if instruction is :halt { planner.sleeps.shorten(u32(at), 0) }
    if instruction is :call(_) and sleep_left.get(at) is some(some(left)) {
      planner.sleeps.shorten(u32(at), left)
    }
  }

  planner.settle()
  Plan { switches: planner.switches(), is_awake: planner.is_awake, sleep_left: planner.sleeps.left }
}

fn tied_groups(routes: Routes) -> Components {
  Graph
    .filled_by(routes.node_count, (edit tied, node) => {
      for index in routes.leaving(node) {
        if routes.edges[index].link is :tied | :closed { tied.add(routes.edges[index].to) }
      }
    })
    .connected_components()
}

fn Planner.new(job: Job, routes: Routes, ties: Components, runs: [Cycles?]) -> Planner {
  Job { costs, unit, max_stall, exact_revisions, .. } = job
  wake_cycles = costs.of(unit).wake_cycles
  sleeps = ShortTimes(
    routes,
    List.filled(routes.node_count, none),
    lowest: -costs.stall_price(unit, wake_cycles),
    longest: costs.break_even(unit),
    exact_revisions,
  )

  to_use = routes
    .distances(job.code, instruction => instruction.needs(unit))
    .map(cycles => if cycles <= wake_cycles { some(Time(cycles)) } else { none })
  uses = ShortTimes(routes, to_use, lowest: 0, longest: wake_cycles, exact_revisions)
  is_awake = List.filled(routes.node_count, false)
  Planner { routes, costs, unit, max_stall, ties, runs, is_awake, sleeps, uses }
}

// Waking comes first, so that the search doesn't spread distances that are about to fall again.
fn Planner.settle(edit self) {
  loop {
    while @to_keep_awake.pop() is some(node) { @keep_awake(node) }
    if @uses.next_shortened() is some((node, left)) {
      @spread_use_back(node, left)
    } else if @sleeps.next_shortened() is some((node, left)) {
      if not @is_awake[node] { @spread_back(node, left) }
    } else if @newly_opened.is_empty() {
      return
    } else {
      while @newly_opened.pop() is some(entry) {
        if @routes.nesting.inside(entry).any(node => not @is_awake[node]) { @uncount(entry) }
      }
    }
  }
}

// Keeps a node awake, along with all that are tied to it.
fn Planner.keep_awake(edit self, node: u32) {
  if @is_awake[node] { return }
  group = @ties.members(@ties.labels[node])
  for member in group { @is_awake[member] = true }
  for member in group {
    if not @routes.nesting.inside(member).is_empty() { @newly_opened.push(member) }
    for index in @routes.entering(member) { @end_sleep(index) }
    for index in @routes.leaving(member) {
      edge = @routes.edges[index]
      if edge.link is :gap(_) and @sleeps.left[edge.to] is not none { @to_keep_awake.push(edge.to) }
    }
  }
}

// The unit is awake at the end of this edge. If a wake there would be late, it has to stall, and
// sleeping along the edge, or through the stretch that it leaves, has to more than pay for that. Or
// else the unit has to be awake already.
fn Planner.end_sleep(edit self, index: Size) {
  edge = @routes.edges[index]
  if @is_awake[edge.from] { return }
  stall: u16 = if edge.link is :passive { 0 } else { @stall_before(edge.to) }
  price = @costs.stall_price(@unit, stall)
  run = if @runs.get(edge.from) is some(some(cycles)) { cycles } else { 0 }
  if stall == 0 or (stall <= @max_stall and run + edge.cycles > price) {
    @sleeps.shorten(edge.from, edge.cycles - price)
  } else {
    @to_keep_awake.push(edge.from)
  }
}

// How long a wake has to stall, if it comes just before this node.
fn Planner.stall_before(self, node: u32) -> u16 {
  to_use = @uses.left[node] else return 0
  u16(@costs.of(@unit).wake_cycles - to_use)
}

// A loop that switches the unit is an ordinary one, and so are those around it.
fn Planner.uncount(edit self, entry: u32) {
  if @uncounted.has(entry) { return }
  @uncounted.add(entry)
  for index in @routes.leaving(entry) {
    edge = @routes.edges[index]
    if @uses.left[edge.to] is some(left) { @uses.shorten(entry, @cycles_of(edge) + left) }
  }

  if @routes.nesting.around(entry) is some(outer) { @uncount(outer) }
}

// The tied edge from an entry has the loop's repeats, for as long as they count.
fn Planner.cycles_of(self, edge: Edge) -> Cycles {
  if edge.link is :tied and @uncounted.has(edge.from) { 0 } else { edge.cycles }
}

// A use has come nearer to this node, so the wakes before it have less time.
fn Planner.spread_use_back(edit self, node: u32, left: Int) {
  for index in @routes.entering(node) {
    edge = @routes.edges[index]
    @uses.shorten(edge.from, @cycles_of(edge) + left)
    if @is_awake[node] { @end_sleep(index) }
  }
}

// A sleep at this node could end too soon. So one can't start here, and those before it are
// shorter.
fn Planner.spread_back(edit self, node: u32, left: Int) {
  for index in @routes.entering(node) {
    edge = @routes.edges[index]
    if not @is_awake[edge.from] {
      @sleeps.shorten(edge.from, edge.cycles + left)
    } else if edge.link is :gap(_) {
      @to_keep_awake.push(node)
    }
  }
}

fn Planner.switches(self) -> List<Switch> {
  var switches = List<Switch>()
  for edge in @routes.edges {
    :gap(gap) = edge.link else continue
    if @is_awake[edge.from] == @is_awake[edge.to] { continue }
    if @is_awake[edge.to] and @sleeps_at_once(gap) { continue }
    action: Action = if @is_awake[edge.to] { :wake(@stall_before(edge.to)) } else { :sleep }
    switches.push(Switch { gap, unit: @unit, action })
  }

  switches
}

// Whether the gap is above a label that has a sleep right below it. The jumps that arrive there
// awake need that sleep, but code that arrives asleep can pass through it without waking first.
fn Planner.sleeps_at_once(self, gap: Gap) -> Bool { gap is :above_label(at) and not @is_awake[at] }
