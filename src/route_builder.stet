// Makes the nodes and edges of a unit's routes, going down the code.
part of routes

type Builder {
  code: [Instruction],
  flow: read Flow,
  roles: [Role],
  idle: Loops,
  reset: u32,
  node_count: Size,
  edges: List<Edge> = [],
  arrival: List<u32>,  // the node that control arrives at for each address: its label, or itself
  nesting: Nesting = Nesting(),
  entry: u32? = none,  // of the innermost idle loop at the address that it has got to
}

fn Builder.new(code: [Instruction], flow: Flow, unit: Unit, roles: [Role]) -> Builder {
  Builder {
    code,
    flow,
    roles,
    idle: idle_loops(code, flow, unit, roles),
    reset: u32(code.size),
    node_count: code.size + 1 + flow.routine_count(),
    arrival: List.filled_by(code.size, at => u32(at)),
  }
}

// A loop that calls an active routine is ordinary, even if that routine never uses the unit.
fn idle_loops(code: [Instruction], flow: Flow, unit: Unit, roles: [Role]) -> Loops {
  var calls = List<Size>()
  for at in 0..code.size {
    if flow.calls_active(code, roles, at) { calls.push(at) }
  }

  Loops(flow.loops.all.filter(counted => {
    next_call = calls.get(calls.partition_point(at => at < counted.start))
    counted.leaves_idle(unit) and (next_call is not some(at) or at > counted.end)
  }))
}

fn Builder.add_all(edit self) {
  for at, is_target in instructions.targets(@code) {
    if is_target and @flow.is_reached[at] { @add_label(at) }
  }

  @edges.push(Edge { from: @reset, to: @arrival[0], cycles: 0, link: :gap(:above_label(0)) })
  for at in 0..@code.size {
    if not @flow.is_reached[at] { continue }
    instruction = @code[at]
    @nest(at)
    if instruction.target() is some(target) { @add_way_to_target(at, target) }
    if instruction is :ret { @add_return(at) }
    if @flow.continues(instruction) { @add_way_down(at) }
  }
}

fn Builder.add_label(edit self, at: Size) {
  @arrival[at] = @new_node()
  link: Link = if @has_gaps(at) { :gap(:below_label(u32(at))) } else { :passive }
  @edges.push(Edge { from: @arrival[at], to: u32(at), cycles: 0, link })
}

// Puts an instruction and its label in the idle loop that they're in, if there is one.
fn Builder.nest(edit self, at: Size) {
  around = @entry else return
  @nesting.add(around, u32(at))
  if @arrival[at] != at { @nesting.add(around, @arrival[at]) }
}

// Adds the edge for a call, a jump or a branch that's taken.
fn Builder.add_way_to_target(edit self, at: Size, target: Size) {
  (from, to, cycles) = (u32(at), @arrival[target], @code[at].cycles())
  @edges.push(match @role_at(target) {
    :passive => Edge { from, to, cycles, link: :passive }

    // A candidate is planned as if it were always called with the unit awake, and a tie to its
    // caller would force that on the caller. So it's tied to reset, where the unit is awake anyway.
    // Nothing runs along this edge, so it's `far` long, and no distance or time is spread along it.
    :candidate if @code[at] is :call(_) => Edge { from: @reset, to, cycles: far, link: :tied }
    else => Edge { from, to, cycles, link: :tied }
  })
}

// A passive routine's returns lead nowhere, since each call of it has an edge for the whole run.
fn Builder.add_return(edit self, at: Size) {
  if not @has_gaps(at) { return }
  cycles = @code[at].cycles()
  @edges.push(Edge { from: u32(at), to: return_node(@flow, at), cycles, link: :tied })
}

// Adds the edge to the instruction below, which may enter or leave an idle loop.
fn Builder.add_way_down(edit self, at: Size) {
  (from, cycles) = @start_of_way_down(at)
  to = if @idle.entered_by(at) is some(counted) { @enter_loop(counted) } else { @arrival[at + 1] }

  // The gap below an idle loop is on the edge that goes right through it.
  ends_idle_loop = @idle.closed_by(at) is not none
  if ends_idle_loop { @leave_loop() }
  @edges.push(Edge { from, to, cycles, link: link_below(at, @has_gaps(at) and not ends_idle_loop) })

  if @code[at] is :call(target) and @role_at(target) is :candidate {
    @edges.push(Edge { from: return_node(@flow, target), to, cycles: 0, link: :ahead })
  }
}

// Returns the node that the edge to the instruction below comes from, and the cycles that it takes.
fn Builder.start_of_way_down(self, at: Size) -> (u32, Cycles) {
  cycles = @code[at].cycles()
  :call(target) = @code[at] else return (u32(at), cycles)
  if @role_at(target) is :active { return (return_node(@flow, target), 0) }
  inside = @flow.to_return[target] else panic("a call that continues returns")
  (u32(at), later(cycles, inside))
}

// Returns a node for an idle loop's entry, with one edge into the loop and one right through it.
fn Builder.enter_loop(edit self, counted: Loop) -> u32 {
  Loop { start, label, end, shortest_pass, .. } = counted
  repeats = counted.repeats(shortest_pass)
  first_pass = later(@code[start..label].sum(it => Int(it.cycles())), shortest_pass)
  whole = later(first_pass, repeats)

  entry = @new_node()
  has_gaps = @has_gaps(start)
  inward: Link = if has_gaps { :tied } else { :passive }
  through = link_below(end, has_gaps)
  @edges.push(Edge { from: entry, to: @arrival[start], cycles: repeats, link: inward })
  @edges.push(Edge { from: entry, to: @arrival[end + 1], cycles: whole, link: through })

  if @entry is some(around) { @nesting.add(around, entry) }
  @entry = entry
  entry
}

fn Builder.leave_loop(edit self) {
  @entry = @nesting.around(@entry else panic("a loop is entered before it ends"))
}

fn Builder.new_node(edit self) -> u32 {
  @node_count += 1
  u32(@node_count - 1)
}

fn Builder.role_at(self, at: Size) -> Role { @roles[@flow.routine[at]] }

fn Builder.has_gaps(self, at: Size) -> Bool { @role_at(at) is not :passive }

fn link_below(at: Size, may_switch: Bool) -> Link {
  if may_switch { :gap(:above_label(u32(at + 1))) } else { :passive }
}
