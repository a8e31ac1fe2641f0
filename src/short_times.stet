// A time for each node of a unit's routes, which only falls, and a queue of those that have fallen.
import ./routes { Routes }
import ./timing { Cycles, Nearest, far }

// The length of a sleep leaves out what pays for its stall, so late in a stretch it can be below 0.
pub type Time = Int where -far <= it <= far

pub type ShortTimes {
  routes: read Routes,
  lowest: Time,
  longest: Cycles,
  pub readonly left: List<Time?>,  // An item is none while it's too long to matter.
  shortened: Nearest = Nearest(),  // by how far each time is above the lowest
  exact_revisions: Size,           // how many more are allowed
}

// The times that it starts with aren't queued.
pub fn ShortTimes.new(
  routes: Routes,
  take left: List<Time?>,
  lowest: Time,
  longest: Cycles,
  exact_revisions: Size,
) -> ShortTimes {
  ShortTimes { routes, lowest, longest, left, exact_revisions }
}

pub fn ShortTimes.shorten(edit self, node: u32, left: Int) {
  if left > @longest or (@left[node] is some(known) and known <= left) { return }
  time = if @left[node] is none { left } else { @revision(node, left) }
  @left[node] = time
  @shortened.push(node, time - @lowest)
}

// Returns the node with the shortest time of those that have yet to be spread.
pub fn ShortTimes.next_shortened(edit self) -> (u32, Int)? {
  while @shortened.pop() is some((node, above_lowest)) {
    left = @lowest + above_lowest
    if @left[node] == left { return (u32(node), left) }
  }

  none
}

// Each wake that comes nearer revises all the code above it, which can take quadratic time. So
// only this many revisions are exact.
pub const max_revisions = 1 << 24

// Returns what a node's time falls to, when it has to be no more than `left`. Past the limit,
// that's 0, or the lowest time if it's below 0. So a time can fall only twice more, and since it's
// too short and never too long, it can cost a sleep but can't break a rule.
fn ShortTimes.revision(edit self, node: u32, left: Int) -> Int {
  if @exact_revisions == 0 {
    return if left < 0 { @lowest } else { 0 }
  }

  // It will be spread along each edge that leads here, so it counts once for each.
  @exact_revisions -= min(@exact_revisions, @routes.entering(node).size)
  left
}
