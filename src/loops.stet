// The loops that make a fixed number of passes.
import ./effects { Effect, Effects }
import ./instructions { Register, Unit }
import ./timing { Cycles }

pub type Passes = i16 where it >= 1

pub data Loop {
  counter: Register,
  passes: Passes,
  setup: Size,
  start: Size,  // This is the label, unless the loop jumps to a sleep or a wake just above that.
  label: Size,
  decrement: Size,
  end: Size,         // the closing `bnz`
  effects: Effects,  // of the loop and its calls

  // This counts the loops inside it in full. The search leaves it for flow.stet to fill in.
  shortest_pass: Cycles = 0,
}

// Whether the loop and its calls neither use nor switch the unit.
pub fn Loop.leaves_idle(self, unit: Unit) -> Bool { not Effect.touches(unit).is_in(@effects) }

// The cycles of all the passes but one, if each takes this long.
pub fn Loop.repeats(self, pass: Cycles) -> Cycles { timing.repeated(pass, u16(@passes - 1)) }

pub type Loops {
  pub readonly all: List<Loop>,  // Each comes before those around it.

  // Each loop's position in `all`, at the instruction that enters it and at its closing `bnz`.
  pub readonly positions: List<u32?>,
} where is_indexed(all, positions)

fn is_indexed(all: [Loop], positions: [u32?]) -> Bool {
  positions.all(it => it is not some(position) or position < all.size)
    and every position, counted in all {
      positions.get(counted.end) is some(some(found)) and found == position
    }
}

pub fn Loops.new(take all: List<Loop>) -> Loops {
  var positions = List<u32?>()
  for position, counted in all {
    positions.grow_to(counted.end + 1, none)
    positions[counted.start - 1] = u32(position)
    positions[counted.end] = u32(position)
  }

  Loops { all, positions }
}

pub fn Loops.entered_by(self, at: Int) -> Loop? {
  if @bounded_by(at) is some(counted) and at == counted.start - 1 { counted } else { none }
}

pub fn Loops.closed_by(self, at: Int) -> Loop? {
  if @bounded_by(at) is some(counted) and at == counted.end { counted } else { none }
}

fn Loops.bounded_by(self, at: Int) -> Loop? {
  some(some(position)) = @positions.get(at) else return none
  @all[position]
}

// Inside a loop, a distance takes the current pass to be the last. So the instruction that enters
// the loop gets *credit* for all the other passes,
pub fn Loops.credit(self, unit: Unit, at: Int) -> Cycles {
  counted = @entered_by(at) else return 0
  if counted.leaves_idle(unit) { counted.repeats(counted.shortest_pass) } else { 0 }
}

// and the closing `bnz` gives one back each time that it's taken.
pub fn Loops.refund(self, unit: Unit, at: Int) -> Cycles {
  counted = @closed_by(at) else return 0
  if counted.leaves_idle(unit) { counted.shortest_pass } else { 0 }
}
