// The loops that make a fixed number of passes.
import ./effects { Effects }
import ./instructions { Register }

pub type Passes = i16 where it >= 1

pub data Loop {
  counter: Register,
  passes: Passes,
  setup: Size,
  start: Size,  // This is the label, unless the loop jumps to a sleep or a wake just above that.
  label: Size,
  decrement: Size,
  end: Size,         // the closing `bnz`
  effects: Effects,  // of the loop and its calls
}

pub type Loops {
  pub readonly all: List<Loop>,

  // For each closing `bnz`, this has its loop's position in `all`.
  positions: List<u32?>,
}

pub fn Loops.new(take all: List<Loop>) -> Loops {
  var positions = List<u32?>()
  for position, counted in all {
    positions.grow_to(counted.end + 1, none)
    positions[counted.end] = u32(position)
  }

  Loops { all, positions }
}

pub fn Loops.closed_by(self, at: Int) -> Loop? {
  some(some(position)) = @positions.get(at) else return none
  @all[position]
}
