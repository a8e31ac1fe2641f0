// Lengths of time, and the queue for searches that visit the nearest place first.

// Sixty nested routines that each call the next twice already take longer than this. Longer times
// count as this long, which is safe, as it's more than any wake time or break-even time.
pub const far = 1 << 60

pub type Cycles = Int where 0 <= it <= far

pub fn later(first: Cycles, second: Cycles) -> Cycles { min(first + second, far) }

pub fn repeated(cycles: Cycles, times: u16) -> Cycles { Cycles(min(i128(cycles) * times, far)) }

pub type Nearest { heap: Heap<(Int, Cycles)> }

pub fn Nearest.new() -> Nearest { Nearest { heap: Heap() } }

pub fn Nearest.push(edit self, place: Int, distance: Cycles) {
  @heap.push((place, distance), (a, b) => a.1 < b.1)
}

pub fn Nearest.pop(edit self) -> (Int, Cycles)? { @heap.pop((a, b) => a.1 < b.1) }
