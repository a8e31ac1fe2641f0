// Finds the code that a stretch branches out to, on its way back into the middle of a stretch.
import graph { Graph }
import ./cadence { Way }
import ./instructions { Instruction }
import ./stretches { Stretch }

// Each list has an item for every address. A path here goes no further than kept code.
data Search {
  is_kept: List<Bool>,
  has_left: List<Bool>,    // A path leads here from a kept jump or branch that's taken.
  comes_back: List<Bool>,  // A path leads from here to below a stretch's first instruction.
}

// Returns the stretches, and another for each instruction that's on a detour.
pub fn added_to(given: [Stretch], code: [Instruction]) -> List<Stretch> {
  require given.all(it => it.last < code.size)
  claim cadence.includes_detours(code, given, result)

  var all: List<Stretch> = copy given
  if given.is_empty() { return all }
  found = search(code, stretches.covered(given, code.size))
  if not found.is_complete(code) { panic("the search left out part of a detour") }
  for at in 0..code.size {
    invariant every above in 0..at {
      if found.has_left[above] and found.comes_back[above] { cadence.is_kept(all, above) }
    }

    if found.has_left[at] and found.comes_back[at] { all.push(Stretch { first: at, last: at }) }
  }

  prove every way: Way {
    if cadence.is_detour(code, given, way.addresses) {
      every address in way.addresses { cadence.is_kept(all, address) }
    }
  } by {
    prove every step in 1..way.addresses.size - 1 {
      found.has_left[way.addresses[step]] and found.comes_back[way.addresses[step]]
    } by {
      a_detour_has_left(code, given, found, way.addresses, step)
      a_detour_comes_back(code, given, found, way.addresses, step)
    }
  }

  all
}

fn search(code: [Instruction], take is_kept: List<Bool>) -> Search {
  claim result.is_kept == is_kept

  onward = Graph.filled_by(code.size, (edit edges, at) => {
    if is_kept[at] { return }
    if code[at].has_next() and at + 1 < code.size { edges.add(at + 1) }
    if code[at] is :jump(target) | :branch(_, _, target) { edges.add(target) }
  })

  var departures = List.filled(code.size, false)
  for at, instruction in code {
    if is_kept[at] and instruction is :jump(to) | :branch(_, _, to) { departures[to] = true }
  }

  is_below_first = List.filled_by(code.size, at => at > 0 and is_kept[at - 1] and is_kept[at])
  Search {
    is_kept,
    has_left: onward.descendants(departures),
    comes_back: onward.ancestors(is_below_first),
  }
}

// Each instruction is only compared with its neighbors, so the search needn't be trusted.
fn Search.is_complete(self, code: [Instruction]) -> Bool {
  @is_kept.size == code.size
    and @has_left.size == code.size
    and @comes_back.size == code.size
    and every at in 0..code.size { @allows_for(at, code[at]) }
}

fn Search.allows_for(self, at: Size, instruction: Instruction) -> Bool {
  if @is_kept[at] {
    (instruction is not :jump(to) | :branch(_, _, to) or @has_left.get(to) != false)
      and (at == 0 or not @is_kept[at - 1] or @comes_back[at])
  } else {
    (instruction is not :jump(to) | :branch(_, _, to) or @leads_to(at, to))
      and (not instruction.has_next() or @leads_to(at, at + 1))
  }
}

fn Search.leads_to(self, from: Size, to: Size) -> Bool {
  (not @has_left[from] or @has_left.get(to) != false)
    and (@comes_back[from] or @comes_back.get(to) != true)
}

spec fn is_searched(code: [Instruction], given: [Stretch], found: Search) -> Bool {
  found.is_complete(code)
    and (every stretch in given { stretch.last < code.size })
    and every at in 0..code.size { found.is_kept[at] == cadence.is_kept(given, at) }
}

proof fn a_detour_has_left(
  code: [Instruction],
  given: [Stretch],
  found: Search,
  way: [Int],
  step: Int,
) {
  require is_searched(code, given, found), cadence.is_detour(code, given, way), 0 < step < way.size
  claim found.has_left.get(way[step]) == true

  if step > 1 { a_detour_has_left(code, given, found, way, step - 1) }
}

proof fn a_detour_comes_back(
  code: [Instruction],
  given: [Stretch],
  found: Search,
  way: [Int],
  step: Int,
) {
  require is_searched(code, given, found), cadence.is_detour(code, given, way), 0 < step < way.size
  claim found.comes_back.get(way[step]) == true

  if step < way.size - 1 { a_detour_comes_back(code, given, found, way, step + 1) }
}
