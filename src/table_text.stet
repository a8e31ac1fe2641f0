// What a table's text says, apart from the code that reads it. None of this runs.
import ./costs { Costs, UnitCosts }
import ./instructions { Unit }

// The table ends with a newline, states each of these costs, and states nothing else.
pub spec fn is_table_of(bytes: [u8], costs: Costs) -> Bool {
  text = bytes.utf8() else return false
  lines = text.lines()
  bytes.ends_with("\n")
    and (any line in lines { states_core(line, costs.core) })
    and (every unit: Unit {
      any line in lines { states_unit(line, unit, costs.of(unit)) }
    })
    and every line in lines {
      fields(line).size == 0
        or states_core(line, costs.core)
        or any unit: Unit { states_unit(line, unit, costs.of(unit)) }
    }
}

pub spec fn fields(line: [u8]) -> List<List<u8>> { line.cut('#').0.word_list() }

pub spec fn states_core(line: [u8], core: u32) -> Bool {
  fields(line) is [name, energy] and name == "core" and parsed_int(energy) == core
}

pub spec fn states_unit(line: [u8], unit: Unit, own: UnitCosts) -> Bool {
  fields(line) is [name, leak, cycles, energy]
    and name == unit.name
    and parsed_int(leak) == own.leak
    and parsed_int(cycles) == own.wake_cycles
    and parsed_int(energy) == own.wake_energy
}

// If a table is accepted both whole and cut short, the costs are the same.
pub proof fn a_cut_changes_no_cost(whole: [u8], size: Size) {
  require size <= whole.size
  claim if costs.parse(whole) returns given and costs.parse(whole[..size]) returns after_cut {
    after_cut == given
  }

  if costs.parse(whole) returns given and costs.parse(whole[..size]) returns after_cut {
    a_cut_states_the_same(whole, size, given, after_cut)
  }
}

proof fn a_cut_states_the_same(whole: [u8], size: Int, given: Costs, after_cut: Costs) {
  require 0 <= size <= whole.size, is_table_of(whole, given), is_table_of(whole[..size], after_cut)
  claim after_cut == given

  a_cut_at_a_newline_keeps_whole_lines(whole, size)
  if whole.utf8() is some(text) and whole[..size].utf8() is some(start) {
    prove start.lines().size <= text.lines().size
      and start.lines() == text.lines()[..start.lines().size]
    prove after_cut.core == given.core
    prove every unit: Unit { after_cut.of(unit) == given.of(unit) }
    prove Unit.all.all(unit => after_cut.of(unit) == given.of(unit))
  }
}

proof fn a_cut_at_a_newline_keeps_whole_lines(whole: [u8], size: Int) {
  require 0 <= size <= whole.size, size == 0 or whole[size - 1] == '\n'

  spec kept = whole[..size].line_list()
  claim kept.size <= whole.line_list().size and kept == whole.line_list()[..kept.size]

  if size == 0 { return }
  next = whole.find_or_end('\n') + 1
  a_cut_at_a_newline_keeps_whole_lines(whole[next..], size - next)
}
