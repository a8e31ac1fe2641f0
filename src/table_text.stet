// What a table's text says, apart from the code that reads it. None of this runs.
import ./costs { Costs, UnitCosts }
import ./instructions { Unit }

// The table ends with a newline, states each of these costs, and states nothing else.
pub spec fn is_table_of(bytes: [u8], costs: Costs) -> Bool {
  text = bytes.utf8() else return false
  lines = text.lines()
  bytes.ends_with("\n")
    and (any line in lines { states_core(line, costs.core) })
    and (every unit: Unit {
      any line in lines { states_unit(line, unit, costs.of(unit)) }
    })
    and every line in lines {
      fields(line).size == 0
        or states_core(line, costs.core)
        or any unit: Unit { states_unit(line, unit, costs.of(unit)) }
    }
}

pub spec fn fields(line: [u8]) -> List<List<u8>> { line.cut('#').0.word_list() }

pub spec fn states_core(line: [u8], core: u32) -> Bool {
  fields(line) is [name, energy] and name == "core" and parsed_int(energy) == core
}

pub spec fn states_unit(line: [u8], unit: Unit, own: UnitCosts) -> Bool {
  fields(line) is [name, leak, cycles, energy]
    and name == unit.name
    and parsed_int(leak) == own.leak
    and parsed_int(cycles) == own.wake_cycles
    and parsed_int(energy) == own.wake_energy
}
