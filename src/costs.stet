// The power team's table. Energies are in femtojoules, and `#` starts a comment.
//
//   core        30000                 what a cycle costs, apart from the units
//   multiplier  2500   6   90000      leak per cycle, cycles to wake, energy of a sleep and wake
import ./timing { Cycles, far }
import ./instructions { Unit }
import ./table_text { fields, states_core, states_unit }

pub data UnitCosts { leak: u32, wake_cycles: u16, wake_energy: u32 }

pub data Costs { core: u32, units: [UnitCosts; 4] }

pub fn Costs.of(self, unit: Unit) -> UnitCosts { @units[Int(unit)] }

// The energy of one cycle with every unit awake, which is the most that an added cycle can cost.
pub fn Costs.full_cycle(self) -> Int {
  claim result == @core + @units.sum(unit => Int(unit.leak))

  var energy = Int(@core)
  for unit in @units { energy += unit.leak }
  energy
}

// The longest sleep that saves nothing, once the switch and its two instructions are paid for.
pub fn Costs.break_even(self, unit: Unit) -> Cycles {
  claim every cycles: Cycles {
    (cycles > result) == (cycles * @of(unit).leak > @of(unit).wake_energy + 2 * @full_cycle())
  }

  own = @of(unit)
  if own.leak == 0 { far } else { (own.wake_energy + 2 * @full_cycle()) / own.leak }
}

// The fewest cycles of the unit's sleep that pay for a stall.
pub fn Costs.stall_price(self, unit: Unit, stall: u16) -> Cycles {
  require @of(unit).leak > 0
  claim result * @of(unit).leak >= stall * @full_cycle()
  claim (result - 1) * @of(unit).leak < stall * @full_cycle()

  (stall * @full_cycle()).ceil_div(@of(unit).leak)
}

pub type BadTable =
  | cut_off
  | not_utf8
  | bad_row(line: Int, expected: Text)
  | repeated(line: Int, Text)
  | missing(Text)

BadTable is Shown {
  fn text(self) -> Text {
    match self {
      :cut_off => "the table doesn't end with a newline, so it may have been cut off"
      :not_utf8 => "it isn't UTF-8 text"
      :bad_row(line, expected) => "line {line}: expected {expected}"
      :repeated(line, name) => "line {line}: there's already a row for {name}"
      :missing(name) => "there's no row for {name}"
    }
  }
}

pub fn parse(bytes: [u8]) -> Costs fails BadTable {
  claim if succeeds { table_text.is_table_of(bytes, result) }

  // This comes first, since a cut may fall in the middle of a character.
  if not bytes.ends_with("\n") { fail :cut_off }
  text = bytes.utf8() else fail :not_utf8

  var core: u32? = none, rows = Map<Unit, UnitCosts>()
  lines = text.lines()
  for index, whole_line in lines {
    invariant has_read(lines[..index], core, rows)

    line = index + 1
    match whole_line.cut('#').0.words().list() {
      [] => {}
      ["core", energy] => {
        if core is not none { fail :repeated(line, "core") }
        core = parse_energy(energy, line)
      }
      [name, leak, cycles, energy] if Unit.from_name(name) is some(unit) => {
        if rows.has(unit) { fail :repeated(line, name) }
        rows[unit] = UnitCosts {
          leak: parse_energy(leak, line),
          wake_cycles: parse_cycles(cycles, line),
          wake_energy: parse_energy(energy, line),
        }
      }
      else => fail :bad_row(line, "core and one number, or a unit and three")
    }
  }

  var units = [UnitCosts { leak: 0, wake_cycles: 0, wake_energy: 0 }; 4]
  for unit in Unit.all {
    units[Int(unit)] = rows.get(unit) else fail :missing(unit.name)
  }

  Costs { core: core else fail :missing("core"), units }
}

// What's been found is just what these lines state.
spec fn has_read(lines: [Str], core: u32?, rows: Map<Unit, UnitCosts>) -> Bool {
  (if core is some(energy) {
    any line in lines { states_core(line, energy) }
  })
    and (every unit: Unit {
      if rows.get(unit) is some(own) {
        any line in lines { states_unit(line, unit, own) }
      }
    })
    and every line in lines {
      fields(line).size == 0
        or (core is some(energy) and states_core(line, energy))
        or any unit: Unit { rows.get(unit) is some(own) and states_unit(line, unit, own) }
    }
}

fn parse_energy(text: Str, line: Int) -> u32 fails BadTable {
  if text.to_int() is some(number) and u32.of(number) is some(energy) { return energy }
  fail :bad_row(line, "femtojoules from 0 to 4294967295")
}

fn parse_cycles(text: Str, line: Int) -> u16 fails BadTable {
  if text.to_int() is some(number) and u16.of(number) is some(cycles) { return cycles }
  fail :bad_row(line, "cycles from 0 to 65535")
}
