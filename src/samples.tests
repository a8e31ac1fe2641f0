// What the tests of several modules share.
import ./assembly
import ./costs { Costs }
import ./instructions { Instruction }

// A full cycle costs 100, so the multiplier breaks even at (800 + 2 * 100) / 10 = 100 cycles.
pub const round_table = """
  core 60
  multiplier 10 5 800
  divider 10 8 1800
  vector 20 3 800
  checksum 0 2 10
  """

pub fn round_costs() -> Costs {
  costs.parse(round_table) catch _ { panic("the table is valid") }
}

// Assembles text whose lines may be joined by " / ".
pub fn program(source: Str) -> List<Instruction> {
  assembly.assemble(source.replace(" / ", "\n")) catch e { panic("{e}") }
}
