import ./assembly
import ./samples

const manual: [u8] = embed "../PROCESSOR.md"

// Returns the cells of the row that PROCESSOR.md's table has for this instruction.
fn row_for(instruction: Instruction) -> List<Text> {
  shown = assembly.show(instruction)
  mnemonic = shown.cut(' ').0
  for line in manual.utf8_lossy().lines() {
    row = line.strip_prefix("|") else continue
    cells: List<Text> = row.split('|').map(cell => "{cell.trim()}")
    if cells[0].contains("`{mnemonic}`") or cells[0].contains("`{mnemonic} ") { return cells }
  }

  panic("the table has no row for {mnemonic}")
}

test "each instruction has the cycles and the units that PROCESSOR.md gives it" {
  for instruction in samples.one_of_each() {
    row = row_for(instruction)
    expect row[1] == match instruction {
      :delay(count) if instruction.cycles() == count => "N"
      :wake(_, stall) if instruction.cycles() == 1 + u32(stall) => "1 + N"
      else => "{instruction.cycles()}"
    }

    for unit in Unit.all { expect instruction.needs(unit) == row[2].contains(unit.name) }
  }
}
