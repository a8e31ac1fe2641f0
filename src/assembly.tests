test "labels lead forward and back, and comments are skipped" {
  source = """
    ; Counts down.
    top: addi r1, r1, -1  ; one less: r1
      bz\tr1,done
      jump top
    done:
      wake multiplier+vector, 3
    """
  expect assemble(source)
    == [:add_constant(1, 1, -1), :branch(:zero, 1, 3), :jump(0), :wake(0b101, 3)]
}

fn mistake(source: Str) -> Text {
  _ = assemble(source) catch e { return e.text() }
  "no mistake"
}

test "a mistake is reported with its line" {
  expect mistake("\nmul r1, r2")
    == `line 2: expected an instruction and its operands, but found "mul r1, r2"`
  expect mistake("in r16") == `line 1: expected a register from r0 to r15, but found "r16"`
  expect mistake("addi r1, r0, 32768")
    == `line 1: expected a number from -32768 to 32767, but found "32768"`
  expect mistake("delay 0") == `line 1: expected a delay from 1 to 16777215, but found "0"`
  expect mistake("wake vector, -1") == `line 1: expected a stall from 0 to 65535, but found "-1"`
  expect mistake("sleep radio") == `line 1: expected a unit, but found "radio"`
  expect mistake("jump end\nend:") == `line 1: expected an instruction's label, but found "end"`
  expect mistake("a: ret\na: ret") == "line 2: the label a is defined twice"
  expect mistake("a b: ret") == `line 1: "a b" can't be a label`
}

test "a listing assembles to the same code" (drawn: List<Instruction>) {
  code = drawn.map(it => it.retargeted(target => Address(Int(target) % drawn.size)))
  expect assemble(listing(code, at => "{at}")) == code
}

test "a line that ends with only a carriage return is refused" {
  expect mistake("halt\r\n; a note\rin r1\rhalt") == "line 2: a line has to end with LF or CR LF"
}

table LineEnd | chars: Str {
  lf          | "\n"
  cr_lf       | "\r\n"
  cr          | "\r"
}

test "however its lines end, no instruction is lost" (lines: List<(Bool, LineEnd)>) {
  var source = ""
  for (has_comment, end) in lines {
    source.add(if has_comment { "ret ; a note{end.chars}" } else { "ret{end.chars}" })
  }

  if lines.any(line => line.1 is :cr) {
    expect assemble(source + "halt") fails Mistake { .. }
  } else {
    expect assemble(source + "halt").size == lines.size + 1
  }
}
