// Assembly text. A line has an optional `label:`, an instruction and a `; comment`.
import ./instructions { Address, Delay, Instruction, Operation, Register, Unit, Units }

pub data Mistake { line: Int, message: Text }

Mistake is Shown {
  fn text(self) -> Text { "line {@line}: {@message}" }
}

// A mistake whose line isn't known yet.
data Expected { what: Text, found: Text }

type Statement { line: Int, text: Str }

pub fn assemble(source: Str) -> List<Instruction> fails Mistake {
  var labels = Map<Text, Int>(), statements = List<Statement>()
  for index, whole_line in source.lines() {
    line = index + 1
    if whole_line.trim().has('\r') {
      fail Mistake { line, message: "a line has to end with LF or CR LF" }
    }

    (label, text) = split_label(whole_line.cut(';').0)
    if label is some(name) {
      if not is_label(name) {
        fail Mistake { line, message: "\"{name}\" can't be a label" }
      }

      if labels.has(name) {
        fail Mistake { line, message: "the label {name} is defined twice" }
      }

      labels[name] = statements.size
    }

    if text.is_empty() { continue }
    if statements.size == instructions.max_instructions {
      fail Mistake { line, message: "there are more instructions than addresses" }
    }

    statements.push(Statement { line, text })
  }

  // A label after the last instruction has nothing to lead to.
  labels.retain((_, at) => at < statements.size)
  statements.map(statement => parse(statement.text, labels) catch e {
    fail Mistake { line: statement.line, message: "expected {e.what}, but found \"{e.found}\"" }
  })
}

fn split_label(text: Str) -> (Str?, Str) {
  (before, some(after)) = text.cut(':') else return (none, text.trim())
  (before.trim(), after.trim())
}

fn is_label(name: Str) -> Bool {
  not name.is_empty() and name.bytes.all(byte => byte.is_letter() or byte.is_digit() or byte == '_')
}

fn parse(text: Str, labels: Map<Text, Int>) -> Instruction {
  (mnemonic, rest) = text.cut_in(blank)
  operands: List<Str> = if rest is some(list) {
    list.split(',').map(part => part.trim())
  } else {
    []
  }

  if Operation.all.first_where(it => it.mnemonic == mnemonic) is some(operation)
      and operands is [to, left, right] {
    return :compute(operation, register(to), register(left), register(right))
  }

  match (mnemonic, operands) {
    ("addi", [to, from, value]) => :add_constant(register(to), register(from), constant(value))
    ("load", [to, base, offset]) => :load(register(to), register(base), constant(offset))
    ("store", [from, base, offset]) => :store(register(from), register(base), constant(offset))
    ("in", [to]) => :input(register(to))
    ("out", [from]) => :output(register(from))
    ("delay", [cycles]) => :delay(delay(cycles))
    ("jump", [label]) => :jump(address(label, labels))
    ("bz", [tested, label]) => :branch(:zero, register(tested), address(label, labels))
    ("bnz", [tested, label]) => :branch(:nonzero, register(tested), address(label, labels))
    ("call", [label]) => :call(address(label, labels))
    ("ret", []) => :ret
    ("halt", []) => :halt
    ("sleep", [names]) => :sleep(units(names))
    ("wake", [names]) => :wake(units(names), 0)
    ("wake", [names, cycles]) => :wake(units(names), stall(cycles))
    else => fail Expected { what: "an instruction and its operands", found: text }
  }
}

const blank = ascii_set(" \t")

fn register(text: Str) -> Register {
  number = text.strip_prefix("r")?.parse_digits(10)
  if number is some(value) and Register.of(value) is some(valid) { return valid }
  fail Expected { what: "a register from r0 to r15", found: text }
}

fn constant(text: Str) -> i16 {
  if text.to_int() is some(value) and i16.of(value) is some(valid) { return valid }
  fail Expected { what: "a number from -32768 to 32767", found: text }
}

fn delay(text: Str) -> Delay {
  if text.to_int() is some(value) and Delay.of(value) is some(valid) { return valid }
  fail Expected { what: "a delay from 1 to 16777215", found: text }
}

fn stall(text: Str) -> u16 {
  if text.to_int() is some(value) and u16.of(value) is some(valid) { return valid }
  fail Expected { what: "a stall from 0 to 65535", found: text }
}

fn address(label: Str, labels: Map<Text, Int>) -> Address {
  Address(labels.get(label) else fail Expected { what: "an instruction's label", found: label })
}

fn units(text: Str) -> Units {
  var set: Units = 0
  if text == "none" { return set }
  for name in text.split('+') {
    unit = Unit.from_name(name.trim()) else fail Expected { what: "a unit", found: name }
    set |= unit.bit
  }

  set
}

// Returns text that assembles to the same code. `comment` gives the comment for each address.
pub fn listing(code: [Instruction], comment: fn(Int) -> Text) -> Text {
  is_target = instructions.targets(code)
  var text = ""
  for at, instruction in code {
    if is_target[at] { text.add("L{at}:\n") }
    text.add("  {show(instruction).pad_end(28)} ; {comment(at)}\n")
  }

  text
}

pub fn show(instruction: Instruction) -> Text {
  match instruction {
    :compute(operation, to, left, right) => "{operation.mnemonic} r{to}, r{left}, r{right}"
    :add_constant(to, from, value) => "addi r{to}, r{from}, {value}"
    :load(to, base, offset) => "load r{to}, r{base}, {offset}"
    :store(from, base, offset) => "store r{from}, r{base}, {offset}"
    :input(to) => "in r{to}"
    :output(from) => "out r{from}"
    :delay(cycles) => "delay {cycles}"
    :jump(target) => "jump L{target}"
    :branch(:zero, tested, target) => "bz r{tested}, L{target}"
    :branch(:nonzero, tested, target) => "bnz r{tested}, L{target}"
    :call(target) => "call L{target}"
    :ret => "ret"
    :halt => "halt"
    :sleep(set) => "sleep {show_units(set)}"
    :wake(set, 0) => "wake {show_units(set)}"
    :wake(set, cycles) => "wake {show_units(set)}, {cycles}"
  }
}

fn show_units(set: Units) -> Text {
  if set == 0 { return "none" }
  Unit.all.filter(unit => unit.is_in(set)).map(unit => unit.name).join("+")
}
