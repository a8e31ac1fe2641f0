// The command line and the files. No other module uses a port.
import cli
import io
import system
import ./assembly
import ./audit
import ./cadence
import ./comparison { Comparison }
import ./costs { Costs }
import ./flow { Flow }
import ./gating
import ./image
import ./instructions { Instruction }
import ./machine { Run, Trial }
import ./padding
import ./report
import ./rewrite
import ./stretches { Stretch }
import ./table_text

const default_steps: u32 = 10_000_000

// Puts a processor's idle units to sleep, by adding instructions to its firmware.
type Command =
  | gate(image: cli.File, Gating)     // insert sleeps and wakes, and estimate the saving
  | asm(source: cli.File, Writing)    // assemble text into an image
  | list(image: cli.File, Listing)    // print an image as assembly text
  | check(image: cli.File, Checking)  // check an image's sleeps and wakes on every path
  | strip(image: cli.File, Writing)   // remove every sleep and wake
  | run(image: cli.File, Running)     // run an image, and print its output and energy

data Gating {
  costs: cli.File,             // the table of costs
  out: cli.File,               // where to write the new image
  max_stall: u16 = 65535,      // never stall for more than N cycles at a wake
  count_loops: Bool,           // count the passes of loops that run a fixed number of times
  keep: List<Stretch>,         // keep the timing of the code at these addresses
  steps: u32 = default_steps,  // estimate from a run of at most N instructions
  seed: u64 = 1,               // choose the sensor's readings for that run
}

data Writing {
  out: cli.File,  // where to write the image
}

data Listing {
  distances: Bool,    // show the fewest cycles to each unit's next use
  count_loops: Bool,  // count the passes of loops that run a fixed number of times
}

data Checking {
  costs: cli.File,    // the table of costs
  count_loops: Bool,  // count the passes of loops that run a fixed number of times
}

data Running {
  costs: cli.File,             // the table of costs
  steps: u32 = default_steps,  // stop after N instructions
  seed: u64 = 1,               // choose the sensor's readings
}

Command is cli.Cli

Gating is cli.Cli {
  costs as "-c --costs", out as "-o --out", keep as "--keep FROM-TO"
}

Writing is cli.Cli { out as "-o --out" }
Listing is cli.Cli
Checking is cli.Cli { costs as "-c --costs" }
Running is cli.Cli { costs as "-c --costs" }

// Each case holds the message for the user.
type Failure = refused(Text) | unreadable(Text) | unwritable(Text)

// The only way to change a file is to replace it whole, with an image.
claim never uses files except [files.read, io.save]
claim before io.save(_, bytes, _) { last image.encode returned encoded and bytes == encoded }

// The only ways to print are the calls that fail if their output is lost. cli has its own way to
// print the help, so it's never asked to.
claim never uses Console except [io.with_stdout, cli.read, cli.report]
claim never uses Stdout except [io.with_stdout, cli.read, cli.report]
claim never uses Stderr except [print_to_stderr]
claim before cli.read(prints_help: prints_help) { not prints_help }
claim before cli.report(stop) { stop.reason is not :help }

fn main() -> u8 {
  // The options reach their command as they were read.
  claim before gate(_, options) {
    last cli.read<Command> returned asked and asked is :gate(_, given) and identical(options, given)
  }

  claim before check(_, options) {
    last cli.read<Command> returned asked
      and asked is :check(_, given)
      and identical(options, given)
  }

  claim before run(_, options) {
    last cli.read<Command> returned asked and asked is :run(_, given) and identical(options, given)
  }

  command = cli.read<Command>("doze", prints_help: false) catch stop {
    if stop.reason is not :help { return cli.report(stop) }
    help = stop.help.map(line => "{line.unquoted()}\n").join("")
    print(help) catch failure { return report_failure(failure) }
    return 0
  }

  perform(command) catch failure { return report_failure(failure) }
  0
}

fn perform(command: Command) fails Failure {
  match command {
    :gate(file, options) => gate(file.path(), options)
    :asm(source, options) => assemble(source.path(), options.out.path())
    :list(file, options) => list(file.path(), options)
    :check(file, options) => check(file.path(), options)
    :strip(file, options) => strip(file.path(), options.out.path())
    :run(file, options) => run(file.path(), options)
  }
}

fn gate(path: Path, options: Gating) fails Failure {
  // The rules hold of the bytes that are saved, for the image and the table that were read.
  claim before io.save(out, bytes, _) {
    out == options.out.path()
      and (last read_image(from) returned original
        and from == path
        and (last read_costs(named) returned given
          and named == options.costs.path()
          and image.decode(bytes) returns saved
          and gating.is_gated(saved, original, given, options.count_loops)
          and gating.stalls_at_most(saved, options.max_stall)
          and cadence.keeps_timing(saved, original, options.keep)))
  }

  // The pass and the trial go by the options as they were given, and by the table.
  claim before gating.gate(_, used, max_stall, count_loops, keep) {
    max_stall == options.max_stall
      and count_loops == options.count_loops
      and keep == options.keep
      and last read_costs returned given
      and used == given
  }

  claim before machine.run(_, used, chosen, _) {
    chosen.steps == options.steps
      and chosen.seed == options.seed
      and last read_costs returned given
      and used == given
  }

  claim if succeeds { io.save returned _ }

  code = read_image(path)
  table = read_costs(options.costs.path())
  gated = gating.gate(code, table, options.max_stall, options.count_loops, options.keep) catch e {
    fail refusal(path, "{e}")
  }

  // If the image goes to standard output, any text after it would damage it, or be lost with the
  // file that it replaces. That can only be seen before the save.
  is_stdout = io.is_same_file(options.out.path(), "/dev/stdout") catch e {
    fail :unwritable(e.unquoted())
  }

  write_image(options.out.path(), gated, inputs: [path, options.costs.path()])

  trial = Trial { steps: options.steps, seed: options.seed }
  Comparison { before, after } = Comparison.of(code, gated, table, trial)
  summary = report.of_growth(code, gated) + report.of_saving(before, after, table)
  if is_stdout { print_to_stderr(summary) } else { print(summary) }
}

fn assemble(source: Path, out: Path) fails Failure {
  text = io.read_text(source) catch e { fail failed_read(e) }
  code = assembly.assemble(text) catch e { fail refusal(source, e.text()) }
  write_image(out, code, inputs: [source])
}

fn list(path: Path, options: Listing) fails Failure {
  code = read_image(path)
  if not options.distances and not options.count_loops {
    return print(assembly.listing(code, at => "{at}"))
  }

  flow = Flow.of(code, options.count_loops) catch e { fail refusal(path, e.text()) }
  print(
    if options.distances { report.of_distances(code, flow) } else { report.of_loops(code, flow) }
  )
}

fn check(path: Path, options: Checking) fails Failure {
  // It only passes an image that keeps the rules, for the table that was named.
  claim if succeeds {
    last read_image(from) returned checked
      and from == path
      and (last read_costs(named) returned given
        and named == options.costs.path()
        and audit.keeps_rules(checked, given, options.count_loops))
  }

  code = read_image(path)
  table = read_costs(options.costs.path())
  audit.audit(code, table, count_loops: options.count_loops) catch e { fail refusal(path, "{e}") }
  print("On every path, each unit is ready when it's used, and each sleep is long enough.\n")
}

fn strip(path: Path, out: Path) fails Failure {
  // The bytes that are saved hold the image that was read, less its sleeps and wakes.
  claim before io.save(to, bytes, _) {
    to == out
      and (last read_image(from) returned padded
        and from == path
        and image.decode(bytes) returns saved
        and padding.pads(padded, saved))
  }

  claim if succeeds { io.save returned _ }

  code = rewrite.strip(read_image(path))
    else fail refusal(path, "a jump leads to a sleep or a wake with no other instruction after it")
  write_image(out, code, inputs: [path])
}

fn run(path: Path, options: Running) fails Failure {
  // The run goes by the options as they were given, and by the table that was named.
  claim before machine.run(_, used, chosen, _) {
    chosen.steps == options.steps
      and chosen.seed == options.seed
      and last read_costs(named) returned given
      and named == options.costs.path()
      and used == given
  }

  code = read_image(path)
  table = read_costs(options.costs.path())
  trial = Trial { steps: options.steps, seed: options.seed }
  var outcome = Run {}
  io.with_stdout(add => {
    outcome = machine.run(code, table, trial, value => add("{value}\n"))
  }) catch e {
    fail lost_output(e)
  }

  if outcome.ending is :fault(_, _) { fail refusal(path, "the firmware {outcome.ending}") }
  print_to_stderr("{report.of_run(outcome, table)}\n")
}

fn read_costs(path: Path) -> Costs fails Failure {
  claim if succeeds {
    any io.read(from, _) returned contents {
      from == path and table_text.is_table_of(contents, result)
    }
  }

  bytes = io.read(path) catch e { fail failed_read(e) }
  costs.parse(bytes) catch e { fail refusal(path, e.text()) }
}

fn read_image(path: Path) -> List<Instruction> fails Failure {
  claim if succeeds {
    any io.read(from, _) returned contents { from == path and image.is_image_of(contents, result) }
  }

  bytes = io.read(path, max_bytes: image.max_bytes) catch e { fail failed_read(e) }
  image.decode(bytes) catch e { fail refusal(path, e.text()) }
}

// A file that's too large, or isn't text, could be read. It's what it holds that is wrong.
fn failed_read(cause: io.Error) -> Failure {
  message = cause.unquoted()
  if cause.reason is :too_large | :not_utf8 { :refused(message) } else { :unreadable(message) }
}

fn write_image(out: Path, code: [Instruction], inputs: [Path]) fails Failure {
  for input in inputs {
    is_input = io.is_same_file(input, out) catch e { fail :unwritable(e.unquoted()) }
    if is_input { fail :unwritable("{out}: the output would replace an input") }
  }

  io.save(out, image.encode(code)) catch e { fail :unwritable(e.unquoted()) }
}

fn print(text: Str) fails Failure {
  io.with_stdout(add => add(text)) catch e { fail lost_output(e) }
}

fn print_to_stderr(text: Str) fails Failure {
  claim if succeeds { Stderr.write returned :done }

  if Stderr.write(text) is :failed(reason) {
    fail lost_output(io.Error { path: "standard error", reason })
  }
}

fn lost_output(cause: io.Error) -> Failure {
  :unwritable("the output is incomplete: {cause.text()}")
}

fn refusal(path: Path, reason: Str) -> Failure { :refused("{path}: {reason}") }

fn report_failure(failure: Failure) -> u8 {
  match failure {
    :refused(message) => complain(1, message)
    :unreadable(message) => complain(2, message)
    :unwritable(message) => complain(3, message)
  }
}

fn complain(exit_code: u8, message: Str) -> u8 {
  io.report(exit_code, "doze: {system.unquoted_line(message)}")
}
