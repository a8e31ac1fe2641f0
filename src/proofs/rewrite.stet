// Why `insert` keeps the original: each instruction is written once, in order, after nothing but
// switches, and its label is among those.
part of rewrite

// The output has the instructions that have labels so far, whose targets haven't been moved yet.
spec fn is_laid_out(output: [Instruction], labels: [Int], code: [Instruction]) -> Bool {
  old_address(output, output.size) == labels.size
    and (every at in 0..labels.size {
      0 <= labels[at] and padding.leads_to(output, labels[at], at)
    })
    and every at in 0..output.size {
      is_added(output[at]) or code.get(old_address(output, at)) == output[at]
    }
}

spec fn gains_only_switches(before: [Instruction], after: [Instruction]) -> Bool {
  before.size <= after.size
    and (every at in 0..before.size { after[at] == before[at] })
    and every at in before.size..after.size { is_added(after[at]) }
}

proof fn switches_share_an_address(output: [Instruction], start: Int, end: Int) {
  require 0 <= start <= end <= output.size, every at in start..end { is_added(output[at]) }
  claim every at in start..=end { old_address(output, at) == old_address(output, start) }

  if start < end { switches_share_an_address(output, start, end - 1) }
}

proof fn one_more_is_laid_out(
  before: [Instruction],
  after: [Instruction],
  labels: [Int],
  label: Int,
  code: [Instruction],
) {
  require is_laid_out(before, labels, code), labels.size < code.size
  require before.size <= label < after.size, after[after.size - 1] == code[labels.size]
  require not is_added(code[labels.size]), gains_only_switches(before, after[..after.size - 1])
  claim is_laid_out(after, labels + [label], code)

  switches_share_an_address(after, before.size, after.size - 1)
}
