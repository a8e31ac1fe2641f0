// What can run, and what it can do. Whether a loop is counted depends on this.
import ./effects { Effects }
import ./instructions { Instruction }

// Each list has an item for each address.
pub data Survey {
  is_reached: List<Bool>,
  can_return: List<Bool>,
  ahead: List<Effects>,  // of all that can run from here until this routine returns
}

// The effects of an instruction, which for a call are those of all that it can run.
pub fn Survey.effects_of(self, instruction: Instruction) -> Effects {
  if instruction is :call(target) { @ahead[target] } else { effects.of(instruction) }
}

pub fn Survey.reaches(self, at: Int) -> Bool { @is_reached.get(at) == true }
pub fn Survey.returns(self, at: Int) -> Bool { @can_return.get(at) == true }

// Whether the survey leaves out nothing that a path from reset can do. Each instruction is only
// compared with its neighbors, so the searches behind it needn't be trusted.
pub fn Survey.is_complete(self, code: [Instruction]) -> Bool {
  claim never panics

  @is_reached.size == code.size
    and @can_return.size == code.size
    and @ahead.size == code.size
    and @reaches(0)
    and every at in 0..code.size { not @is_reached[at] or @allows_for(at, code[at]) }
}

pub fn Survey.allows_for(self, at: Size, instruction: Instruction) -> Bool {
  effects.includes(@ahead[at], effects.of(instruction)) and match instruction {
    :jump(target) => @leads_to(at, target)
    :branch(_, _, target) => @leads_to(at, target) and @leads_to(at, at + 1)
    :call(target) => @runs(at, target) and (not @returns(target) or @leads_to(at, at + 1))
    :ret => @returns(at)
    :halt => true
    else => @leads_to(at, at + 1)
  }
}

fn Survey.leads_to(self, from: Size, to: Int) -> Bool {
  @runs(from, to) and (@returns(from) or not @returns(to))
}

fn Survey.runs(self, from: Size, to: Int) -> Bool {
  @reaches(to) and effects.includes(@ahead[from], @ahead[to])
}
