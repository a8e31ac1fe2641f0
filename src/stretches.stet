// The stretches of code whose timing is kept, and the gaps that they close to sleeps and wakes.
import ./cadence
import ./detours
import ./instructions { Instruction }
import ./padding { old_address }
import ./routes { Gap }

// The addresses from `first` to `last`, and both of those.
pub data Stretch { first: Size, last: Size } where first <= last

pub Stretch is Shown {
  fn text(self) -> Text { "{@first}-{@last}" }
}

pub Stretch is FromText {
  misfit = "must be FROM-TO, two whole numbers of which FROM isn't above TO"

  // A number that's too large for a Size is still a whole number, and is past the end of any image.
  // Two of those would be read as equal, so it's their digits that are compared.
  fn read(text: Str) -> Stretch? {
    (from, some(to)) = text.cut('-') else return none
    (first, last) = (try from.parse_size_clamped(), try to.parse_size_clamped())
    width = max(from.size, to.size)
    if from.pad_start(width, '0') > to.pad_start(width, '0') { return none }
    Stretch { first, last }
  }
}

pub data PastTheEnd { size: Size }

PastTheEnd is Shown {
  fn text(self) -> Text {
    "--keep goes past the end of the image, which has {@size.with_noun("instruction", "instructions")}"
  }
}

pub type Kept {
  pub readonly stretches: List<Stretch>,  // those that were given, and their detours

  // These have an item for every address.
  pub readonly is_kept: List<Bool>,
  is_led_to: List<Bool>,  // by a jump, a branch or a call that's kept
}

pub fn Kept.of(code: [Instruction], given: [Stretch]) -> Kept fails PastTheEnd {
  claim if succeeds { cadence.includes_detours(code, given, result.stretches) }

  if given.any(it => it.last >= code.size) { fail PastTheEnd { size: code.size } }
  stretches = detours.added_to(given, code)
  is_kept = covered(stretches, code.size)
  var is_led_to = List.filled(code.size, false)
  for at, instruction in code {
    if is_kept[at] and instruction.target() is some(target) { is_led_to[target] = true }
  }

  Kept { stretches, is_kept, is_led_to }
}

// Returns whether each address is in a stretch. It visits each once, however many overlap there.
pub fn covered(stretches: [Stretch], size: Size) -> List<Bool> {
  claim result.size == size
  claim every at in 0..size { result[at] == cadence.is_kept(stretches, at) }

  var ends = List.filled(size, 0)  // just past the longest stretch that starts at each address
  for done, stretch in stretches {
    invariant every each in stretches[..done] { each.first < size and each.last < ends[each.first] }
    invariant every at in 0..size {
      ends[at] == 0 or any each in stretches { each.first == at and each.last + 1 == ends[at] }
    }

    ends[stretch.first] = max(ends[stretch.first], stretch.last + 1)
  }

  var is_covered = List<Bool>(), end = 0
  for at in 0..size {
    invariant every above in 0..at { ends[above] <= end }
    invariant end == 0 or any each in stretches { each.first < at and each.last + 1 == end }

    end = max(end, ends[at])
    is_covered.push(at < end)
  }

  is_covered
}

// Whether a switch in this gap would be inside a stretch, or in the way of a jump within kept code.
pub fn Kept.closes(self, gap: Gap) -> Bool {
  match gap {
    :above_label(at) => at > 0 and @is_kept[at - 1] and @is_kept[at]
    :below_label(at) => @is_kept[at] and (@is_led_to[at] or @closes(:above_label(at)))
  }
}

// Checks the finished code. It goes by the instructions, and not by the gaps that were closed.
pub fn are_intact(stretches: [Stretch], gated: [Instruction]) -> Bool {
  claim if result { cadence.is_intact(gated, stretches) }

  var addresses = List<Size>(), count: Size = 0  // in the original
  for done, instruction in gated {
    invariant addresses.size == done and count == old_address(gated, done)
    invariant every at in 0..done { addresses[at] == old_address(gated, at) <= count }

    addresses.push(count)
    if not instruction.is_switch() { count += 1 }
  }

  is_kept = covered(stretches, count + 1)
  every at in 0..gated.size {
    address = addresses[at]
    if not is_kept[address] {
      true
    } else if gated[at].target() is some(to) {
      not (gated[to].is_switch() and is_kept[addresses[to]])
    } else {
      not (gated[at].is_switch() and address > 0 and is_kept[address - 1])
    }
  }
}
