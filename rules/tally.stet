// A number of findings for each waiver.

import ./matching { uses }

// It takes no room for the waivers that have none.
pub type Tally { counts: Map<Size, Size> }

// Counts the findings that each waiver excuses, given the waiver of each finding.
pub fn Tally.new(waiver_of: [Size?]) -> Tally {
  claim every at: Size { result.of(at) == uses(waiver_of, at) }

  var tally = Tally { counts: Map() }
  for done, choice in waiver_of {
    invariant every at: Size { tally.of(at) == uses(waiver_of[..done], at) }

    if choice is some(waiver) { tally.counts.get_or_insert(waiver, 0) += 1 }
  }

  tally
}

pub fn Tally.of(self, waiver: Size) -> Size { @counts.get(waiver) else 0 }

pub fn Tally.set(edit self, waiver: Size, count: Size) {
  claim every at: Size {
    @of(at) == if at == waiver { count } else { (old self).of(at) }
  }

  @counts[waiver] = count
}
