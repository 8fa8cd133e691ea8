// Caps, which turn the errors in a region into warnings, and which of them a finding is under.

import ./codes { Groups, Selector }
import ./findings { Finding }
import ./regions { Region }
import ./scopes { Scope, Scopes }

pub data Cap {
  codes: Selector,
  region: Region = Region.everywhere(),
  // Where it was written, such as "lint.toml:4". It's only used in messages.
  source: Text = "",
}

internal fn Cap.scope(self) -> Scope { Scope { codes: @codes, region: @region } }

pub type Caps { pub readonly list: List<Cap>, pub readonly scopes: Scopes }
  claim @scopes.list == @list.map(cap => cap.scope())

pub fn Caps.new(take list: List<Cap>) -> Caps {
  claim result.list == old list

  scopes = Scopes(list.map(cap => cap.scope()))
  Caps { list, scopes }
}

// Returns the positions of the caps that cover a finding.
pub fn Caps.covering(self, finding: Finding, groups: Groups) -> List<Size> {
  claim every at: Size { result.has(at) == @covers(at, finding, groups) }

  // Even an empty index takes time to search.
  if @list.is_empty() { return [] }
  @scopes.covering(finding, groups)
}

pub spec fn Caps.covers(self, at: Size, finding: Finding, groups: Groups) -> Bool {
  at < @list.size and @list[at].scope().covers(finding, groups)
}

// `chosen` is the first cap that covers the finding, or none if no cap does.
pub spec fn Caps.is_first(self, chosen: Size?, finding: Finding, groups: Groups) -> Bool {
  (if chosen is some(at) { @covers(at, finding, groups) }) and every other in 0..@list.size {
    if @covers(other, finding, groups) { chosen is some(at) and at <= other }
  }
}
