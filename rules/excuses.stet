// Waivers, and which findings each one excuses.

import time { Date }
import ./codes { Groups, Selector }
import ./findings { Finding }
import ./levels { Severity }
import ./matching { Matching, are_all_below, share }
import ./regions { Region }
import ./scopes { Scope, Scopes }

// How many findings a waiver may excuse in one run. With `exactly`, it also expects that many.
pub type Count = up_to(Size) | exactly(Size) | unlimited

pub data Waiver {
  codes: Selector,
  region: Region,
  reason: Text,
  count: Count = :up_to(1),
  // The last day on which it works, or none if it never expires.
  last_day: Date? = none,
  // Where it was written, such as "waivers.toml:4". It's only used in messages.
  source: Text = "",
}

internal fn Waiver.scope(self) -> Scope { Scope { codes: @codes, region: @region } }

pub fn Waiver.has_expired(self, today: Date) -> Bool { @last_day is some(day) and day < today }

// How many findings this waiver may excuse, in a run that has `total`.
fn Waiver.limit(self, total: Size) -> Size {
  match @count {
    :up_to(limit) | :exactly(limit) => limit
    :unlimited => total
  }
}

pub type Waivers { pub readonly list: List<Waiver>, pub readonly scopes: Scopes }
  claim @scopes.list == @list.map(waiver => waiver.scope())

pub fn Waivers.new(take list: List<Waiver>) -> Waivers {
  claim result.list == old list

  scopes = Scopes(list.map(waiver => waiver.scope()))
  Waivers { list, scopes }
}

// Returns the positions of the waivers that cover a finding and haven't expired.
pub fn Waivers.covering(self, finding: Finding, groups: Groups, today: Date) -> List<Size> {
  claim every at in result { @is_live_for(at, finding, groups, today) }

  @scopes.covering(finding, groups).filter(at => not @list[at].has_expired(today))
}

pub spec fn Waivers.is_live_for(
  self,
  at: Size,
  finding: Finding,
  groups: Groups,
  today: Date,
) -> Bool {
  at < @list.size
    and @list[at].scope().covers(finding, groups)
    and if @list[at].last_day is some(day) { today <= day }
}

// A finding's severity before any waiver, and the waivers that may excuse it.
pub data Request { severity: Severity, waivers: List<Size> }

// For each request, the waiver that excuses it, and for each waiver, how many it excuses.
pub data Shares { waiver_of: List<Size?>, used: List<Size> }

// Excuses as many requests as the waivers' counts allow.
pub fn Waivers.share_out(self, requests: [Request], groups: Groups) -> Shares {
  proved require @knows_all(requests)
  claim @allows(requests, result.waiver_of)
  claim result.used.size == @list.size
  claim every at, used in result.used { used == uses(result.waiver_of, at) }

  waiver_of = @choose_waivers(requests, @choose_requests(requests), groups)
  var used = List.filled(@list.size, Size(0))
  for at, choice in waiver_of {
    invariant used.size == @list.size
    invariant every waiver, count in used { count == uses(waiver_of[..at], waiver) }

    if choice is some(waiver) { used[waiver] += 1 }
  }

  Shares { waiver_of, used }
}

// Returns the requests to excuse. Errors come before warnings, and then earlier before later.
fn Waivers.choose_requests(self, requests: [Request]) -> List<Size> {
  proved require @knows_all(requests)
  claim every at in result { at < requests.size }

  limits = @list.map(waiver => waiver.limit(requests.size))
  var matching = Matching(requests.map(request => request.waivers), limits), chosen = List<Size>()
  for severity in [Severity.error, Severity.warning] {
    for at, request in requests {
      if request.severity == severity and matching.serve(at) { chosen.push(at) }
    }
  }

  chosen
}

// Matches the chosen requests again from the waivers' side, so that the ones left idle are those
// with the lowest priority. Every chosen request gets a waiver, since each matching is a maximum
// one. No waiver loses by the others' being left out (the Mendelsohn-Dulmage theorem).
fn Waivers.choose_waivers(
  self,
  requests: [Request],
  chosen: [Size],
  groups: Groups,
) -> List<Size?> {
  proved require @knows_all(requests) and every at in chosen { at < requests.size }
  claim @allows(requests, result)

  var matching =
    Matching(@requests_by_waiver(requests, chosen), List.filled(requests.size, Size(1)))
  order = @by_priority(groups)
  for done, waiver in order {
    invariant every other in 0..@list.size {
      share(matching.holders, other)
        <= if order[..done].has(other) { @list[other].limit(requests.size) } else { 0 }
    }

    matching.serve_up_to(waiver, @list[waiver].limit(requests.size))
  }

  waiver_of = matching.holders.map(holders => holders.first())
  prove every waiver in 0..@list.size {
    uses(waiver_of, waiver) == share(matching.holders, waiver)
  } by {
    first_holders(matching.holders, waiver_of, waiver)
  }

  waiver_of
}

// For each waiver, the chosen requests that it may excuse.
fn Waivers.requests_by_waiver(self, requests: [Request], chosen: [Size]) -> List<List<Size>> {
  proved require @knows_all(requests) and every at in chosen { at < requests.size }
  claim result.size == @list.size
  claim every waiver, choices in result {
    every at in choices { chosen.has(at) and requests[at].waivers.has(waiver) }
  }

  var choices = List.filled(@list.size, List<Size>())
  for at in chosen {
    for waiver in requests[at].waivers { choices[waiver].push(at) }
  }

  choices
}

// Waivers that expect their findings come first, or another could take one and have it reported as
// missing. Then come the more specific, and then those that were listed first.
fn Waivers.by_priority(self, groups: Groups) -> List<Size> {
  claim every at in result { at < @list.size }
  claim result.all_distinct(at => at)

  var order = List.filled_by(@list.size, at => Size(at))
  order.sort_by(at => (@list[at].count is :exactly(_), @scopes.list[at].specificity(groups), -at))
  order.reverse()
  order
}

pub spec fn Waivers.knows_all(self, requests: [Request]) -> Bool {
  every request in requests {
    every waiver in request.waivers { waiver < @list.size }
  }
}

// Each request has one of its own waivers or none, and no waiver excuses more than its count.
pub spec fn Waivers.allows(self, requests: [Request], waiver_of: [Size?]) -> Bool {
  waiver_of.size == requests.size
    and (every at, request in requests {
      if waiver_of[at] is some(waiver) { request.waivers.has(waiver) }
    })
    and every at, waiver in @list {
      if waiver.count is :up_to(limit) | :exactly(limit) { uses(waiver_of, at) <= limit }
    }
}

pub spec fn uses(waiver_of: [Size?], waiver: Int) -> Int {
  waiver_of.count(each => each is some(at) and at == waiver)
}

proof fn first_holders(holders: [List<Size>], waiver_of: [Size?], waiver: Int) {
  require waiver_of.size == holders.size
  require every at, takers in holders { takers.size <= 1 and waiver_of[at] == takers.first() }
  claim uses(waiver_of, waiver) == share(holders, waiver)
}
