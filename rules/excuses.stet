// Waivers, and which findings each one excuses.

import time { Date }
import ./codes { Groups, Selector }
import ./findings { Finding }
import ./levels { Severity }
import ./matching { Matching, are_all_below, share }
import ./regions { Region }
import ./scopes { Scope, Scopes }

// How many findings a waiver may excuse in one run. With `exactly`, it also expects that many.
pub type Count = up_to(Size) | exactly(Size) | unlimited

pub data Waiver {
  codes: Selector,
  region: Region,
  reason: Text,
  count: Count = :up_to(1),
  // The last day on which it works, or none if it never expires.
  last_day: Date? = none,
  // Where it was written, such as "waivers.toml:4". It's only used in messages.
  source: Text = "",
}

internal fn Waiver.scope(self) -> Scope { Scope { codes: @codes, region: @region } }

pub fn Waiver.has_expired(self, today: Date) -> Bool { @last_day is some(day) and day < today }

// How many findings this waiver may excuse, in a run that has `total`.
fn Waiver.limit(self, total: Size) -> Size {
  match @count {
    :up_to(limit) | :exactly(limit) => limit
    :unlimited => total
  }
}

pub type Waivers { pub readonly list: List<Waiver>, pub readonly scopes: Scopes }
  claim @scopes.list == @list.map(waiver => waiver.scope())

pub fn Waivers.new(take list: List<Waiver>) -> Waivers {
  claim result.list == old list

  scopes = Scopes(list.map(waiver => waiver.scope()))
  Waivers { list, scopes }
}

// Returns the positions of the waivers that cover a finding and haven't expired.
pub fn Waivers.covering(self, finding: Finding, groups: Groups, today: Date) -> List<Size> {
  claim every at in result { @is_live_for(at, finding, groups, today) }

  @scopes.covering(finding, groups).filter(at => not @list[at].has_expired(today))
}

pub spec fn Waivers.is_live_for(
  self,
  at: Size,
  finding: Finding,
  groups: Groups,
  today: Date,
) -> Bool {
  at < @list.size
    and @list[at].scope().covers(finding, groups)
    and if @list[at].last_day is some(day) { today <= day }
}

// A finding's severity before any waiver, and the waivers that may excuse it.
pub data Request { severity: Severity, waivers: List<Size> }

// For each request, the waiver that excuses it, and for each waiver, how many it excuses.
pub data Shares { waiver_of: List<Size?>, used: List<Size> }

// Excuses as many requests as the waivers' counts allow. The search isn't proved, so its answer is
// checked before it's returned.
pub fn Waivers.share_out(self, requests: [Request], groups: Groups) -> Shares {
  proved require @knows_all(requests)
  claim result.waiver_of.size == requests.size and result.used.size == @list.size
  claim every at, request in requests {
    if result.waiver_of[at] is some(waiver) { request.waivers.has(waiver) }
  }

  claim every at, waiver in @list {
    result.used[at] == result.waiver_of.count(each => each == at)
      and if waiver.count is :up_to(limit) | :exactly(limit) { result.used[at] <= limit }
  }

  waiver_of = @choose_waivers(requests, @choose_requests(requests), groups)
  var used = List.filled(@list.size, Size(0))
  for at, request in requests {
    invariant every number, waiver in @list {
      used[number] == waiver_of[..at].count(each => each == number)
        and used[number] <= waiver.limit(requests.size)
    }

    waiver = waiver_of[at] else continue
    if not request.waivers.has(waiver) or used[waiver] == @list[waiver].limit(requests.size) {
      panic("a waiver was given a finding that it can't excuse")
    }

    used[waiver] += 1
  }

  Shares { waiver_of, used }
}

// Returns the requests to excuse. Errors come before warnings, and then earlier before later.
fn Waivers.choose_requests(self, requests: [Request]) -> List<Size> {
  proved require @knows_all(requests)
  claim every at in result { at < requests.size }

  limits = @list.map(waiver => waiver.limit(requests.size))
  var matching = Matching(requests.map(request => request.waivers), limits), chosen = List<Size>()
  for severity in [Severity.error, Severity.warning] {
    for at, request in requests {
      if request.severity == severity and matching.serve(at) { chosen.push(at) }
    }
  }

  chosen
}

// Matches the chosen requests again from the waivers' side, so that the ones left idle are those
// with the lowest priority. Every chosen request gets a waiver, since each matching is a maximum
// one. No waiver loses by the others' being left out (the Mendelsohn-Dulmage theorem).
fn Waivers.choose_waivers(
  self,
  requests: [Request],
  chosen: [Size],
  groups: Groups,
) -> List<Size?> {
  proved require @knows_all(requests) and every at in chosen { at < requests.size }
  claim result.size == requests.size

  var choices = List.filled(@list.size, List<Size>())
  for at in chosen {
    invariant choices.size == @list.size and are_all_below(choices, requests.size)

    for waiver in requests[at].waivers {
      invariant choices.size == @list.size and are_all_below(choices, requests.size)

      choices[waiver].push(at)
    }
  }

  var matching = Matching(choices, List.filled(requests.size, Size(1)))
  for waiver in @by_priority(groups) {
    for _ in 0..@list[waiver].limit(requests.size) {
      if not matching.serve(waiver) { break }
    }
  }

  List.filled_by(requests.size, at => matching.holders[at].first())
}

// Waivers that expect their findings come first, or another could take one and have it reported as
// missing. Then come the more specific, and then those that were listed first.
fn Waivers.by_priority(self, groups: Groups) -> List<Size> {
  claim every at in result { at < @list.size }

  var order = List.filled_by(@list.size, at => Size(at))
  order.sort_by(at => (@list[at].count is :exactly(_), @scopes.list[at].specificity(groups), -at))
  order.reverse()
  order
}

pub spec fn Waivers.knows_all(self, requests: [Request]) -> Bool {
  every request in requests {
    every waiver in request.waivers { waiver < @list.size }
  }
}
