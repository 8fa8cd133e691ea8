// Shares out the waivers among a run's findings.

part proofs/renumbering, proofs/sharing, proofs/slack

import ./codes { Groups }
import ./levels { Severity }
import ./matching {
  Matching, is_marked, no_way_frees_room, same_picks_are_marked, no_way_gives_out_more,
  no_way_serves_another, no_way_serves_more, number_picked, share, uses,
}
import ./numbering { Numbering, are_numbers_of }
import ./proofs/sizes { max_list_size }
import ./waiver { Count }
import ./waiver_index { Waivers }

// A finding's severity before any waiver, and the waivers that may excuse it.
pub data Request { severity: Severity, waivers: List<Size> }

// What a waiver brings to a run: its count, and whether the run checked all of its region.
pub data Offer { count: Count, is_checked: Bool }

// The offer of every waiver. The code makes only those that a run could use.
pub spec fn offers_of(waivers: Waivers, checked_waivers: Set<Size>) -> [Offer] {
  claim result.size == waivers.list.size
  claim every at, waiver in waivers.list {
    result[at] == Offer { count: waiver.count, is_checked: checked_waivers.has(at) }
  }

  range_list(0, waivers.list.size).map(at => Offer {
    count: waivers.list.get(at)?.count else :unlimited,
    is_checked: Size.of(at) is some(position) and checked_waivers.has(position),
  })
}

// Excuses as many requests as the waivers' counts allow, and returns the waiver of each. Only the
// waivers that the requests name take part, under numbers of their own, so that the others cost no
// time. Those are the rivals.
pub fn share_out(
  waivers: Waivers,
  take requests: List<Request>,
  checked_waivers: Set<Size>,
  groups: Groups,
) -> List<Size?> {
  // An importer's release would have to prove a `proved require` on a pub function all over again.
  require requests.all(
    request => request.waivers.all(at => at < waivers.list.size and request.severity != :silent)
  )
  spec all_offers = offers_of(waivers, checked_waivers)

  claim allows(all_offers, old requests, result)
  claim is_best(all_offers, old requests, result)
  claim any slack: List<Bool> { is_slack(all_offers, old requests, result, slack) }

  rivals = renumber(edit requests)
  offers =
    rivals.map(at => Offer { count: waivers.list[at].count, is_checked: checked_waivers.has(at) })
  order = by_priority(waivers, rivals, offers, groups)
  rival_of = choose_waivers(offers, requests, choose_requests(offers, requests), order)
  waiver_of = rival_of.map(choice => choice.map(rival => rivals[rival]))
  proof best_among_all(all_offers, old requests, waiver_of, rivals, offers, requests, rival_of)
  proof slack_among_all(all_offers, old requests, waiver_of, rivals, offers, requests, rival_of)
  waiver_of
}

// Returns the waivers that the requests name, and has them name each by its place in that list.
fn renumber(edit requests: List<Request>) -> List<Size> {
  claim are_renumbered(old requests, requests, result)

  var numbering = Numbering()
  for edit request in requests { numbering.renumber(edit request.waivers) }
  numbering.values
}

// The requests to excuse, one way to excuse just those, and the waivers that the rest lost out on.
type Chosen { list: List<Size>, example: ProofOnly<List<Size?>>, scarce: ProofOnly<List<Bool>> }

// Offers each request a waiver in turn, and chooses it if that costs no earlier one its waiver.
fn choose_requests(offers: [Offer], requests: [Request]) -> Chosen {
  proved require can_share(offers, requests)
  claim is_possible(offers, requests, result)
    and are_scarce(offers, requests, result.list, result.scarce)
  claim every other: List<Size?> {
    if allows(offers, requests, other) { number_picked(other) <= number_picked(result.example) }
  }

  claim every at, request in requests {
    request.severity == :silent
      or result.list.has(at)
      or is_crowded_out(offers, requests, at, result.list)
  }

  limits = offers.map(offer => offer.count.limit(requests.size))
  var matching = Matching(requests.map(request => request.waivers), limits), chosen = List<Size>()
  order = by_need(requests)
  for done, at in order {
    invariant matching.is_at_rest() and is_matched_by(offers, requests, matching, chosen)
    invariant every earlier in chosen { order[..done].has(earlier) }
    invariant every earlier in order[..done] {
      chosen.has(earlier)
        or (matching.is_stuck(earlier) and is_crowded_out(offers, requests, earlier, chosen))
    }

    prove every earlier in chosen { comes_before(requests, earlier, at) }
    if matching.serve(at) {
      chosen.push(at)
    } else {
      proof stuck_is_crowded_out(offers, requests, matching, chosen, at)
    }
  }

  proof example_is_allowed(offers, requests, matching, chosen)
  proof example_is_largest(offers, requests, matching, chosen)
  proof contested_are_scarce(offers, requests, matching, chosen)
  Chosen {
    list: chosen,
    example: proof_only(resources_held(matching)),
    scarce: proof_only(matching.contested()),
  }
}

// Errors come before warnings, and then earlier before later.
fn by_need(requests: [Request]) -> List<Size> {
  claim every at in result { at < requests.size }
  claim every at, request in requests { request.severity == :silent or result.has(at) }
  claim every later in 0..result.size {
    every earlier in 0..later { comes_before(requests, result[earlier], result[later]) }
  }

  with_severity(requests, :error) + with_severity(requests, :warning)
}

fn with_severity(requests: [Request], severity: Severity) -> List<Size> {
  claim every at in result { at < requests.size and requests[at].severity == severity }
  claim every at, request in requests { request.severity != severity or result.has(at) }
  claim every later in 0..result.size {
    every earlier in 0..later { result[earlier] < result[later] }
  }

  var found = List<Size>()
  for at, request in requests {
    if request.severity == severity { found.push(at) }
  }

  found
}

// Matches the chosen requests again from the waivers' side, so that the ones left idle are those
// with the lowest priority. Every chosen request gets a waiver, since each matching is a maximum
// one. No waiver loses by the others' being left out (the Mendelsohn-Dulmage theorem).
fn choose_waivers(
  offers: [Offer],
  requests: [Request],
  chosen: Chosen,
  order: [Size],
) -> List<Size?> {
  proved require can_share(offers, requests) and is_possible(offers, requests, chosen)
  proved require are_scarce(offers, requests, chosen.list, chosen.scarce)
  proved require has_checked_first(order, offers)
  claim allows(offers, requests, result)
  claim any slack: List<Bool> { is_slack(offers, requests, result, slack) }
  claim every at, waiver in result { (waiver is not none) == chosen.list.has(at) }
  claim number_picked(result) == number_picked(chosen.example)

  var matching =
    Matching(requests_by_waiver(offers, requests, chosen.list), List.filled(requests.size, Size(1)))
  spec var after_checked = matching
  for done, waiver in order {
    invariant matching.is_at_rest()
    invariant every other in order[..done] {
      matching.is_stuck(other)
        or share(matching.holders, other) == offers[other].count.limit(requests.size)
    }

    invariant every other in 0..offers.size {
      share(matching.holders, other)
        <= if order[..done].has(other) { offers[other].count.limit(requests.size) } else { 0 }
    }

    invariant after_checked.is_at_rest()
      and after_checked.choices == matching.choices
      and after_checked.capacity == matching.capacity
    invariant every other, offer in offers {
      share(after_checked.holders, other)
        == if offer.is_checked { share(matching.holders, other) } else { 0 }
    }

    invariant every other in order[..done] {
      not offers[other].is_checked
        or after_checked.is_stuck(other)
        or share(matching.holders, other) == offers[other].count.limit(requests.size)
    }

    matching.serve_up_to(waiver, offers[waiver].count.limit(requests.size))
    spec after_checked = if offers[waiver].is_checked { matching } else { after_checked }
  }

  waiver_of = matching.holders.map(holders => holders.first())
  prove every waiver in 0..offers.size {
    uses(waiver_of, waiver) == share(matching.holders, waiver)
  } by {
    first_holders(matching.holders, waiver_of, waiver)
  }

  proof all_chosen_are_excused(offers, requests, chosen, matching, waiver_of)
  proof checked_have_slack(offers, requests, chosen.list, chosen.scarce, after_checked, waiver_of)
  waiver_of
}

// For each waiver, the chosen requests that it may excuse.
fn requests_by_waiver(offers: [Offer], requests: [Request], chosen: [Size]) -> List<List<Size>> {
  proved require can_share(offers, requests) and every at in chosen { at < requests.size }
  claim are_choices_of(offers, requests, chosen, result)

  var choices = List.filled(offers.size, List<Size>())
  for at in chosen {
    for waiver in requests[at].waivers { choices[waiver].push(at) }
  }

  choices
}

// Checked waivers come first. An unchecked one may be needed for findings that the run didn't see,
// so it mustn't make a checked one look idle. Next are those that expect their findings, or another
// could take one and have it reported as missing. Then come the more specific, those with a
// message, those that last longest, and those that were listed first. Returns places in `rivals`.
fn by_priority(waivers: Waivers, rivals: [Size], offers: [Offer], groups: Groups) -> List<Size> {
  proved require offers.size == rivals.size and every at in rivals { at < waivers.list.size }
  claim has_checked_first(result, offers)

  var order = List.filled_by(rivals.size, rival => Size(rival))
  order.sort_by(rival => {
    at = rivals[rival]
    (
      offers[rival].is_checked,
      waivers.list[at].count is :exactly(_),
      waivers.scopes.list[at].specificity(groups),
      waivers.list[at].message is not none,
      waivers.list[at].end(),
      -at,
    )
  })

  order.reverse()
  order
}

// `order` has each waiver once, and the checked ones before the others.
spec fn has_checked_first(order: [Size], offers: [Offer]) -> Bool {
  (every at in order { at < offers.size })
    and order.all_distinct(at => at)
    and (every at in 0..offers.size { order.has(at) })
    and every later in 0..order.size {
      every earlier in 0..later {
        offers[order[earlier]].is_checked or not offers[order[later]].is_checked
      }
    }
}

// The requests name only these waivers, and a silent one names none.
spec fn can_share(offers: [Offer], requests: [Request]) -> Bool {
  every request in requests {
    every waiver in request.waivers { waiver < offers.size and request.severity != :silent }
  }
}

// Each request has one of its own waivers or none, and no waiver excuses more than its count.
pub spec fn allows(offers: [Offer], requests: [Request], waiver_of: [Size?]) -> Bool {
  waiver_of.size == requests.size
    and (every at, request in requests {
      if waiver_of[at] is some(waiver) { request.waivers.has(waiver) }
    })
    and every at, offer in offers {
      if offer.count is :up_to(limit) | :exactly(limit) { uses(waiver_of, at) <= limit }
    }
}

pub spec fn is_best(offers: [Offer], requests: [Request], waiver_of: [Size?]) -> Bool {
  every other: List<Size?> {
    if allows(offers, requests, other) { is_no_better(requests, other, waiver_of) }
  }
}

// `other` excuses no more in all. If it excuses a request that `waiver_of` doesn't, it leaves out
// one that comes before it.
pub spec fn is_no_better(requests: [Request], other: [Size?], waiver_of: [Size?]) -> Bool {
  other.size == waiver_of.size
    and number_picked(other) <= number_picked(waiver_of)
    and every at, waiver in waiver_of {
      if waiver is none and other[at] is not none {
        any earlier, kept in waiver_of {
          kept is not none and other[earlier] is none and comes_before(requests, earlier, at)
        }
      }
    }
}

// `slack` marks some checked waivers, and every other checked one is full. The marked ones excuse
// all the requests that any of them could, so they need none of their spare room.
pub spec fn is_slack(
  offers: [Offer],
  requests: [Request],
  waiver_of: [Size?],
  slack: [Bool],
) -> Bool {
  slack.size == offers.size
    and waiver_of.size == requests.size
    and (every at, offer in offers {
      if slack[at] {
        offer.is_checked
      } else {
        not offer.is_checked or is_full(offer.count, uses(waiver_of, at), requests.size)
      }
    })
    and every at, request in requests {
      every waiver in request.waivers {
        if is_marked(slack, waiver) { is_marked(slack, waiver_of[at]) }
      }
    }
}

pub spec fn is_full(count: Count, used: Int, total: Int) -> Bool {
  used == if count is :up_to(limit) | :exactly(limit) { limit } else { total }
}

pub spec fn comes_before(requests: [Request], one: Int, other: Int) -> Bool {
  0 <= one < requests.size
    and 0 <= other < requests.size
    and if requests[one].severity == requests[other].severity {
      one < other
    } else {
      requests[one].severity == :error
    }
}
