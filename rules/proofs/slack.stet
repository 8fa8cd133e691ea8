// Why the checked waivers need none of their spare room. They're served first, so those that get
// stuck hold every chosen request that they could excuse. A request that wasn't chosen could use
// only scarce waivers, and those are full.

part of sharing

spec fn needs_only(request: Request, marks: [Bool]) -> Bool {
  every waiver in request.waivers { is_marked(marks, waiver) }
}

spec fn excuses_just(waiver_of: [Size?], chosen: [Size]) -> Bool {
  every at, waiver in waiver_of { (waiver is not none) == chosen.has(at) }
}

// The requests that weren't chosen could use only these waivers. However the chosen are excused,
// these are full, of requests that could use no others.
spec fn are_scarce(offers: [Offer], requests: [Request], chosen: [Size], scarce: [Bool]) -> Bool {
  scarce.size == offers.size
    and (every at, request in requests { chosen.has(at) or needs_only(request, scarce) })
    and every other: List<Size?> {
      if allows(offers, requests, other) and excuses_just(other, chosen) {
        are_filled(offers, requests, other, scarce)
      }
    }
}

spec fn are_filled(
  offers: [Offer],
  requests: [Request],
  waiver_of: [Size?],
  scarce: [Bool],
) -> Bool {
  scarce.size == offers.size
    and waiver_of.size == requests.size
    and (every at, offer in offers {
      not scarce[at] or is_full(offer.count, uses(waiver_of, at), requests.size)
    })
    and every at, request in requests {
      not is_marked(scarce, waiver_of[at]) or needs_only(request, scarce)
    }
}

proof fn contested_are_scarce(
  offers: [Offer],
  requests: [Request],
  matching: Matching,
  chosen: [Size],
) {
  require is_matched_by(offers, requests, matching, chosen) and matching.is_at_rest()
  require every at, request in requests {
    request.waivers.is_empty() or chosen.has(at) or matching.is_stuck(at)
  }

  claim are_scarce(offers, requests, chosen, matching.contested())

  prove every other: List<Size?> {
    if allows(offers, requests, other) and excuses_just(other, chosen) {
      are_filled(offers, requests, other, matching.contested())
    }
  } by {
    no_way_frees_room(matching, other)
  }
}

// `early` is the second matching as it was when the checked waivers had all been served.
proof fn checked_have_slack(
  offers: [Offer],
  requests: [Request],
  chosen: [Size],
  scarce: [Bool],
  early: Matching,
  waiver_of: [Size?],
) {
  require are_scarce(offers, requests, chosen, scarce)
  require allows(offers, requests, waiver_of) and excuses_just(waiver_of, chosen)
  require early.is_at_rest() and are_choices_of(offers, requests, chosen, early.choices)
  require early.capacity.size == requests.size
    and every capacity in early.capacity { capacity == 1 }
  require every at in 0..offers.size {
    share(early.holders, at) == if offers[at].is_checked { uses(waiver_of, at) } else { 0 }
  }

  require every at, offer in offers {
    not offer.is_checked
      or early.is_stuck(at)
      or is_full(offer.count, uses(waiver_of, at), requests.size)
  }

  claim any slack: List<Bool> { is_slack(offers, requests, waiver_of, slack) }

  positions = range_list(0, offers.size)
  stuck = positions.map(at => offers[at].is_checked and early.is_stuck(at))
  first = early.holders.map(holders => holders.first())
  prove every at in 0..offers.size { uses(first, at) == share(early.holders, at) } by {
    first_holders(early.holders, first, at)
  }

  prove every at, request in requests {
    every waiver in request.waivers {
      if chosen.has(at) and is_marked(stuck, waiver) { is_marked(stuck, first[at]) }
    }
  }

  same_picks_are_marked(first, waiver_of, stuck)
  slack = positions.map(at => stuck[at] and not scarce[at])
  prove is_slack(offers, requests, waiver_of, slack)
}
