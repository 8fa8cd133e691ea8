// Why the two matchings excuse all that can be excused.

part of sharing

// Any way to excuse this request leaves out a chosen one that comes before it.
spec fn is_crowded_out(offers: [Offer], requests: [Request], at: Size, chosen: [Size]) -> Bool {
  every other: List<Size?> {
    if allows(offers, requests, other) and at < other.size and other[at] is not none {
      any earlier in chosen {
        comes_before(requests, earlier, at) and other[earlier] is none
      }
    }
  }
}

spec fn is_possible(offers: [Offer], requests: [Request], chosen: Chosen) -> Bool {
  allows(offers, requests, chosen.example)
    and (every at in chosen.list { at < requests.size })
    and every at, waiver in chosen.example { (waiver is not none) == chosen.list.has(at) }
}

// In the first matching, requests take waivers, and those that have one are the chosen.
spec fn is_matched_by(
  offers: [Offer],
  requests: [Request],
  matching: Matching,
  chosen: [Size],
) -> Bool {
  matching.choices.size == requests.size
    and matching.capacity.size == offers.size
    and (every at, offer in offers { matching.capacity[at] == offer.count.limit(requests.size) })
    and (every at in chosen { at < requests.size })
    and every at, request in requests {
      matching.choices[at] == request.waivers and share(matching.holders, at) == Int(chosen.has(at))
    }
}

proof fn stuck_is_crowded_out(
  offers: [Offer],
  requests: [Request],
  matching: Matching,
  chosen: [Size],
  at: Size,
) {
  require is_matched_by(offers, requests, matching, chosen)
    and matching.is_at_rest()
    and matching.is_stuck(at)
  require every earlier in chosen { comes_before(requests, earlier, at) }
  claim is_crowded_out(offers, requests, at, chosen)

  prove every other: List<Size?> {
    if allows(offers, requests, other) and every earlier in chosen { other[earlier] is not none } {
      other[at] is none
    }
  } by {
    no_way_serves_another(matching, other, at)
  }
}

// For each taker, the first resource that it holds.
spec fn resources_held(matching: Matching) -> [Size?] {
  claim result.size == matching.choices.size
  claim every taker, pick in result {
    if pick is some(resource) {
      0 <= resource < matching.holders.size and matching.holders[resource].has(taker)
    } else {
      every takers in matching.holders { not takers.has(taker) }
    }
  }

  range_list(0, matching.choices.size)
    .map(taker => matching.holders.find_where(takers => takers.any(each => each == taker)))
}

proof fn example_is_allowed(
  offers: [Offer],
  requests: [Request],
  matching: Matching,
  chosen: [Size],
) {
  require is_matched_by(offers, requests, matching, chosen)

  spec example = resources_held(matching)
  claim allows(offers, requests, example)
  claim every at, waiver in example { (waiver is not none) == chosen.has(at) }

  prove every waiver, takers in matching.holders { uses(example, waiver) <= takers.size } by {
    uses_at_most(example, waiver, takers)
  }
}

proof fn example_is_largest(
  offers: [Offer],
  requests: [Request],
  matching: Matching,
  chosen: [Size],
) {
  require is_matched_by(offers, requests, matching, chosen) and matching.is_at_rest()
  require every at, request in requests {
    request.waivers.is_empty() or chosen.has(at) or matching.is_stuck(at)
  }

  claim every other: List<Size?> {
    if allows(offers, requests, other) {
      number_picked(other) <= number_picked(resources_held(matching))
    }
  } by {
    example_is_allowed(offers, requests, matching, chosen)
    no_way_serves_more(matching, other, resources_held(matching))
  }
}

proof fn uses_at_most(picks: [Size?], wanted: Int, takers: [Size]) {
  require picks.size <= max_list_size
  require every at, pick in picks {
    if pick is some(value) and value == wanted { takers.has(at) }
  }

  claim uses(picks, wanted) <= takers.count(taker => taker < picks.size)

  if picks.size > 0 { uses_at_most(picks[..picks.size - 1], wanted, takers) }
}

// In the second matching, waivers take requests. Each may take the chosen ones that it can excuse.
spec fn are_choices_of(
  offers: [Offer],
  requests: [Request],
  chosen: [Size],
  choices: [List<Size>],
) -> Bool {
  choices.size == offers.size
    and (every waiver, list in choices {
      every at in list {
        at < requests.size and chosen.has(at) and requests[at].waivers.has(waiver)
      }
    })
    and every at in chosen {
      at < requests.size and every waiver in requests[at].waivers {
        waiver < choices.size and choices[waiver].has(at)
      }
    }
}

// The second matching gives out as many requests as the example does, and only chosen ones.
proof fn all_chosen_are_excused(
  offers: [Offer],
  requests: [Request],
  chosen: Chosen,
  matching: Matching,
  waiver_of: [Size?],
) {
  require is_possible(offers, requests, chosen)
    and are_choices_of(offers, requests, chosen.list, matching.choices)
  require matching.is_at_rest() and matching.holders.size == waiver_of.size == requests.size
  require every capacity in matching.capacity { capacity == 1 }
  require every at, takers in matching.holders { waiver_of[at] == takers.first() }
  require every at, offer in offers {
    matching.is_stuck(at) or share(matching.holders, at) == offer.count.limit(requests.size)
  }

  claim every at, waiver in waiver_of { (waiver is not none) == chosen.list.has(at) }

  no_way_gives_out_more(matching, chosen.example)

  // It gives out only chosen requests, and as many as there are.
  none_is_left_out(matching.holders, chosen.example)
}

proof fn none_is_left_out(holders: [List<Size>], picks: [Size?]) {
  require holders.size == picks.size
  require every at, takers in holders { takers.size <= Int(picks[at] is not none) }
  claim holders.sum(takers => takers.size) <= number_picked(picks)
  claim if holders.sum(takers => takers.size) == number_picked(picks) {
    every at, takers in holders { takers.size == Int(picks[at] is not none) }
  }
}

proof fn first_holders(holders: [List<Size>], waiver_of: [Size?], waiver: Int) {
  require waiver_of.size == holders.size
  require every at, takers in holders { takers.size <= 1 and waiver_of[at] == takers.first() }
  claim uses(waiver_of, waiver) == share(holders, waiver)
}
