// Why the waivers that no request names can be left out, and the rest given other numbers.

part of sharing

// `rivals` has just the waivers that the requests name, and `renumbered` names them by their
// places.
spec fn are_renumbered(requests: [Request], renumbered: [Request], rivals: [Size]) -> Bool {
  renumbered.size == requests.size
    and rivals.all_distinct(at => at)
    and (every at in rivals {
      any request in requests { request.waivers.has(at) }
    })
    and every at, request in requests {
      renumbered[at].severity == request.severity
        and are_numbers_of(request.waivers, renumbered[at].waivers, rivals)
    }
}

// `rival_offers` has the offer of each of the rivals.
spec fn are_picked(offers: [Offer], rival_offers: [Offer], rivals: [Size]) -> Bool {
  rival_offers.size == rivals.size
    and every rival, at in rivals { at < offers.size and offers[at] == rival_offers[rival] }
}

// These are one sharing, by the waivers' own positions and by their places in `rivals`.
spec fn are_same_sharing(waiver_of: [Size?], rival_of: [Size?], rivals: [Size]) -> Bool {
  waiver_of.size == rival_of.size and every at, choice in rival_of {
    if choice is some(rival) {
      rival < rivals.size and waiver_of[at] == rivals[rival]
    } else {
      waiver_of[at] is none
    }
  }
}

proof fn same_uses(waiver_of: [Size?], rival_of: [Size?], rivals: [Size]) {
  require are_same_sharing(waiver_of, rival_of, rivals) and rivals.all_distinct(at => at)
  claim every rival, at in rivals { uses(waiver_of, at) == uses(rival_of, rival) }
  claim every at: Size { rivals.has(at) or uses(waiver_of, at) == 0 }
  claim number_picked(waiver_of) == number_picked(rival_of)
}

proof fn allowed_alike(
  offers: [Offer],
  requests: [Request],
  waiver_of: [Size?],
  rivals: [Size],
  rival_offers: [Offer],
  renumbered: [Request],
  rival_of: [Size?],
) {
  require are_renumbered(requests, renumbered, rivals) and are_picked(offers, rival_offers, rivals)
  require are_same_sharing(waiver_of, rival_of, rivals)
  claim allows(offers, requests, waiver_of) == allows(rival_offers, renumbered, rival_of)
}

proof fn best_among_all(
  offers: [Offer],
  requests: [Request],
  waiver_of: [Size?],
  rivals: [Size],
  rival_offers: [Offer],
  renumbered: [Request],
  rival_of: [Size?],
) {
  require are_renumbered(requests, renumbered, rivals) and are_picked(offers, rival_offers, rivals)
  require are_same_sharing(waiver_of, rival_of, rivals) and requests.size <= max_list_size
  require allows(rival_offers, renumbered, rival_of) and is_best(rival_offers, renumbered, rival_of)
  claim allows(offers, requests, waiver_of) and is_best(offers, requests, waiver_of)

  allowed_alike(offers, requests, waiver_of, rivals, rival_offers, renumbered, rival_of)
  same_uses(waiver_of, rival_of, rivals)
  prove every other: List<Size?> {
    if allows(offers, requests, other) { is_no_better(requests, other, waiver_of) }
  } by {
    // Any other sharing uses only rivals too, so it was among those that this one beat.
    narrow = other.map(choice => if choice is some(at) { rivals.find(at) } else { none })
    prove are_same_sharing(other, narrow, rivals)
    allowed_alike(offers, requests, other, rivals, rival_offers, renumbered, narrow)
    same_uses(other, narrow, rivals)
    prove is_no_better(renumbered, narrow, rival_of)
  }
}

// A checked waiver that no request names is slack, since it could excuse nothing.
proof fn slack_among_all(
  offers: [Offer],
  requests: [Request],
  waiver_of: [Size?],
  rivals: [Size],
  rival_offers: [Offer],
  renumbered: [Request],
  rival_of: [Size?],
) {
  require are_renumbered(requests, renumbered, rivals) and are_picked(offers, rival_offers, rivals)
  require are_same_sharing(waiver_of, rival_of, rivals) and offers.size <= max_list_size
  require any slack: List<Bool> { is_slack(rival_offers, renumbered, rival_of, slack) }

  claim any slack: List<Bool> { is_slack(offers, requests, waiver_of, slack) }

  prove every narrow: List<Bool> {
    if is_slack(rival_offers, renumbered, rival_of, narrow) {
      is_slack(offers, requests, waiver_of, widened(narrow, offers, rivals))
    }
  }
}

spec fn widened(narrow: [Bool], offers: [Offer], rivals: [Size]) -> [Bool] {
  claim result.size == offers.size

  range_list(0, offers.size).map(at => if rivals.find_where(each => each == at) is some(rival) {
    narrow.get(rival) == true
  } else {
    offers.get(at)?.is_checked == true
  })
}
