// Carries what's proved of requests over to verdicts.

part of waivers

spec fn Policy.are_requests_of(
  self,
  verdicts: [Verdict],
  requests: [Request],
  today: Date,
) -> Bool {
  requests.size == verdicts.size and every at, verdict in verdicts {
    requests[at].severity == @severity_before_waivers(verdict)
      and (verdict.waiver is not none or verdict.severity == requests[at].severity)
      and every waiver: Size {
        requests[at].waivers.has(waiver) == @may_excuse(waiver, verdict, today)
      }
  }
}

spec fn Policy.are_offers_of(self, offers: [Offer], checked: [Region]) -> Bool {
  offers.size == @waivers.list.size and every at, waiver in @waivers.list {
    offers[at].count == waiver.count and offers[at].is_checked == was_checked(waiver, checked)
  }
}

proof fn verdicts_are_best(
  policy: Policy,
  verdicts: [Verdict],
  requests: [Request],
  offers: [Offer],
  waiver_of: [Size?],
  today: Date,
  checked: [Region],
) {
  require policy.are_requests_of(verdicts, requests, today) and waiver_of.size == verdicts.size
  require every at, verdict in verdicts { verdict.waiver == waiver_of[at] }
  require policy.are_offers_of(offers, checked) and sharing.is_best(offers, requests, waiver_of)
  claim every other: List<Size?> {
    if policy.could_share(verdicts, other, today) { policy.is_no_better(other, verdicts) }
  }
}

proof fn verdicts_have_slack(
  policy: Policy,
  verdicts: [Verdict],
  requests: [Request],
  offers: [Offer],
  waiver_of: [Size?],
  today: Date,
  checked: [Region],
) {
  require policy.are_requests_of(verdicts, requests, today) and waiver_of.size == verdicts.size
  require every at, verdict in verdicts { verdict.waiver == waiver_of[at] }
  require policy.are_offers_of(offers, checked)
  require any slack: List<Bool> { sharing.is_slack(offers, requests, waiver_of, slack) }

  claim any slack: List<Bool> { policy.is_slack(slack, verdicts, today, checked) }
}

proof fn notices_are_due(
  policy: Policy,
  notices: [Notice],
  used: Tally,
  found: Tally,
  checked_waivers: Set<Size>,
  verdicts: [Verdict],
  today: Date,
  checked: [Region],
) {
  require every at, waiver in policy.waivers.list {
    used.of(at) == excused_by(at, verdicts)
      and checked_waivers.has(at) == was_checked(waiver, checked)
  }

  require every at, waiver in policy.waivers.list {
    found.of(at)
      == used.of(at)
        + if checked_waivers.has(at) and is_short(waiver, used.of(at), today) {
          policy.beyond_excuse(policy.waivers.scopes.list[at], verdicts)
        } else {
          0
        }
  }

  require every attempt: Lowering {
    notices.has(:lowering(attempt)) == policy.is_due(:lowering(attempt), verdicts, today, checked)
  }

  require every notice: Notice {
    if subject(notice) is some(at) {
      notices.has(notice)
        == (at < policy.waivers.list.size
          and is_due_to(
            policy.waivers.list[at],
            used.of(at),
            found.of(at),
            checked_waivers.has(at),
            notice,
            today,
          ))
    }
  }

  claim every notice: Notice {
    notices.has(notice) == policy.is_due(notice, verdicts, today, checked)
  }
}
