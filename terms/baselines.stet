// The terms in which claims say what a baseline and tightened waivers should be.

part of waivers

internal spec fn Policy.is_standing(self, verdict: Verdict) -> Bool {
  verdict.severity != :silent and not @is_forbidden(verdict)
}

spec fn Policy.is_count_of(self, kind: Kind, count: Size?, verdicts: [Verdict]) -> Bool {
  standing = verdicts.count(verdict => @is_standing(verdict) and is_of_kind(verdict.finding, kind))
  if count is some(number) { 0 < number == standing } else { standing == 0 }
}

// The first part leaves a finding with an empty path just one kind, whose region is blank.
spec fn is_of_kind(finding: Finding, kind: Kind) -> Bool {
  kind.region != Region.everywhere()
    and kind.region.path == finding.location.path
    and kind.region.lines is none
    and kind.code == finding.code
    and kind.message == finding.message
}

internal spec fn is_written_for(waiver: Waiver, finding: Finding) -> Bool {
  waiver.region.lines is none
    and waiver.region.path == finding.location.path
    and waiver.codes == :code(finding.code)
    and waiver.message == finding.message
}

internal spec fn Policy.is_baseline(
  self,
  waivers: [Waiver],
  verdicts: [Verdict],
  reason: Str,
  last_day: Date?,
) -> Bool {
  (every waiver in waivers {
    waiver.reason == reason
      and waiver.last_day == last_day
      and waiver.codes is :code(code)
      and is_known(code, @listed)
      and waiver.count is :up_to(limit)
      and 0 < limit
      and limit == verdicts.count(
        verdict => @is_standing(verdict) and is_written_for(waiver, verdict.finding)
      )
  })
    and every verdict in verdicts {
      if @is_standing(verdict) {
        any waiver in waivers { is_written_for(waiver, verdict.finding) }
      }
    }
}

internal spec fn are_in_order(waivers: [Waiver]) -> Bool {
  every later in 0..waivers.size {
    every earlier in 0..later {
      (waivers[earlier].codes, waivers[later].codes) is (:code(code), :code(later_code))
        and (waivers[earlier].message, waivers[later].message)
          is (some(message), some(later_message))
        and (waivers[earlier].region.path[..], code[..], message[..])
          < (waivers[later].region.path[..], later_code[..], later_message[..])
    }
  }
}

internal spec fn Policy.is_first_unknown(self, code: Str, verdicts: [Verdict]) -> Bool {
  not is_known(code, @listed) and any first in verdicts {
    @is_standing(first) and first.finding.code == code and every other in verdicts {
      if @is_standing(other) and not is_known(other.finding.code, @listed) {
        (first.finding.location.path[..], code)
          <= (other.finding.location.path[..], other.finding.code[..])
      }
    }
  }
}

// The count that tightening leaves each waiver with, or none if it goes.
internal spec fn Policy.needed_counts(
  self,
  verdicts: [Verdict],
  today: Date,
  checked: [Region],
) -> [Count?] {
  range_list(0, @waivers.list.size)
    .map(at => needed_count(@waivers.list.get(at), excused_by(at, verdicts), today, checked))
}

spec fn needed_count(listed: Waiver?, used: Int, today: Date, checked: [Region]) -> Count? {
  waiver = try listed
  if waiver.last_day is some(day) and day < today { return none }
  if not was_checked(waiver, checked) or waiver.count is :exactly(_) { return waiver.count }
  if used <= 0 { return none }
  if waiver.count is :up_to(allowed) and used < allowed { :up_to(used) } else { waiver.count }
}

spec fn is_acted_on(notice: Notice, at: Int, waiver: Waiver) -> Bool {
  match notice {
    :expired_waiver(named) => named == at
    :unused_waiver(named) => named == at and waiver.count is not :exactly(_)
    :spare_room(spare) => spare.waiver == at
    :missing_findings(_) | :lowering(_) => false
  }
}

// The positions that have a count, in order.
internal spec fn positions_kept(counts: [Count?]) -> [Size] {
  claim every was in result { 0 <= was < counts.size and counts[was] is not none }
  claim every at, count in counts { count is none or result.has(at) }
  claim every later in 0..result.size {
    every earlier in 0..later { result[earlier] < result[later] }
  }

  last = counts.last() else return []
  earlier = positions_kept(counts[..counts.size - 1])
  if last is none { earlier } else { earlier + [counts.size - 1] }
}

// `kept` has the waivers that have a count, in their order, with that count and nothing else
// changed.
internal spec fn are_recounted(kept: [Waiver], waivers: [Waiver], counts: [Count?]) -> Bool {
  counts.size <= waivers.size
    and kept.size == positions_kept(counts).size
    and every now, was in positions_kept(counts) {
      counts[was] is some(count) and kept[now] == Waiver { ..waivers[was], count }
    }
}
