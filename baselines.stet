// Writes the waivers that excuse a project's old findings, and tightens them as those are fixed.

part of waivers

// Why a baseline wasn't written.
pub type InvalidBaseline = no_reason | past_last_day(Date) | unknown_code(Text)

// All that a baseline knows of a finding. It has no line, so that old findings may move.
data Kind { region: Region, code: Text, message: Text }

fn kind_of(finding: Finding) -> Kind {
  Kind {
    region: regions.whole_path(finding.location),
    code: finding.code,
    message: finding.message,
  }
}

// Returns the waivers to add after the Config's own, so that only this run's forbidden findings are
// left. There's one for each path, code and message, in that order.
pub fn Policy.baseline(
  self,
  run: [Finding],
  today: Date,
  reason: Str,
  last_day: Date? = none,
) -> List<Waiver> fails InvalidBaseline {
  spec verdicts = @settle(run, today).verdicts
  spec has_passed = last_day is some(day) and day < today

  claim never panics
  claim terminates
  claim (fails InvalidBaseline.no_reason) == reason.is_blank()
  claim (fails InvalidBaseline.past_last_day(_)) == (has_passed and not reason.is_blank())
  claim if fails InvalidBaseline.unknown_code(code) { @is_first_unknown(code, verdicts) }
  claim if succeeds {
    @is_baseline(result, verdicts, reason, last_day) and are_in_order(result)
  }

  if reason.is_blank() { fail :no_reason }
  if last_day is some(day) and day < today { fail :past_last_day(day) }

  @waive_standing(@settle(run, today).verdicts, reason, last_day)
}

fn Policy.waive_standing(self, verdicts: [Verdict], reason: Str, last_day: Date?) -> List<Waiver>
    fails InvalidBaseline {
  claim if fails { fails InvalidBaseline.unknown_code(_) }
  claim if fails InvalidBaseline.unknown_code(code) { @is_first_unknown(code, verdicts) }
  claim if succeeds {
    @is_baseline(result, verdicts, reason, last_day) and are_in_order(result)
  }

  counts = @count_standing(verdicts)
  kinds = counts.keys().sorted_by(kind => (kind.region.path[..], kind.code[..], kind.message[..]))
  prove every verdict in verdicts {
    if @is_standing(verdict) {
      counts.has(kind_of(verdict.finding)) and kinds.has(kind_of(verdict.finding))
    }
  }

  prove every kind in kinds {
    counts.has(kind)
      and any verdict in verdicts { @is_standing(verdict) and is_of_kind(verdict.finding, kind) }
  }

  if kinds.first_where(kind => not is_known(kind.code, @listed)) is some(kind) {
    fail :unknown_code(kind.code)
  }

  kinds.map(kind => Waiver {
    codes: :code(kind.code),
    region: kind.region,
    message: kind.message,
    count: :up_to(counts[kind]),
    reason,
    last_day,
  })
}

// Counts the warnings and errors of each kind, apart from the forbidden ones.
fn Policy.count_standing(self, verdicts: [Verdict]) -> Map<Kind, Size> {
  claim every kind: Kind { @is_count_of(kind, result.get(kind), verdicts) }

  var counts = Map<Kind, Size>()
  for done, verdict in verdicts {
    invariant every kind: Kind { @is_count_of(kind, counts.get(kind), verdicts[..done]) }

    if verdict.severity != :silent and not @is_forbidden(verdict) {
      counts.get_or_insert(kind_of(verdict.finding), 0) += 1
    }
  }

  counts
}

// Returns the Config's waivers in their order, less what this run shows that they don't need. It
// acts on the run's notices, so a waiver that wasn't checked is left alone unless it has expired.
pub fn Policy.tighten(
  self,
  run: [Finding],
  today: Date,
  checked: [Region] = [Region.everywhere()],
) -> List<Waiver> {
  claim never panics
  claim terminates
  claim are_recounted(
    result,
    @waivers.list,
    @needed_counts(@settle(run, today, checked).verdicts, today, checked),
  )

  report = @settle(run, today, checked)
  spec needed = @needed_counts(report.verdicts, today, checked)
  var counts = @waivers.list.map(waiver => some(waiver.count))
  for done, notice in report.notices {
    invariant counts.size == @waivers.list.size and every at, waiver in @waivers.list {
      counts[at]
        == if report.notices[..done].any(each => is_acted_on(each, at, waiver)) {
          needed[at]
        } else {
          waiver.count
        }
    }

    match notice {
      :expired_waiver(at) => counts[at] = none
      // An exact count is an expectation, which is worth keeping even when it isn't met.
      :unused_waiver(at) => if @waivers.list[at].count is not :exactly(_) { counts[at] = none }
      :spare_room(spare) => counts[spare.waiver] = :up_to(spare.excused)
      :missing_findings(_) | :lowering(_) => {}
    }
  }

  prove every at, waiver in @waivers.list {
    used = excused_by(at, report.verdicts)
    needed[at] == waiver.count
      or report.notices.has(:expired_waiver(at))
      or (report.notices.has(:unused_waiver(at)) and waiver.count is not :exactly(_))
      or (waiver.count is :up_to(allowed)
        and report.notices.has(:spare_room(SpareRoom { waiver: at, allowed, excused: used })))
  }

  prove counts == needed
  recount(@waivers.list, counts)
}

// Gives each waiver its new count, and leaves out those that have none.
fn recount(waivers: [Waiver], counts: [Count?]) -> List<Waiver> {
  require counts.size == waivers.size
  claim are_recounted(result, waivers, counts)

  var kept = List<Waiver>()
  for at, waiver in waivers {
    invariant are_recounted(kept, waivers, counts[..at])

    if counts[at] is some(count) { kept.push(Waiver { ..waiver, count }) }
  }

  kept
}

// The claims above are written in these terms.

internal spec fn Policy.is_standing(self, verdict: Verdict) -> Bool {
  verdict.severity != :silent and not @is_forbidden(verdict)
}

spec fn Policy.is_count_of(self, kind: Kind, count: Size?, verdicts: [Verdict]) -> Bool {
  standing = verdicts.count(verdict => @is_standing(verdict) and is_of_kind(verdict.finding, kind))
  if count is some(number) { 0 < number == standing } else { standing == 0 }
}

spec fn is_of_kind(finding: Finding, kind: Kind) -> Bool {
  kind.region.lines is none
    and kind.region == regions.whole_path(finding.location)
    and kind.region.path == finding.location.path
    and kind.code == finding.code
    and kind.message == finding.message
}

internal spec fn is_written_for(waiver: Waiver, finding: Finding) -> Bool {
  waiver.region.lines is none
    and waiver.region.path == finding.location.path
    and waiver.codes == :code(finding.code)
    and waiver.message == finding.message
}

internal spec fn Policy.is_baseline(
  self,
  waivers: [Waiver],
  verdicts: [Verdict],
  reason: Str,
  last_day: Date?,
) -> Bool {
  (every waiver in waivers {
    waiver.reason == reason
      and waiver.last_day == last_day
      and waiver.codes is :code(code)
      and is_known(code, @listed)
      and waiver.count is :up_to(limit)
      and 0 < limit
      and limit == verdicts.count(
        verdict => @is_standing(verdict) and is_written_for(waiver, verdict.finding)
      )
  })
    and every verdict in verdicts {
      if @is_standing(verdict) {
        any waiver in waivers { is_written_for(waiver, verdict.finding) }
      }
    }
}

internal spec fn are_in_order(waivers: [Waiver]) -> Bool {
  every later in 0..waivers.size {
    every earlier in 0..later {
      (waivers[earlier].codes, waivers[later].codes) is (:code(code), :code(later_code))
        and (waivers[earlier].message, waivers[later].message)
          is (some(message), some(later_message))
        and (waivers[earlier].region.path[..], code[..], message[..])
          < (waivers[later].region.path[..], later_code[..], later_message[..])
    }
  }
}

internal spec fn Policy.is_first_unknown(self, code: Str, verdicts: [Verdict]) -> Bool {
  not is_known(code, @listed) and any first in verdicts {
    @is_standing(first) and first.finding.code == code and every other in verdicts {
      if @is_standing(other) and not is_known(other.finding.code, @listed) {
        (first.finding.location.path[..], code)
          <= (other.finding.location.path[..], other.finding.code[..])
      }
    }
  }
}

// The count that tightening leaves each waiver with, or none if it goes.
internal spec fn Policy.needed_counts(
  self,
  verdicts: [Verdict],
  today: Date,
  checked: [Region],
) -> [Count?] {
  range_list(0, @waivers.list.size)
    .map(at => needed_count(@waivers.list.get(at), excused_by(at, verdicts), today, checked))
}

spec fn needed_count(listed: Waiver?, used: Int, today: Date, checked: [Region]) -> Count? {
  waiver = try listed
  if waiver.last_day is some(day) and day < today { return none }
  if not was_checked(waiver, checked) or waiver.count is :exactly(_) { return waiver.count }
  if used <= 0 { return none }
  if waiver.count is :up_to(allowed) and used < allowed { :up_to(used) } else { waiver.count }
}

spec fn is_acted_on(notice: Notice, at: Int, waiver: Waiver) -> Bool {
  match notice {
    :expired_waiver(named) => named == at
    :unused_waiver(named) => named == at and waiver.count is not :exactly(_)
    :spare_room(spare) => spare.waiver == at
    :missing_findings(_) | :lowering(_) => false
  }
}

// The positions that have a count, in order.
internal spec fn positions_kept(counts: [Count?]) -> [Size] {
  claim every was in result { 0 <= was < counts.size and counts[was] is not none }
  claim every at, count in counts { count is none or result.has(at) }
  claim every later in 0..result.size {
    every earlier in 0..later { result[earlier] < result[later] }
  }

  last = counts.last() else return []
  earlier = positions_kept(counts[..counts.size - 1])
  if last is none { earlier } else { earlier + [counts.size - 1] }
}

// `kept` has the waivers that have a count, in their order, with that count and nothing else
// changed.
internal spec fn are_recounted(kept: [Waiver], waivers: [Waiver], counts: [Count?]) -> Bool {
  counts.size <= waivers.size
    and kept.size == positions_kept(counts).size
    and every now, was in positions_kept(counts) {
      counts[was] is some(count) and kept[now] == Waiver { ..waivers[was], count }
    }
}
