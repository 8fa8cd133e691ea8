// Writes the waivers that excuse a project's old findings, and tightens them as those are fixed.

part of waivers

// Why a baseline wasn't written.
pub type InvalidBaseline = no_reason | past_last_day(Date) | unknown_code(Text)

// All that a baseline knows of a finding. It has no line, so that old findings may move.
data Kind { region: Region, code: Text, message: Text }

fn kind_of(finding: Finding) -> Kind {
  Kind {
    region: regions.whole_path(finding.location),
    code: finding.code,
    message: finding.message,
  }
}

// Returns the waivers to add after the Config's own, so that only this run's forbidden findings are
// left. There's one for each path, code and message, in that order.
pub fn Policy.baseline(
  self,
  run: [Finding],
  today: Date,
  reason: Str,
  last_day: Date? = none,
) -> List<Waiver> fails InvalidBaseline {
  spec verdicts = @settle(run, today).verdicts
  spec has_passed = last_day is some(day) and day < today

  claim never panics
  claim terminates
  claim (fails InvalidBaseline.no_reason) == reason.is_blank()
  claim (fails InvalidBaseline.past_last_day(_)) == (has_passed and not reason.is_blank())
  claim if fails InvalidBaseline.unknown_code(code) { @is_first_unknown(code, verdicts) }
  claim if succeeds {
    @is_baseline(result, verdicts, reason, last_day) and are_in_order(result)
  }

  if reason.is_blank() { fail :no_reason }
  if last_day is some(day) and day < today { fail :past_last_day(day) }

  @waive_standing(@settle(run, today).verdicts, reason, last_day)
}

fn Policy.waive_standing(self, verdicts: [Verdict], reason: Str, last_day: Date?) -> List<Waiver>
    fails InvalidBaseline {
  claim if fails { fails InvalidBaseline.unknown_code(_) }
  claim if fails InvalidBaseline.unknown_code(code) { @is_first_unknown(code, verdicts) }
  claim if succeeds {
    @is_baseline(result, verdicts, reason, last_day) and are_in_order(result)
  }

  counts = @count_standing(verdicts)
  kinds = counts.keys().sorted_by(kind => (kind.region.path[..], kind.code[..], kind.message[..]))
  prove every verdict in verdicts {
    if @is_standing(verdict) {
      counts.has(kind_of(verdict.finding)) and kinds.has(kind_of(verdict.finding))
    }
  }

  prove every kind in kinds {
    counts.has(kind)
      and any verdict in verdicts { @is_standing(verdict) and is_of_kind(verdict.finding, kind) }
  }

  if kinds.first_where(kind => not is_known(kind.code, @listed)) is some(kind) {
    fail :unknown_code(kind.code)
  }

  kinds.map(kind => Waiver {
    codes: :code(kind.code),
    region: kind.region,
    message: kind.message,
    count: :up_to(counts[kind]),
    reason,
    last_day,
  })
}

// Counts the warnings and errors of each kind, apart from the forbidden ones.
fn Policy.count_standing(self, verdicts: [Verdict]) -> Map<Kind, Size> {
  claim every kind: Kind { @is_count_of(kind, result.get(kind), verdicts) }

  var counts = Map<Kind, Size>()
  for done, verdict in verdicts {
    invariant every kind: Kind { @is_count_of(kind, counts.get(kind), verdicts[..done]) }

    if verdict.severity != :silent and not @is_forbidden(verdict) {
      counts.get_or_insert(kind_of(verdict.finding), 0) += 1
    }
  }

  counts
}

// Returns the Config's waivers in their order, less what this run shows that they don't need. It
// acts on the run's notices, so a waiver that wasn't checked is left alone unless it has expired.
pub fn Policy.tighten(
  self,
  run: [Finding],
  today: Date,
  checked: [Region] = [Region.everywhere()],
) -> List<Waiver> {
  claim never panics
  claim terminates
  claim are_recounted(
    result,
    @waivers.list,
    @needed_counts(@settle(run, today, checked).verdicts, today, checked),
  )

  report = @settle(run, today, checked)
  spec needed = @needed_counts(report.verdicts, today, checked)
  var counts = @waivers.list.map(waiver => some(waiver.count))
  for done, notice in report.notices {
    invariant counts.size == @waivers.list.size and every at, waiver in @waivers.list {
      counts[at]
        == if report.notices[..done].any(each => is_acted_on(each, at, waiver)) {
          needed[at]
        } else {
          waiver.count
        }
    }

    match notice {
      :expired_waiver(at) => counts[at] = none
      // An exact count is an expectation, which is worth keeping even when it isn't met.
      :unused_waiver(at) => if @waivers.list[at].count is not :exactly(_) { counts[at] = none }
      :spare_room(spare) => counts[spare.waiver] = :up_to(spare.excused)
      :missing_findings(_) | :lowering(_) => {}
    }
  }

  prove every at, waiver in @waivers.list {
    used = excused_by(at, report.verdicts)
    needed[at] == waiver.count
      or report.notices.has(:expired_waiver(at))
      or (report.notices.has(:unused_waiver(at)) and waiver.count is not :exactly(_))
      or (waiver.count is :up_to(allowed)
        and report.notices.has(:spare_room(SpareRoom { waiver: at, allowed, excused: used })))
  }

  prove counts == needed
  recount(@waivers.list, counts)
}

// Gives each waiver its new count, and leaves out those that have none.
fn recount(waivers: [Waiver], counts: [Count?]) -> List<Waiver> {
  require counts.size == waivers.size
  claim are_recounted(result, waivers, counts)

  var kept = List<Waiver>()
  for at, waiver in waivers {
    invariant are_recounted(kept, waivers, counts[..at])

    if counts[at] is some(count) { kept.push(Waiver { ..waiver, count }) }
  }

  kept
}
