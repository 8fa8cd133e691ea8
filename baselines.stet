// Writes the waivers that excuse a project's old findings, and tightens them as those are fixed.

part of waivers

// Why a baseline wasn't written.
pub type InvalidBaseline = no_reason | past_last_day(Date) | unknown_code(Text)

// All that a baseline knows of a finding. It has no line, so that old findings may move.
data Kind { region: Region, code: Text, message: Text }

fn kind_of(finding: Finding) -> Kind {
  Kind {
    region: regions.whole_path(finding.location),
    code: finding.code,
    message: finding.message,
  }
}

// Returns the waivers to add after the Config's own, so that only this run's forbidden findings are
// left. There's one for each path, code and message, in that order.
pub fn Policy.baseline(
  self,
  run: [Finding],
  today: Date,
  reason: Str,
  last_day: Date? = none,
) -> List<Waiver> fails InvalidBaseline {
  if reason.is_blank() { fail :no_reason }
  if last_day is some(day) and day < today { fail :past_last_day(day) }

  counts = @count_standing(@settle(run, today).verdicts)
  var kinds = counts.keys()
  kinds.sort_by(kind => (kind.region.path[..], kind.code[..], kind.message[..]))
  for kind in kinds {
    if not is_known(kind.code, @listed) { fail :unknown_code(kind.code) }
  }

  kinds.map(kind => Waiver {
    codes: :code(kind.code),
    region: kind.region,
    message: kind.message,
    count: :up_to(counts[kind]),
    reason,
    last_day,
  })
}

// Counts the warnings and errors of each kind, apart from the forbidden ones.
fn Policy.count_standing(self, verdicts: [Verdict]) -> Map<Kind, Size> {
  var counts = Map<Kind, Size>()
  for verdict in verdicts {
    if verdict.severity != :silent and not @is_forbidden(verdict) {
      counts.get_or_insert(kind_of(verdict.finding), 0) += 1
    }
  }

  counts
}

// Returns the Config's waivers in their order, less what this run shows that they don't need. It
// acts on the run's notices, so a waiver that wasn't checked is left alone unless it has expired.
pub fn Policy.tighten(
  self,
  run: [Finding],
  today: Date,
  checked: [Region] = [Region.everywhere()],
) -> List<Waiver> {
  var counts = @waivers.list.map(waiver => some(waiver.count))
  for notice in @settle(run, today, checked).notices {
    match notice {
      :expired_waiver(at) => counts[at] = none
      // An exact count is an expectation, which is worth keeping even when it isn't met.
      :unused_waiver(at) => if @waivers.list[at].count is not :exactly(_) { counts[at] = none }
      :spare_room(spare) => counts[spare.waiver] = :up_to(spare.excused)
      :missing_findings(_) | :lowering(_) => {}
    }
  }

  var kept = List<Waiver>()
  for at, waiver in @waivers.list {
    if counts[at] is some(count) { kept.push(Waiver { ..waiver, count }) }
  }

  kept
}
