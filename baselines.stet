// Writes the waivers that excuse a project's old findings.

part of waivers

// Why a baseline wasn't written.
pub type InvalidBaseline = no_reason | past_last_day(Date) | unknown_code(Text)

// All that a baseline knows of a finding. It has no line, so that old findings may move.
data Kind { region: Region, code: Text, message: Text }

fn kind_of(finding: Finding) -> Kind {
  Kind {
    region: regions.whole_path(finding.location),
    code: finding.code,
    message: finding.message,
  }
}

// Returns the waivers to add after the Config's own, so that only this run's forbidden findings are
// left. There's one for each path, code and message, in that order.
pub fn Policy.baseline(
  self,
  run: [Finding],
  today: Date,
  reason: Str,
  last_day: Date? = none,
) -> List<Waiver> fails InvalidBaseline {
  if reason.is_blank() { fail :no_reason }
  if last_day is some(day) and day < today { fail :past_last_day(day) }

  counts = @count_standing(@settle(run, today).verdicts)
  var kinds = counts.keys()
  kinds.sort_by(kind => (kind.region.path[..], kind.code[..], kind.message[..]))
  for kind in kinds {
    if not is_known(kind.code, @listed) { fail :unknown_code(kind.code) }
  }

  kinds.map(kind => Waiver {
    codes: :code(kind.code),
    region: kind.region,
    message: kind.message,
    count: :up_to(counts[kind]),
    reason,
    last_day,
  })
}

// Counts the warnings and errors of each kind, apart from the forbidden ones.
fn Policy.count_standing(self, verdicts: [Verdict]) -> Map<Kind, Size> {
  var counts = Map<Kind, Size>()
  for verdict in verdicts {
    if verdict.severity != :silent and not @is_forbidden(verdict) {
      counts.get_or_insert(kind_of(verdict.finding), 0) += 1
    }
  }

  counts
}
