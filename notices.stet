// What a report says about the rules themselves, and the notices about how each waiver was used.

part of waivers

// Something about the rules themselves that their author should mend. A number is a position in one
// of the Config's lists.
pub type Notice =
  | expired_waiver(Size)
  | unused_waiver(Size)
  | spare_room(SpareRoom)
  | missing_findings(Shortfall)
  | lowering(Lowering)

// A waiver with an exact count for which fewer findings appeared. `found` counts those that it
// excused, and those that it covers which were forbidden or already silent.
pub data Shortfall { waiver: Size, expected: Size, found: Size }

// A waiver for up to `allowed` findings that excused some, but fewer than that.
pub data SpareRoom { waiver: Size, allowed: Size, excused: Size }

// `used` says how many findings each waiver excused, and `found` how many appeared for it.
fn Policy.waiver_notices(
  self,
  used: Tally,
  found: Tally,
  checked_waivers: Set<Size>,
  today: Date,
) -> List<Notice> {
  proved require @waivers.are_positions(checked_waivers)
  claim every notice: Notice {
    result.has(notice)
      == (subject(notice) is some(at)
        and at < @waivers.list.size
        and is_due_to(
          @waivers.list[at],
          used.of(at),
          found.of(at),
          checked_waivers.has(at),
          notice,
          today,
        ))
  }

  // No other waiver gets one of these notices.
  var subjects = checked_waivers.keys() + @waivers.expired(today)
  subjects.sort()
  subjects.dedup()
  prove every at: Size {
    subjects.has(at)
      == (at < @waivers.list.size
        and (checked_waivers.has(at) or @waivers.list[at].has_expired(today)))
  }

  var notices = List<Notice>()
  for done, at in subjects {
    invariant every notice: Notice {
      notices.has(notice)
        == (subject(notice) is some(earlier)
          and subjects[..done].has(earlier)
          and earlier < @waivers.list.size
          and is_due_to(
            @waivers.list[earlier],
            used.of(earlier),
            found.of(earlier),
            checked_waivers.has(earlier),
            notice,
            today,
          ))
    }

    waiver = @waivers.list[at]
    if waiver.has_expired(today) {
      notices.push(:expired_waiver(at))
      continue
    }

    excused = used.of(at)
    if excused == 0 { notices.push(:unused_waiver(at)) }
    if waiver.count is :up_to(allowed) and 0 < excused < allowed {
      notices.push(:spare_room(SpareRoom { waiver: at, allowed, excused }))
    }

    if waiver.count is :exactly(expected) and found.of(at) < expected {
      notices.push(:missing_findings(Shortfall { waiver: at, expected, found: found.of(at) }))
    }
  }

  notices
}

// Returns `used`, which says how many findings each waiver excused. But a checked waiver that's
// short of what it expects also gets those that it covers which were beyond excuse. Only such
// waivers are looked up, so that no other slows down a finding that's already silent.
fn Policy.count_found(
  self,
  used: Tally,
  checked_waivers: Set<Size>,
  verdicts: [Verdict],
  today: Date,
) -> Tally {
  proved require @waivers.are_positions(checked_waivers)
  claim every at, waiver in @waivers.list {
    result.of(at)
      == used.of(at)
        + if checked_waivers.has(at) and is_short(waiver, used.of(at), today) {
          @beyond_excuse(@waivers.scopes.list[at], verdicts)
        } else {
          0
        }
  }

  var found = copy used
  short = checked_waivers.keys().filter(at => is_short(@waivers.list[at], used.of(at), today))
  if short.is_empty() { return found }

  counts = @count_beyond_excuse(Scopes(short.map(at => @waivers.scopes.list[at])), verdicts)
  for each, at in short {
    invariant every other, scope in @waivers.scopes.list {
      found.of(other)
        == used.of(other)
          + if short[..each].has(other) { @beyond_excuse(scope, verdicts) } else { 0 }
    }

    found.set(at, used.of(at) + counts[each])
  }

  found
}

fn Policy.count_beyond_excuse(self, scopes: Scopes, verdicts: [Verdict]) -> List<Size> {
  claim result.size == scopes.list.size
  claim every at, scope in scopes.list { result[at] == @beyond_excuse(scope, verdicts) }

  var counts = List.filled(scopes.list.size, Size(0))
  for done, verdict in verdicts {
    invariant every at, scope in scopes.list {
      counts[at] == @beyond_excuse(scope, verdicts[..done])
    }

    if not @is_beyond_excuse(verdict) { continue }
    covering = scopes.covering(verdict.finding, @groups)
    spec before = counts
    for each, at in covering {
      invariant counts.size == before.size and every other, count in before {
        counts[other] == count + Int(covering[..each].has(other))
      }

      counts[at] += 1
    }
  }

  counts
}
