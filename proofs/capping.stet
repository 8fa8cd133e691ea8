// Why more caps make no error. A finding that was excused and is still an error has only fewer
// errors ahead of it, so those can't have crowded it out.

part of proved

// These two runs have the same waivers, and differ only in that some errors are now warnings.
spec fn are_milder(config: Config, capped: Config, before: [Verdict], after: [Verdict]) -> Bool {
  config.settings == capped.settings
    and config.groups == capped.groups
    and config.waivers == capped.waivers
    and before.size == after.size <= max_list_size
    and every at, verdict in before { is_milder(config, capped, verdict, after[at]) }
}

spec fn is_milder(config: Config, capped: Config, before: Verdict, after: Verdict) -> Bool {
  was = severity_before_waivers(config, before)
  now = severity_before_waivers(capped, after)
  before.finding == after.finding and (was == now or (was == :error and now == :warning))
}

proof fn judged_milder(config: Config, capped: Config, before: [Verdict], after: [Verdict]) {
  require identical(capped, Config { ..config, caps: capped.caps })
  require every cap in config.caps { capped.caps.has(cap) }
  require are_judged(config, before) and are_judged(capped, after)
  require before.map(verdict => verdict.finding) == after.map(verdict => verdict.finding)
  claim are_milder(config, capped, before, after)

  // The caps have no say in which setting wins.
  prove every at, verdict in before { is_milder(config, capped, verdict, after[at]) }
}

proof fn same_sharings(
  config: Config,
  capped: Config,
  before: [Verdict],
  after: [Verdict],
  sharing: [Size?],
  today: Date,
) {
  require are_milder(config, capped, before, after)
  claim is_sharing(config, before, sharing, today) == is_sharing(capped, after, sharing, today)
}

// Each run's sharing would do for the other, so neither excuses more.
proof fn as_many_are_silent(
  config: Config,
  capped: Config,
  before: [Verdict],
  after: [Verdict],
  today: Date,
) {
  require are_milder(config, capped, before, after)
  require are_judged(config, before) and is_best(config, before, today)
  require are_judged(capped, after) and is_best(capped, after, today)
  claim before.count(verdict => verdict.severity == :silent)
    == after.count(verdict => verdict.severity == :silent)

  same_sharings(config, capped, before, after, before.map(verdict => verdict.waiver), today)
  same_sharings(config, capped, before, after, after.map(verdict => verdict.waiver), today)

  // The other silent findings are the allowed ones, which no cap changes.
  silent_are_allowed_or_excused(config, before, today)
  silent_are_allowed_or_excused(capped, after, today)
  prove before.count(verdict => severity_before_waivers(config, verdict) == :silent)
    == after.count(verdict => severity_before_waivers(capped, verdict) == :silent)
}

proof fn silent_are_allowed_or_excused(config: Config, verdicts: [Verdict], today: Date) {
  require are_judged(config, verdicts) and is_best(config, verdicts, today)
  claim verdicts.count(verdict => verdict.severity == :silent)
    == verdicts.count(verdict => severity_before_waivers(config, verdict) == :silent)
      + verdicts.count(verdict => verdict.waiver is not none)
}

// `grown` excuses all that `sharing` does, and the finding at `at` too.
spec fn is_grown(grown: [Size?], sharing: [Size?], at: Int) -> Bool {
  grown.size == sharing.size and every each, pick in grown {
    if each == at or sharing[each] is not none { pick is not none }
  }
}

// `traded` excuses all that `other` does but the finding at `at`, and one more that `sharing`
// excuses. It agrees with the two wherever they agree.
spec fn is_traded(traded: [Size?], sharing: [Size?], other: [Size?], at: Int) -> Bool {
  traded.size == sharing.size == other.size
    and (every each, pick in traded {
      (if sharing[each] == other[each] { pick == other[each] })
        and if each == at { pick is none } else { other[each] is none or pick is not none }
    })
    and any each, pick in traded {
      pick is not none and other[each] is none and sharing[each] is not none
    }
}

spec fn differences(one: [Size?], other: [Size?]) -> Int {
  range_list(0, one.size).count(at => one.get(at) != other.get(at))
}

// Gives the waiver of the finding at `from` to the one at `to`, which has none.
spec fn handed_over(sharing: [Size?], from: Int, to: Int) -> [Size?] {
  require 0 <= from < sharing.size and 0 <= to < sharing.size

  sharing.with_item_at(to, sharing[from]).with_item_at(from, none)
}

proof fn hand_over(
  config: Config,
  verdicts: [Verdict],
  sharing: [Size?],
  from: Int,
  to: Int,
  today: Date,
) {
  require is_sharing(config, verdicts, sharing, today)
  require 0 <= from < sharing.size and 0 <= to < sharing.size and sharing[to] is none
  require sharing[from] is some(used)
    and config.waivers.get(used) is some(waiver)
    and may_excuse(config, waiver, verdicts[to], today)
  claim is_sharing(config, verdicts, handed_over(sharing, from, to), today)
}

// If `other` excuses a finding that `sharing` has no room for, another has its waiver in `sharing`.
proof fn has_a_rival(
  config: Config,
  verdicts: [Verdict],
  sharing: [Size?],
  other: [Size?],
  at: Int,
  today: Date,
) {
  require is_sharing(config, verdicts, sharing, today)
    and is_sharing(config, verdicts, other, today)
  require 0 <= at < sharing.size and sharing[at] is none and other[at] is not none
  require not is_sharing(config, verdicts, sharing.with_item_at(at, other[at]), today)
  claim any rival, pick in sharing { pick == other[at] and other[rival] != pick }

  if other[at] is some(used) {
    prove uses(sharing.with_item_at(at, other[at]), used) > uses(other, used)
  }
}

// If `sharing` can't grow to take in a finding that `other` excuses, `other` can trade that finding
// for one of `sharing`'s. The proof follows the chain of findings that displace one another.
proof fn exchange(
  config: Config,
  verdicts: [Verdict],
  sharing: [Size?],
  other: [Size?],
  at: Int,
  today: Date,
) {
  require is_sharing(config, verdicts, sharing, today)
    and is_sharing(config, verdicts, other, today)
  require verdicts.size <= max_list_size
  require 0 <= at < sharing.size and sharing[at] is none and other[at] is not none
  require every grown: List<Size?> {
    if is_grown(grown, sharing, at) { not is_sharing(config, verdicts, grown, today) }
  }

  decreases differences(sharing, other)
  claim any traded: List<Size?> {
    is_traded(traded, sharing, other, at) and is_sharing(config, verdicts, traded, today)
  }

  prove is_grown(sharing.with_item_at(at, other[at]), sharing, at)

  has_a_rival(config, verdicts, sharing, other, at, today)
  if range_list(0, sharing.size).first_where(
    each => sharing.get(each) == other.get(at) and other.get(each) != other.get(at)
  ) is some(rival) {
    if other[rival] is none {
      hand_over(config, verdicts, other, at, rival, today)
    } else {
      moved = handed_over(sharing, rival, at)
      hand_over(config, verdicts, sharing, rival, at, today)

      // Now it's the rival that lacks a waiver, and the two sharings differ in fewer places.
      exchange(config, verdicts, moved, other, rival, today)

      // A trade of the rival becomes one of `at`, when the rival takes over its waiver.
      prove every traded: List<Size?> {
        if is_traded(traded, moved, other, rival) and is_sharing(config, verdicts, traded, today) {
          is_traded(handed_over(traded, at, rival), sharing, other, at)
            and is_sharing(config, verdicts, handed_over(traded, at, rival), today)
        }
      }
    }
  }
}

// The waivers of just the errors that come before `at`.
spec fn errors_ahead(config: Config, verdicts: [Verdict], at: Int) -> [Size?] {
  claim result.size == verdicts.size

  range_list(0, verdicts.size)
    .map(
      each => if each < at
          and verdicts.get(each) is some(verdict)
          and severity_before_waivers(config, verdict) == :error {
        verdict.waiver
      } else {
        none
      }
    )
}

proof fn crowded_out_by_errors(config: Config, verdicts: [Verdict], at: Int, today: Date) {
  require are_judged(config, verdicts) and is_best(config, verdicts, today)
  require 0 <= at < verdicts.size and verdicts[at].severity == :error

  spec ahead = errors_ahead(config, verdicts, at)
  claim is_sharing(config, verdicts, ahead, today)
  claim every grown: List<Size?> {
    if is_grown(grown, ahead, at) { not is_sharing(config, verdicts, grown, today) }
  }
}

proof fn was_an_error(
  config: Config,
  capped: Config,
  before: [Verdict],
  after: [Verdict],
  at: Int,
  today: Date,
) {
  require are_milder(config, capped, before, after)
  require are_judged(config, before) and is_best(config, before, today)
  require are_judged(capped, after) and is_best(capped, after, today)
  require 0 <= at < after.size and after[at].severity == :error
  claim before[at].severity == :error

  if before[at].waiver is not none {
    ahead = errors_ahead(capped, after, at)
    sharing = before.map(verdict => verdict.waiver)
    crowded_out_by_errors(capped, after, at, today)
    same_sharings(config, capped, before, after, sharing, today)
    exchange(capped, after, ahead, sharing, at, today)

    // The first run could then have excused an earlier error in its place, which would be better.
    prove every traded: List<Size?> {
      if is_traded(traded, ahead, sharing, at) { not is_sharing(capped, after, traded, today) }
    } by {
      same_sharings(config, capped, before, after, traded, today)
      prove not is_no_better(config, traded, before)
    }
  }
}
