// Why tightening changes no severity. In a second run, a finding that uses a slack waiver can have
// the one that its twin had in the first, and that fits the lower counts. The other waivers keep
// their counts. So the tightened Config can excuse the same findings, and proofs/keeping.stet does
// the rest.

part of proved

proof fn recounted_is_accepted(config: Config, tight: Config, counts: [Count?]) {
  require has_no_mistake(config) and differ_only_in_waivers(config, tight)
  require waivers.are_recounted(tight.waivers, config.waivers, counts)
  claim has_no_mistake(tight)
}

spec fn copies(verdicts: [Verdict], finding: Finding) -> Int {
  verdicts.count(verdict => verdict.finding == finding)
}

// Under a checked waiver, each finding in `second` has an identical one of its own in `first`.
spec fn have_twins(config: Config, checked: [Region], first: [Verdict], second: [Verdict]) -> Bool {
  every verdict in second {
    if is_under_checked_waiver(config, checked, verdict.finding) {
      copies(second, verdict.finding) <= copies(first, verdict.finding)
    }
  }
}

proof fn verdicts_agree(
  config: Config,
  checked: [Region],
  run: [Finding],
  other: [Finding],
  first: [Verdict],
  second: [Verdict],
) {
  require agree_where_checked(config, checked, run, other)
  require is_permutation(first.map(verdict => verdict.finding), run)
  require is_permutation(second.map(verdict => verdict.finding), other)
  claim have_twins(config, checked, first, second)

  prove every verdict in second {
    copies(first, verdict.finding) == run.count_of(verdict.finding)
      and copies(second, verdict.finding) == other.count_of(verdict.finding)
  } by {
    copies_in_run(first, run, verdict.finding)
  }
}

proof fn copies_in_run(verdicts: [Verdict], run: [Finding], finding: Finding) {
  require is_permutation(verdicts.map(verdict => verdict.finding), run)
  claim copies(verdicts, finding) == run.count_of(finding)
}

// Gives each finding in `second` the waiver of a twin of its own in `first`, while those last.
spec fn twins_waivers(first: [Verdict], second: [Verdict]) -> [Size?] {
  claim result.size == second.size

  last = second.last() else return []
  rest = second[..second.size - 1]
  twin = first.find_where(verdict => verdict.finding == last.finding)
    else return twins_waivers(first, rest) + [none]
  twins_waivers(first.without(twin), rest) + [first[twin].waiver]
}

proof fn twins_use_no_more(first: [Verdict], second: [Verdict], waiver: Int) {
  decreases second.size
  claim uses(twins_waivers(first, second), waiver) <= excused_by(waiver, first)

  if second.last() is some(last) {
    rest = second[..second.size - 1]
    if first.find_where(verdict => verdict.finding == last.finding) is some(twin) {
      twins_use_no_more(first.without(twin), rest, waiver)
    } else {
      twins_use_no_more(first, rest, waiver)
    }
  }
}

proof fn twin_is_found(first: [Verdict], second: [Verdict], at: Int) {
  require 0 <= at < second.size
  require copies(second, second[at].finding) <= copies(first, second[at].finding)
  decreases second.size
  claim any twin in first {
    twin.finding == second[at].finding and twin.waiver == twins_waivers(first, second)[at]
  }

  last = second[second.size - 1]
  rest = second[..second.size - 1]
  if at < rest.size {
    if first.find_where(verdict => verdict.finding == last.finding) is some(twin) {
      twin_is_found(first.without(twin), rest, at)
    } else {
      twin_is_found(first, rest, at)
    }
  }
}

// As `Policy.is_slack`, from a Config.
spec fn is_slack(
  config: Config,
  slack: [Bool],
  verdicts: [Verdict],
  today: Date,
  checked: [Region],
) -> Bool {
  slack.size == config.waivers.size and every at, waiver in config.waivers {
    if slack[at] {
      is_checked(waiver, checked) and every verdict in verdicts {
        if may_excuse(config, waiver, verdict, today) { is_marked(slack, verdict.waiver) }
      }
    } else {
      not is_checked(waiver, checked)
        or is_full(waiver.count, excused_by(at, verdicts), verdicts.size)
    }
  }
}

// `sharing` excuses the same findings as the verdicts, within the new counts.
spec fn fits_counts(
  config: Config,
  counts: [Count?],
  verdicts: [Verdict],
  sharing: [Size?],
  today: Date,
) -> Bool {
  excuses_the_same(config, verdicts, sharing, today)
    and every at, count in counts { has_room_for(count, uses(sharing, at)) }
}

// The counts are no higher than they were, and enough for what each waiver excused. Only those of
// expired waivers and of checked ones that weren't full have changed.
spec fn are_enough(
  config: Config,
  counts: [Count?],
  verdicts: [Verdict],
  today: Date,
  checked: [Region],
) -> Bool {
  counts.size == config.waivers.size and every at, waiver in config.waivers {
    has_room_for(counts[at], excused_by(at, verdicts))
      and (counts[at] == waiver.count
        or not is_live(waiver, today)
        or (is_checked(waiver, checked)
          and (not is_full(waiver.count, excused_by(at, verdicts), verdicts.size)
            or excused_by(at, verdicts) == 0)))
  }
}

spec fn are_lower(config: Config, counts: [Count?]) -> Bool {
  counts.size == config.waivers.size and every at, waiver in config.waivers {
    if counts[at] is some(count) { is_at_most(count, waiver.count) }
  }
}

// The second run's sharing, but with a twin's waiver in place of each slack one.
spec fn rerouted(slack: [Bool], first: [Verdict], second: [Verdict]) -> [Size?] {
  claim result.size == second.size

  range_list(0, second.size)
    .map(at => if second.get(at) is some(verdict) and not is_marked(slack, verdict.waiver) {
      verdict.waiver
    } else {
      twins_waivers(first, second).get(at) else none
    })
}

// A finding that uses a slack waiver has a twin that uses one too.
proof fn twin_may_stand_in(
  config: Config,
  slack: [Bool],
  first: [Verdict],
  second: [Verdict],
  at: Int,
  today: Date,
  checked: [Region],
) {
  require are_judged(config, first) and are_judged(config, second) and 0 <= at < second.size
  require uses_fairly(config, first, today) and uses_fairly(config, second, today)
  require is_slack(config, slack, first, today, checked)
    and have_twins(config, checked, first, second)
  require is_marked(slack, second[at].waiver)
  claim twins_waivers(first, second)[at] is some(used)
    and is_marked(slack, used)
    and config.waivers.get(used) is some(waiver)
    and may_excuse(config, waiver, second[at], today)

  twin_is_found(first, second, at)
}

proof fn rerouted_fits(
  config: Config,
  counts: [Count?],
  slack: [Bool],
  first: [Verdict],
  second: [Verdict],
  today: Date,
  checked: [Region],
) {
  require are_judged(config, first) and are_judged(config, second)
  require uses_fairly(config, first, today) and uses_fairly(config, second, today)
  require is_slack(config, slack, first, today, checked)
    and have_twins(config, checked, first, second)
  require are_enough(config, counts, first, today, checked)
  claim fits_counts(config, counts, second, rerouted(slack, first, second), today)

  sharing = rerouted(slack, first, second)
  twins = twins_waivers(first, second)
  prove every at, verdict in second {
    if is_marked(slack, verdict.waiver) {
      twins[at] is some(used)
        and is_marked(slack, used)
        and config.waivers.get(used) is some(waiver)
        and may_excuse(config, waiver, verdict, today)
    }
  } by {
    twin_may_stand_in(config, slack, first, second, at, today, checked)
  }

  prove every at, count in counts {
    if slack[at] { has_room_for(count, uses(sharing, at)) }
  } by {
    twins_use_no_more(first, second, at)
    prove uses(sharing, at) <= uses(twins, at)
  }

  prove every at, count in counts {
    if not slack[at] { has_room_for(count, uses(sharing, at)) }
  } by {
    others_have_room(config, counts, slack, first, second, at, today, checked)
  }
}

// A waiver that isn't slack has kept its count, unless it could excuse nothing in either run.
proof fn others_have_room(
  config: Config,
  counts: [Count?],
  slack: [Bool],
  first: [Verdict],
  second: [Verdict],
  at: Int,
  today: Date,
  checked: [Region],
) {
  require uses_fairly(config, second, today) and are_enough(config, counts, first, today, checked)
  require is_slack(config, slack, first, today, checked)
    and have_twins(config, checked, first, second)
  require 0 <= at < slack.size and not slack[at]
  claim has_room_for(counts[at], excused_by(at, second))
}

proof fn counts_suffice(
  policy: Policy,
  config: Config,
  first: [Verdict],
  second: [Verdict],
  today: Date,
  checked: [Region],
) {
  require policy.is_of(config) and every verdict in first { policy.is_justified(verdict, today) }
  require any slack: List<Bool> { policy.is_slack(slack, first, today, checked) }
  require are_judged(config, first) and is_best(config, first, today)
  require are_judged(config, second) and is_best(config, second, today)
  require have_twins(config, checked, first, second)

  spec counts = policy.needed_counts(first, today, checked)
  claim are_lower(config, counts)
  claim any sharing: List<Size?> { fits_counts(config, counts, second, sharing, today) }

  best_is_fair(config, first, today)
  same_checks(config, checked)
  prove are_enough(config, counts, first, today, checked)
  prove every verdict in first {
    every at, waiver in config.waivers {
      policy.may_excuse(at, verdict, today) == may_excuse(config, waiver, verdict, today)
    }
  } by {
    same_excuses(policy, config, verdict, today)
  }

  prove every slack: List<Bool> {
    if policy.is_slack(slack, first, today, checked) {
      fits_counts(config, counts, second, rerouted(slack, first, second), today)
    }
  } by {
    rerouted_fits(config, counts, slack, first, second, today, checked)
  }
}

proof fn recounted_changes_nothing(
  config: Config,
  tight: Config,
  counts: [Count?],
  before: [Verdict],
  after: [Verdict],
  today: Date,
) {
  require are_lower(config, counts) and waivers.are_recounted(tight.waivers, config.waivers, counts)
  require any sharing: List<Size?> { fits_counts(config, counts, before, sharing, today) }
  require are_alike(config, tight, before, after)
  require are_judged(config, before) and is_best(config, before, today)
  require are_judged(tight, after) and is_best(tight, after, today)
  claim before.map(verdict => (verdict.finding, verdict.severity))
    == after.map(verdict => (verdict.finding, verdict.severity))

  kept = waivers.positions_kept(counts)
  prove every sharing: List<Size?> {
    if fits_counts(config, counts, before, sharing, today) {
      before.map(verdict => (verdict.finding, verdict.severity))
        == after.map(verdict => (verdict.finding, verdict.severity))
    }
  } by {
    recounted_fits(config, tight, counts, before, sharing, today)
    same_severities(config, tight, kept, before, after, sharing, today)
  }
}

proof fn recounted_fits(
  config: Config,
  tight: Config,
  counts: [Count?],
  verdicts: [Verdict],
  sharing: [Size?],
  today: Date,
) {
  require counts.size == config.waivers.size
    and waivers.are_recounted(tight.waivers, config.waivers, counts)
  require fits_counts(config, counts, verdicts, sharing, today)
  claim fits_the_kept(tight, waivers.positions_kept(counts), sharing)

  // A waiver that has gone has room for no finding.
  prove every pick in sharing {
    if pick is some(was) {
      uses(sharing, was) > 0 and waivers.positions_kept(counts).has(was)
    }
  }
}
