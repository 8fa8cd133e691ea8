// Why deleting idle waivers changes no severity. Each run's sharing would also do for the other,
// and each is the best for its own, so they excuse the same findings.

part of proved

// Only the waivers differ between these two runs.
spec fn are_alike(config: Config, other: Config, verdicts: [Verdict], others: [Verdict]) -> Bool {
  config.settings == other.settings
    and config.groups == other.groups
    and verdicts.size == others.size <= 1 << 48
    and every at, verdict in verdicts {
      verdict.finding == others[at].finding
        and severity_before_waivers(config, verdict) == severity_before_waivers(other, others[at])
    }
}

proof fn judged_alike(
  policy: Policy,
  tidied: Policy,
  config: Config,
  fewer: Config,
  before: [Verdict],
  after: [Verdict],
  today: Date,
) {
  require policy.is_of(config) and tidied.is_of(fewer) and policy.judges_like(tidied)
  require config.groups == fewer.groups and before.size <= 1 << 48
  require before.map(verdict => verdict.finding) == after.map(verdict => verdict.finding)
  require every verdict in before { policy.is_justified(verdict, today) }
  require every verdict in after { tidied.is_justified(verdict, today) }
  claim are_alike(config, fewer, before, after)
  claim every at, verdict in before {
    if (verdict.waiver is none) == (after[at].waiver is none) {
      verdict.severity == after[at].severity
    }
  }
}

proof fn used_are_kept(
  policy: Policy,
  config: Config,
  kept: [Size],
  report: Report,
  today: Date,
  checked: [Region],
) {
  require policy.is_of(config) and keeps_the_needed(config, kept, report)
  require every verdict in report.verdicts { policy.is_justified(verdict, today) }
  require every notice: Notice {
    report.notices.has(notice) == policy.is_due(notice, report.verdicts, today, checked)
  }

  claim every verdict in report.verdicts {
    if verdict.waiver is some(at) { kept.has(at) }
  }
}

proof fn same_are_excused(
  config: Config,
  fewer: Config,
  kept: [Size],
  before: [Verdict],
  after: [Verdict],
  today: Date,
) {
  require kept.all_distinct(at => at) and fewer.waivers.size == kept.size
  require every now, was in kept { config.waivers.get(was) == fewer.waivers[now] }
  require every verdict in before {
    if verdict.waiver is some(at) { kept.has(at) }
  }

  require are_alike(config, fewer, before, after)
  require is_best(config, before, today) and is_best(fewer, after, today)
  claim every at, verdict in before { (verdict.waiver is none) == (after[at].waiver is none) }

  in_fewer = before.map(verdict => if verdict.waiver is some(was) { kept.find(was) } else { none })
  in_all = after.map(verdict => if verdict.waiver is some(now) { kept.get(now) } else { none })
  renumber(config, fewer, before, after, before.map(verdict => verdict.waiver), in_fewer, today)
  renumber(fewer, config, after, before, after.map(verdict => verdict.waiver), in_all, today)
  prove every at, verdict in before { (verdict.waiver is none) == (after[at].waiver is none) } by {
    neither_is_ahead(config, fewer, before, after, in_all, in_fewer, at)
  }
}

// A sharing is still one when its waivers are given other positions.
proof fn renumber(
  from: Config,
  to: Config,
  verdicts: [Verdict],
  others: [Verdict],
  sharing: [Size?],
  moved: [Size?],
  today: Date,
) {
  require are_alike(from, to, verdicts, others) and is_sharing(from, verdicts, sharing, today)
  require moved.size == sharing.size and every at, pick in moved {
    if pick is some(now) {
      sharing[at] is some(was)
        and to.waivers.get(now) == from.waivers.get(was)
        and every other in 0..moved.size { moved[other] != pick or sharing[other] == sharing[at] }
    }
  }

  claim is_sharing(to, others, moved, today)
}

// If the runs differed on a finding, they'd also differ on one that comes before it.
proof fn neither_is_ahead(
  config: Config,
  fewer: Config,
  before: [Verdict],
  after: [Verdict],
  in_all: [Size?],
  in_fewer: [Size?],
  at: Int,
) {
  require are_alike(config, fewer, before, after) and 0 <= at < before.size
  require is_no_better(config, in_all, before) and is_no_better(fewer, in_fewer, after)
  require every each, verdict in before {
    (in_fewer[each] is none) == (verdict.waiver is none)
      and (in_all[each] is none) == (after[each].waiver is none)
  }

  decreases turn(config, before, at)
  claim (before[at].waiver is none) == (after[at].waiver is none)

  prove every earlier, verdict in before {
    if turn(config, before, earlier) < turn(config, before, at) {
      (verdict.waiver is none) == (after[earlier].waiver is none)
    }
  } by {
    neither_is_ahead(config, fewer, before, after, in_all, in_fewer, earlier)
  }
}

spec fn turn(config: Config, verdicts: [Verdict], at: Int) -> Int {
  require 0 <= at < verdicts.size

  if severity_before_waivers(config, verdicts[at]) == :error { at } else { verdicts.size + at }
}
