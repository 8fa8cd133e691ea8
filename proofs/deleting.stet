// Why deleting idle waivers changes no severity. Each run's sharing would also do for the other,
// and each is the best for its own, so they excuse the same findings.

part of proved

proof fn used_are_kept(
  policy: Policy,
  config: Config,
  kept: [Size],
  report: Report,
  today: Date,
  checked: [Region],
) {
  require policy.is_of(config) and keeps_the_needed(config, kept, report)
  require every verdict in report.verdicts { policy.is_justified(verdict, today) }
  require every notice: Notice {
    report.notices.has(notice) == policy.is_due(notice, report.verdicts, today, checked)
  }

  claim every verdict in report.verdicts {
    if verdict.waiver is some(at) { kept.has(at) }
  }
}

proof fn same_are_excused(
  config: Config,
  fewer: Config,
  kept: [Size],
  before: [Verdict],
  after: [Verdict],
  today: Date,
) {
  require kept.all_distinct(at => at) and fewer.waivers.size == kept.size
  require every now, was in kept { config.waivers.get(was) == fewer.waivers[now] }
  require every verdict in before {
    if verdict.waiver is some(at) { kept.has(at) }
  }

  require are_alike(config, fewer, before, after)
  require is_best(config, before, today) and is_best(fewer, after, today)
  claim every at, verdict in before { (verdict.waiver is none) == (after[at].waiver is none) }

  in_fewer = before.map(verdict => if verdict.waiver is some(was) { kept.find(was) } else { none })
  in_all = after.map(verdict => if verdict.waiver is some(now) { kept.get(now) } else { none })
  renumber(config, fewer, before, after, before.map(verdict => verdict.waiver), in_fewer, today)
  renumber(fewer, config, after, before, after.map(verdict => verdict.waiver), in_all, today)
  prove every at, verdict in before { (verdict.waiver is none) == (after[at].waiver is none) } by {
    neither_is_ahead(config, fewer, before, after, in_all, in_fewer, at)
  }
}

// A sharing is still one when its waivers are given other positions.
proof fn renumber(
  from: Config,
  to: Config,
  verdicts: [Verdict],
  others: [Verdict],
  sharing: [Size?],
  moved: [Size?],
  today: Date,
) {
  require are_alike(from, to, verdicts, others) and is_sharing(from, verdicts, sharing, today)
  require moved.size == sharing.size and every at, pick in moved {
    if pick is some(now) {
      sharing[at] is some(was)
        and to.waivers.get(now) == from.waivers.get(was)
        and every other in 0..moved.size { moved[other] != pick or sharing[other] == sharing[at] }
    }
  }

  claim is_sharing(to, others, moved, today)
}
