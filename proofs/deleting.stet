// Why deleting idle waivers changes no severity. The run's own sharing uses none of them, which is
// all that proofs/keeping.stet needs.

part of proved

proof fn used_are_kept(
  policy: Policy,
  config: Config,
  kept: [Size],
  report: Report,
  today: Date,
  checked: [Region],
) {
  require policy.is_of(config) and keeps_the_needed(config, kept, report)
  require every verdict in report.verdicts { policy.is_justified(verdict, today) }
  require every notice: Notice {
    report.notices.has(notice) == policy.is_due(notice, report.verdicts, today, checked)
  }

  claim every verdict in report.verdicts {
    if verdict.waiver is some(at) { kept.has(at) }
  }
}

proof fn own_sharing_fits(
  config: Config,
  fewer: Config,
  kept: [Size],
  verdicts: [Verdict],
  today: Date,
) {
  require fewer.waivers.size == kept.size
    and every now, was in kept { config.waivers.get(was) == fewer.waivers[now] }
  require is_best(config, verdicts, today) and every verdict in verdicts {
    if verdict.waiver is some(at) { kept.has(at) }
  }

  spec sharing = verdicts.map(verdict => verdict.waiver)
  claim excuses_the_same(config, verdicts, sharing, today) and fits_the_kept(fewer, kept, sharing)
}
