// Why deleting idle waivers changes no severity. The run's own sharing uses none of them, which is
// all that proofs/keeping.stet needs.

part of proved

proof fn used_are_kept(
  policy: Policy,
  config: Config,
  kept: [Size],
  report: Report,
  today: Date,
  checked: [Region],
) {
  require policy.is_of(config) and keeps_the_needed(config, kept, report)
  require every verdict in report.verdicts { policy.is_justified(verdict, today) }
  require every notice: Notice {
    report.notices.has(notice) == policy.is_due(notice, report.verdicts, today, checked)
  }

  claim every verdict in report.verdicts {
    if verdict.waiver is some(at) { kept.has(at) }
  }
}
