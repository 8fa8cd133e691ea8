// Ties the code's count of the findings that appeared for a waiver to the words in proved.stet.

part of proved

proof fn same_beyond_excuse(
  policy: Policy,
  config: Config,
  waiver: Waiver,
  verdicts: [Verdict],
  today: Date,
) {
  require policy.is_of(config) and every verdict in verdicts { policy.is_justified(verdict, today) }
  claim policy.beyond_excuse(
    Scope { codes: waiver.codes, region: waiver.region, message: waiver.message },
    verdicts,
  ) == beyond_excuse(config, waiver, verdicts)

  prove every verdict in verdicts {
    policy.is_beyond_excuse(verdict)
      == (severity_before_waivers(config, verdict) == :silent or is_banned(config, verdict.finding))
  }
}

proof fn missing_is_told(config: Config, at: Size, report: Report, today: Date, checked: [Region]) {
  require at < config.waivers.size
  require is_best(config, report.verdicts, today) and leaves_no_room(config, report.verdicts, today)
  require every notice: Notice {
    report.notices.has(notice) == is_due(config, notice, report.verdicts, today, checked)
  }

  claim tells_what_is_missing(config, at, report, today, checked)

  waiver = config.waivers[at]
  if is_live(waiver, today) and waiver.count is :exactly(expected) {
    has_room = excused_by(at, report.verdicts) != expected

    // A waiver with room leaves nothing standing that it could excuse.
    prove if has_room {
      appeared_for(config, at, waiver, report.verdicts)
        == excused_by(at, report.verdicts) + beyond_excuse(config, waiver, report.verdicts)
    }
  }
}
