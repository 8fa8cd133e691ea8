// Ties the code's test for an attempt to lower to the words in proved.stet.

part of proved

proof fn same_contradictions(
  policy: Policy,
  config: Config,
  codes: Selector,
  region: Region,
  at: Size,
) {
  require policy.is_of(config) and config.settings.get(at) is some(ban) and ban.level == :forbid
  require region.is_in_order()
  claim policy.contradicts(codes, region, at)
    == goes_against(config, codes, region, config.settings[at])

  ban = config.settings[at]
  same_narrowness(policy, config, ban.codes, codes)
  prove every code: Text {
    policy.groups.selects(codes, code) == selects(config, codes, code)
      and policy.groups.selects(ban.codes, code) == selects(config, ban.codes, code)
  }

  first = if region.lines is some(lines) { lines.first } else { 0 }
  prove is_in(region.path, first, region)

  // If they share any place, they share the rule's first one, unless the ban is further in.
  prove if share_a_place(region, ban.region) and not is_more_specific(config, ban, codes, region) {
    is_in(region.path, first, ban.region)
  }
}

proof fn same_notice(
  policy: Policy,
  config: Config,
  notice: Notice,
  verdicts: [Verdict],
  today: Date,
  checked: [Region],
) {
  require policy.is_of(config) and every verdict in verdicts { policy.is_justified(verdict, today) }
  claim policy.is_due(notice, verdicts, today, checked)
    == is_due(config, notice, verdicts, today, checked)

  if notice is :missing_findings(short) and config.waivers.get(short.waiver) is some(waiver) {
    same_beyond_excuse(policy, config, waiver, verdicts, today)
  }

  if notice is :lowering(attempt) and config.settings.get(attempt.ban)?.level == :forbid {
    if attempt.rule is :setting(at) and config.settings.get(at) is some(setting) {
      same_contradictions(policy, config, setting.codes, setting.region, attempt.ban)
    }

    // A waiver goes against a ban by the same test as a setting.
    if attempt.rule is :waiver(at) and config.waivers.get(at) is some(waiver) {
      same_contradictions(policy, config, waiver.codes, waiver.region, attempt.ban)
    }
  }
}

proof fn same_notices(
  policy: Policy,
  config: Config,
  verdicts: [Verdict],
  today: Date,
  checked: [Region],
) {
  require policy.is_of(config) and every verdict in verdicts { policy.is_justified(verdict, today) }
  claim every notice: Notice {
    policy.is_due(notice, verdicts, today, checked)
      == is_due(config, notice, verdicts, today, checked)
  } by {
    same_notice(policy, config, notice, verdicts, today, checked)
  }
}

proof fn overruled_are_told(config: Config, verdicts: [Verdict], notices: [Notice], today: Date) {
  require every verdict in verdicts { names_the_winner(config, verdict) }
  require every attempt: Lowering {
    if is_attempt(config, attempt, verdicts, today) { notices.has(:lowering(attempt)) }
  }

  claim every verdict in verdicts { tells_the_overruled(config, verdict, notices, today) }
}
