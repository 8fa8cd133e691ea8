// The steps from a Policy's claims to the laws in proved.stet.

part of proved

proof fn best_for_config(policy: Policy, config: Config, verdicts: [Verdict], today: Date) {
  require policy.is_of(config) and every verdict in verdicts { policy.is_justified(verdict, today) }
  require every at, waiver in config.waivers {
    if waiver.count is :up_to(limit) | :exactly(limit) { excused_by(at, verdicts) <= limit }
  }

  require every other: List<Size?> {
    if policy.could_share(verdicts, other, today) { policy.is_no_better(other, verdicts) }
  }

  claim is_best(config, verdicts, today)

  prove every verdict in verdicts {
    policy.severity_before_waivers(verdict) == severity_before_waivers(config, verdict)
      and every at, waiver in config.waivers {
        policy.may_excuse(at, verdict, today) == may_excuse(config, waiver, verdict, today)
      }
  } by {
    same_excuses(policy, config, verdict, today)
  }
}

proof fn same_excuses(policy: Policy, config: Config, verdict: Verdict, today: Date) {
  require policy.is_of(config) and policy.is_justified(verdict, today)
  claim policy.severity_before_waivers(verdict) == severity_before_waivers(config, verdict)
  claim every at, waiver in config.waivers {
    policy.may_excuse(at, verdict, today) == may_excuse(config, waiver, verdict, today)
  }

  prove policy.is_forbidden(verdict) == is_banned(config, verdict.finding)
  prove every waiver in config.waivers {
    Scope { codes: waiver.codes, region: waiver.region, message: waiver.message }.covers(
      verdict.finding, policy.groups,
    ) == covers(config, waiver, verdict.finding)
  }
}

// Otherwise, giving the finding that waiver would be a better sharing.
proof fn best_leaves_no_room(config: Config, verdicts: [Verdict], today: Date) {
  require is_best(config, verdicts, today) and verdicts.size <= 1 << 48
  claim leaves_no_room(config, verdicts, today)

  prove every standing, verdict in verdicts {
    every at, waiver in config.waivers {
      if verdict.waiver is none and may_excuse(config, waiver, verdict, today) {
        waiver.count is :up_to(limit) | :exactly(limit) and excused_by(at, verdicts) == limit
      }
    }
  } by {
    waiver_is_full(config, verdicts, standing, at, today)
  }
}

proof fn waiver_is_full(
  config: Config,
  verdicts: [Verdict],
  standing: Size,
  at: Size,
  today: Date,
) {
  require is_best(config, verdicts, today) and verdicts.size <= 1 << 48
  require standing < verdicts.size and at < config.waivers.size
  require verdicts[standing].waiver is none
    and may_excuse(config, config.waivers[at], verdicts[standing], today)
  claim config.waivers[at].count is :up_to(limit) | :exactly(limit)
    and excused_by(at, verdicts) == limit

  sharing = verdicts.map(verdict => verdict.waiver)
  other = sharing.with_item_at(standing, at)

  // `other` excuses one more finding.
  prove not is_no_better(config, other, verdicts)

  // So `other` has to break a rule, and the only one that it can break is this waiver's count.
  prove not is_sharing(config, verdicts, other, today)
}
