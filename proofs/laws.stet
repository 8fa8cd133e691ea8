// The steps from a Policy's claims to the laws in proved.stet, and what they all need of one run.

part of proved

// These serve all of the proofs. No definition in proved.stet itself may use them.
import /rules/levels
import /rules/matching { is_marked, uses }
import /rules/proofs/sizes { max_list_size }
import /rules/scopes { Scope }
import /rules/sharing { is_full }
import /rules/waiver { was_checked }

proof fn best_for_config(policy: Policy, config: Config, verdicts: [Verdict], today: Date) {
  require policy.is_of(config) and every verdict in verdicts { policy.is_justified(verdict, today) }
  require every at, waiver in config.waivers {
    if waiver.count is :up_to(limit) | :exactly(limit) { excused_by(at, verdicts) <= limit }
  }

  require every other: List<Size?> {
    if policy.could_share(verdicts, other, today) { policy.is_no_better(other, verdicts) }
  }

  claim is_best(config, verdicts, today)

  prove every verdict in verdicts {
    policy.severity_before_waivers(verdict) == severity_before_waivers(config, verdict)
      and every at, waiver in config.waivers {
        policy.may_excuse(at, verdict, today) == may_excuse(config, waiver, verdict, today)
      }
  } by {
    same_excuses(policy, config, verdict, today)
  }
}

proof fn same_excuses(policy: Policy, config: Config, verdict: Verdict, today: Date) {
  require policy.is_of(config) and policy.is_justified(verdict, today)
  claim policy.severity_before_waivers(verdict) == severity_before_waivers(config, verdict)
  claim policy.is_forbidden(verdict) == is_banned(config, verdict.finding)
  claim every at, waiver in config.waivers {
    policy.may_excuse(at, verdict, today) == may_excuse(config, waiver, verdict, today)
  }

  prove every waiver in config.waivers {
    Scope { codes: waiver.codes, region: waiver.region, message: waiver.message }.covers(
      verdict.finding, policy.groups,
    ) == covers(config, waiver, verdict.finding)
  }
}

proof fn same_checks(config: Config, checked: [Region]) {
  require every waiver in config.waivers { waiver.region.is_in_order() }
  claim every waiver in config.waivers {
    was_checked(waiver, checked) == is_checked(waiver, checked)
  }
}

// Otherwise, giving the finding that waiver would be a better sharing.
proof fn best_leaves_no_room(config: Config, verdicts: [Verdict], today: Date) {
  require is_best(config, verdicts, today) and verdicts.size <= max_list_size
  claim leaves_no_room(config, verdicts, today)

  prove every standing, verdict in verdicts {
    every at, waiver in config.waivers {
      if verdict.waiver is none and may_excuse(config, waiver, verdict, today) {
        waiver.count is :up_to(limit) | :exactly(limit) and excused_by(at, verdicts) == limit
      }
    }
  } by {
    waiver_is_full(config, verdicts, standing, at, today)
  }
}

proof fn waiver_is_full(
  config: Config,
  verdicts: [Verdict],
  standing: Size,
  at: Size,
  today: Date,
) {
  require is_best(config, verdicts, today) and verdicts.size <= max_list_size
  require standing < verdicts.size and at < config.waivers.size
  require verdicts[standing].waiver is none
    and may_excuse(config, config.waivers[at], verdicts[standing], today)
  claim config.waivers[at].count is :up_to(limit) | :exactly(limit)
    and excused_by(at, verdicts) == limit

  sharing = verdicts.map(verdict => verdict.waiver)
  other = sharing.with_item_at(standing, at)

  // `other` excuses one more finding.
  prove not is_no_better(config, other, verdicts)

  // So `other` has to break a rule, and the only one that it can break is this waiver's count.
  prove not is_sharing(config, verdicts, other, today)
}

// The verdict has the right setting and cap, and their severity unless a waiver makes it silent.
spec fn is_judged(config: Config, verdict: Verdict) -> Bool {
  names_the_winner(config, verdict)
    and has_its_own_cap(config, verdict)
    and passes_over_no_cap(config, verdict)
    and (if verdict.setting is some(at) {
      config.settings.get(at) is some(chosen)
        and names(config, chosen.codes, chosen.region, verdict.finding)
    })
    and verdict.severity
      == if verdict.waiver is none { severity_before_waivers(config, verdict) } else { :silent }
}

spec fn are_judged(config: Config, verdicts: [Verdict]) -> Bool {
  verdicts.size <= max_list_size and every verdict in verdicts { is_judged(config, verdict) }
}

proof fn settled_for_config(
  policy: Policy,
  config: Config,
  run: [Finding],
  today: Date,
  checked: [Region],
) {
  require policy.is_of(config)
  claim if policy.settle(run, today, checked) returns report {
    are_judged(config, report.verdicts) and is_best(config, report.verdicts, today)
  }

  verdicts = policy.settle(run, today, checked).verdicts
  prove every verdict in verdicts { is_judged(config, verdict) } by {
    winner_for_config(policy, config, verdict, today)
    chosen_names_it(policy, config, verdict, today)
    cap_for_config(policy, config, verdict, today)
  }

  best_for_config(policy, config, verdicts, today)
}

// Whether a waiver with this count may excuse `used` findings. One that has gone has no count.
spec fn has_room_for(count: Count?, used: Int) -> Bool {
  kept = count else return used == 0
  if kept is :up_to(limit) | :exactly(limit) { used <= limit } else { true }
}

// Each waiver excuses only what it may, and no more than its count.
spec fn uses_fairly(config: Config, verdicts: [Verdict], today: Date) -> Bool {
  (every verdict in verdicts {
    if verdict.waiver is some(used) {
      config.waivers.get(used) is some(waiver) and may_excuse(config, waiver, verdict, today)
    }
  }) and every at, waiver in config.waivers { has_room_for(waiver.count, excused_by(at, verdicts)) }
}

proof fn best_is_fair(config: Config, verdicts: [Verdict], today: Date) {
  require is_best(config, verdicts, today)
  claim uses_fairly(config, verdicts, today)
}
