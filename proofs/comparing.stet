// Compares two runs of the same findings, under Configs that differ only in their waivers.

part of proved

spec fn differ_only_in_waivers(config: Config, other: Config) -> Bool {
  identical(other, Config { ..config, waivers: other.waivers })
}

// The two runs are the same until the waivers are shared out.
spec fn are_alike(config: Config, other: Config, verdicts: [Verdict], others: [Verdict]) -> Bool {
  config.settings == other.settings
    and config.groups == other.groups
    and verdicts.size == others.size <= max_list_size
    and every at, verdict in verdicts {
      verdict.finding == others[at].finding
        and severity_before_waivers(config, verdict) == severity_before_waivers(other, others[at])
    }
}

proof fn judged_the_same(config: Config, other: Config, verdicts: [Verdict], others: [Verdict]) {
  require differ_only_in_waivers(config, other)
  require are_judged(config, verdicts) and are_judged(other, others)
  require verdicts.map(verdict => verdict.finding) == others.map(verdict => verdict.finding)
  claim are_alike(config, other, verdicts, others)

  // The waivers have no say in which setting wins.
  prove every at, verdict in verdicts {
    severity_before_waivers(config, verdict) == severity_before_waivers(other, others[at])
  } by {
    // So the same one wins in both runs.
    same_setting(config, other, verdict, others[at])
  }
}

proof fn same_setting(config: Config, other: Config, one: Verdict, another: Verdict) {
  require differ_only_in_waivers(config, other) and one.finding == another.finding
  require is_judged(config, one) and is_judged(other, another)
  claim severity_before_waivers(config, one) == severity_before_waivers(other, another)

  // Only one setting can win.
  prove one.setting == another.setting
}

// If the runs differed on a finding, they'd also differ on one that comes before it.
proof fn neither_is_ahead(
  config: Config,
  fewer: Config,
  before: [Verdict],
  after: [Verdict],
  in_all: [Size?],
  in_fewer: [Size?],
  at: Int,
) {
  require are_alike(config, fewer, before, after) and 0 <= at < before.size
  require is_no_better(config, in_all, before) and is_no_better(fewer, in_fewer, after)
  require every each, verdict in before {
    (in_fewer[each] is none) == (verdict.waiver is none)
      and (in_all[each] is none) == (after[each].waiver is none)
  }

  decreases turn(config, before, at)
  claim (before[at].waiver is none) == (after[at].waiver is none)

  prove every earlier, verdict in before {
    if turn(config, before, earlier) < turn(config, before, at) {
      (verdict.waiver is none) == (after[earlier].waiver is none)
    }
  } by {
    neither_is_ahead(config, fewer, before, after, in_all, in_fewer, earlier)
  }
}

spec fn turn(config: Config, verdicts: [Verdict], at: Int) -> Int {
  require 0 <= at < verdicts.size

  if severity_before_waivers(config, verdicts[at]) == :error { at } else { verdicts.size + at }
}
