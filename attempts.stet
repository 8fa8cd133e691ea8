// Finds the attempts to lower a ban, which is a setting whose level is `forbid`.

part of waivers

// A setting, a waiver or a cap, by its position in the Config's list.
pub type Rule = setting(Size) | waiver(Size) | cap(Size)

// A rule that tried to lower a forbidden code, and the position of the setting that forbids it.
pub data Lowering { rule: Rule, ban: Size }

fn Policy.setting_lowerings(self) -> List<Lowering> {
  claim every attempt: Lowering {
    result.has(attempt) == (attempt.rule is :setting(at) and @setting_lowers(at, attempt.ban))
  }

  @settings_against_bans.map(((at, ban)) => Lowering { rule: :setting(at), ban })
}

// A waiver applies after the settings, so even one that's less specific than a ban is an attempt to
// lower it, as soon as it covers a forbidden finding.
fn Policy.waiver_lowerings(self, verdicts: [Verdict], today: Date) -> List<Lowering> {
  claim every attempt: Lowering {
    result.has(attempt)
      == (attempt.rule is :waiver(at) and @waiver_lowers(at, attempt.ban, verdicts, today))
  }

  var pairs =
    Set.of(@waivers_against_bans.filter(((at, _)) => not @waivers.list[at].has_expired(today)))
  for done, verdict in verdicts {
    invariant every at: Size, ban: Size {
      pairs.has((at, ban)) == @waiver_lowers(at, ban, verdicts[..done], today)
    }

    if verdict.setting is some(ban) and @is_forbidden(verdict) {
      add_pairs(edit pairs, @waivers.covering(verdict.finding, @groups, today), ban)
    }
  }

  in_order(pairs, at => :waiver(at))
}

// A cap for a folder often lies inside a ban, and its author needn't mend that. So it's an attempt
// to lower only when it covers a forbidden finding.
fn Policy.cap_lowerings(self, verdicts: [Verdict]) -> List<Lowering> {
  claim every attempt: Lowering {
    result.has(attempt) == (attempt.rule is :cap(at) and @cap_lowers(at, attempt.ban, verdicts))
  }

  var pairs = Set<(Size, Size)>()
  for done, verdict in verdicts {
    invariant every at: Size, ban: Size {
      pairs.has((at, ban)) == @cap_lowers(at, ban, verdicts[..done])
    }

    if verdict.setting is some(ban) and @is_forbidden(verdict) {
      add_pairs(edit pairs, @caps.covering(verdict.finding, @groups), ban)
    }
  }

  in_order(pairs, at => :cap(at))
}

// Each pair has the positions of a waiver or a cap, and of a ban.
fn add_pairs(edit pairs: Set<(Size, Size)>, rules: [Size], ban: Size) {
  claim every at: Size, other: Size {
    pairs.has((at, other)) == ((old pairs).has((at, other)) or (other == ban and rules.has(at)))
  }

  for at in rules { pairs.add((at, ban)) }
}

fn in_order(pairs: Set<(Size, Size)>, rule_at: pure fn(Size) -> Rule) -> List<Lowering> {
  claim every attempt: Lowering {
    result.has(attempt)
      == (attempt.rule is :waiver(at) | :cap(at)
        and attempt.rule == rule_at(at)
        and pairs.has((at, attempt.ban)))
  }

  sorted = pairs.keys().sorted()
  sorted.map(((at, ban)) => Lowering { rule: rule_at(at), ban })
}
