// Finds the attempts to lower a ban, which is a setting whose level is `forbid`.

part of waivers

// A setting, a waiver or a cap, by its position in the Config's list.
pub type Rule = setting(Size) | waiver(Size) | cap(Size)

// A rule that tried to lower a forbidden code, and the position of the setting that forbids it.
pub data Lowering { rule: Rule, ban: Size }

// Returns the attempts that a list of rules makes whatever a run finds, in the report's order.
// `rule_at` names the rule that has each scope, or gives none for one that lowers nothing.
fn fixed_attempts(
  scopes: [Scope],
  rule_at: pure fn(Size) -> Rule?,
  bans: Bans,
  settings: Settings,
  groups: Groups,
) -> List<Lowering> {
  proved require bans.are_of(settings)
  claim every attempt: Lowering {
    result.has(attempt) == any at, scope in scopes {
      rule_at(at) == attempt.rule and contradicts_ban(scope, attempt.ban, settings, groups)
    }
  }

  var attempts = List<Lowering>()
  for done, next in scopes {
    invariant every attempt: Lowering {
      attempts.has(attempt) == any at, scope in scopes[..done] {
        rule_at(at) == attempt.rule and contradicts_ban(scope, attempt.ban, settings, groups)
      }
    }

    rule = rule_at(done) else continue
    var contradicted = bans.contradicted_by(next, settings, groups)
    contradicted.sort()
    attempts.append(contradicted.map(ban => Lowering { rule, ban }))
  }

  attempts
}

// Returns all the attempts that a report has, in its order.
fn Policy.attempts(self, verdicts: [Verdict], today: Date) -> List<Lowering> {
  claim every attempt: Lowering { result.has(attempt) == @is_attempt(attempt, verdicts, today) }

  var attempts = @waiver_attempts.filter(
    attempt => attempt.rule is :waiver(at) and not @waivers.list[at].has_expired(today)
  )
  attempts.append(@attempts_in_run(verdicts, today))

  // A waiver inside a ban is now there twice if it also covers one of that ban's findings.
  sort_without_repeats(edit attempts)
  @setting_attempts + attempts
}

// Waivers and caps apply after the settings, so each that covers a forbidden finding is an attempt,
// even if it's less specific than the ban. A cap is one only then, since a cap for a folder often
// lies inside a ban, and its author needn't mend that.
fn Policy.attempts_in_run(self, verdicts: [Verdict], today: Date) -> List<Lowering> {
  claim every attempt: Lowering {
    result.has(attempt) == any verdict in verdicts { @is_attempt_on(attempt, verdict, today) }
  }

  // Two sets come out nearer to the report's order than one, and so are sorted sooner.
  var by_waivers = Set<Lowering>(), by_caps = Set<Lowering>()
  for done, verdict in verdicts {
    invariant every attempt: Lowering {
      (by_waivers.has(attempt) or by_caps.has(attempt))
        == any earlier in verdicts[..done] { @is_attempt_on(attempt, earlier, today) }
    }

    if verdict.setting is some(ban) and @is_forbidden(verdict) {
      finding = verdict.finding
      add_each(edit by_waivers, @waivers.covering(finding, @groups, today), at => :waiver(at), ban)
      add_each(edit by_caps, @caps.covering(finding, @groups), at => :cap(at), ban)
    }
  }

  by_waivers.keys() + by_caps.keys()
}

// Adds an attempt on a ban for the rule at each of these positions.
fn add_each(
  edit attempts: Set<Lowering>,
  positions: [Size],
  rule_at: pure fn(Size) -> Rule,
  ban: Size,
) {
  claim every attempt: Lowering {
    attempts.has(attempt)
      == ((old attempts).has(attempt)
        or (attempt.ban == ban and any at in positions { rule_at(at) == attempt.rule }))
  }

  for at in positions { attempts.add(Lowering { rule: rule_at(at), ban }) }
}

fn sort_without_repeats(edit attempts: List<Lowering>) {
  claim every attempt: Lowering { attempts.has(attempt) == (old attempts).has(attempt) }

  attempts.sort_by(attempt => place_in_report(attempt))
  attempts.dedup()
}

fn place_in_report(attempt: Lowering) -> (Int, Size, Size) {
  match attempt.rule {
    :setting(at) => (0, at, attempt.ban)
    :waiver(at) => (1, at, attempt.ban)
    :cap(at) => (2, at, attempt.ban)
  }
}
