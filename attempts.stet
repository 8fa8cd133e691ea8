// Finds the attempts to lower a ban, which is a setting whose level is `forbid`.

part of waivers

// A setting, a waiver or a cap, by its position in the Config's list.
pub type Rule = setting(Size) | waiver(Size) | cap(Size)

// A rule that tried to lower a forbidden code, and the position of the setting that forbids it.
pub data Lowering { rule: Rule, ban: Size }

// Returns the attempts that a list of rules makes whatever a run finds, in the report's order.
// `rule_at` names the rule that has each scope, or gives none for one that lowers nothing.
fn fixed_attempts(
  scopes: [Scope],
  rule_at: pure fn(Size) -> Rule?,
  bans: Bans,
  settings: Settings,
  groups: Groups,
) -> List<Lowering> {
  proved require bans.are_of(settings)
  claim every attempt: Lowering {
    result.has(attempt) == any at, scope in scopes {
      rule_at(at) == attempt.rule and contradicts_ban(scope, attempt.ban, settings, groups)
    }
  }

  var attempts = List<Lowering>()
  for done, next in scopes {
    invariant every attempt: Lowering {
      attempts.has(attempt) == any at, scope in scopes[..done] {
        rule_at(at) == attempt.rule and contradicts_ban(scope, attempt.ban, settings, groups)
      }
    }

    rule = rule_at(done) else continue
    var contradicted = bans.contradicted_by(next, settings, groups)
    contradicted.sort()
    attempts.append(contradicted.map(ban => Lowering { rule, ban }))
  }

  attempts
}

// Returns all of a run's attempts, in the report's order.
//
// Waivers and caps apply after the settings, so each that covers a forbidden finding is an attempt,
// even if it's less specific than the ban. A cap is one only then, since a cap for a folder often
// lies inside a ban, and its author needn't mend that.
fn Policy.attempts(self, verdicts: [Verdict], today: Date) -> List<Lowering> {
  claim every attempt: Lowering { result.has(attempt) == @is_attempt(attempt, verdicts, today) }

  var found = Set.of(
    @waiver_attempts.filter(
      attempt => attempt.rule is :waiver(at) and not @waivers.list[at].has_expired(today)
    )
  )
  for done, verdict in verdicts {
    invariant every attempt: Lowering {
      found.has(attempt)
        == (attempt.rule is not :setting(_) and @is_attempt(attempt, verdicts[..done], today))
    }

    if verdict.setting is some(ban) and @is_forbidden(verdict) {
      waivers = @waivers.covering(verdict.finding, @groups, today)
      found.extend(waivers.map(at => Lowering { rule: :waiver(at), ban }))
      caps = @caps.covering(verdict.finding, @groups)
      found.extend(caps.map(at => Lowering { rule: :cap(at), ban }))
    }
  }

  @setting_attempts + found.keys().sorted_by(attempt => place_in_report(attempt))
}

fn place_in_report(attempt: Lowering) -> (Int, Size, Size) {
  match attempt.rule {
    :setting(at) => (0, at, attempt.ban)
    :waiver(at) => (1, at, attempt.ban)
    :cap(at) => (2, at, attempt.ban)
  }
}
