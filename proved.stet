// The rules that users rely on, stated from a Config in the spec's words. The definitions here
// deliberately share nothing with the code. The package's users can't import this file.

part proofs/adopting
part proofs/capping
part proofs/comparing
part proofs/deleting
part proofs/keeping
part proofs/laws
part proofs/lowering
part proofs/missing
part proofs/precedence
part proofs/tightening

import time { Date }
import ./waivers {
  Cap, Config, Count, Finding, GroupOrRule, InvalidRule, Location, Lowering, Notice, Policy, Region,
  Report, Selector, Setting, Severity, Shortfall, SpareRoom, Verdict, Waiver,
}

pub proof fn order_never_matters(
  policy: Policy,
  one: [Finding],
  other: [Finding],
  today: Date,
  checked: [Region],
) {
  require is_permutation(one, other)
  claim if policy.settle(one, today, checked) returns first
      and policy.settle(other, today, checked) returns second {
    first == second
  }

  prove one.sorted() == other.sorted()
}

pub fn settle_by(config: Config, run: [Finding], today: Date, checked: [Region]) -> Report {
  // A Config is refused exactly when it has a mistake.
  claim succeeds == has_no_mistake(config)

  // No finding is lost, repeated or changed.
  claim if succeeds {
    is_permutation(result.verdicts.map(verdict => verdict.finding), run)
  }

  // A forbidden finding is an error.
  claim if succeeds {
    every verdict in result.verdicts {
      every setting in config.settings {
        if setting.level == :forbid
            and names(config, setting.codes, setting.region, verdict.finding) {
          verdict.severity == :error and verdict.waiver is none and verdict.cap is none
        }
      }
    }
  }

  // Unless it's forbidden, no setting for a finding is further in than the one that's named.
  claim if succeeds {
    every verdict in result.verdicts {
      every other in config.settings {
        if names(config, other.codes, other.region, verdict.finding) {
          verdict.setting is some(at)
            and config.settings.get(at) is some(chosen)
            and (chosen.level == :forbid or not is_further_in(other.region, chosen.region))
        }
      }
    }
  }

  // In full, it outranks every other setting for the finding, or ties with it and is listed first.
  claim if succeeds {
    every verdict in result.verdicts { names_the_winner(config, verdict) }
  }

  // The setting that's named is for that finding, and gives its severity unless a waiver or a cap
  // does.
  claim if succeeds {
    every verdict in result.verdicts {
      if verdict.setting is some(at) {
        config.settings.get(at) is some(chosen)
          and names(config, chosen.codes, chosen.region, verdict.finding)
          and verdict.severity
            == if verdict.waiver is not none or chosen.level == :allow {
              :silent
            } else if chosen.level == :warn or verdict.cap is not none {
              :warning
            } else {
              :error
            }
      } else if verdict.waiver is none {
        verdict.severity
          == if verdict.cap is none {
            config.code_defaults.get(verdict.finding.code) else config.default_severity
          } else {
            :warning
          }
      }
    }
  }

  // A finding is capped only by a cap for its own code and place.
  claim if succeeds {
    every verdict in result.verdicts { has_its_own_cap(config, verdict) }
  }

  // Only an error that isn't forbidden is capped, and then no cap for it is passed over.
  claim if succeeds {
    every verdict in result.verdicts { passes_over_no_cap(config, verdict) }
  }

  // So nothing under a cap fails the build, unless it's forbidden.
  claim if succeeds {
    every verdict in result.verdicts {
      every cap in config.caps {
        if verdict.severity == :error and names(config, cap.codes, cap.region, verdict.finding) {
          is_banned(config, verdict.finding)
        }
      }
    }
  }

  // A waiver excuses only what it names, and only until it expires. What it excuses is silent.
  claim if succeeds {
    every verdict in result.verdicts {
      if verdict.waiver is some(at) {
        config.waivers.get(at) is some(waiver)
          and covers(config, waiver, verdict.finding)
          and is_live(waiver, today)
          and verdict.severity == :silent
      }
    }
  }

  // A waiver for three findings excuses at most three.
  claim if succeeds {
    every at, waiver in config.waivers {
      if waiver.count is :up_to(limit) | :exactly(limit) {
        excused_by(at, result.verdicts) <= limit
      }
    }
  }

  // No finding is left standing if the waivers could have been shared out to excuse it as well.
  claim if succeeds { is_best(config, result.verdicts, today) }

  // In particular, none is while a waiver that may excuse it has room.
  claim if succeeds { leaves_no_room(config, result.verdicts, today) }

  // The report has each notice that's due, and no other.
  claim if succeeds {
    every notice: Notice {
      result.notices.has(notice) == is_due(config, notice, result.verdicts, today, checked)
    }
  }

  // Nobody is told that findings are missing when they're there, or left to think that they are.
  claim if succeeds {
    every at in 0..config.waivers.size { tells_what_is_missing(config, at, result, today, checked) }
  }

  // Nobody who tried to silence a forbidden finding is overruled without being told.
  claim if succeeds {
    every verdict in result.verdicts { tells_the_overruled(config, verdict, result.notices, today) }
  }

  policy = Policy(config)
  report = policy.settle(run, today, checked)
  proof settled_for_config(policy, config, run, today, checked)
  proof same_notices(policy, config, report.verdicts, today, checked)
  proof overruled_are_told(config, report.verdicts, report.notices, today)
  proof best_leaves_no_room(config, report.verdicts, today)
  prove every at in 0..config.waivers.size {
    tells_what_is_missing(config, at, report, today, checked)
  } by {
    missing_is_told(config, at, report, today, checked)
  }

  report
}

pub fn accept(config: Config) -> Policy {
  claim succeeds == has_no_mistake(config)
  claim if succeeds { result.is_of(config) }

  // Once the tool's codes are listed, no group has another, and no rule singles one out.
  claim if succeeds and not config.codes.is_empty() {
    every code: Text {
      if is_singled_out(config, code) { config.codes.has(code) }
    }
  }

  // A code that's blamed is unlisted, and is the first such where the refusal says.
  claim if fails InvalidRule { rule, mistake: :unknown_code(code) } {
    first_unlisted(config, rule) == code
  }

  // Another mistake is named only in a rule whose code is listed.
  claim if fails InvalidRule { rule, mistake } {
    mistake is :unknown_code(_) or first_unlisted(config, rule) is none
  }

  // What's blamed has a mistake, and nothing before it has.
  claim if fails InvalidRule { rule, mistake: _ } {
    has_a_mistake(config, rule) and every earlier: GroupOrRule {
      if turn_to_be_checked(earlier) < turn_to_be_checked(rule) {
        not has_a_mistake(config, earlier)
      }
    }
  }

  Policy(config)
}

spec fn has_no_mistake(config: Config) -> Bool {
  config.groups.all(group => group.codes.all(code => is_known(config, code)))
    and config.settings.all(setting => is_well_formed(config, setting.codes, setting.region))
    and config.waivers.all(
      waiver => is_well_formed(config, waiver.codes, waiver.region) and not waiver.reason.is_blank()
    )
    and config.caps.all(cap => is_well_formed(config, cap.codes, cap.region))
}

spec fn is_singled_out(config: Config, code: Str) -> Bool {
  (any group in config.groups { group.codes.has(code) })
    or (any setting in config.settings {
      setting.codes != :all and selects(config, setting.codes, code)
    })
    or (any cap in config.caps { cap.codes != :all and selects(config, cap.codes, code) })
    or any waiver in config.waivers { waiver.codes != :all and selects(config, waiver.codes, code) }
}

spec fn first_unlisted(config: Config, rule: GroupOrRule) -> Text? {
  selector = match rule {
    :group(at) =>
      return (try config.groups.get(at)).codes.first_where(code => not is_known(config, code))
    :setting(at) => (try config.settings.get(at)).codes
    :waiver(at) => (try config.waivers.get(at)).codes
    :cap(at) => (try config.caps.get(at)).codes
  }

  if selector is :code(code) and not is_known(config, code) { code } else { none }
}

spec fn has_a_mistake(config: Config, rule: GroupOrRule) -> Bool {
  match rule {
    :group(at) => config.groups.get(at) is some(group)
      and any code in group.codes { not is_known(config, code) }
    :setting(at) => config.settings.get(at) is some(setting)
      and not is_well_formed(config, setting.codes, setting.region)
    :waiver(at) => config.waivers.get(at) is some(waiver)
      and (not is_well_formed(config, waiver.codes, waiver.region) or waiver.reason.is_blank())
    :cap(at) =>
      config.caps.get(at) is some(cap) and not is_well_formed(config, cap.codes, cap.region)
  }
}

spec fn turn_to_be_checked(rule: GroupOrRule) -> (Int, Int) {
  match rule {
    :group(at) => (0, at)
    :setting(at) => (1, at)
    :waiver(at) => (2, at)
    :cap(at) => (3, at)
  }
}

// Settles a run, and then again with only the waivers at the positions in `kept`, in that order,
// and with any list of what was checked.
pub fn settle_with_fewer(
  config: Config,
  kept: [Size],
  run: [Finding],
  today: Date,
  checked: [Region],
  checked_again: [Region],
) -> (Report, Report) {
  proved require kept.all_distinct(at => at) and every at in kept { at < config.waivers.size }

  // Deleting waivers that are reported as unused or expired changes no finding's severity, and nor
  // does putting the rest in another order, or changing the list of what was checked.
  claim if succeeds and keeps_the_needed(config, kept, result.0) {
    result.0.verdicts.map(verdict => (verdict.finding, verdict.severity))
      == result.1.verdicts.map(verdict => (verdict.finding, verdict.severity))
  }

  fewer = Config { ..config, waivers: kept.map(at => config.waivers[at]) }
  policy = accept(config)
  tidied = accept(fewer)
  before = policy.settle(run, today, checked)
  after = tidied.settle(run, today, checked_again)
  proof if keeps_the_needed(config, kept, before) {
    // Each run has the best sharing for its own Config.
    settled_for_config(policy, config, run, today, checked)
    settled_for_config(tidied, fewer, run, today, checked_again)
    judged_the_same(config, fewer, before.verdicts, after.verdicts)
    used_are_kept(policy, config, kept, before, today, checked)

    // So the first run's own sharing needs only the waivers that are kept.
    sharing = before.verdicts.map(verdict => verdict.waiver)
    same_severities(config, fewer, kept, before.verdicts, after.verdicts, sharing, today)
  }

  (before, after)
}

spec fn keeps_the_needed(config: Config, kept: [Size], report: Report) -> Bool {
  every at in 0..config.waivers.size {
    kept.has(at)
      or report.notices.has(:unused_waiver(at))
      or report.notices.has(:expired_waiver(at))
  }
}

// Settles a run, and then again with `caps` in place of the Config's own.
pub fn settle_with_caps(
  config: Config,
  caps: List<Cap>,
  run: [Finding],
  today: Date,
  checked: [Region],
) -> (Report, Report) {
  // The new list has all the old caps, in any order, and any others.
  proved require every cap in config.caps { caps.has(cap) }

  // Adding caps never turns a finding into an error.
  claim if succeeds {
    result.0.verdicts.size == result.1.verdicts.size and every at, verdict in result.1.verdicts {
      verdict.finding == result.0.verdicts[at].finding
        and if verdict.severity == :error { result.0.verdicts[at].severity == :error }
    }
  }

  // Nor does it change how many are silent.
  claim if succeeds {
    result.0.verdicts.count(verdict => verdict.severity == :silent)
      == result.1.verdicts.count(verdict => verdict.severity == :silent)
  }

  capped = Config { ..config, caps }
  policy = accept(config)
  capping = accept(capped)
  before = policy.settle(run, today, checked)
  after = capping.settle(run, today, checked)

  // Each run has the best sharing for its own Config.
  proof settled_for_config(policy, config, run, today, checked)
  proof settled_for_config(capping, capped, run, today, checked)
  proof judged_milder(config, capped, before.verdicts, after.verdicts)
  proof as_many_are_silent(config, capped, before.verdicts, after.verdicts, today)
  prove every at, verdict in after.verdicts {
    if verdict.severity == :error { before.verdicts[at].severity == :error }
  } by {
    was_an_error(config, capped, before.verdicts, after.verdicts, at, today)
  }

  (before, after)
}

// Adds a run's baseline to a Config, and settles that run again.
pub fn settle_with_baseline(
  config: Config,
  run: [Finding],
  today: Date,
  reason: Str,
  last_day: Date?,
  checked: [Region],
) -> Report {
  // With its baseline added, a Config is accepted.
  claim if fails InvalidRule { .. } { not has_no_mistake(config) }

  // Every finding that isn't forbidden is then silent.
  claim if succeeds {
    every verdict in result.verdicts {
      verdict.severity == :silent or is_banned(config, verdict.finding)
    }
  }

  policy = accept(config)
  added = policy.baseline(run, today, reason, last_day)
  spec baseline = added
  adopted = Config { ..config, waivers: config.waivers + added }
  spec before = policy.settle(run, today).verdicts
  proof settled_for_config(policy, config, run, today, [Region.everywhere()])
  proof baseline_for_config(policy, config, baseline, before, reason, last_day, today)

  adopting = accept(adopted)
  after = adopting.settle(run, today, checked)

  // The second run has the best sharing too, so it does no worse than the one that's built here.
  proof settled_for_config(adopting, adopted, run, today, checked)
  proof judged_the_same(config, adopted, before, after.verdicts)
  proof all_are_excused(config, adopted, baseline, before, after.verdicts, today)
  after
}

pub fn tighten_by(config: Config, run: [Finding], today: Date, checked: [Region]) -> List<Waiver> {
  // Tightening never widens a waiver. Nor does it add, repeat or reorder any.
  claim if succeeds {
    any kept: List<Size> { are_no_wider(result, kept, config.waivers) }
  }

  policy = accept(config)
  tightened = policy.tighten(run, today, checked)
  spec counts = policy.needed_counts(policy.settle(run, today, checked).verdicts, today, checked)
  prove are_no_wider(tightened, waivers.positions_kept(counts), config.waivers)
  tightened
}

// Each of `tightened` is the waiver at its position in `kept`, but for a count that may be lower.
spec fn are_no_wider(tightened: [Waiver], kept: [Size], listed: [Waiver]) -> Bool {
  kept.size == tightened.size and every now, was in kept {
    (every earlier in 0..now { kept[earlier] < was })
      and listed.get(was) is some(waiver)
      and tightened[now] == Waiver { ..waiver, count: tightened[now].count }
      and is_at_most(tightened[now].count, waiver.count)
  }
}

spec fn is_at_most(count: Count, other: Count) -> Bool {
  count == other or ((count, other) is (:up_to(few), :up_to(many)) and few < many)
}

// Settles and tightens by a run that lists the paths of the folders and files that it checked.
pub fn tighten_listed(
  config: Config,
  run: [Finding],
  today: Date,
  paths: [Text],
) -> (Report, List<Waiver>) {
  // A live waiver for another place is never said to be unused or to have room, dropped or lowered.
  claim if succeeds {
    every at, waiver in config.waivers {
      if is_live(waiver, today) and is_for_another_place(waiver, paths) {
        not result.0.notices.has(:unused_waiver(at))
          and (every spare: SpareRoom {
            spare.waiver != at or not result.0.notices.has(:spare_room(spare))
          })
          and result.1.has(waiver)
      }
    }
  }

  checked = paths.map(path => Region(path))
  policy = accept(config)
  prove every waiver in config.waivers {
    if is_for_another_place(waiver, paths) { not is_checked(waiver, checked) }
  }

  proof same_checks(config, checked)
  (policy.settle(run, today, checked), policy.tighten(run, today, checked))
}

// An empty path is no folder or file.
spec fn is_for_another_place(waiver: Waiver, paths: [Text]) -> Bool {
  every path in paths { path == "" or not is_wholly_in(waiver.region, Region(path)) }
}

// Tightens a Config by one run, and settles a second with the waivers as they were and as they are.
pub fn settle_tightened(
  config: Config,
  run: [Finding],
  today: Date,
  checked: [Region],
  second: [Finding],
  checked_again: [Region],
) -> (Report, Report) {
  claim succeeds == has_no_mistake(config)

  // No severity changes if the second run has the same findings in the checked waivers' regions,
  // whatever it has elsewhere. That includes the first run itself.
  claim if succeeds and agree_where_checked(config, checked, run, second) {
    result.0.verdicts.map(verdict => (verdict.finding, verdict.severity))
      == result.1.verdicts.map(verdict => (verdict.finding, verdict.severity))
  }

  policy = accept(config)
  tight = Config { ..config, waivers: policy.tighten(run, today, checked) }
  first = policy.settle(run, today, checked).verdicts
  spec counts = policy.needed_counts(first, today, checked)
  proof recounted_is_accepted(config, tight, counts)
  tightened = accept(tight)
  before = policy.settle(second, today, checked_again)
  after = tightened.settle(second, today, checked_again)
  proof if agree_where_checked(config, checked, run, second) {
    // Each of the three runs has the best sharing for its own Config.
    settled_for_config(policy, config, run, today, checked)
    settled_for_config(policy, config, second, today, checked_again)
    settled_for_config(tightened, tight, second, today, checked_again)
    judged_the_same(config, tight, before.verdicts, after.verdicts)
    verdicts_agree(config, checked, run, second, first, before.verdicts)
    counts_suffice(policy, config, first, before.verdicts, today, checked)
    recounted_changes_nothing(config, tight, counts, before.verdicts, after.verdicts, today)
  }

  (before, after)
}

spec fn agree_where_checked(
  config: Config,
  checked: [Region],
  run: [Finding],
  other: [Finding],
) -> Bool {
  every finding: Finding {
    if is_under_checked_waiver(config, checked, finding) {
      run.count_of(finding) == other.count_of(finding)
    }
  }
}

spec fn is_under_checked_waiver(config: Config, checked: [Region], finding: Finding) -> Bool {
  any waiver in config.waivers {
    is_checked(waiver, checked)
      and is_in(finding.location.path, finding.location.line, waiver.region)
  }
}

// `explain` and `describe` accept all that a policy's own report has.
pub fn put_into_words(
  policy: Policy,
  run: [Finding],
  today: Date,
  checked: [Region],
) -> List<Text> {
  claim never panics

  report = policy.settle(run, today, checked)
  report.verdicts.map(verdict => policy.explain(verdict))
    + report.notices.map(notice => policy.describe(notice))
}

// The verdicts share out the waivers, and no other way to do so is better.
spec fn is_best(config: Config, verdicts: [Verdict], today: Date) -> Bool {
  is_sharing(config, verdicts, verdicts.map(verdict => verdict.waiver), today)
    and every other: List<Size?> {
      if is_sharing(config, verdicts, other, today) { is_no_better(config, other, verdicts) }
    }
}

spec fn leaves_no_room(config: Config, verdicts: [Verdict], today: Date) -> Bool {
  every verdict in verdicts {
    every at, waiver in config.waivers {
      if verdict.waiver is none and may_excuse(config, waiver, verdict, today) {
        waiver.count is :up_to(limit) | :exactly(limit) and excused_by(at, verdicts) == limit
      }
    }
  }
}

spec fn is_due(
  config: Config,
  notice: Notice,
  verdicts: [Verdict],
  today: Date,
  checked: [Region],
) -> Bool {
  match notice {
    :expired_waiver(at) => config.waivers.get(at) is some(waiver) and not is_live(waiver, today)
    :unused_waiver(at) => config.waivers.get(at) is some(waiver)
      and is_live(waiver, today)
      and is_checked(waiver, checked)
      and excused_by(at, verdicts) == 0
    :spare_room(spare) => config.waivers.get(spare.waiver) is some(waiver)
      and is_live(waiver, today)
      and is_checked(waiver, checked)
      and waiver.count == :up_to(spare.allowed)
      and spare.excused == excused_by(spare.waiver, verdicts)
      and 0 < spare.excused < spare.allowed
    :missing_findings(short) => config.waivers.get(short.waiver) is some(waiver)
      and is_live(waiver, today)
      and is_checked(waiver, checked)
      and waiver.count == :exactly(short.expected)
      and short.found
        == excused_by(short.waiver, verdicts) + beyond_excuse(config, waiver, verdicts)
      and short.found < short.expected
    :lowering(attempt) => is_attempt(config, attempt, verdicts, today)
  }
}

// How many of the findings that a waiver names are forbidden or already silent.
spec fn beyond_excuse(config: Config, waiver: Waiver, verdicts: [Verdict]) -> Int {
  verdicts.count(
    verdict => covers(config, waiver, verdict.finding)
      and (severity_before_waivers(config, verdict) == :silent
        or is_banned(config, verdict.finding))
  )
}

spec fn is_banned(config: Config, finding: Finding) -> Bool {
  any setting in config.settings {
    setting.level == :forbid and names(config, setting.codes, setting.region, finding)
  }
}

// Whatever its level, a finding has appeared for a waiver that names it, unless another took it.
spec fn appeared_for(config: Config, at: Int, waiver: Waiver, verdicts: [Verdict]) -> Int {
  verdicts.count(
    verdict => covers(config, waiver, verdict.finding)
      and if verdict.waiver is some(used) { used == at }
  )
}

spec fn tells_what_is_missing(
  config: Config,
  at: Int,
  report: Report,
  today: Date,
  checked: [Region],
) -> Bool {
  waiver = config.waivers.get(at) else return true
  every short: Shortfall {
    if short.waiver == at {
      report.notices.has(:missing_findings(short))
        == (is_live(waiver, today)
          and is_checked(waiver, checked)
          and waiver.count == :exactly(short.expected)
          and short.found == appeared_for(config, at, waiver, report.verdicts)
          and short.found < short.expected)
    }
  }
}

spec fn tells_the_overruled(
  config: Config,
  verdict: Verdict,
  notices: [Notice],
  today: Date,
) -> Bool {
  every ban, forbidding in config.settings {
    if forbidding.level == :forbid
        and names(config, forbidding.codes, forbidding.region, verdict.finding) {
      (every at, setting in config.settings {
        if setting.level != :forbid
            and names(config, setting.codes, setting.region, verdict.finding)
            and (is_further_in(setting.region, forbidding.region)
              or lacks_a_line_of(setting.region, forbidding.region)) {
          notices.has(:lowering(Lowering { rule: :setting(at), ban }))
        }
      })
        and (every at, cap in config.caps {
          if names(config, cap.codes, cap.region, verdict.finding) {
            verdict.setting is some(named)
              and notices.has(:lowering(Lowering { rule: :cap(at), ban: named }))
          }
        })
        and every at, waiver in config.waivers {
          if is_live(waiver, today) and covers(config, waiver, verdict.finding) {
            verdict.setting is some(named)
              and notices.has(:lowering(Lowering { rule: :waiver(at), ban: named }))
          }
        }
    }
  }
}

spec fn is_attempt(config: Config, attempt: Lowering, verdicts: [Verdict], today: Date) -> Bool {
  ban = config.settings.get(attempt.ban) else return false
  ban.level == :forbid and match attempt.rule {
    :setting(at) => config.settings.get(at) is some(setting)
      and setting.level != :forbid
      and goes_against(config, setting.codes, setting.region, ban)
    :waiver(at) => config.waivers.get(at) is some(waiver)
      and is_live(waiver, today)
      and (goes_against(config, waiver.codes, waiver.region, ban) or any verdict in verdicts {
        verdict.setting == attempt.ban and covers(config, waiver, verdict.finding)
      })
    :cap(at) => config.caps.get(at) is some(cap) and any verdict in verdicts {
      verdict.setting == attempt.ban and names(config, cap.codes, cap.region, verdict.finding)
    }
  }
}

// A rule and a ban could be for the same finding, and their lines cross or the ban isn't the more
// specific.
spec fn goes_against(config: Config, codes: Selector, region: Region, ban: Setting) -> Bool {
  (any code: Text {
    selects(config, codes, code) and selects(config, ban.codes, code)
  })
    and share_a_place(region, ban.region)
    and (neither_contains(region, ban.region) or not is_more_specific(config, ban, codes, region))
}

spec fn neither_contains(one: Region, other: Region) -> Bool {
  lacks_a_line_of(one, other) and lacks_a_line_of(other, one)
}

// Both are ranges of lines, and `other` goes past an end of `one`.
spec fn lacks_a_line_of(one: Region, other: Region) -> Bool {
  one.lines is some(these)
    and other.lines is some(those)
    and (those.first < these.first or these.last < those.last)
}

spec fn share_a_place(one: Region, other: Region) -> Bool {
  any path: Text, line: Size { is_in(path, line, one) and is_in(path, line, other) }
}

spec fn is_checked(waiver: Waiver, checked: [Region]) -> Bool {
  any entry in checked {
    (entry.path != "" or entry == Region.everywhere()) and is_wholly_in(waiver.region, entry)
  }
}

// A range is in whatever has both of its ends. A folder or a file is in any folder that has its
// path.
spec fn is_wholly_in(region: Region, entry: Region) -> Bool {
  if region.lines is some(lines) {
    return is_in(region.path, lines.first, entry) and is_in(region.path, lines.last, entry)
  }

  entry.lines is none
    and if region.path == "" { entry.path == "" } else { is_in(region.path, 0, entry) }
}

spec fn is_live(waiver: Waiver, today: Date) -> Bool {
  if waiver.last_day is some(day) { today <= day } else { true }
}

spec fn excused_by(waiver: Int, verdicts: [Verdict]) -> Int {
  verdicts.count(verdict => verdict.waiver is some(used) and used == waiver)
}

spec fn may_excuse(config: Config, waiver: Waiver, verdict: Verdict, today: Date) -> Bool {
  covers(config, waiver, verdict.finding)
    and is_live(waiver, today)
    and severity_before_waivers(config, verdict) != :silent
    and every setting in config.settings {
      setting.level != :forbid or not names(config, setting.codes, setting.region, verdict.finding)
    }
}

spec fn severity_before_waivers(config: Config, verdict: Verdict) -> Severity {
  severity = severity_before_caps(config, verdict)
  if severity == :error and verdict.cap is not none { :warning } else { severity }
}

spec fn severity_before_caps(config: Config, verdict: Verdict) -> Severity {
  if verdict.setting is some(at) and config.settings.get(at) is some(chosen) {
    return match chosen.level {
      :allow => :silent
      :warn => :warning
      :deny | :forbid => :error
    }
  }

  config.code_defaults.get(verdict.finding.code) else config.default_severity
}

// `sharing` gives each finding a waiver that may excuse it, or none, within the waivers' counts.
spec fn is_sharing(config: Config, verdicts: [Verdict], sharing: [Size?], today: Date) -> Bool {
  sharing.size == verdicts.size
    and (every at, verdict in verdicts {
      if sharing[at] is some(used) {
        config.waivers.get(used) is some(waiver) and may_excuse(config, waiver, verdict, today)
      }
    })
    and every at, waiver in config.waivers {
      if waiver.count is :up_to(limit) | :exactly(limit) {
        sharing.count(each => each is some(used) and used == at) <= limit
      }
    }
}

// `other` excuses no more in all. If it excuses a finding that the verdicts leave standing, it
// leaves standing a worse one, or an earlier one that's as bad.
spec fn is_no_better(config: Config, other: [Size?], verdicts: [Verdict]) -> Bool {
  other.size == verdicts.size
    and other.count(waiver => waiver is not none)
      <= verdicts.count(verdict => verdict.waiver is not none)
    and every at, standing in verdicts {
      if standing.waiver is none and other[at] is not none {
        any instead, excused in verdicts {
          excused.waiver is not none
            and other[instead] is none
            and if severity_before_waivers(config, excused)
                == severity_before_waivers(config, standing) {
                  instead < at
                } else {
                  severity_before_waivers(config, excused) == :error
                }
        }
      }
    }
}

spec fn is_well_formed(config: Config, codes: Selector, region: Region) -> Bool {
  (if codes is :code(code) { is_known(config, code) })
    and (if codes is :group(name) {
      any group in config.groups { group.name == name }
    })
    and if region.lines is some(lines) { lines.first <= lines.last }
}

spec fn is_known(config: Config, code: Str) -> Bool {
  config.codes.is_empty() or config.codes.has(code)
}

spec fn names(config: Config, codes: Selector, region: Region, finding: Finding) -> Bool {
  is_in(finding.location.path, finding.location.line, region)
    and selects(config, codes, finding.code)
}

spec fn covers(config: Config, waiver: Waiver, finding: Finding) -> Bool {
  names(config, waiver.codes, waiver.region, finding)
    and if waiver.message is some(message) { message == finding.message }
}

spec fn selects(config: Config, codes: Selector, code: Str) -> Bool {
  match codes {
    :code(selected) => selected == code
    :group(name) => any group in config.groups { group.name == name and group.codes.has(code) }
    :all => true
  }
}

spec fn is_in(path: Str, line: Int, region: Region) -> Bool {
  if region.lines is some(lines) {
    return path == region.path and lines.first <= line <= lines.last
  }

  if region.path == "" { return true }
  if not is_all_dots(region) { return is_at_or_below(path, region.path) }
  not path.starts_with("/")
    and not is_at_or_below(path, if region.path == "." { ".." } else { region.path + "/.." })
}

spec fn is_at_or_below(path: Str, folder: Str) -> Bool {
  path == folder or path.starts_with(if folder == "/" { "/" } else { folder + "/" })
}

// The starting folder or one above it. A cleaned path has its ".." only at the front.
spec fn is_all_dots(region: Region) -> Bool {
  region.lines is none
    and (region.path is "." | ".."
      or (region.path.starts_with("../") and region.path.ends_with("/..")))
}

spec fn names_the_winner(config: Config, verdict: Verdict) -> Bool {
  every position, other in config.settings {
    if names(config, other.codes, other.region, verdict.finding) {
      verdict.setting is some(at)
        and config.settings.get(at) is some(chosen)
        and not outranks(config, other, chosen)
        and (at <= position or outranks(config, chosen, other))
    }
  }
}

spec fn has_its_own_cap(config: Config, verdict: Verdict) -> Bool {
  if verdict.cap is some(at) {
    config.caps.get(at) is some(cap) and names(config, cap.codes, cap.region, verdict.finding)
  }
}

spec fn passes_over_no_cap(config: Config, verdict: Verdict) -> Bool {
  if severity_before_caps(config, verdict) != :error or is_banned(config, verdict.finding) {
    return verdict.cap is none
  }

  every position, other in config.caps {
    if names(config, other.codes, other.region, verdict.finding) {
      verdict.cap is some(at) and at <= position
    }
  }
}

spec fn outranks(config: Config, one: Setting, other: Setting) -> Bool {
  if one.level == :forbid and other.level != :forbid { return true }
  if other.level == :forbid and one.level != :forbid { return false }
  if is_more_specific(config, one, other.codes, other.region) { return true }
  if is_more_specific(config, other, one.codes, one.region) { return false }
  (one.level, other.level) is (:deny, :warn) | (:deny, :allow) | (:warn, :allow)
}

// This and is_further_in are only meant for two regions that share a location.
spec fn is_more_specific(
  config: Config,
  setting: Setting,
  codes: Selector,
  region: Region,
) -> Bool {
  is_further_in(setting.region, region)
    or (not is_further_in(region, setting.region) and is_narrower(config, setting.codes, codes))
}

spec fn is_further_in(inner: Region, outer: Region) -> Bool {
  if inner.path == "" and inner.lines is none { return false }
  if outer.path == "" and outer.lines is none { return true }
  if is_all_dots(inner) {
    return is_all_dots(outer) and inner.path.size < outer.path.size
  }

  if is_all_dots(outer) { return true }
  if inner.path != outer.path { return inner.path.starts_with(outer.path) }
  few = inner.lines else return false
  many = outer.lines else return true
  is_nested = few != many and many.first <= few.first and few.last <= many.last
  is_nested or many.first < few.first
}

spec fn is_narrower(config: Config, one: Selector, other: Selector) -> Bool {
  match (one, other) {
    (:code(_), :group(_)) | (:code(_), :all) | (:group(_), :all) => true
    (:group(few), :group(many)) => codes_of(config, few).size < codes_of(config, many).size
    else => false
  }
}

// The codes of all the groups with this name, without repeats.
spec fn codes_of(config: Config, name: Str) -> [Text] {
  without_repeats(config.groups.filter(group => group.name == name).flat_map(group => group.codes))
}

spec fn without_repeats(codes: [Text]) -> [Text] {
  claim result.all_distinct(code => code)
  claim (every code in codes { result.has(code) }) and every code in result { codes.has(code) }

  last = codes.last() else return []
  rest = without_repeats(codes[..codes.size - 1])
  if rest.has(last) { rest } else { rest + [last] }
}
