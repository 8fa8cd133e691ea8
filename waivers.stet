// Settles the severity of a tool's findings under nested regions, groups, caps and waivers.
//
// Describe the rules in a Config, make a Policy from it, and give each run's findings to `settle`.

pub module

part baselines, messages
part terms/baselines, terms/notices, terms/verdicts
part proofs/settling

import time { Date }
import ./rules/bans { Bans, contradicts }
import ./rules/caps { Caps }
import ./rules/codes { Groups }
import ./rules/excuses { Request, Tally, Waivers, is_full, is_short, was_checked }
import ./rules/findings
import ./rules/levels { Settings }
import ./rules/matching { is_marked, number_picked, uses }
import ./rules/regions
import ./rules/scopes { Scope, Scopes }

pub type Location = regions.Location
pub type Lines = regions.Lines
pub type Region = regions.Region
pub type Selector = codes.Selector
pub type Group = codes.Group
pub type Finding = findings.Finding
pub type Severity = levels.Severity
pub type Level = levels.Level
pub type Setting = levels.Setting
pub type Cap = caps.Cap
pub type Count = excuses.Count
pub type Waiver = excuses.Waiver

pub data Config {
  // All of the tool's codes. If there are any, no group or rule may name another.
  codes: List<Text> = [],
  groups: List<Group> = [],
  settings: List<Setting> = [],
  waivers: List<Waiver> = [],
  // Each turns the errors that it covers into warnings, unless they're forbidden.
  caps: List<Cap> = [],
  // The tool's own severity for each code, which applies where no setting does.
  code_defaults: Map<Text, Severity> = Map(),
  // The same, for a code that isn't in `code_defaults`.
  default_severity: Severity = :warning,
}

// A setting, a waiver or a cap, by its position in the Config's list.
pub type Rule = setting(Size) | waiver(Size) | cap(Size)

// The same, where it may also be a group.
pub type GroupOrRule = group(Size) | setting(Size) | waiver(Size) | cap(Size)

pub type Mistake = unknown_code(Text) | unknown_group(Text) | backward_lines(Lines) | no_reason

// The first group or rule of a Config that can't mean what its author wanted.
pub data InvalidRule { rule: GroupOrRule, mistake: Mistake }

// A Config that has been checked and indexed. One policy can settle any number of runs.
pub type Policy {
  listed: Set<Text>,
  internal readonly groups: Groups,
  internal readonly settings: Settings,
  waivers: Waivers,
  internal readonly caps: Caps,
  code_defaults: Map<Text, Severity>,
  default_severity: Severity,
  // The settings and waivers that contradict a ban whatever a run finds, each with that ban.
  settings_against_bans: List<(Size, Size)>,
  waivers_against_bans: List<(Size, Size)>,
}
  claim every at: Size, ban: Size {
    @settings_against_bans.has((at, ban)) == @setting_lowers(at, ban)
  }
  claim every at: Size, ban: Size {
    @waivers_against_bans.has((at, ban)) == @waiver_contradicts(at, ban)
  }
  claim every waiver in @waivers.list { waiver.region.is_in_order() }

pub data Verdict {
  finding: Finding,
  severity: Severity,
  // The setting that decided the finding's level, or none if a default did.
  setting: Size?,
  // The waiver that excused the finding, and so made it silent.
  waiver: Size? = none,
  // The cap that turned it from an error into a warning, even if a waiver then excused it.
  cap: Size? = none,
}

// A waiver with an exact count for which fewer findings appeared. `found` counts those that it
// excused, and those that it covers which were forbidden or already silent.
pub data Shortfall { waiver: Size, expected: Size, found: Size }

// A waiver for up to `allowed` findings that excused some, but fewer than that.
pub data SpareRoom { waiver: Size, allowed: Size, excused: Size }

// A rule that tried to lower a forbidden code, and the position of the setting that forbids it.
pub data Lowering { rule: Rule, ban: Size }

// Something about the rules themselves that their author should mend. A number is a position in one
// of the Config's lists.
pub type Notice =
  | expired_waiver(Size)
  | unused_waiver(Size)
  | spare_room(SpareRoom)
  | missing_findings(Shortfall)
  | lowering(Lowering)

pub data Report {
  // One for each finding, in order of path, line, column, code, message and tag.
  verdicts: List<Verdict>,
  notices: List<Notice>,
}

pub fn Report.count(self, severity: Severity) -> Size {
  @verdicts.count(verdict => verdict.severity == severity)
}

pub fn Policy.new(config: Config) -> Policy fails InvalidRule {
  claim never panics
  claim terminates
  claim if succeeds { result.is_of(config) }

  listed = Set.of(config.codes)
  for at, group in config.groups {
    for code in group.codes { check_code(:group(at), code, listed) }
  }

  groups = Groups(config.groups)
  for at, setting in config.settings {
    check_scope(:setting(at), setting.codes, setting.region, groups, listed)
  }

  for at, waiver in config.waivers {
    check_scope(:waiver(at), waiver.codes, waiver.region, groups, listed)
    if waiver.reason.is_blank() { fail InvalidRule { rule: :waiver(at), mistake: :no_reason } }
  }

  for at, cap in config.caps { check_scope(:cap(at), cap.codes, cap.region, groups, listed) }

  settings = Settings(config.settings)
  waivers = Waivers(config.waivers)
  bans = Bans(settings)
  settings_against_bans = bans.against_settings(settings, groups)
  waivers_against_bans = bans.against(waivers.scopes.list, settings, groups)
  Policy {
    listed,
    groups,
    settings,
    waivers,
    caps: Caps(config.caps),
    code_defaults: config.code_defaults,
    default_severity: config.default_severity,
    settings_against_bans,
    waivers_against_bans,
  }
}

fn check_code(rule: GroupOrRule, code: Str, listed: Set<Text>) fails InvalidRule {
  if not is_known(code, listed) { fail InvalidRule { rule, mistake: :unknown_code(code) } }
}

fn is_known(code: Str, listed: Set<Text>) -> Bool { listed.is_empty() or listed.has(code) }

// Each mistake would leave a rule that covers nothing, and so a ban that's never enforced.
fn check_scope(
  rule: GroupOrRule,
  selector: Selector,
  region: Region,
  groups: Groups,
  listed: Set<Text>,
) fails InvalidRule {
  if selector is :code(code) { check_code(rule, code, listed) }
  if selector is :group(name) and not groups.knows(selector) {
    fail InvalidRule { rule, mistake: :unknown_group(name) }
  }

  if region.lines is some(lines) and lines.first > lines.last {
    fail InvalidRule { rule, mistake: :backward_lines(lines) }
  }
}

// Gives each of a run's findings its final severity. `today` says which waivers have expired.
// `checked` has the folders and files that the run looked at. A waiver that isn't wholly within one
// of them isn't reported as unused, as missing findings or as having spare room. An empty path
// there checks nothing, unlike `Region.everywhere()`.
pub fn Policy.settle(
  self,
  run: [Finding],
  today: Date,
  checked: [Region] = [Region.everywhere()],
) -> Report {
  claim never panics
  claim terminates
  claim result.verdicts.map(verdict => verdict.finding) == run.sorted()
  claim every verdict in result.verdicts { @is_justified(verdict, today) }
  claim every at, waiver in @waivers.list {
    if waiver.count is :up_to(limit) | :exactly(limit) { excused_by(at, result.verdicts) <= limit }
  }

  claim every other: List<Size?> {
    if @could_share(result.verdicts, other, today) { @is_no_better(other, result.verdicts) }
  }

  claim any slack: List<Bool> { @is_slack(slack, result.verdicts, today, checked) }
  claim every notice: Notice {
    result.notices.has(notice) == @is_due(notice, result.verdicts, today, checked)
  }

  // What follows sees only the sorted findings, so the order in which they came can't matter.
  @settle_in_order(run.sorted(), today, checked)
}

fn Policy.settle_in_order(self, run: [Finding], today: Date, checked: [Region]) -> Report {
  claim every other: List<Size?> {
    if @could_share(result.verdicts, other, today) { @is_no_better(other, result.verdicts) }
  }

  claim any slack: List<Bool> { @is_slack(slack, result.verdicts, today, checked) }
  claim every notice: Notice {
    result.notices.has(notice) == @is_due(notice, result.verdicts, today, checked)
  }

  judged = run.map(finding => @judge(finding))
  requests = judged.map(verdict => @request(verdict, today))
  checked_waivers = @waivers.checked_by(checked)
  spec asked = requests
  shares = @waivers.share_out(requests, checked_waivers, @groups)
  verdicts = excuse(judged, shares.waiver_of)
  prove @are_requests_of(verdicts, asked, today)
  proof verdicts_are_best(self, verdicts, asked, shares.waiver_of, today)
  proof verdicts_have_slack(
    self,
    verdicts,
    asked,
    @waivers.marks(checked_waivers),
    shares.waiver_of,
    today,
    checked,
  )
  lowerings = @setting_lowerings() + @waiver_lowerings(verdicts, today) + @cap_lowerings(verdicts)
  found = @count_found(shares.used, checked_waivers, verdicts, today)
  notices = @waiver_notices(shares.used, found, checked_waivers, today)
    + lowerings.map(each => Notice.lowering(each))
  proof notices_are_due(
    self, notices, shares.used, found, checked_waivers, verdicts, today, checked,
  )
  Report { verdicts, notices }
}

// Returns a finding's verdict before any waiver.
fn Policy.judge(self, finding: Finding) -> Verdict {
  claim result.finding == finding and result.waiver is none
  claim @settings.is_decided_by(result.setting, finding, @groups) and @has_right_cap(result)
  claim result.severity == @severity_before_waivers(result)

  setting = @settings.deciding(finding, @groups)
  severity = match setting {
    some(at) => @settings.list[at].level.severity
    none => @code_defaults.get(finding.code) else @default_severity
  }

  verdict = Verdict { finding, severity, setting }
  if severity != :error or @is_forbidden(verdict) { return verdict }
  cap = @caps.covering(finding, @groups).min() else return verdict
  Verdict { ..verdict, severity: :warning, cap }
}

fn Policy.request(self, verdict: Verdict, today: Date) -> Request {
  proved require verdict.waiver is none and verdict.severity == @severity_before_waivers(verdict)
  claim result.severity == verdict.severity
  claim every waiver: Size {
    result.waivers.has(waiver) == @may_excuse(waiver, verdict, today)
  }

  if @is_beyond_excuse(verdict) { return Request { severity: verdict.severity, waivers: [] } }

  Request {
    severity: verdict.severity,
    waivers: @waivers.covering(verdict.finding, @groups, today),
  }
}

// A finding that's allowed needs no waiver, and one that's forbidden can't have one.
internal fn Policy.is_beyond_excuse(self, verdict: Verdict) -> Bool {
  verdict.waiver is none and (verdict.severity == :silent or @is_forbidden(verdict))
}

internal fn Policy.is_forbidden(self, verdict: Verdict) -> Bool {
  verdict.setting is some(at) and @settings.list.get(at)?.level == :forbid
}

fn excuse(take verdicts: List<Verdict>, waiver_of: [Size?]) -> List<Verdict> {
  require waiver_of.size == verdicts.size
  claim result.size == waiver_of.size
  claim every at, before in old verdicts {
    result[at] == Verdict {
      ..before,
      waiver: waiver_of[at],
      severity: if waiver_of[at] is none { before.severity } else { :silent },
    }
  }

  for at, waiver in waiver_of {
    verdicts[at].waiver = waiver
    if waiver is not none { verdicts[at].severity = :silent }
  }

  verdicts
}

// Returns `used`, which says how many findings each waiver excused. But a checked waiver that's
// short of what it expects also gets those that it covers which were beyond excuse. Only such
// waivers are looked up, so that no other slows down a finding that's already silent.
fn Policy.count_found(
  self,
  used: Tally,
  checked: Set<Size>,
  verdicts: [Verdict],
  today: Date,
) -> Tally {
  proved require @waivers.are_positions(checked)
  claim every at, waiver in @waivers.list {
    result.of(at)
      == used.of(at)
        + if checked.has(at) and is_short(waiver, used.of(at), today) {
          @beyond_excuse(@waivers.scopes.list[at], verdicts)
        } else {
          0
        }
  }

  var found = copy used
  short = @waivers.short_of_findings(used, checked, today)
  if short.is_empty() { return found }

  counts = @count_beyond_excuse(Scopes(short.map(at => @waivers.scopes.list[at])), verdicts)
  for each, at in short {
    invariant every other, scope in @waivers.scopes.list {
      found.of(other)
        == used.of(other)
          + if short[..each].has(other) { @beyond_excuse(scope, verdicts) } else { 0 }
    }

    found.counts[at] = used.of(at) + counts[each]
  }

  found
}

fn Policy.count_beyond_excuse(self, scopes: Scopes, verdicts: [Verdict]) -> List<Size> {
  claim result.size == scopes.list.size
  claim every at, scope in scopes.list { result[at] == @beyond_excuse(scope, verdicts) }

  var counts = List.filled(scopes.list.size, Size(0))
  for done, verdict in verdicts {
    invariant counts.size == scopes.list.size
    invariant every at, scope in scopes.list {
      counts[at] == @beyond_excuse(scope, verdicts[..done])
    }

    if not @is_beyond_excuse(verdict) { continue }
    covering = scopes.covering(verdict.finding, @groups)
    spec before = counts
    for each, at in covering {
      invariant counts.size == before.size and every other, count in before {
        counts[other] == count + Int(covering[..each].has(other))
      }

      counts[at] += 1
    }
  }

  counts
}

// `used` says how many findings each waiver excused, and `found` how many appeared for it.
fn Policy.waiver_notices(
  self,
  used: Tally,
  found: Tally,
  checked: Set<Size>,
  today: Date,
) -> List<Notice> {
  proved require @waivers.are_positions(checked)
  claim every notice: Notice {
    result.has(notice)
      == (subject(notice) is some(at)
        and at < @waivers.list.size
        and is_due_to(@waivers.list[at], used.of(at), found.of(at), checked.has(at), notice, today))
  }

  // No other waiver gets one of these notices.
  var subjects = checked.keys() + @waivers.expired(today)
  subjects.sort()
  subjects.dedup()
  prove every at: Size {
    subjects.has(at)
      == (at < @waivers.list.size and (checked.has(at) or @waivers.list[at].has_expired(today)))
  }

  var notices = List<Notice>()
  for done, at in subjects {
    invariant every notice: Notice {
      notices.has(notice)
        == (subject(notice) is some(earlier)
          and subjects[..done].has(earlier)
          and earlier < @waivers.list.size
          and is_due_to(
            @waivers.list[earlier],
            used.of(earlier),
            found.of(earlier),
            checked.has(earlier),
            notice,
            today,
          ))
    }

    waiver = @waivers.list[at]
    if waiver.has_expired(today) {
      notices.push(:expired_waiver(at))
      continue
    }

    excused = used.of(at)
    if excused == 0 { notices.push(:unused_waiver(at)) }
    if waiver.count is :up_to(allowed) and 0 < excused < allowed {
      notices.push(:spare_room(SpareRoom { waiver: at, allowed, excused }))
    }

    if waiver.count is :exactly(expected) and found.of(at) < expected {
      notices.push(:missing_findings(Shortfall { waiver: at, expected, found: found.of(at) }))
    }
  }

  notices
}

fn Policy.setting_lowerings(self) -> List<Lowering> {
  claim every attempt: Lowering {
    result.has(attempt) == (attempt.rule is :setting(at) and @setting_lowers(at, attempt.ban))
  }

  @settings_against_bans.map(((at, ban)) => Lowering { rule: :setting(at), ban })
}

// A waiver applies after the settings, so even one that's less specific than a ban is an attempt to
// lower it, as soon as it covers a forbidden finding.
fn Policy.waiver_lowerings(self, verdicts: [Verdict], today: Date) -> List<Lowering> {
  claim every attempt: Lowering {
    result.has(attempt)
      == (attempt.rule is :waiver(at) and @waiver_lowers(at, attempt.ban, verdicts, today))
  }

  var pairs =
    Set.of(@waivers_against_bans.filter(((at, _)) => not @waivers.list[at].has_expired(today)))
  for done, verdict in verdicts {
    invariant every at: Size, ban: Size {
      pairs.has((at, ban)) == @waiver_lowers(at, ban, verdicts[..done], today)
    }

    if verdict.setting is some(ban) and @is_forbidden(verdict) {
      add_pairs(edit pairs, @waivers.covering(verdict.finding, @groups, today), ban)
    }
  }

  in_order(pairs, at => :waiver(at))
}

// A cap for a folder often lies inside a ban, and its author needn't mend that. So it's an attempt
// to lower only when it covers a forbidden finding.
fn Policy.cap_lowerings(self, verdicts: [Verdict]) -> List<Lowering> {
  claim every attempt: Lowering {
    result.has(attempt) == (attempt.rule is :cap(at) and @cap_lowers(at, attempt.ban, verdicts))
  }

  var pairs = Set<(Size, Size)>()
  for done, verdict in verdicts {
    invariant every at: Size, ban: Size {
      pairs.has((at, ban)) == @cap_lowers(at, ban, verdicts[..done])
    }

    if verdict.setting is some(ban) and @is_forbidden(verdict) {
      add_pairs(edit pairs, @caps.covering(verdict.finding, @groups), ban)
    }
  }

  in_order(pairs, at => :cap(at))
}

// Each pair has the positions of a waiver or a cap, and of a ban.
fn add_pairs(edit pairs: Set<(Size, Size)>, rules: [Size], ban: Size) {
  claim every at: Size, other: Size {
    pairs.has((at, other)) == ((old pairs).has((at, other)) or (other == ban and rules.has(at)))
  }

  for at in rules { pairs.add((at, ban)) }
}

fn in_order(pairs: Set<(Size, Size)>, rule_at: pure fn(Size) -> Rule) -> List<Lowering> {
  claim every attempt: Lowering {
    result.has(attempt)
      == (attempt.rule is :waiver(at) | :cap(at)
        and attempt.rule == rule_at(at)
        and pairs.has((at, attempt.ban)))
  }

  sorted = pairs.keys().sorted()
  sorted.map(((at, ban)) => Lowering { rule: rule_at(at), ban })
}
