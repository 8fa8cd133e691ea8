// Settles the severity of a tool's findings under nested regions, groups, caps and waivers.
//
// Describe the rules in a Config, make a Policy from it, and give each run's findings to `settle`.

pub module

part attempts, baselines, messages, notices, refusals
part terms/baselines, terms/notices, terms/verdicts
part proofs/settling

import time { Date }
import ./rules/bans { Bans, contradicts }
import ./rules/caps { Caps }
import ./rules/codes { Groups }
import ./rules/findings
import ./rules/levels { Settings }
import ./rules/matching { is_marked, number_picked, uses }
import ./rules/regions
import ./rules/scopes { Scope, Scopes }
import ./rules/sharing { Offer, Request, is_full, offers_of, share_out }
import ./rules/tally { Tally }
import ./rules/waiver { is_short, was_checked }
import ./rules/waiver_index { Waivers }

pub type Location = regions.Location
pub type Lines = regions.Lines
pub type Region = regions.Region
pub type Selector = codes.Selector
pub type Group = codes.Group
pub type Finding = findings.Finding
pub type Severity = levels.Severity
pub type Level = levels.Level
pub type Setting = levels.Setting
pub type Cap = caps.Cap
pub type Count = waiver.Count
pub type Waiver = waiver.Waiver

pub data Config {
  // All of the tool's codes. If there are any, no group or rule may name another.
  codes: List<Text> = [],
  groups: List<Group> = [],
  settings: List<Setting> = [],
  waivers: List<Waiver> = [],
  // Each turns the errors that it covers into warnings, unless they're forbidden.
  caps: List<Cap> = [],
  // The tool's own severity for each code, which applies where no setting does.
  code_defaults: Map<Text, Severity> = Map(),
  // The same, for a code that isn't in `code_defaults`.
  default_severity: Severity = :warning,
}

// A Config that has been checked and indexed. One policy can settle any number of runs.
pub type Policy {
  listed: Set<Text>,
  internal readonly groups: Groups,
  internal readonly settings: Settings,
  waivers: Waivers,
  internal readonly caps: Caps,
  code_defaults: Map<Text, Severity>,
  default_severity: Severity,
  // The attempts to lower a ban that the settings and the waivers make whatever a run finds.
  setting_attempts: List<Lowering>,
  waiver_attempts: List<Lowering>,
}
  claim every attempt: Lowering {
    @setting_attempts.has(attempt)
      == (attempt.rule is :setting(at) and @setting_lowers(at, attempt.ban))
  }
  claim every attempt: Lowering {
    @waiver_attempts.has(attempt)
      == (attempt.rule is :waiver(at) and @waiver_contradicts(at, attempt.ban))
  }
  claim every waiver in @waivers.list { waiver.region.is_in_order() }

pub data Verdict {
  finding: Finding,
  severity: Severity,
  // The setting that decided the finding's level, or none if a default did.
  setting: Size?,
  // The waiver that excused the finding, and so made it silent.
  waiver: Size? = none,
  // The cap that turned it from an error into a warning, even if a waiver then excused it.
  cap: Size? = none,
}

pub data Report {
  // One for each finding, in order of path, line, column, code, message and tag.
  verdicts: List<Verdict>,
  notices: List<Notice>,
}

pub fn Report.count(self, severity: Severity) -> Size {
  @verdicts.count(verdict => verdict.severity == severity)
}

pub fn Policy.new(config: Config) -> Policy fails InvalidRule {
  claim never panics
  claim terminates
  claim if succeeds { result.is_of(config) }

  listed = Set.of(config.codes)
  groups = Groups(config.groups)
  check_config(config, groups, listed)

  settings = Settings(config.settings)
  waivers = Waivers(config.waivers)
  bans = Bans(settings)
  setting_attempts = fixed_attempts(
    settings.scopes.list,
    at => if settings.list[at].level == :forbid { none } else { :setting(at) },
    bans,
    settings,
    groups,
  )
  waiver_attempts = fixed_attempts(waivers.scopes.list, at => :waiver(at), bans, settings, groups)
  Policy {
    listed,
    groups,
    settings,
    waivers,
    caps: Caps(config.caps),
    code_defaults: config.code_defaults,
    default_severity: config.default_severity,
    setting_attempts,
    waiver_attempts,
  }
}

// Gives each of a run's findings its final severity. `today` says which waivers have expired.
// `checked` has the folders and files that the run looked at. A waiver that isn't wholly within one
// of them isn't reported as unused, as missing findings or as having spare room. An empty path
// there checks nothing, unlike `Region.everywhere()`.
pub fn Policy.settle(
  self,
  run: [Finding],
  today: Date,
  checked: [Region] = [Region.everywhere()],
) -> Report {
  claim never panics
  claim terminates
  claim result.verdicts.map(verdict => verdict.finding) == run.sorted()
  claim every verdict in result.verdicts { @is_justified(verdict, today) }
  claim every at, waiver in @waivers.list {
    if waiver.count is :up_to(limit) | :exactly(limit) { excused_by(at, result.verdicts) <= limit }
  }

  claim every other: List<Size?> {
    if @could_share(result.verdicts, other, today) { @is_no_better(other, result.verdicts) }
  }

  claim any slack: List<Bool> { @is_slack(slack, result.verdicts, today, checked) }
  claim every notice: Notice {
    result.notices.has(notice) == @is_due(notice, result.verdicts, today, checked)
  }

  // What follows sees only the sorted findings, so the order in which they came can't matter.
  @settle_in_order(run.sorted(), today, checked)
}

fn Policy.settle_in_order(self, run: [Finding], today: Date, checked: [Region]) -> Report {
  claim every other: List<Size?> {
    if @could_share(result.verdicts, other, today) { @is_no_better(other, result.verdicts) }
  }

  claim any slack: List<Bool> { @is_slack(slack, result.verdicts, today, checked) }
  claim every notice: Notice {
    result.notices.has(notice) == @is_due(notice, result.verdicts, today, checked)
  }

  judged = run.map(finding => @judge(finding))
  requests = judged.map(verdict => @request(verdict, today))
  checked_waivers = @waivers.checked_by(checked)
  spec asked = requests
  waiver_of = share_out(@waivers, requests, checked_waivers, @groups)
  verdicts = excuse(judged, waiver_of)
  prove @are_requests_of(verdicts, asked, today)
  spec offers = offers_of(@waivers, checked_waivers)
  proof verdicts_are_best(self, verdicts, asked, offers, waiver_of, today, checked)
  proof verdicts_have_slack(self, verdicts, asked, offers, waiver_of, today, checked)
  used = Tally(waiver_of)
  found = @count_found(used, checked_waivers, verdicts, today)
  notices = @waiver_notices(used, found, checked_waivers, today)
    + @attempts(verdicts, today).map(attempt => Notice.lowering(attempt))
  proof notices_are_due(self, notices, used, found, checked_waivers, verdicts, today, checked)
  Report { verdicts, notices }
}

// Returns a finding's verdict before any waiver.
fn Policy.judge(self, finding: Finding) -> Verdict {
  claim result.finding == finding and result.waiver is none
  claim @settings.is_decided_by(result.setting, finding, @groups) and @has_right_cap(result)
  claim result.severity == @severity_before_waivers(result)

  setting = @settings.deciding(finding, @groups)
  severity = match setting {
    some(at) => @settings.list[at].level.severity
    none => @code_defaults.get(finding.code) else @default_severity
  }

  verdict = Verdict { finding, severity, setting }
  if severity != :error or @is_forbidden(verdict) { return verdict }
  cap = @caps.covering(finding, @groups).min() else return verdict
  Verdict { ..verdict, severity: :warning, cap }
}

fn Policy.request(self, verdict: Verdict, today: Date) -> Request {
  proved require verdict.waiver is none and verdict.severity == @severity_before_waivers(verdict)
  claim result.severity == verdict.severity
  claim every waiver: Size {
    result.waivers.has(waiver) == @may_excuse(waiver, verdict, today)
  }

  if @is_beyond_excuse(verdict) { return Request { severity: verdict.severity, waivers: [] } }

  Request {
    severity: verdict.severity,
    waivers: @waivers.covering(verdict.finding, @groups, today),
  }
}

// A finding that's allowed needs no waiver, and one that's forbidden can't have one.
internal fn Policy.is_beyond_excuse(self, verdict: Verdict) -> Bool {
  verdict.waiver is none and (verdict.severity == :silent or @is_forbidden(verdict))
}

internal fn Policy.is_forbidden(self, verdict: Verdict) -> Bool {
  verdict.setting is some(at) and @settings.list.get(at)?.level == :forbid
}

fn excuse(take verdicts: List<Verdict>, waiver_of: [Size?]) -> List<Verdict> {
  require waiver_of.size == verdicts.size
  claim result.size == waiver_of.size
  claim every at, before in old verdicts {
    result[at] == Verdict {
      ..before,
      waiver: waiver_of[at],
      severity: if waiver_of[at] is none { before.severity } else { :silent },
    }
  }

  for at, waiver in waiver_of {
    verdicts[at].waiver = waiver
    if waiver is not none { verdicts[at].severity = :silent }
  }

  verdicts
}
