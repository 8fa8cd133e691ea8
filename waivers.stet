// Settles the severity of a tool's findings under nested regions, groups of codes and waivers.
//
// Describe the rules in a Config, make a Policy from it, and give each run's findings to `settle`.

pub module

import ./rules/codes { Groups }
import ./rules/findings
import ./rules/levels { Settings }
import ./rules/regions

pub type Location = regions.Location
pub type Lines = regions.Lines
pub type Region = regions.Region
pub type Selector = codes.Selector
pub type Group = codes.Group
pub type Finding = findings.Finding
pub type Severity = levels.Severity
pub type Level = levels.Level
pub type Setting = levels.Setting

pub data Config {
  groups: List<Group> = [],
  settings: List<Setting> = [],
  // The tool's own severity for each code, which applies where no setting does.
  code_defaults: Map<Text, Severity> = Map(),
  // The same, for a code that isn't in `code_defaults`.
  default_severity: Severity = :warning,
}

// A setting, by its position in the Config's list.
pub type Rule = setting(Size)

pub type Mistake = unknown_group(Text) | backward_lines(Lines)

// The first rule of a Config that can't mean what its author wanted.
pub data InvalidRule { rule: Rule, mistake: Mistake }

// A Config that has been checked and indexed. One policy can settle any number of runs.
pub type Policy {
  groups: Groups,
  settings: Settings,
  code_defaults: Map<Text, Severity>,
  default_severity: Severity,
}

pub data Verdict {
  finding: Finding,
  severity: Severity,
  // The setting that decided the finding's level, or none if a default did.
  setting: Size?,
}

pub data Report {
  // One for each finding, in order of path, line, column, code, message and tag.
  verdicts: List<Verdict>,
}

pub fn Report.count(self, severity: Severity) -> Size {
  @verdicts.count(verdict => verdict.severity == severity)
}

pub fn Policy.new(config: Config) -> Policy fails InvalidRule {
  claim if succeeds { result.settings.list == config.settings }

  groups = Groups(config.groups)
  for at, setting in config.settings {
    check_scope(:setting(at), setting.codes, setting.region, groups)
  }

  Policy {
    groups,
    settings: Settings(config.settings),
    code_defaults: config.code_defaults,
    default_severity: config.default_severity,
  }
}

// Either mistake would leave a rule that covers nothing, and so a ban that's never enforced.
fn check_scope(rule: Rule, selector: Selector, region: Region, groups: Groups) fails InvalidRule {
  if selector is :group(name) and not groups.knows(selector) {
    fail InvalidRule { rule, mistake: :unknown_group(name) }
  }

  if region.lines is some(lines) and lines.first > lines.last {
    fail InvalidRule { rule, mistake: :backward_lines(lines) }
  }
}

// Gives each of a run's findings its final severity.
pub fn Policy.settle(self, run: [Finding]) -> Report {
  claim result.verdicts.map(verdict => verdict.finding) == run.sorted()
  claim every verdict in result.verdicts { @follows_settings(verdict) }

  Report { verdicts: run.sorted().map(finding => @judge(finding)) }
}

fn Policy.judge(self, finding: Finding) -> Verdict {
  claim result.finding == finding and @follows_settings(result)

  setting = @settings.deciding(finding, @groups)
  severity = match setting {
    some(at) => @settings.list[at].level.severity
    none => @code_defaults.get(finding.code) else @default_severity
  }

  Verdict { finding, severity, setting }
}

spec fn Policy.follows_settings(self, verdict: Verdict) -> Bool {
  @settings.is_decided_by(verdict.setting, verdict.finding, @groups)
    and verdict.severity == match verdict.setting {
      some(at) => @settings.list[at].level.severity
      none => @code_defaults.get(verdict.finding.code) else @default_severity
    }
}
