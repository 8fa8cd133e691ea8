// The rules that users rely on, stated from a Config in the spec's words. The definitions here
// deliberately share nothing with the code. The package's users can't import this file.

import time { Date }
import ./waivers { Config, Finding, Location, Policy, Region, Report, Selector }

pub proof fn order_never_matters(policy: Policy, one: [Finding], other: [Finding], today: Date) {
  require is_permutation(one, other)
  claim if policy.settle(one, today) returns first and policy.settle(other, today) returns second {
    first == second
  }

  prove one.sorted() == other.sorted()
}

pub fn settle_by(config: Config, run: [Finding], today: Date) -> Report {
  // A Config is refused only for one of these mistakes.
  claim succeeds
    == (config.settings.all(setting => is_well_formed(config, setting.codes, setting.region))
      and config.waivers.all(
        waiver => is_well_formed(config, waiver.codes, waiver.region)
          and not waiver.reason.is_blank()
      ))

  // No finding is lost, repeated or changed.
  claim if succeeds {
    is_permutation(result.verdicts.map(verdict => verdict.finding), run)
  }

  // A forbidden finding is an error.
  claim if succeeds {
    every verdict in result.verdicts {
      every setting in config.settings {
        if setting.level == :forbid
            and names(config, setting.codes, setting.region, verdict.finding) {
          verdict.severity == :error and verdict.waiver is none
        }
      }
    }
  }

  // Unless it's forbidden, no setting for a finding is further in than the one that's named.
  claim if succeeds {
    every verdict in result.verdicts {
      every other in config.settings {
        if names(config, other.codes, other.region, verdict.finding) {
          verdict.setting is some(at)
            and config.settings.get(at) is some(chosen)
            and (chosen.level == :forbid or not is_further_in(other.region, chosen.region))
        }
      }
    }
  }

  // The setting that's named is for that finding, and gives its severity unless a waiver does.
  claim if succeeds {
    every verdict in result.verdicts {
      if verdict.setting is some(at) {
        config.settings.get(at) is some(chosen)
          and names(config, chosen.codes, chosen.region, verdict.finding)
          and verdict.severity
            == if verdict.waiver is not none or chosen.level == :allow {
              :silent
            } else if chosen.level == :warn {
              :warning
            } else {
              :error
            }
      } else if verdict.waiver is none {
        verdict.severity
          == (config.code_defaults.get(verdict.finding.code) else config.default_severity)
      }
    }
  }

  // A waiver excuses only what it names, and only until it expires.
  claim if succeeds {
    every verdict in result.verdicts {
      if verdict.waiver is some(at) {
        config.waivers.get(at) is some(waiver)
          and names(config, waiver.codes, waiver.region, verdict.finding)
          and if waiver.last_day is some(day) { today <= day }
      }
    }
  }

  // A waiver for three findings excuses at most three.
  claim if succeeds {
    every at, waiver in config.waivers {
      if waiver.count is :up_to(limit) | :exactly(limit) {
        result.verdicts.count(verdict => verdict.waiver is some(used) and used == at) <= limit
      }
    }
  }

  Policy(config).settle(run, today)
}

spec fn is_well_formed(config: Config, codes: Selector, region: Region) -> Bool {
  (if codes is :group(name) {
    any group in config.groups { group.name == name }
  }) and if region.lines is some(lines) { lines.first <= lines.last }
}

spec fn names(config: Config, codes: Selector, region: Region, finding: Finding) -> Bool {
  is_in(finding.location, region) and match codes {
    :code(code) => code == finding.code
    :group(name) => any group in config.groups {
      group.name == name and group.codes.has(finding.code)
    }
    :all => true
  }
}

spec fn is_in(location: Location, region: Region) -> Bool {
  if region.lines is some(lines) {
    return location.path == region.path and lines.first <= location.line <= lines.last
  }

  region.path == ""
    or region.path == location.path
    or location.path.starts_with(if region.path == "/" { "/" } else { region.path + "/" })
}

// This is only meant for two regions that share a location.
spec fn is_further_in(inner: Region, outer: Region) -> Bool {
  if inner.path != outer.path { return inner.path.starts_with(outer.path) }
  few = inner.lines else return false
  many = outer.lines else return true
  few != many and many.first <= few.first and few.last <= many.last
}
