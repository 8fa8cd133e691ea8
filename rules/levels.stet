// Settings, and which of them decides a finding's level.

import ./codes { Groups, Selector }
import ./findings { Finding }
import ./regions { Region }
import ./scopes { Scope, Scopes, Specificity }

pub type Severity = silent | warning | error

// From the most lenient to the strictest. A denied finding can be waived, and a forbidden one
// can't.
pub table Level | severity: Severity {
  allow         | :silent
  warn          | :warning
  deny          | :error
  forbid        | :error
}

pub data Setting {
  level: Level,
  codes: Selector,
  region: Region = Region.everywhere(),
  // Where it was written, such as "lint.toml:4". It's only used in messages.
  source: Text = "",
}

internal fn Setting.scope(self) -> Scope { Scope { codes: @codes, region: @region } }

pub type Settings { pub readonly list: List<Setting>, pub readonly scopes: Scopes }
  claim @scopes.list == @list.map(setting => setting.scope())

pub fn Settings.new(take list: List<Setting>) -> Settings {
  claim result.list == old list

  scopes = Scopes(list.map(setting => setting.scope()))
  Settings { list, scopes }
}

// Returns the position of the setting that decides a finding's level, if any covers it.
pub fn Settings.deciding(self, finding: Finding, groups: Groups) -> Size? {
  claim @is_decided_by(result, finding, groups)

  covering = @scopes.covering(finding, groups)
  covering.max_by(at => @precedence(at, groups))
}

// The last part makes the first of two settings that say the same thing the responsible one.
fn Settings.precedence(self, at: Size, groups: Groups) -> (Bool, Specificity, Int, Int) {
  level = @list[at].level
  (level == :forbid, @scopes.list[at].specificity(groups), Int(level), -at)
}

// The rule for choosing a setting, with no index: `chosen` covers the finding, and no other that
// covers it overrides that one, or ties with it and is listed first. It's none only if no setting
// covers the finding.
pub spec fn Settings.is_decided_by(self, chosen: Size?, finding: Finding, groups: Groups) -> Bool {
  at = chosen else return every other in @list { not other.scope().covers(finding, groups) }
  at < @list.size and @list[at].scope().covers(finding, groups) and every position, other in @list {
    if other.scope().covers(finding, groups) {
      not overrides(other, @list[at], groups)
        and (at <= position or overrides(@list[at], other, groups))
    }
  }
}

pub spec fn overrides(one: Setting, other: Setting, groups: Groups) -> Bool {
  if (one.level == :forbid) != (other.level == :forbid) { return one.level == :forbid }
  if one.region.depth() != other.region.depth() { return one.region.depth() > other.region.depth() }
  if groups.narrowness(one.codes) != groups.narrowness(other.codes) {
    return groups.narrowness(one.codes) > groups.narrowness(other.codes)
  }

  Int(one.level) > Int(other.level)
}
