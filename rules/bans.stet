// Finds the settings that forbid what another rule would lower.

import ./codes { Groups }
import ./index { Index, key_for_rule }
import ./levels { Setting, Settings }
import ./regions { is_spelled_within }
import ./scopes { Scope }

// The positions of the settings whose level is `forbid`, filed with and without their codes. A rule
// for one code needs only the bans for that code or for several, and any other rule needs them all.
pub type Bans { by_code: Index, by_place: Index }

pub spec fn Bans.are_of(self, settings: Settings) -> Bool {
  has_only_bans(@by_code, settings)
    and has_only_bans(@by_place, settings)
    and every at, setting in settings.list {
      if setting.level == :forbid { @has(setting, at) }
    }
}

spec fn Bans.has(self, ban: Setting, at: Size) -> Bool {
  @by_code.has(ban.region.prefix(), key_for_rule(ban.codes, ban.region), at)
    and @by_place.has(ban.region.prefix(), key_for_rule(:all, ban.region), at)
}

spec fn has_only_bans(index: Index, settings: Settings) -> Bool {
  every at in index.added {
    at < settings.list.size and settings.list[at].level == :forbid
  }
}

pub fn Bans.new(settings: Settings) -> Bans {
  claim result.are_of(settings)

  var by_code = Index(), by_place = Index()
  for at, setting in settings.list {
    if setting.level != :forbid { continue }
    by_code.add(setting.region.prefix(), key_for_rule(setting.codes, setting.region), at)
    by_place.add(setting.region.prefix(), key_for_rule(:all, setting.region), at)
  }

  Bans { by_code, by_place }
}

// Returns the bans that a rule with this scope contradicts, in no particular order. A rule that's
// less specific than a ban doesn't, since "warn about everything, but forbid leaks" is the ordinary
// way to state one. But ranges of lines that cross always do.
pub fn Bans.contradicted_by(self, scope: Scope, settings: Settings, groups: Groups) -> List<Size> {
  claim if @are_of(settings) {
    every at: Size {
      result.has(at) == (at < settings.list.size and contradicts(scope, settings.list[at], groups))
    }
  }

  // A ban that overlaps a rule, and isn't further in, has the rule's first line.
  first = scope.region.lines?.first else 0
  prove every ban in settings.list {
    if contradicts(scope, ban, groups) and not scope.region.runs_into(ban.region) {
      is_near(ban, scope, first)
    }
  }

  around = @near(scope, first).filter(at => {
    ban = settings.scopes.list[at]
    groups.share_a_code(scope.codes, ban.codes)
      and scope.region.overlaps(ban.region)
      and scope.specificity(groups) >= ban.specificity(groups)
  })

  last = scope.region.lines?.last else return around

  // One that the rule runs into has its last line.
  prove every ban in settings.list {
    if contradicts(scope, ban, groups) and scope.region.runs_into(ban.region) {
      is_near(ban, scope, last)
    }
  }

  around + @near(scope, last).filter(at => {
    ban = settings.scopes.list[at]
    scope.region.runs_into(ban.region) and groups.share_a_code(scope.codes, ban.codes)
  })
}

// Returns the bans that might be for a scope's codes, on one of its lines.
fn Bans.near(self, scope: Scope, line: Size) -> List<Size> {
  claim every at in result { @by_code.added.has(at) or @by_place.added.has(at) }
  claim every at: Size, ban: Setting {
    if @has(ban, at) and is_near(ban, scope, line) { result.has(at) }
  }

  match scope.codes {
    :code(code) => @by_code.find(scope.region.path, line, code)
    else => @by_place.find(scope.region.path, line, none)
  }
}

spec fn is_near(ban: Setting, scope: Scope, line: Size) -> Bool {
  is_spelled_within(scope.region.path, ban.region.prefix())
    and key_for_rule(:all, ban.region).fits(line, none, "")
    and if scope.codes is :code(code) { key_for_rule(ban.codes, ban.region).fits(line, code, "") }
}

pub spec fn contradicts(scope: Scope, ban: Setting, groups: Groups) -> Bool {
  ban.level == :forbid
    and (any code: Text {
      groups.selects(scope.codes, code) and groups.selects(ban.codes, code)
    })
    and scope.region.overlaps(ban.region)
    and (scope.specificity(groups) >= ban.scope().specificity(groups)
      or scope.region.runs_into(ban.region))
}
