// Finds the settings that forbid what another rule would lower.

import ./codes { Groups }
import ./index { Index, key_for_rule }
import ./levels { Setting, Settings }
import ./regions { is_spelled_within }
import ./scopes { Scope }

// The positions of the settings whose level is `forbid`, filed with and without their codes. A rule
// for one code needs only the bans for that code or for several, and any other rule needs them all.
pub type Bans { by_code: Index, by_place: Index }

pub spec fn Bans.are_of(self, settings: Settings) -> Bool {
  has_only_bans(@by_code, settings)
    and has_only_bans(@by_place, settings)
    and every at, setting in settings.list {
      if setting.level == :forbid {
        @by_code.has(setting.region.prefix(), key_for_rule(setting.codes, setting.region), at)
          and @by_place.has(setting.region.prefix(), key_for_rule(:all, setting.region), at)
      }
    }
}

spec fn has_only_bans(index: Index, settings: Settings) -> Bool {
  every at in index.added {
    at < settings.list.size and settings.list[at].level == :forbid
  }
}

pub fn Bans.new(settings: Settings) -> Bans {
  claim result.are_of(settings)

  var by_code = Index(), by_place = Index()
  for at, setting in settings.list {
    if setting.level != :forbid { continue }
    by_code.add(setting.region.prefix(), key_for_rule(setting.codes, setting.region), at)
    by_place.add(setting.region.prefix(), key_for_rule(:all, setting.region), at)
  }

  Bans { by_code, by_place }
}

// Returns the bans that a rule with this scope contradicts. A rule that's less specific than a ban
// doesn't, since "warn about everything, but forbid leaks" is the ordinary way to state one.
pub fn Bans.contradicted_by(self, scope: Scope, settings: Settings, groups: Groups) -> List<Size> {
  claim if @are_of(settings) {
    every at: Size {
      result.has(at) == (at < settings.list.size and contradicts(scope, settings.list[at], groups))
    }
  }

  // A ban that overlaps a rule, and isn't further in, has the rule's first line.
  line = scope.region.lines?.first else 0
  prove every ban in settings.list {
    if contradicts(scope, ban, groups) {
      is_spelled_within(scope.region.path, ban.region.prefix())
        and key_for_rule(:all, ban.region).fits(line, none)
        and if scope.codes is :code(code) { key_for_rule(ban.codes, ban.region).fits(line, code) }
    }
  }

  nearby = match scope.codes {
    :code(code) => @by_code.find(scope.region.path, line, code)
    else => @by_place.find(scope.region.path, line, none)
  }

  nearby.filter(at => {
    ban = settings.scopes.list[at]
    groups.share_a_code(scope.codes, ban.codes)
      and scope.region.overlaps(ban.region)
      and scope.specificity(groups) >= ban.specificity(groups)
  })
}

pub spec fn contradicts(scope: Scope, ban: Setting, groups: Groups) -> Bool {
  ban.level == :forbid
    and (any code: Text {
      groups.selects(scope.codes, code) and groups.selects(ban.codes, code)
    })
    and scope.region.overlaps(ban.region)
    and scope.specificity(groups) >= ban.scope().specificity(groups)
}
