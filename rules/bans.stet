// Finds the settings that forbid what another rule would lower.

import ./codes { Groups }
import ./index { Index }
import ./levels { Setting, Settings }
import ./scopes { Scope }

// The positions of the settings whose level is `forbid`, filed by path alone.
pub type Bans { index: Index }

pub spec fn Bans.are_of(self, settings: Settings) -> Bool {
  (every at in @index.added {
    at < settings.list.size and settings.list[at].level == :forbid
  })
    and every at, setting in settings.list {
      if setting.level == :forbid { @index.has(setting.region.prefix(), :other, at) }
    }
}

pub fn Bans.new(settings: Settings) -> Bans {
  claim result.are_of(settings)

  var index = Index()
  for at, setting in settings.list {
    if setting.level == :forbid { index.add(setting.region.prefix(), :other, at) }
  }

  Bans { index }
}

// Returns the bans that a rule with this scope contradicts. A rule that's less specific than a ban
// doesn't, since "warn about everything, but forbid leaks" is the ordinary way to state one.
pub fn Bans.contradicted_by(self, scope: Scope, settings: Settings, groups: Groups) -> List<Size> {
  claim if @are_of(settings) {
    every at: Size {
      result.has(at) == (at < settings.list.size and contradicts(scope, settings.list[at], groups))
    }
  }

  @index.find(scope.region.path, [:other]).filter(at => {
    ban = settings.scopes.list[at]
    groups.share_a_code(scope.codes, ban.codes)
      and scope.region.overlaps(ban.region)
      and scope.specificity(groups) >= ban.specificity(groups)
  })
}

pub spec fn contradicts(scope: Scope, ban: Setting, groups: Groups) -> Bool {
  ban.level == :forbid
    and (any code: Text {
      groups.selects(scope.codes, code) and groups.selects(ban.codes, code)
    })
    and scope.region.overlaps(ban.region)
    and scope.specificity(groups) >= ban.scope().specificity(groups)
}
