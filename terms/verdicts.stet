// The terms in which claims say what a Policy stands for, and which verdicts it should give.

part of waivers

internal spec fn Policy.is_of(self, config: Config) -> Bool {
  @settings.list == config.settings
    and @waivers.list == config.waivers
    and @caps.list == config.caps
    and (every code: Text {
      is_known(code, @listed) == (config.codes.is_empty() or config.codes.has(code))
    })
    and (every setting in config.settings { setting.region.is_in_order() })
    and (every waiver in config.waivers { waiver.region.is_in_order() })
    and identical(@code_defaults, config.code_defaults)
    and @default_severity == config.default_severity
    and (every name: Text {
      @groups.members.has(name) == any group in config.groups { group.name == name }
    })
    and every name: Text, code: Text {
      @groups.selects(:group(name), code)
        == any group in config.groups { group.name == name and group.codes.has(code) }
    }
}

// The verdict names the setting that wins and any cap that lowers it, and has their severity unless
// a waiver may excuse it.
internal spec fn Policy.is_justified(self, verdict: Verdict, today: Date) -> Bool {
  if not @settings.is_decided_by(verdict.setting, verdict.finding, @groups) { return false }
  if not @has_right_cap(verdict) { return false }
  waiver = verdict.waiver else return verdict.severity == @severity_before_waivers(verdict)
  verdict.severity == :silent and @may_excuse(waiver, verdict, today)
}

// An error that isn't forbidden names the first cap that covers it. No other verdict names one.
internal spec fn Policy.has_right_cap(self, verdict: Verdict) -> Bool {
  if @severity_before_caps(verdict) == :error and not @is_forbidden(verdict) {
    @caps.is_first(verdict.cap, verdict.finding, @groups)
  } else {
    verdict.cap is none
  }
}

internal spec fn Policy.may_excuse(self, waiver: Size, verdict: Verdict, today: Date) -> Bool {
  @severity_before_waivers(verdict) != :silent
    and not @is_forbidden(verdict)
    and @waivers.is_live_for(waiver, verdict.finding, @groups, today)
}

// `other` is a way to give each of these findings a waiver or none.
internal spec fn Policy.could_share(
  self,
  verdicts: [Verdict],
  other: [Size?],
  today: Date,
) -> Bool {
  other.size == verdicts.size
    and (every at, verdict in verdicts {
      if other[at] is some(waiver) { @may_excuse(waiver, verdict, today) }
    })
    and every at, waiver in @waivers.list {
      if waiver.count is :up_to(limit) | :exactly(limit) { uses(other, at) <= limit }
    }
}

// `other` excuses no more in all. If it excuses a finding that the verdicts don't, it leaves out
// one that comes before it.
internal spec fn Policy.is_no_better(self, other: [Size?], verdicts: [Verdict]) -> Bool {
  other.size == verdicts.size
    and number_picked(other) <= verdicts.count(verdict => verdict.waiver is not none)
    and every at, standing in verdicts {
      if standing.waiver is none and other[at] is not none {
        any earlier, excused in verdicts {
          excused.waiver is not none
            and other[earlier] is none
            and if @severity_before_waivers(excused) == standing.severity {
              earlier < at
            } else {
              @severity_before_waivers(excused) == :error
            }
        }
      }
    }
}

// `slack` marks some checked waivers, and every other checked one is full. The marked ones excuse
// all the findings that any of them could, so they need none of their spare room.
internal spec fn Policy.is_slack(
  self,
  slack: [Bool],
  verdicts: [Verdict],
  today: Date,
  checked: [Region],
) -> Bool {
  slack.size == @waivers.list.size and every at, waiver in @waivers.list {
    if slack[at] {
      was_checked(waiver, checked) and every verdict in verdicts {
        if @may_excuse(at, verdict, today) { is_marked(slack, verdict.waiver) }
      }
    } else {
      not was_checked(waiver, checked)
        or is_full(waiver.count, excused_by(at, verdicts), verdicts.size)
    }
  }
}

internal spec fn Policy.severity_before_waivers(self, verdict: Verdict) -> Severity {
  severity = @severity_before_caps(verdict)
  if severity == :error and verdict.cap is not none { :warning } else { severity }
}

internal spec fn Policy.severity_before_caps(self, verdict: Verdict) -> Severity {
  if verdict.setting is some(at) and @settings.list.get(at) is some(setting) {
    return setting.level.severity
  }

  @code_defaults.get(verdict.finding.code) else @default_severity
}

spec fn excused_by(waiver: Int, verdicts: [Verdict]) -> Int {
  verdicts.count(verdict => verdict.waiver is some(at) and at == waiver)
}
