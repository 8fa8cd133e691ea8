// The terms in which claims say which notices a report should have.

part of waivers

internal spec fn Policy.is_due(
  self,
  notice: Notice,
  verdicts: [Verdict],
  today: Date,
  checked: [Region],
) -> Bool {
  if notice is :lowering(attempt) { return @is_attempt(attempt, verdicts, today) }
  at = subject(notice) else return false
  waiver = @waivers.list.get(at) else return false
  used = excused_by(at, verdicts)
  found = used + @beyond_excuse(
    Scope { codes: waiver.codes, region: waiver.region, message: waiver.message },
    verdicts,
  )
  is_due_to(waiver, used, found, was_checked(waiver, checked), notice, today)
}

// How many of the findings in a scope are forbidden or already silent.
internal spec fn Policy.beyond_excuse(self, scope: Scope, verdicts: [Verdict]) -> Int {
  verdicts.count(verdict => @is_beyond_excuse(verdict) and scope.covers(verdict.finding, @groups))
}

spec fn Policy.is_attempt(self, attempt: Lowering, verdicts: [Verdict], today: Date) -> Bool {
  match attempt.rule {
    :setting(at) => @setting_lowers(at, attempt.ban)
    :waiver(at) => @waiver_lowers(at, attempt.ban, verdicts, today)
    :cap(at) => @cap_lowers(at, attempt.ban, verdicts)
  }
}

spec fn Policy.setting_lowers(self, at: Size, ban: Size) -> Bool {
  @settings.list.get(at) is some(setting)
    and setting.level != :forbid
    and @contradicts(setting.codes, setting.region, ban)
}

spec fn Policy.waiver_contradicts(self, at: Size, ban: Size) -> Bool {
  @waivers.list.get(at) is some(waiver) and @contradicts(waiver.codes, waiver.region, ban)
}

spec fn Policy.waiver_lowers(self, at: Size, ban: Size, verdicts: [Verdict], today: Date) -> Bool {
  waiver = @waivers.list.get(at) else return false
  if waiver.has_expired(today) { return false }
  @waiver_contradicts(at, ban) or any verdict in verdicts {
    verdict.setting == ban
      and @is_forbidden(verdict)
      and @waivers.is_live_for(at, verdict.finding, @groups, today)
  }
}

spec fn Policy.cap_lowers(self, at: Size, ban: Size, verdicts: [Verdict]) -> Bool {
  any verdict in verdicts {
    verdict.setting == ban and @is_forbidden(verdict) and @caps.covers(at, verdict.finding, @groups)
  }
}

internal spec fn Policy.contradicts(self, selector: Selector, region: Region, ban: Size) -> Bool {
  contradicts_ban(Scope { codes: selector, region }, ban, @settings, @groups)
}

spec fn contradicts_ban(scope: Scope, ban: Size, settings: Settings, groups: Groups) -> Bool {
  ban < settings.list.size and contradicts(scope, settings.list[ban], groups)
}

// Whether a waiver that excused `used` findings, of `found` that appeared, should get this notice.
spec fn is_due_to(
  waiver: Waiver,
  used: Int,
  found: Int,
  is_checked: Bool,
  notice: Notice,
  today: Date,
) -> Bool {
  is_live = if waiver.last_day is some(day) { today <= day } else { true }
  match notice {
    :expired_waiver(_) => not is_live
    :unused_waiver(_) => is_live and is_checked and used == 0
    :spare_room(spare) => is_live
      and is_checked
      and waiver.count == :up_to(spare.allowed)
      and spare.excused == used
      and 0 < used < spare.allowed
    :missing_findings(short) => is_live
      and is_checked
      and waiver.count == :exactly(short.expected)
      and short.found == found
      and found < short.expected
    :lowering(_) => false
  }
}

// The waiver whose use a notice is about.
spec fn subject(notice: Notice) -> Size? {
  match notice {
    :expired_waiver(at) | :unused_waiver(at) => at
    :spare_room(spare) => spare.waiver
    :missing_findings(shortfall) => shortfall.waiver
    :lowering(_) => none
  }
}
