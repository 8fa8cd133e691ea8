// The terms in which claims say which notices a report should have.

part of waivers

internal spec fn Policy.is_due(
  self,
  notice: Notice,
  verdicts: [Verdict],
  today: Date,
  checked: [Region],
) -> Bool {
  if notice is :lowering(attempt) { return @is_attempt(attempt, verdicts, today) }
  at = subject(notice) else return false
  waiver = @waivers.list.get(at) else return false
  used = excused_by(at, verdicts)
  found = used + @beyond_excuse(
    Scope { codes: waiver.codes, region: waiver.region, message: waiver.message },
    verdicts,
  )
  is_due_to(waiver, used, found, was_checked(waiver, checked), notice, today)
}

// How many of the findings in a scope are forbidden or already silent.
internal spec fn Policy.beyond_excuse(self, scope: Scope, verdicts: [Verdict]) -> Int {
  verdicts.count(verdict => @is_beyond_excuse(verdict) and scope.covers(verdict.finding, @groups))
}

spec fn Policy.is_attempt(self, attempt: Lowering, verdicts: [Verdict], today: Date) -> Bool {
  (any verdict in verdicts { @is_attempt_on(attempt, verdict, today) }) or match attempt.rule {
    :setting(at) => @setting_lowers(at, attempt.ban)
    :waiver(at) => @waiver_contradicts(at, attempt.ban) and not @waivers.list[at].has_expired(today)
    :cap(_) => false
  }
}

// The attempt's ban decides this finding, and its rule is a live waiver or a cap that covers it.
spec fn Policy.is_attempt_on(self, attempt: Lowering, verdict: Verdict, today: Date) -> Bool {
  verdict.setting == attempt.ban and @is_forbidden(verdict) and match attempt.rule {
    :setting(_) => false
    :waiver(at) => @waivers.is_live_for(at, verdict.finding, @groups, today)
    :cap(at) => @caps.covers(at, verdict.finding, @groups)
  }
}

spec fn Policy.setting_lowers(self, at: Size, ban: Size) -> Bool {
  @settings.list.get(at) is some(setting)
    and setting.level != :forbid
    and @contradicts(setting.codes, setting.region, ban)
}

spec fn Policy.waiver_contradicts(self, at: Size, ban: Size) -> Bool {
  @waivers.list.get(at) is some(waiver) and @contradicts(waiver.codes, waiver.region, ban)
}

internal spec fn Policy.contradicts(self, selector: Selector, region: Region, ban: Size) -> Bool {
  contradicts_ban(Scope { codes: selector, region }, ban, @settings, @groups)
}

spec fn contradicts_ban(scope: Scope, ban: Size, settings: Settings, groups: Groups) -> Bool {
  ban < settings.list.size and contradicts(scope, settings.list[ban], groups)
}

// Whether a waiver that excused `used` findings, of `found` that appeared, should get this notice.
spec fn is_due_to(
  waiver: Waiver,
  used: Int,
  found: Int,
  is_checked: Bool,
  notice: Notice,
  today: Date,
) -> Bool {
  is_live = if waiver.last_day is some(day) { today <= day } else { true }
  match notice {
    :expired_waiver(_) => not is_live
    :unused_waiver(_) => is_live and is_checked and used == 0
    :spare_room(spare) => is_live
      and is_checked
      and waiver.count == :up_to(spare.allowed)
      and spare.excused == used
      and 0 < used < spare.allowed
    :missing_findings(short) => is_live
      and is_checked
      and waiver.count == :exactly(short.expected)
      and short.found == found
      and found < short.expected
    :lowering(_) => false
  }
}

// The waiver whose use a notice is about.
spec fn subject(notice: Notice) -> Size? {
  match notice {
    :expired_waiver(at) | :unused_waiver(at) => at
    :spare_room(spare) => spare.waiver
    :missing_findings(shortfall) => shortfall.waiver
    :lowering(_) => none
  }
}
