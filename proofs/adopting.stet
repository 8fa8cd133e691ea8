// Why a baseline silences all that isn't forbidden. Each excused finding could keep its waiver, and
// each of the others could have the one that was written for it. The best sharing does no worse.

part of proved

spec fn is_standing(config: Config, verdict: Verdict) -> Bool {
  verdict.severity != :silent and not is_banned(config, verdict.finding)
}

spec fn has_room_for_all(
  config: Config,
  baseline: [Waiver],
  verdicts: [Verdict],
  today: Date,
) -> Bool {
  (every waiver in baseline {
    is_live(waiver, today)
      and waiver.count is :up_to(limit)
      and limit == verdicts.count(
        verdict => is_standing(config, verdict) and waivers.is_written_for(waiver, verdict.finding)
      )
  })
    and every verdict in verdicts {
      if is_standing(config, verdict) {
        any waiver in baseline { waivers.is_written_for(waiver, verdict.finding) }
      }
    }
}

proof fn baseline_for_config(
  policy: Policy,
  config: Config,
  baseline: [Waiver],
  verdicts: [Verdict],
  reason: Str,
  last_day: Date?,
  today: Date,
) {
  require policy.is_of(config) and every verdict in verdicts { policy.is_justified(verdict, today) }
  require policy.is_baseline(baseline, verdicts, reason, last_day)
  require if last_day is some(day) { today <= day }
  claim has_room_for_all(config, baseline, verdicts, today)
  claim every waiver in baseline {
    is_well_formed(config, waiver.codes, waiver.region) and waiver.reason == reason
  }

  prove every verdict in verdicts {
    policy.is_standing(verdict) == is_standing(config, verdict)
  } by {
    same_excuses(policy, config, verdict, today)
  }
}

spec fn adopted_waiver(config: Config, baseline: [Waiver], verdict: Verdict) -> Size? {
  if not is_standing(config, verdict) { return verdict.waiver }
  at = try baseline.find_where(waiver => waivers.is_written_for(waiver, verdict.finding))
  config.waivers.size + at
}

proof fn adopted_is_sharing(
  config: Config,
  adopted: Config,
  baseline: [Waiver],
  before: [Verdict],
  after: [Verdict],
  today: Date,
) {
  require adopted.waivers == config.waivers + baseline and are_alike(config, adopted, before, after)
  require are_judged(config, before)
    and is_sharing(config, before, before.map(verdict => verdict.waiver), today)
  require has_room_for_all(config, baseline, before, today)

  spec sharing = before.map(verdict => adopted_waiver(config, baseline, verdict))
  claim is_sharing(adopted, after, sharing, today)
}

proof fn all_are_excused(
  config: Config,
  adopted: Config,
  baseline: [Waiver],
  before: [Verdict],
  after: [Verdict],
  today: Date,
) {
  require adopted.waivers == config.waivers + baseline and are_alike(config, adopted, before, after)
  require are_judged(config, before) and is_best(config, before, today)
  require are_judged(adopted, after) and is_best(adopted, after, today)
  require has_room_for_all(config, baseline, before, today)
  claim every verdict in after {
    verdict.severity == :silent or is_banned(config, verdict.finding)
  }

  sharing = before.map(verdict => adopted_waiver(config, baseline, verdict))
  adopted_is_sharing(config, adopted, baseline, before, after, today)

  // `sharing` leaves out nothing that's excused, so it can't have excused any more.
  prove every at, verdict in after { verdict.waiver is none or sharing[at] is not none }
}
