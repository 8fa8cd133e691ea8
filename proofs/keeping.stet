// Why keeping only the waivers that a run needs changes no severity. Each run's sharing can be
// moved to the other's positions, and each is the best for its own, so they excuse the same
// findings.

part of proved

// `fewer` has the waivers at the positions in `kept`, in that order, with counts that may be lower.
spec fn are_kept(config: Config, fewer: Config, kept: [Size]) -> Bool {
  kept.all_distinct(at => at) and fewer.waivers.size == kept.size and every now, was in kept {
    config.waivers.get(was) is some(waiver)
      and fewer.waivers[now] == Waiver { ..waiver, count: fewer.waivers[now].count }
      and is_at_most(fewer.waivers[now].count, waiver.count)
  }
}

// `sharing` excuses the same findings as the verdicts, each by a waiver that may excuse it.
spec fn excuses_the_same(
  config: Config,
  verdicts: [Verdict],
  sharing: [Size?],
  today: Date,
) -> Bool {
  sharing.size == verdicts.size and every at, verdict in verdicts {
    (sharing[at] is none) == (verdict.waiver is none)
      and if sharing[at] is some(used) {
        config.waivers.get(used) is some(waiver) and may_excuse(config, waiver, verdict, today)
      }
  }
}

// `sharing` uses only the waivers that are kept, and within their new counts.
spec fn fits_the_kept(fewer: Config, kept: [Size], sharing: [Size?]) -> Bool {
  (every pick in sharing {
    if pick is some(was) { kept.has(was) }
  })
    and every now, was in kept {
      fewer.waivers.get(now) is some(waiver) and has_room_for(waiver.count, uses(sharing, was))
    }
}

proof fn same_severities(
  config: Config,
  fewer: Config,
  kept: [Size],
  before: [Verdict],
  after: [Verdict],
  sharing: [Size?],
  today: Date,
) {
  require are_kept(config, fewer, kept) and are_alike(config, fewer, before, after)
  require excuses_the_same(config, before, sharing, today) and fits_the_kept(fewer, kept, sharing)
  require are_judged(config, before) and is_best(config, before, today)
  require are_judged(fewer, after) and is_best(fewer, after, today)
  claim before.map(verdict => (verdict.finding, verdict.severity))
    == after.map(verdict => (verdict.finding, verdict.severity))

  in_fewer = sharing.map(pick => if pick is some(was) { kept.find(was) } else { none })
  in_all = after.map(verdict => if verdict.waiver is some(now) { kept.get(now) } else { none })
  move_to_fewer(config, fewer, kept, before, after, sharing, in_fewer, today)
  move_to_all(config, fewer, kept, before, after, in_all, today)
  prove every at, verdict in before { (verdict.waiver is none) == (after[at].waiver is none) } by {
    neither_is_ahead(config, fewer, before, after, in_all, in_fewer, at)
  }
}

proof fn move_to_fewer(
  config: Config,
  fewer: Config,
  kept: [Size],
  before: [Verdict],
  after: [Verdict],
  sharing: [Size?],
  moved: [Size?],
  today: Date,
) {
  require are_kept(config, fewer, kept) and are_alike(config, fewer, before, after)
  require excuses_the_same(config, before, sharing, today) and fits_the_kept(fewer, kept, sharing)
  require moved == sharing.map(pick => if pick is some(was) { kept.find(was) } else { none })
  claim is_sharing(fewer, after, moved, today)
  claim every at, verdict in before { (moved[at] is none) == (verdict.waiver is none) }
}

proof fn move_to_all(
  config: Config,
  fewer: Config,
  kept: [Size],
  before: [Verdict],
  after: [Verdict],
  moved: [Size?],
  today: Date,
) {
  require are_kept(config, fewer, kept) and are_alike(config, fewer, before, after)
  require uses_fairly(fewer, after, today)
  require moved
    == after.map(verdict => if verdict.waiver is some(now) { kept.get(now) } else { none })

  claim is_sharing(config, before, moved, today)
  claim every at, verdict in after { (moved[at] is none) == (verdict.waiver is none) }

  prove every now, was in kept { uses(moved, was) == excused_by(now, after) }
}
