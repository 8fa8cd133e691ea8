// Compares the package's reports, baselines and tightenings with the model's, in drawn worlds.

import random
import waivers { Config, Count, Policy, Region, Waiver }
import ./drawing { draw_crowded_world, draw_whole_run, draw_world }
import ./helpers { severities, today, waivers_used }
import ./model { Code, Message, Place, World, positions, uses }
import ./plain_search { compare_with_plain_search }

// Some cases come up only once in thousands of worlds, so each seed tries many.
test "a report agrees with the model" (seed: u64) {
  var rng = random.new(seed)
  for _ in 0..100 { compare_with_every_sharing(draw_world(edit rng)) }
}

fn compare_with_every_sharing(world: World) {
  sharing = compare_report(world)
  sharings = world.sharings()
  expect sharings.has(sharing)

  // No other sharing is better for the findings, for the waivers or in all.
  by_need = world.by_need()
  by_priority = world.by_priority()
  for other in sharings {
    expect by_need.map(at => other[at] is not none) <= by_need.map(at => sharing[at] is not none)
    expect by_priority.map(at => uses(other, at)) <= by_priority.map(at => uses(sharing, at))
    expect other.count(used => used is not none) <= sharing.count(used => used is not none)
  }

  compare_with_plain_search(world, sharing)
}

test "a report agrees with a plain search, where there are too many sharings to try" (seed: u64) {
  var rng = random.new(seed)
  world = draw_crowded_world(edit rng)
  compare_with_plain_search(world, compare_report(world))
}

// Compares a report with the model in all but which waiver each finding gets, and returns that.
fn compare_report(world: World) -> List<Size?> {
  report = Policy(world.config()).settle(world.run(), today(), world.checked_regions())
  sharing = waivers_used(report)
  expect report.notices == world.expected_notices(sharing)
  for at, seen in world.seen {
    expect report.verdicts[at].setting == world.setting_for(seen)
    expect report.verdicts[at].cap == world.cap_for(seen)
    expect report.verdicts[at].severity
      == if sharing[at] is none { world.severity_of(seen) } else { :silent }
    if sharing[at] is some(waiver) { expect world.may_excuse(waiver, seen) }
  }

  sharing
}

test "a baseline has just what's left standing, and silences all that isn't forbidden" (seed: u64) {
  var rng = random.new(seed)
  for _ in 0..20 { check_baseline(draw_world(edit rng)) }
  check_baseline(draw_crowded_world(edit rng))
}

fn check_baseline(world: World) {
  config = Config { ..world.config(), codes: Code.all.map(code => "{code.name}") }
  sharing = compare_report(world)
  standing = positions(world.seen.size)
    .filter(at => sharing[at] is none and world.is_waivable(world.seen[at]))
    .map(at => world.seen[at])

  var expected = List<Waiver>()
  for path in [Place.beside, Place.a1, Place.b1].map(place => place.path) {
    for code in Code.all {
      for message in Message.all {
        count = standing.count(
          seen => seen.place.path == path and seen.code == code and seen.message == message
        )
        if count == 0 { continue }
        expected.push(Waiver {
          codes: :code(code.name),
          region: Region(path),
          message: message.wording,
          count: :up_to(count),
          reason: "adopted",
          last_day: today(),
        })
      }
    }
  }

  baseline = Policy(config).baseline(world.run().reversed(), today(), "adopted", today())
  expect baseline == expected

  adopted = Policy(Config { ..config, waivers: config.waivers + baseline })
  expect severities(adopted.settle(world.run(), today(), world.checked_regions()))
    == world.seen.map(seen => if world.is_waivable(seen) {
      :silent
    } else {
      world.severity_of(seen)
    })
}

test "tightening agrees with the model, and changes no severity in this run or a whole one" (
  seed: u64,
) {
  var rng = random.new(seed)
  for _ in 0..50 { check_tightening(draw_world(edit rng), edit rng) }
  check_tightening(draw_crowded_world(edit rng), edit rng)
}

fn check_tightening(world: World, edit rng: random.Rng) {
  config = world.config()
  sharing = compare_report(world)
  var expected = List<Waiver>()
  for at, waiver in config.waivers {
    used = uses(sharing, at)
    if world.waivers[at].days_left < 0 { continue }
    if not world.is_checked(at) or waiver.count is :exactly(_) {
      expected.push(waiver)
    } else if used > 0 {
      count: Count = if waiver.count == :unlimited { :unlimited } else { :up_to(used) }
      expected.push(Waiver { ..waiver, count })
    }
  }

  policy = Policy(config)
  waivers = policy.tighten(world.run(), today(), world.checked_regions())
  expect waivers == expected

  tightened = Policy(Config { ..config, waivers })
  expect tightened.tighten(world.run(), today(), world.checked_regions()) == waivers
  for run in [world.run(), draw_whole_run(world, edit rng), draw_whole_run(world, edit rng)] {
    expect severities(tightened.settle(run, today())) == severities(policy.settle(run, today()))
  }
}
