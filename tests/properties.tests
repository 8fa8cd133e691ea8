// What must stay the same when a drawn world's Config or run is changed. These compare the package
// with itself, and use the model only to describe the worlds.

import random
import waivers { Config, Policy }
import ./drawing { draw_crowded_world, draw_reach, draw_world }
import ./helpers { severities, today, waivers_used }
import ./model { Code, ModelWaiver, World, cap, for_good, positions, uses }

test "the order of the findings changes nothing, and that of the rules no severity" (seed: u64) {
  var rng = random.new(seed)
  world = if each(false, true) { draw_crowded_world(edit rng) } else { draw_world(edit rng) }
  var config = world.config(), run = world.run()
  report = Policy(config).settle(run, today(), world.checked_regions())
  rng.shuffle(edit run)
  expect Policy(config).settle(run, today(), world.checked_regions()) == report

  rng.shuffle(edit config.settings)
  rng.shuffle(edit config.waivers)
  rng.shuffle(edit config.caps)
  expect severities(Policy(config).settle(run, today())) == severities(report)
}

test "deleting the unused and expired waivers changes no severity, and leaves none unused" (
  seed: u64,
) {
  var rng = random.new(seed)
  world = if each(false, true) { draw_crowded_world(edit rng) } else { draw_world(edit rng) }
  config = world.config()
  report = Policy(config).settle(world.run(), today(), world.checked_regions())
  kept = positions(config.waivers.size).filter(
    at => not report.notices.has(:unused_waiver(at)) and not report.notices.has(:expired_waiver(at))
  )
  tidied = Policy(Config { ..config, waivers: kept.map(at => config.waivers[at]) })
    .settle(world.run(), today(), world.checked_regions())
  expect severities(tidied) == severities(report)
  expect not tidied.notices.any(notice => notice is :unused_waiver(_) | :expired_waiver(_))
}

test "of two waivers that differ only in how long they last, the longer fills up first" (
  seed: u64,
) {
  var rng = random.new(seed)
  for _ in 0..20 { check_renewal(draw_world(edit rng), edit rng) }
  check_renewal(draw_crowded_world(edit rng), edit rng)
}

// Adds a waiver again, anywhere in the list, to last longer.
fn check_renewal(take world: World, edit rng: random.Rng) {
  if world.waivers.is_empty() { return }
  var ending = rng.below(world.waivers.size)
  days_left = world.waivers[ending].days_left
  if days_left == for_good { return }

  renewed = rng.below(world.waivers.size + 1)
  later = if rng.below(3) == 0 { for_good } else { days_left + 1 + rng.below(400) }
  world.waivers.insert(renewed, ModelWaiver { ..world.waivers[ending], days_left: later })
  if renewed <= ending { ending += 1 }

  sharing =
    waivers_used(Policy(world.config()).settle(world.run(), today(), world.checked_regions()))
  expect uses(sharing, ending) == 0 or uses(sharing, renewed) == world.limit(renewed)
}

test "the list of what was checked changes no severity" (seed: u64) {
  var rng = random.new(seed)
  world = if each(false, true) { draw_crowded_world(edit rng) } else { draw_world(edit rng) }
  policy = Policy(world.config())
  expect severities(policy.settle(world.run(), today(), world.checked_regions()))
    == severities(policy.settle(world.run(), today()))
}

test "adding a cap makes no error, and leaves as many findings silent" (seed: u64) {
  var rng = random.new(seed)
  for _ in 0..20 { check_another_cap(draw_world(edit rng), edit rng) }
  check_another_cap(draw_crowded_world(edit rng), edit rng)
}

fn check_another_cap(world: World, edit rng: random.Rng) {
  var config = world.config()
  before = Policy(config).settle(world.run(), today(), world.checked_regions())
  config.caps.insert(rng.below(config.caps.size + 1), cap(draw_reach(edit rng)))
  after = Policy(config).settle(world.run(), today(), world.checked_regions())
  expect after.count(:silent) == before.count(:silent)
  for at, verdict in after.verdicts {
    if verdict.severity == :error { expect before.verdicts[at].severity == :error }
  }
}

test "listing the tool's codes changes no report" (seed: u64) {
  var rng = random.new(seed)
  world = draw_world(edit rng)
  listing = Config { ..world.config(), codes: Code.all.map(code => "{code.name}") }
  expect Policy(listing).settle(world.run(), today())
    == Policy(world.config()).settle(world.run(), today())
}
