// Draws the model's worlds at random.

import random
import waivers { Count, Finding, Level, Severity }
import ./model {
  Area, Code, Message, ModelSetting, ModelWaiver, Pick, Place, Reach, Seen, World, for_good, places,
}

pub fn draw_world(edit rng: random.Rng) -> World {
  counts: List<Count> = [
    :up_to(0),
    :up_to(1),
    :up_to(1),
    :up_to(2),
    :exactly(0),
    :exactly(1),
    :exactly(2),
    :unlimited,
  ]

  // A default of :silent leaves little to waive, so it's the rarest.
  defaults: List<Severity> = [:silent, :warning, :warning, :error, :error]
  var world = World { default_severity: defaults[rng.below(defaults.size)] }
  for code in Code.all {
    if rng.below(3) == 0 { world.code_defaults.push((code, Severity.all[rng.below(3)])) }
  }

  for _ in 0..rng.below(5) {
    world.settings.push(ModelSetting {
      reach: draw_reach(edit rng),
      level: Level.all[rng.below(4)],
    })
  }

  for _ in 0..rng.below(6) {
    count = counts[rng.below(counts.size)]
    world.waivers.push(ModelWaiver {
      reach: draw_reach(edit rng),
      message: draw_message(edit rng),
      count,
      days_left: draw_days_left(edit rng, 4),
    })
  }

  if rng.below(2) == 0 {
    world.checked = List.filled_by(rng.below(4), _ => Area.all[rng.below(Area.all.size)])
  }

  if rng.below(2) == 0 {
    for _ in 0..=rng.below(3) { world.caps.push(draw_reach(edit rng)) }
  }

  add_findings(edit world, rng.below(8), edit rng)
  world
}

// This has about as many findings as its waivers have room for, so that many have to move.
pub fn draw_crowded_world(edit rng: random.Rng) -> World {
  var world = draw_world(edit rng)
  waivers = 10 + rng.below(30)
  for _ in 0..waivers {
    limit = rng.below(7)
    world.waivers.push(ModelWaiver {
      reach: draw_reach(edit rng),
      message: draw_message(edit rng),
      count: if rng.below(3) == 0 { :exactly(limit) } else { :up_to(limit) },
      days_left: draw_days_left(edit rng, 10),
    })
  }

  add_findings(edit world, 2 * waivers + rng.below(2 * waivers), edit rng)
  world
}

// Has the world's findings in the places that it checked, and any others elsewhere.
pub fn draw_whole_run(world: World, edit rng: random.Rng) -> List<Finding> {
  looked_at = world.checked.flat_map(area => places(area))
  var whole = World { ..world, seen: [] }
  add_findings(edit whole, rng.below(4 * world.waivers.size + 1), edit rng)
  whole.seen.retain(seen => not looked_at.has(seen.place))
  whole.seen.append(world.seen.filter(seen => looked_at.has(seen.place)))
  whole.run()
}

pub fn draw_reach(edit rng: random.Rng) -> Reach {
  // Wide reaches are likelier, since only those that overlap are hard.
  area = Area.all[min(rng.below(Area.all.size), rng.below(Area.all.size))]
  Reach { area, pick: Pick.all[rng.below(Pick.all.size)] }
}

fn draw_message(edit rng: random.Rng) -> Message? {
  if rng.below(3) == 0 { Message.all[rng.below(2)] } else { none }
}

fn draw_days_left(edit rng: random.Rng, most: Size) -> Int {
  days = rng.below(most + 3) - 1
  if days > most { for_good } else { days }
}

fn add_findings(edit world: World, count: Size, edit rng: random.Rng) {
  for _ in 0..count {
    world.seen.push(Seen {
      place: Place.all[rng.below(6)],
      code: Code.all[rng.below(3)],
      message: Message.all[rng.below(2)],
    })
  }

  world.seen.sort_by(seen => (Int(seen.place), Int(seen.code), Int(seen.message)))
}
