// Compares the package with a slow model, in a world so small that rules keep overlapping. The
// model treats a region as a set of places and tries every way to share out the waivers. Crowded
// worlds have too many ways, and are compared with a plain search instead.

import random
import waivers {
  Cap, Config, Count, Finding, Group, Level, Lowering, Notice, Policy, Region, Report, Selector,
  Setting, Severity, Shortfall, SpareRoom, Waiver,
}
import ./helpers { date, finding, severities, today, waivers_used }

// These are in the order that a report has them.
table Place | path: Str | line: Size {
  beside    | "src.c"   | 1
  a1        | "src/a.c" | 1
  a2        | "src/a.c" | 2
  a3        | "src/a.c" | 3
  a4        | "src/a.c" | 4
  b1        | "src/b.c" | 1
}

type Code = leak | naming | tabs

// Lines 1 to 3 cross lines 2 to 4, and lines 3 to 4 cross two others.
type Area =
  | project
  | folder
  | file_a
  | lines_1_to_3
  | lines_2_to_4
  | file_b
  | lines_2_to_3
  | lines_3_to_4
  | line_2
  | line_4

table places(area: Area) -> List<Place> {
  :project      => [:beside, :a1, :a2, :a3, :a4, :b1]
  :folder       => [:a1, :a2, :a3, :a4, :b1]
  :file_a       => [:a1, :a2, :a3, :a4]
  :file_b       => [:b1]
  :lines_1_to_3 => [:a1, :a2, :a3]
  :lines_2_to_4 => [:a2, :a3, :a4]
  :lines_2_to_3 => [:a2, :a3]
  :lines_3_to_4 => [:a3, :a4]
  :line_2       => [:a2]
  :line_4       => [:a4]
}

table region(area: Area) -> Region {
  :project      => Region.everywhere()
  :folder       => Region("src")
  :file_a       => Region("src/a.c")
  :file_b       => Region("src/b.c")
  :lines_1_to_3 => Region.of_lines("src/a.c", 1, 3)
  :lines_2_to_4 => Region.of_lines("src/a.c", 2, 4)
  :lines_2_to_3 => Region.of_lines("src/a.c", 2, 3)
  :lines_3_to_4 => Region.of_lines("src/a.c", 3, 4)
  :line_2       => Region.of_lines("src/a.c", 2, 2)
  :line_4       => Region.of_lines("src/a.c", 4, 4)
}

// Which of two areas counts as the inner one. The package can't know how long a file is, so this
// doesn't go by the number of places.
table depth(area: Area) -> Int {
  :project           => 0
  :folder            => 1
  :file_a or :file_b => 2
  :lines_1_to_3      => 3
  :lines_2_to_4      => 4
  :lines_2_to_3      => 5
  :line_2            => 6
  :lines_3_to_4      => 7
  :line_4            => 8
}

type Pick = all_codes | style | risky | only_tabs | only_leak

table codes(pick: Pick) -> List<Code> {
  :all_codes => [:leak, :naming, :tabs]
  :style     => [:naming, :tabs]
  :risky     => [:leak, :tabs]
  :only_tabs => [:tabs]
  :only_leak => [:leak]
}

table selector(pick: Pick) -> Selector {
  :all_codes       => :all
  :style or :risky => :group(pick.name)
  :only_tabs       => :code("tabs")
  :only_leak       => :code("leak")
}

table Message | wording: Str {
  empty       | ""
  short       | "m"
}

data Seen { place: Place, code: Code, message: Message }
data Reach { area: Area, pick: Pick }
data ModelSetting { reach: Reach, level: Level }
data ModelWaiver { reach: Reach, message: Message?, count: Count, days_left: Int }

// A waiver with this many days left has no last day.
const for_good = 1000

data World {
  settings: List<ModelSetting> = [],
  waivers: List<ModelWaiver> = [],
  caps: List<Reach> = [],
  seen: List<Seen> = [],
  checked: List<Area> = [:project],
  code_defaults: List<(Code, Severity)> = [],
  default_severity: Severity,
}

fn Reach.has(self, seen: Seen) -> Bool {
  places(@area).has(seen.place) and codes(@pick).has(seen.code)
}

fn ModelWaiver.has(self, seen: Seen) -> Bool {
  @reach.has(seen) and (@message is none or @message == seen.message)
}

// The smaller reach is the more specific.
fn Reach.size(self) -> (Int, Int) { (-depth(@area), codes(@pick).size) }

fn Reach.contradicts(self, ban: Reach) -> Bool {
  places(@area).any(place => places(ban.area).has(place))
    and codes(@pick).any(code => codes(ban.pick).has(code))
    and (@size() <= ban.size() or (not contains(@area, ban.area) and not contains(ban.area, @area)))
}

fn contains(outer: Area, inner: Area) -> Bool {
  places(inner).all(place => places(outer).has(place))
}

fn World.is_checked(self, waiver: Size) -> Bool {
  area = @waivers[waiver].reach.area
  @checked.any(entry => contains(entry, area) and depth(entry) <= depth(area))
}

fn positions(count: Size) -> List<Size> { List.filled_by(count, at => Size(at)) }

fn World.setting_for(self, seen: Seen) -> Size? {
  covering = positions(@settings.size).filter(at => @settings[at].reach.has(seen))
  bans = covering.filter(at => @settings[at].level == :forbid)
  rivals = if bans.is_empty() { covering } else { bans }
  rivals.min_by(at => (@settings[at].reach.size(), -Int(@settings[at].level), at))
}

fn World.is_forbidden(self, seen: Seen) -> Bool {
  @settings.any(setting => setting.level == :forbid and setting.reach.has(seen))
}

fn World.cap_for(self, seen: Seen) -> Size? {
  if @uncapped_severity_of(seen) != :error or @is_forbidden(seen) { return none }
  @caps.find_where(cap => cap.has(seen))
}

// A finding's severity before any waiver.
fn World.severity_of(self, seen: Seen) -> Severity {
  if @cap_for(seen) is none { @uncapped_severity_of(seen) } else { :warning }
}

fn World.uncapped_severity_of(self, seen: Seen) -> Severity {
  if @setting_for(seen) is some(at) { return severity(@settings[at].level) }
  @code_defaults.first_where(((code, _)) => code == seen.code)?.1 else @default_severity
}

fn World.is_waivable(self, seen: Seen) -> Bool {
  @severity_of(seen) != :silent and not @is_forbidden(seen)
}

fn World.may_excuse(self, waiver: Size, seen: Seen) -> Bool {
  @waivers[waiver].days_left >= 0 and @waivers[waiver].has(seen) and @is_waivable(seen)
}

fn World.limit(self, waiver: Size) -> Size {
  match @waivers[waiver].count {
    :up_to(limit) | :exactly(limit) => limit
    :unlimited => @seen.size
  }
}

// The findings, in the order in which they're offered a waiver.
fn World.by_need(self) -> List<Size> {
  positions(@seen.size).sorted_by(at => @severity_of(@seen[at]) != :error)
}

// The waivers, in the order in which they're offered findings.
fn World.by_claim(self) -> List<Size> {
  positions(@waivers.size).sorted_by(
    at => (
      not @is_checked(at),
      @waivers[at].count is not :exactly(_),
      @waivers[at].reach.size(),
      @waivers[at].message is none,
      -@waivers[at].days_left,
    )
  )
}

// Every way to give each finding a waiver or none.
fn World.sharings(self) -> List<List<Size?>> {
  var sharings: List<List<Size?>> = [[]]
  for seen in @seen {
    var longer = List<List<Size?>>()
    for sharing in sharings {
      longer.push(sharing + [none])
      for at in 0..@waivers.size {
        if @may_excuse(at, seen) and uses(sharing, at) < @limit(at) {
          longer.push(sharing + [some(at)])
        }
      }
    }

    sharings = longer
  }

  sharings
}

fn uses(sharing: [Size?], waiver: Size) -> Size { sharing.count(used => used == waiver) }

fn World.expected_notices(self, sharing: [Size?]) -> List<Notice> {
  var notices = List<Notice>()
  for at, waiver in @waivers {
    used = uses(sharing, at)
    found = used + @seen.count(seen => waiver.has(seen) and not @is_waivable(seen))
    if waiver.days_left < 0 { notices.push(:expired_waiver(at)) }
    if not @is_checked(at) { continue }
    if waiver.days_left >= 0 and used == 0 { notices.push(:unused_waiver(at)) }
    if waiver.count is :up_to(allowed) and used != 0 and used != allowed {
      notices.push(:spare_room(SpareRoom { waiver: at, allowed, excused: used }))
    }

    if waiver.days_left >= 0 and waiver.count is :exactly(expected) and found < expected {
      notices.push(:missing_findings(Shortfall { waiver: at, expected, found }))
    }
  }

  bans = positions(@settings.size).filter(at => @settings[at].level == :forbid)
  for at, setting in @settings {
    for ban in bans {
      if setting.level != :forbid and setting.reach.contradicts(@settings[ban].reach) {
        notices.push(:lowering(Lowering { rule: :setting(at), ban }))
      }
    }
  }

  for at, waiver in @waivers {
    for ban in bans {
      has_met = @seen.any(seen => waiver.has(seen) and @setting_for(seen) == ban)
      if waiver.days_left >= 0 and (has_met or waiver.reach.contradicts(@settings[ban].reach)) {
        notices.push(:lowering(Lowering { rule: :waiver(at), ban }))
      }
    }
  }

  for at, reach in @caps {
    for ban in bans {
      if @seen.any(seen => reach.has(seen) and @setting_for(seen) == ban) {
        notices.push(:lowering(Lowering { rule: :cap(at), ban }))
      }
    }
  }

  notices
}

fn World.config(self) -> Config {
  Config {
    groups: [Pick.style, Pick.risky].map(pick => Group {
      name: pick.name,
      codes: codes(pick).map(code => "{code.name}"),
    }),
    settings: @settings.map(setting => Setting {
      level: setting.level,
      codes: selector(setting.reach.pick),
      region: region(setting.reach.area),
    }),
    waivers: @waivers.map(waiver => Waiver {
      codes: selector(waiver.reach.pick),
      region: region(waiver.reach.area),
      message: waiver.message.map(message => "{message.wording}"),
      reason: "old code",
      count: waiver.count,
      last_day: if waiver.days_left == for_good {
        none
      } else {
        today().plus_days(waiver.days_left)
      },
    }),
    caps: @caps.map(reach => cap(reach)),
    code_defaults: Map.of(@code_defaults, ((code, severity)) => ("{code.name}", severity)),
    default_severity: @default_severity,
  }
}

fn cap(reach: Reach) -> Cap {
  Cap { codes: selector(reach.pick), region: region(reach.area) }
}

fn World.run(self) -> List<Finding> {
  @seen.map(seen => finding(seen.code.name, seen.place.path, seen.place.line, seen.message.wording))
}

fn World.list(self) -> List<Region> { @checked.map(area => region(area)) }

fn draw_reach(edit rng: random.Rng) -> Reach {
  // Wide reaches are likelier, since only those that overlap are hard.
  area = Area.all[min(rng.below(Area.all.size), rng.below(Area.all.size))]
  Reach { area, pick: Pick.all[rng.below(Pick.all.size)] }
}

fn draw_message(edit rng: random.Rng) -> Message? {
  if rng.below(3) == 0 { Message.all[rng.below(2)] } else { none }
}

fn draw_days_left(edit rng: random.Rng, most: Size) -> Int {
  days = rng.below(most + 3) - 1
  if days > most { for_good } else { days }
}

fn draw_world(edit rng: random.Rng) -> World {
  counts: List<Count> = [
    :up_to(0),
    :up_to(1),
    :up_to(1),
    :up_to(2),
    :exactly(0),
    :exactly(1),
    :exactly(2),
    :unlimited,
  ]

  // A default of :silent leaves little to waive, so it's the rarest.
  defaults: List<Severity> = [:silent, :warning, :warning, :error, :error]
  var world = World { default_severity: defaults[rng.below(defaults.size)] }
  for code in Code.all {
    if rng.below(3) == 0 { world.code_defaults.push((code, Severity.all[rng.below(3)])) }
  }

  for _ in 0..rng.below(5) {
    world.settings.push(ModelSetting {
      reach: draw_reach(edit rng),
      level: Level.all[rng.below(4)],
    })
  }

  for _ in 0..rng.below(6) {
    count = counts[rng.below(counts.size)]
    world.waivers.push(ModelWaiver {
      reach: draw_reach(edit rng),
      message: draw_message(edit rng),
      count,
      days_left: draw_days_left(edit rng, 4),
    })
  }

  if rng.below(2) == 0 {
    world.checked = List.filled_by(rng.below(4), _ => Area.all[rng.below(Area.all.size)])
  }

  if rng.below(2) == 0 {
    for _ in 0..=rng.below(3) { world.caps.push(draw_reach(edit rng)) }
  }

  world.add_findings(rng.below(8), edit rng)
  world
}

// This has about as many findings as its waivers have room for, so that many have to move.
fn draw_crowded_world(edit rng: random.Rng) -> World {
  var world = draw_world(edit rng)
  waivers = 10 + rng.below(30)
  for _ in 0..waivers {
    limit = rng.below(7)
    world.waivers.push(ModelWaiver {
      reach: draw_reach(edit rng),
      message: draw_message(edit rng),
      count: if rng.below(3) == 0 { :exactly(limit) } else { :up_to(limit) },
      days_left: draw_days_left(edit rng, 10),
    })
  }

  world.add_findings(2 * waivers + rng.below(2 * waivers), edit rng)
  world
}

fn World.add_findings(edit self, count: Size, edit rng: random.Rng) {
  for _ in 0..count {
    @seen.push(Seen {
      place: Place.all[rng.below(6)],
      code: Code.all[rng.below(3)],
      message: Message.all[rng.below(2)],
    })
  }

  @seen.sort_by(seen => (Int(seen.place), Int(seen.code), Int(seen.message)))
}

table severity(level: Level) -> Severity {
  :allow           => :silent
  :warn            => :warning
  :deny or :forbid => :error
}

// Some cases come up only once in thousands of worlds, so each seed tries many.
test "a report agrees with the model" (seed: u64) {
  var rng = random.new(seed)
  for _ in 0..100 { compare_with_every_sharing(draw_world(edit rng)) }
}

fn compare_with_every_sharing(world: World) {
  sharing = checked_sharing(world)
  sharings = world.sharings()
  expect sharings.has(sharing)

  // No other sharing is better for the findings, for the waivers or in all.
  by_need = world.by_need()
  by_claim = world.by_claim()
  for other in sharings {
    expect by_need.map(at => other[at] is not none) <= by_need.map(at => sharing[at] is not none)
    expect by_claim.map(at => uses(other, at)) <= by_claim.map(at => uses(sharing, at))
    expect other.count(used => used is not none) <= sharing.count(used => used is not none)
  }

  compare_with_plain_search(world, sharing)
}

test "a report agrees with a plain search, where there are too many sharings to try" (seed: u64) {
  var rng = random.new(seed)
  world = draw_crowded_world(edit rng)
  compare_with_plain_search(world, checked_sharing(world))
}

// Returns the waiver that the package gives each finding, and checks the rest of its report.
fn checked_sharing(world: World) -> List<Size?> {
  report = Policy(world.config()).settle(world.run(), today(), world.list())
  sharing = waivers_used(report)
  expect report.notices == world.expected_notices(sharing)
  for at, seen in world.seen {
    expect report.verdicts[at].setting == world.setting_for(seen)
    expect report.verdicts[at].cap == world.cap_for(seen)
    expect report.verdicts[at].severity
      == if sharing[at] is none { world.severity_of(seen) } else { :silent }
    if sharing[at] is some(waiver) { expect world.may_excuse(waiver, seen) }
  }

  sharing
}

// A waiver has a seat for each finding that it may excuse. The findings take seats in turn, which
// says which are excused. Then the seats take findings in turn, which says how many each waiver
// has.
fn compare_with_plain_search(world: World, sharing: [Size?]) {
  seats = world.by_claim().flat_map(at => List.filled(world.limit(at), at))
  findings = world.by_need()
  fits = findings.map(at => seats.map(waiver => world.may_excuse(waiver, world.seen[at])))
  expect findings.map(at => sharing[at] is not none) == pair_in_turn(fits, seats.size)

  is_taken = pair_in_turn(positions(seats.size).map(seat => fits.map(row => row[seat])), fits.size)
  for waiver in 0..world.waivers.size {
    expect uses(sharing, waiver)
      == positions(seats.size).count(seat => seats[seat] == waiver and is_taken[seat])
  }
}

// Gives each row a column of its own that fits it, if that leaves every earlier row with one.
fn pair_in_turn(fits: [List<Bool>], columns: Size) -> List<Bool> {
  var row_of: List<Size?> = List.filled(columns, none), is_paired = List<Bool>()
  for row in 0..fits.size {
    var is_tried = List.filled(columns, false)
    is_paired.push(pair(row, fits, edit row_of, edit is_tried))
  }

  is_paired
}

fn pair(
  row: Size,
  fits: [List<Bool>],
  edit row_of: List<Size?>,
  edit is_tried: List<Bool>,
) -> Bool {
  for column, is_fit in fits[row] {
    if not is_fit or is_tried[column] { continue }
    is_tried[column] = true
    if row_of[column] is some(other) and not pair(other, fits, edit row_of, edit is_tried) {
      continue
    }

    row_of[column] = row
    return true
  }

  false
}

test "the order of the findings changes nothing, and that of the rules no severity" (seed: u64) {
  var rng = random.new(seed)
  world = if each(false, true) { draw_crowded_world(edit rng) } else { draw_world(edit rng) }
  var config = world.config(), run = world.run()
  report = Policy(config).settle(run, today(), world.list())
  rng.shuffle(edit run)
  expect Policy(config).settle(run, today(), world.list()) == report

  rng.shuffle(edit config.settings)
  rng.shuffle(edit config.waivers)
  rng.shuffle(edit config.caps)
  expect severities(Policy(config).settle(run, today())) == severities(report)
}

test "deleting the unused and expired waivers changes no severity, and leaves none unused" (
  seed: u64,
) {
  var rng = random.new(seed)
  world = if each(false, true) { draw_crowded_world(edit rng) } else { draw_world(edit rng) }
  config = world.config()
  report = Policy(config).settle(world.run(), today(), world.list())
  kept = positions(config.waivers.size).filter(
    at => not report.notices.has(:unused_waiver(at)) and not report.notices.has(:expired_waiver(at))
  )
  tidied = Policy(Config { ..config, waivers: kept.map(at => config.waivers[at]) })
    .settle(world.run(), today(), world.list())
  expect severities(tidied) == severities(report)
  expect not tidied.notices.any(notice => notice is :unused_waiver(_) | :expired_waiver(_))
}

test "of two waivers that differ only in how long they last, the longer fills up first" (
  seed: u64,
) {
  var rng = random.new(seed)
  for _ in 0..20 { check_renewal(draw_world(edit rng), edit rng) }
  check_renewal(draw_crowded_world(edit rng), edit rng)
}

// Adds a waiver again, anywhere in the list, to last longer.
fn check_renewal(take world: World, edit rng: random.Rng) {
  if world.waivers.is_empty() { return }
  var ending = rng.below(world.waivers.size)
  days_left = world.waivers[ending].days_left
  if days_left == for_good { return }

  renewed = rng.below(world.waivers.size + 1)
  later = if rng.below(3) == 0 { for_good } else { days_left + 1 + rng.below(400) }
  world.waivers.insert(renewed, ModelWaiver { ..world.waivers[ending], days_left: later })
  if renewed <= ending { ending += 1 }

  sharing = waivers_used(Policy(world.config()).settle(world.run(), today(), world.list()))
  expect uses(sharing, ending) == 0 or uses(sharing, renewed) == world.limit(renewed)
}

test "the list of what was checked changes no severity" (seed: u64) {
  var rng = random.new(seed)
  world = if each(false, true) { draw_crowded_world(edit rng) } else { draw_world(edit rng) }
  policy = Policy(world.config())
  expect severities(policy.settle(world.run(), today(), world.list()))
    == severities(policy.settle(world.run(), today()))
}

test "adding a cap makes no error, and leaves as many findings silent" (seed: u64) {
  var rng = random.new(seed)
  for _ in 0..20 { check_another_cap(draw_world(edit rng), edit rng) }
  check_another_cap(draw_crowded_world(edit rng), edit rng)
}

fn check_another_cap(world: World, edit rng: random.Rng) {
  var config = world.config()
  before = Policy(config).settle(world.run(), today(), world.list())
  config.caps.insert(rng.below(config.caps.size + 1), cap(draw_reach(edit rng)))
  after = Policy(config).settle(world.run(), today(), world.list())
  expect after.count(:silent) == before.count(:silent)
  for at, verdict in after.verdicts {
    if verdict.severity == :error { expect before.verdicts[at].severity == :error }
  }
}

test "listing the tool's codes changes no report" (seed: u64) {
  var rng = random.new(seed)
  world = draw_world(edit rng)
  listing = Config { ..world.config(), codes: Code.all.map(code => "{code.name}") }
  expect Policy(listing).settle(world.run(), today())
    == Policy(world.config()).settle(world.run(), today())
}

test "a baseline has just what's left standing, and silences all that isn't forbidden" (seed: u64) {
  var rng = random.new(seed)
  for _ in 0..20 { check_baseline(draw_world(edit rng)) }
  check_baseline(draw_crowded_world(edit rng))
}

fn check_baseline(world: World) {
  config = Config { ..world.config(), codes: Code.all.map(code => "{code.name}") }
  sharing = checked_sharing(world)
  standing = positions(world.seen.size)
    .filter(at => sharing[at] is none and world.is_waivable(world.seen[at]))
    .map(at => world.seen[at])

  var expected = List<Waiver>()
  for path in [Place.beside, Place.a1, Place.b1].map(place => place.path) {
    for code in Code.all {
      for message in Message.all {
        count = standing.count(
          seen => seen.place.path == path and seen.code == code and seen.message == message
        )
        if count == 0 { continue }
        expected.push(Waiver {
          codes: :code(code.name),
          region: Region(path),
          message: message.wording,
          count: :up_to(count),
          reason: "adopted",
          last_day: today(),
        })
      }
    }
  }

  baseline = Policy(config).baseline(world.run().reversed(), today(), "adopted", today())
  expect baseline == expected

  adopted = Policy(Config { ..config, waivers: config.waivers + baseline })
  expect severities(adopted.settle(world.run(), today(), world.list()))
    == world.seen.map(seen => if world.is_waivable(seen) {
      :silent
    } else {
      world.severity_of(seen)
    })
}

test "tightening agrees with the model, and changes no severity in this run or a whole one" (
  seed: u64,
) {
  var rng = random.new(seed)
  for _ in 0..50 { check_tightening(draw_world(edit rng), edit rng) }
  check_tightening(draw_crowded_world(edit rng), edit rng)
}

fn check_tightening(world: World, edit rng: random.Rng) {
  config = world.config()
  sharing = checked_sharing(world)
  var expected = List<Waiver>()
  for at, waiver in config.waivers {
    used = uses(sharing, at)
    if world.waivers[at].days_left < 0 { continue }
    if not world.is_checked(at) or waiver.count is :exactly(_) {
      expected.push(waiver)
    } else if used > 0 {
      count: Count = if waiver.count == :unlimited { :unlimited } else { :up_to(used) }
      expected.push(Waiver { ..waiver, count })
    }
  }

  policy = Policy(config)
  waivers = policy.tighten(world.run(), today(), world.list())
  expect waivers == expected

  tightened = Policy(Config { ..config, waivers })
  expect tightened.tighten(world.run(), today(), world.list()) == waivers
  for run in [world.run(), draw_whole_run(world, edit rng), draw_whole_run(world, edit rng)] {
    expect severities(tightened.settle(run, today())) == severities(policy.settle(run, today()))
  }
}

// Has the world's findings in the places that it checked, and any others elsewhere.
fn draw_whole_run(world: World, edit rng: random.Rng) -> List<Finding> {
  looked_at = world.checked.flat_map(area => places(area))
  var whole = World { ..world, seen: [] }
  whole.add_findings(rng.below(4 * world.waivers.size + 1), edit rng)
  whole.seen.retain(seen => not looked_at.has(seen.place))
  whole.seen.append(world.seen.filter(seen => looked_at.has(seen.place)))
  whole.run()
}
