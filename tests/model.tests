// A slow model of the package, in a world so small that rules keep overlapping. It treats a region
// as a set of places, and lists every way to share out the waivers. It must share no code with the
// package. agreement.tests compares the two.

import waivers {
  Cap, Config, Count, Finding, Group, Level, Lowering, Notice, Region, Selector, Setting, Severity,
  Shortfall, SpareRoom, Waiver,
}
import ./helpers { finding, today }

// These are in the order that a report has them.
pub table Place | path: Str | line: Size {
  beside        | "src.c"   | 1
  a1            | "src/a.c" | 1
  a2            | "src/a.c" | 2
  a3            | "src/a.c" | 3
  a4            | "src/a.c" | 4
  b1            | "src/b.c" | 1
}

pub type Code = leak | naming | tabs

// Lines 1 to 3 cross lines 2 to 4, and lines 3 to 4 cross two others.
pub type Area =
  | project
  | folder
  | file_a
  | lines_1_to_3
  | lines_2_to_4
  | file_b
  | lines_2_to_3
  | lines_3_to_4
  | line_2
  | line_4

pub table places(area: Area) -> List<Place> {
  :project      => [:beside, :a1, :a2, :a3, :a4, :b1]
  :folder       => [:a1, :a2, :a3, :a4, :b1]
  :file_a       => [:a1, :a2, :a3, :a4]
  :file_b       => [:b1]
  :lines_1_to_3 => [:a1, :a2, :a3]
  :lines_2_to_4 => [:a2, :a3, :a4]
  :lines_2_to_3 => [:a2, :a3]
  :lines_3_to_4 => [:a3, :a4]
  :line_2       => [:a2]
  :line_4       => [:a4]
}

table region(area: Area) -> Region {
  :project      => Region.everywhere()
  :folder       => Region("src")
  :file_a       => Region("src/a.c")
  :file_b       => Region("src/b.c")
  :lines_1_to_3 => Region.of_lines("src/a.c", 1, 3)
  :lines_2_to_4 => Region.of_lines("src/a.c", 2, 4)
  :lines_2_to_3 => Region.of_lines("src/a.c", 2, 3)
  :lines_3_to_4 => Region.of_lines("src/a.c", 3, 4)
  :line_2       => Region.of_lines("src/a.c", 2, 2)
  :line_4       => Region.of_lines("src/a.c", 4, 4)
}

// Which of two areas counts as the inner one. The package can't know how long a file is, so this
// doesn't go by the number of places.
table depth(area: Area) -> Int {
  :project           => 0
  :folder            => 1
  :file_a or :file_b => 2
  :lines_1_to_3      => 3
  :lines_2_to_4      => 4
  :lines_2_to_3      => 5
  :line_2            => 6
  :lines_3_to_4      => 7
  :line_4            => 8
}

pub type Pick = all_codes | style | risky | only_tabs | only_leak

table codes(pick: Pick) -> List<Code> {
  :all_codes => [:leak, :naming, :tabs]
  :style     => [:naming, :tabs]
  :risky     => [:leak, :tabs]
  :only_tabs => [:tabs]
  :only_leak => [:leak]
}

table selector(pick: Pick) -> Selector {
  :all_codes       => :all
  :style or :risky => :group(pick.name)
  :only_tabs       => :code("tabs")
  :only_leak       => :code("leak")
}

pub table Message | wording: Str {
  empty           | ""
  short           | "m"
}

pub data Seen { place: Place, code: Code, message: Message }
pub data Reach { area: Area, pick: Pick }
pub data ModelSetting { reach: Reach, level: Level }
pub data ModelWaiver { reach: Reach, message: Message?, count: Count, days_left: Int }

// A waiver with this many days left has no last day.
pub const for_good = 1000

pub data World {
  settings: List<ModelSetting> = [],
  waivers: List<ModelWaiver> = [],
  caps: List<Reach> = [],
  seen: List<Seen> = [],
  checked: List<Area> = [:project],
  code_defaults: List<(Code, Severity)> = [],
  default_severity: Severity,
}

fn Reach.has(self, seen: Seen) -> Bool {
  places(@area).has(seen.place) and codes(@pick).has(seen.code)
}

fn ModelWaiver.has(self, seen: Seen) -> Bool {
  @reach.has(seen) and (@message is none or @message == seen.message)
}

// The smaller reach is the more specific.
fn Reach.size(self) -> (Int, Int) { (-depth(@area), codes(@pick).size) }

fn Reach.contradicts(self, ban: Reach) -> Bool {
  places(@area).any(place => places(ban.area).has(place))
    and codes(@pick).any(code => codes(ban.pick).has(code))
    and (@size() <= ban.size() or (not contains(@area, ban.area) and not contains(ban.area, @area)))
}

fn contains(outer: Area, inner: Area) -> Bool {
  places(inner).all(place => places(outer).has(place))
}

pub fn World.is_checked(self, waiver: Size) -> Bool {
  area = @waivers[waiver].reach.area
  @checked.any(entry => contains(entry, area) and depth(entry) <= depth(area))
}

pub fn positions(count: Size) -> List<Size> { List.filled_by(count, at => Size(at)) }

pub fn World.setting_for(self, seen: Seen) -> Size? {
  covering = positions(@settings.size).filter(at => @settings[at].reach.has(seen))
  bans = covering.filter(at => @settings[at].level == :forbid)
  rivals = if bans.is_empty() { covering } else { bans }
  rivals.min_by(at => (@settings[at].reach.size(), -Int(@settings[at].level), at))
}

fn World.is_forbidden(self, seen: Seen) -> Bool {
  @settings.any(setting => setting.level == :forbid and setting.reach.has(seen))
}

pub fn World.cap_for(self, seen: Seen) -> Size? {
  if @uncapped_severity_of(seen) != :error or @is_forbidden(seen) { return none }
  @caps.find_where(cap => cap.has(seen))
}

// A finding's severity before any waiver.
pub fn World.severity_of(self, seen: Seen) -> Severity {
  if @cap_for(seen) is none { @uncapped_severity_of(seen) } else { :warning }
}

fn World.uncapped_severity_of(self, seen: Seen) -> Severity {
  if @setting_for(seen) is some(at) { return severity(@settings[at].level) }
  @code_defaults.first_where(((code, _)) => code == seen.code)?.1 else @default_severity
}

table severity(level: Level) -> Severity {
  :allow           => :silent
  :warn            => :warning
  :deny or :forbid => :error
}

pub fn World.is_waivable(self, seen: Seen) -> Bool {
  @severity_of(seen) != :silent and not @is_forbidden(seen)
}

pub fn World.may_excuse(self, waiver: Size, seen: Seen) -> Bool {
  @waivers[waiver].days_left >= 0 and @waivers[waiver].has(seen) and @is_waivable(seen)
}

pub fn World.limit(self, waiver: Size) -> Size {
  match @waivers[waiver].count {
    :up_to(limit) | :exactly(limit) => limit
    :unlimited => @seen.size
  }
}

// The findings, in the order in which they're offered a waiver.
pub fn World.by_need(self) -> List<Size> {
  positions(@seen.size).sorted_by(at => @severity_of(@seen[at]) != :error)
}

// The waivers, in the order in which they're offered findings.
pub fn World.by_priority(self) -> List<Size> {
  positions(@waivers.size).sorted_by(
    at => (
      not @is_checked(at),
      @waivers[at].count is not :exactly(_),
      @waivers[at].reach.size(),
      @waivers[at].message is none,
      -@waivers[at].days_left,
    )
  )
}

// Every way to give each finding a waiver or none.
pub fn World.sharings(self) -> List<List<Size?>> {
  var sharings: List<List<Size?>> = [[]]
  for seen in @seen {
    var longer = List<List<Size?>>()
    for sharing in sharings {
      longer.push(sharing + [none])
      for at in 0..@waivers.size {
        if @may_excuse(at, seen) and uses(sharing, at) < @limit(at) {
          longer.push(sharing + [some(at)])
        }
      }
    }

    sharings = longer
  }

  sharings
}

pub fn uses(sharing: [Size?], waiver: Size) -> Size { sharing.count(used => used == waiver) }

pub fn World.expected_notices(self, sharing: [Size?]) -> List<Notice> {
  var notices = List<Notice>()
  for at, waiver in @waivers {
    used = uses(sharing, at)
    found = used + @seen.count(seen => waiver.has(seen) and not @is_waivable(seen))
    if waiver.days_left < 0 { notices.push(:expired_waiver(at)) }
    if not @is_checked(at) { continue }
    if waiver.days_left >= 0 and used == 0 { notices.push(:unused_waiver(at)) }
    if waiver.count is :up_to(allowed) and used != 0 and used != allowed {
      notices.push(:spare_room(SpareRoom { waiver: at, allowed, excused: used }))
    }

    if waiver.days_left >= 0 and waiver.count is :exactly(expected) and found < expected {
      notices.push(:missing_findings(Shortfall { waiver: at, expected, found }))
    }
  }

  bans = positions(@settings.size).filter(at => @settings[at].level == :forbid)
  for at, setting in @settings {
    for ban in bans {
      if setting.level != :forbid and setting.reach.contradicts(@settings[ban].reach) {
        notices.push(:lowering(Lowering { rule: :setting(at), ban }))
      }
    }
  }

  for at, waiver in @waivers {
    for ban in bans {
      has_met = @seen.any(seen => waiver.has(seen) and @setting_for(seen) == ban)
      if waiver.days_left >= 0 and (has_met or waiver.reach.contradicts(@settings[ban].reach)) {
        notices.push(:lowering(Lowering { rule: :waiver(at), ban }))
      }
    }
  }

  for at, reach in @caps {
    for ban in bans {
      if @seen.any(seen => reach.has(seen) and @setting_for(seen) == ban) {
        notices.push(:lowering(Lowering { rule: :cap(at), ban }))
      }
    }
  }

  notices
}

pub fn World.config(self) -> Config {
  Config {
    groups: [Pick.style, Pick.risky].map(pick => Group {
      name: pick.name,
      codes: codes(pick).map(code => "{code.name}"),
    }),
    settings: @settings.map(setting => Setting {
      level: setting.level,
      codes: selector(setting.reach.pick),
      region: region(setting.reach.area),
    }),
    waivers: @waivers.map(waiver => Waiver {
      codes: selector(waiver.reach.pick),
      region: region(waiver.reach.area),
      message: waiver.message.map(message => "{message.wording}"),
      reason: "old code",
      count: waiver.count,
      last_day: if waiver.days_left == for_good {
        none
      } else {
        today().plus_days(waiver.days_left)
      },
    }),
    caps: @caps.map(reach => cap(reach)),
    code_defaults: Map.of(@code_defaults, ((code, severity)) => ("{code.name}", severity)),
    default_severity: @default_severity,
  }
}

pub fn cap(reach: Reach) -> Cap {
  Cap { codes: selector(reach.pick), region: region(reach.area) }
}

pub fn World.run(self) -> List<Finding> {
  @seen.map(seen => finding(seen.code.name, seen.place.path, seen.place.line, seen.message.wording))
}

pub fn World.checked_regions(self) -> List<Region> { @checked.map(area => region(area)) }
