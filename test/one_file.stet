// Settles one file at a time, as an editor does, under many rules for other files.

import time { Date }
import waivers {
  Cap, Config, Finding, Group, Location, Notice, Policy, Region, Selector, Setting, Waiver,
}

type Wrong = too_slow | report(Text)

fn today() -> Date { Date.of(2027, 1, 6) else panic("that's a date") }

fn findings_in(path: Str) -> List<Finding> {
  List.filled_by(5, at => Finding { code: "x", location: Location(path, at + 1), message: "m{at}" })
}

// Settles each file in a run of its own, and expects all of it to be silent.
fn check(name: Str, config: Config, paths: [Text], notices: List<Notice>, limit: Duration) {
  policy = Policy(config)
  start = Clock.monotonic()
  for done, path in paths {
    report = policy.settle(findings_in(path), today(), checked: [Region(path)])
    if report.count(:silent) != 5 or report.notices != notices { fail Wrong.report(path) }
    if Clock.monotonic() - start > limit {
      Console.print("{name}: stopped after {done} of {paths.size} runs")
      fail Wrong.too_slow
    }
  }

  Console.print("{name}: {(Clock.monotonic() - start).ms()} ms")
}

fn project_under_its_baseline() {
  paths = List.filled_by(10_000, file => "src/f{file}.c")
  var config = Config { default_severity: :error }
  config.waivers =
    Policy(config).baseline(paths.flat_map(path => findings_in(path)), today(), "old")
  check("10,000 files under their baseline", config, paths, [], 5s)

  last_day = today().plus_days(-1)
  config.waivers.push(Waiver {
    codes: :code("x"),
    region: Region("old.c"),
    reason: "old",
    last_day,
  })

  check("the same, with an expired waiver", config, paths, [:expired_waiver(50_000)], 5s)
}

// Where the other rules are. A longer name starts with the checked file's.
type Place = file | lines | folder | longer_name | above | absolute

type Rule = setting | ban | cap | waiver | expectation | dated_waiver

table region(place: Place, at: Size) -> Region {
  :file        | _ => Region("src/f{at}.c")
  :lines       | _ => Region.of_lines("src/b.c", at, at)
  :folder      | _ => Region("src/part-{at}")
  :longer_name | _ => Region("src/a.c{if at % 2 == 0 { "." } else { "c" }}{at}")
  :above       | _ => Region("../src/{at}/a.c")
  :absolute    | _ => Region("/src/{at}/a.c")
}

fn with_others(rule: Rule, place: Place) -> Config {
  var config = Config {
    groups: [Group { name: "style", codes: ["x"] }],
    waivers: [Waiver { codes: :all, region: Region("src/a.c"), count: :up_to(5), reason: "old" }],
  }

  selectors: List<Selector> = [:code("x"), :group("style"), :all]
  for at in 0..30_000 {
    codes = selectors[at % selectors.size]
    other = Waiver { codes, region: region(place, at), reason: "old" }
    match rule {
      :setting => config.settings.push(Setting { level: :deny, codes, region: other.region })
      :ban => config.settings.push(Setting { level: :forbid, codes, region: other.region })
      :cap => config.caps.push(Cap { codes, region: other.region })
      :waiver => config.waivers.push(other)
      :expectation => config.waivers.push(Waiver { ..other, count: :exactly(2), message: "m0" })
      :dated_waiver => config.waivers.push(Waiver { ..other, last_day: today().plus_days(at % 9) })
    }
  }

  config
}

// These runs take a few microseconds each. Going through the rules takes a hundred times as long.
fn every_kind_of_rule_elsewhere() {
  paths: List<Text> = List.filled(20_000, "src/a.c")
  for rule in Rule.all {
    for place in Place.all {
      check("{rule}, {place}", with_others(rule, place), paths, [], 2s)
    }
  }
}

fn main() {
  every_kind_of_rule_elsewhere()
  project_under_its_baseline()
}
