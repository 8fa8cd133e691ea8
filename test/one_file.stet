// Settles one file at a time, as an editor does, under many rules for other files.

import waivers { Cap, Config, Finding, Group, Notice, Policy, Region, Selector, Setting, Waiver }
import ./helpers { Timer, Wrong, findings_in, lines_from, today, waive }

// Five findings, each with a message of its own.
fn run_for(path: Str) -> List<Finding> {
  var run = findings_in(path, "x", lines_from(1, 5))
  for at in 0..run.size { run[at].message = "m{at}" }
  run
}

// Settles each file in a run of its own, and expects all of it to be silent.
fn check(name: Str, config: Config, paths: [Text], notices: List<Notice>, limit: Duration) {
  policy = Policy(config)
  timer = Timer(name, limit)
  for path in paths {
    report = policy.settle(run_for(path), today(), checked: [Region(path)])
    if report.count(:silent) != 5 or report.notices != notices {
      fail Wrong.answer("{name}: {path}")
    }

    _ = timer.check()
  }

  _ = timer.report()
}

fn project_under_its_baseline() {
  paths = List.filled_by(10_000, file => "src/f{file}.c")
  var config = Config { default_severity: :error }
  config.waivers = Policy(config).baseline(paths.flat_map(path => run_for(path)), today(), "old")
  check("10,000 files under their baseline", config, paths, [], 5s)

  last_day = today().plus_days(-1)
  config.waivers.push(Waiver { ..waive(:code("x"), Region("old.c")), last_day })
  check("the same, with an expired waiver", config, paths, [:expired_waiver(50_000)], 5s)
}

// Where the other rules are. A longer name starts with the checked file's.
type Place = file | lines | folder | longer_name | above | absolute

type Rule = setting | ban | cap | waiver | expectation | dated_waiver

table region(place: Place, at: Size) -> Region {
  :file        | _ => Region("src/f{at}.c")
  :lines       | _ => Region.of_lines("src/b.c", at, at)
  :folder      | _ => Region("src/part-{at}")
  :longer_name | _ => Region("src/a.c{if at % 2 == 0 { "." } else { "c" }}{at}")
  :above       | _ => Region("../src/{at}/a.c")
  :absolute    | _ => Region("/src/{at}/a.c")
}

fn with_others(rule: Rule, place: Place) -> Config {
  var config = Config {
    groups: [Group { name: "style", codes: ["x"] }],
    waivers: [waive(:all, Region("src/a.c"), :up_to(5))],
  }

  selectors: List<Selector> = [:code("x"), :group("style"), :all]
  for at in 0..30_000 {
    codes = selectors[at % selectors.size]
    other = waive(codes, region(place, at))
    match rule {
      :setting => config.settings.push(Setting { level: :deny, codes, region: other.region })
      :ban => config.settings.push(Setting { level: :forbid, codes, region: other.region })
      :cap => config.caps.push(Cap { codes, region: other.region })
      :waiver => config.waivers.push(other)
      :expectation => config.waivers.push(Waiver { ..other, count: :exactly(2), message: "m0" })
      :dated_waiver => config.waivers.push(Waiver { ..other, last_day: today().plus_days(at % 9) })
    }
  }

  config
}

// These runs take a few microseconds each. Going through the rules takes a hundred times as long.
fn every_kind_of_rule_elsewhere() {
  paths: List<Text> = List.filled(20_000, "src/a.c")
  for rule in Rule.all {
    for place in Place.all {
      check("{rule}, {place}", with_others(rule, place), paths, [], 2s)
    }
  }
}

fn main() {
  every_kind_of_rule_elsewhere()
  project_under_its_baseline()
}
