// Settles one file at a time, as an editor does, under many rules for other files.

import time { Date }
import waivers { Config, Finding, Location, Notice, Policy, Region, Waiver }

type Wrong = too_slow | report(Text)

fn today() -> Date { Date.of(2027, 1, 6) else panic("that's a date") }

fn findings_in(path: Str) -> List<Finding> {
  List.filled_by(5, at => Finding { code: "x", location: Location(path, at + 1), message: "m{at}" })
}

// Settles each file in a run of its own, and expects all of it to be silent.
fn check(name: Str, config: Config, paths: [Text], notices: List<Notice>, limit: Duration) {
  policy = Policy(config)
  start = Clock.monotonic()
  for path in paths {
    report = policy.settle(findings_in(path), today(), checked: [Region(path)])
    if report.count(:silent) != 5 or report.notices != notices { fail Wrong.report(path) }
    if Clock.monotonic() - start > limit {
      Console.print("{name}: stopped at {path}")
      fail Wrong.too_slow
    }
  }

  Console.print("{name}: {(Clock.monotonic() - start).ms()} ms")
}

fn project_under_its_baseline() {
  paths = List.filled_by(10_000, file => "src/f{file}.c")
  var config = Config { default_severity: :error }
  config.waivers =
    Policy(config).baseline(paths.flat_map(path => findings_in(path)), today(), "old")
  check("10,000 files under their baseline", config, paths, [], 5s)

  last_day = today().plus_days(-1)
  config.waivers.push(Waiver {
    codes: :code("x"),
    region: Region("old.c"),
    reason: "old",
    last_day,
  })

  check("the same, with an expired waiver", config, paths, [:expired_waiver(50_000)], 5s)
}

fn main() { project_under_its_baseline() }
