// Rules that have nothing to do with a finding, or with each other, shouldn't slow a run down. Each
// run here is timed against one of the same size whose rules are all for different files.

import time { Date }
import waivers { Config, Finding, Location, Policy, Region, Selector, Setting, Waiver }

const count = 40_000

type Wrong = too_slow | verdict(Text) | notices

// What keeps the rules apart.
type Layout = files | lines | ranges

fn finding_at(layout: Layout, at: Size) -> Finding {
  location = if layout == :files { Location("src/{at}.c", 1) } else { Location("a.c", 10 * at + 5) }
  Finding { code: "tabs", location, tag: at }
}

fn region_of(layout: Layout, finding: Finding) -> Region {
  path = finding.location.path
  line = finding.location.line
  match layout {
    :files => Region(path)
    :lines => Region.of_lines(path, line, line)
    :ranges => Region.of_lines(path, line - 5, line + 4)
  }
}

// Each finding has a setting of its own. Half are forbidden, and the rest are denied and waived.
// Returns how many milliseconds it took to settle them.
fn time_run(layout: Layout) -> Int {
  run = List.filled_by(count, at => finding_at(layout, at))
  var config = Config {}
  for at, finding in run {
    codes = Selector.code(finding.code)
    region = region_of(layout, finding)
    config.settings.push(Setting {
      level: if at % 2 == 0 { :forbid } else { :deny },
      codes,
      region,
    })

    if at % 2 == 1 {
      config.waivers.push(Waiver { codes, region, reason: "baseline" })
    }
  }

  today = Date.of(2027, 1, 6) else panic("that's a date")
  start = Clock.monotonic()
  policy = Policy(config)
  report = policy.settle(run, today)
  elapsed = (Clock.monotonic() - start).ms()
  for verdict in report.verdicts {
    at = verdict.finding.tag
    waiver: Int? = if at % 2 == 0 { none } else { at / 2 }
    if verdict.setting != at or verdict.waiver != waiver {
      fail Wrong.verdict(policy.explain(verdict))
    }
  }

  if not report.notices.is_empty() { fail Wrong.notices }
  elapsed
}

fn main() {
  // A search through all the rules takes a hundred times as long, so there's room for a busy
  // machine.
  limit = 10 * time_run(:files) + 1000
  var are_fast = true
  for layout in Layout.all {
    elapsed = time_run(layout)
    Console.print("{layout.name}: {elapsed} ms, of {limit} allowed")
    if elapsed > limit { are_fast = false }
  }

  if not are_fast { fail Wrong.too_slow }
}
