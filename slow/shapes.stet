// Times the shapes of Config that README.md warns are slow. It has no time limits, and checks only
// that each run leaves the right number of findings silent.
//
//     stet build slow/shapes.stet -o tmp/shapes && tmp/shapes

import waivers { Config, Finding, Group, Policy, Region, Setting, Severity }
import /test/helpers { Timer, Wrong, findings_in, lines_from, today, waive }

fn check(name: Str, config: Config, run: [Finding], silent: Size) {
  timer = Timer(name)
  report = Policy(config).settle(run, today())
  _ = timer.report()
  if report.count(:silent) != silent { fail Wrong.answer(name) }
}

fn findings(count: Size) -> List<Finding> { findings_in("a.c", "x", lines_from(0, count)) }

fn overlapping_waivers(count: Size) {
  waivers = List.filled(count, waive(:code("x"), Region("a.c")))
  check("{count} waivers that each cover every finding", Config { waivers }, findings(count), count)
}

fn nested_settings(count: Size) {
  settings = lines_from(0, count).map(line => Setting {
    level: :allow,
    codes: :all,
    region: Region.of_lines("a.c", line, 2 * count - line),
  })

  check("{count} nested ranges", Config { settings }, findings(count), count)
}

fn waivers_for_groups(count: Size, default_severity: Severity) {
  groups = List.filled_by(count, at => Group { name: "g{at}", codes: ["code-{at}"] })
  waivers = groups.map(group => waive(:group(group.name), Region("a.c"), :exactly(1)))
  silent = if default_severity == :silent { 1_000_000 } else { 0 }
  check(
    "{count} waivers for groups, on a million findings that are {default_severity}",
    Config { groups, waivers, default_severity },
    findings(1_000_000),
    silent,
  )
}

fn groups_under_bans(count: Size) {
  groups = ["banned", "waived"].map(name => Group {
    name,
    codes: List.filled_by(500, at => "{name}-{at}"),
  })

  settings = List.filled(20, Setting { level: :forbid, codes: :group("banned") })
  waivers = List.filled_by(count, at => waive(:group("waived"), Region("src/f{at}.c")))
  check("{count} waivers for a group, under 20 bans", Config { groups, settings, waivers }, [], 0)
}

// Each waiver is for two lines, and shares each with a neighbor.
fn chain(count: Size) {
  waivers = lines_from(0, count).map(line => waive(:all, Region.of_lines("a.c", line, line + 1)))
  run = findings_in("a.c", "x", lines_from(1, count))
  check("a chain of {count} waivers", Config { waivers }, run, count)
}

fn main() {
  overlapping_waivers(5_000)
  nested_settings(20_000)
  waivers_for_groups(500, :warning)
  waivers_for_groups(500, :silent)
  groups_under_bans(100_000)
  chain(200_000)
}
