// Settles large runs, including shapes that would make a naive search quadratic. It checks every
// verdict and notice, and prints how long each run took.

import waivers {
  Cap, Config, Finding, Group, Location, Lowering, Notice, Policy, Region, Setting, Shortfall,
  Verdict, Waiver,
}
import ./helpers { Timer, Wrong, findings_in, lines_from, today, waive }

fn check(
  name: Str,
  config: Config,
  run: [Finding],
  expected: fn(Finding) -> Verdict,
  notices: List<Notice> = [],
) {
  timer = Timer(name)
  policy = Policy(config)
  report = policy.settle(run, today())
  _ = timer.report()
  if report.verdicts.size != run.size { fail Wrong.answer("{name}: number of verdicts") }
  for verdict in report.verdicts {
    if verdict != expected(verdict.finding) {
      fail Wrong.answer("{name}: {policy.explain(verdict)}")
    }
  }

  if report.notices != notices { fail Wrong.answer("{name}: notices") }
}

// The verdict on a finding that no setting covers.
fn excused_by(waiver: Size?, finding: Finding) -> Verdict {
  Verdict {
    finding,
    severity: if waiver is none { :warning } else { :silent },
    setting: none,
    waiver,
  }
}

// 20,000 files have 50 findings each, ten of each of five codes. Each code has a setting, each file
// has one that allows its last 5 findings, and each file has waivers for 3 findings of each code.
fn large_project() {
  codes = List.filled_by(500, number => "code-{number}")
  var config = Config { codes, groups: [Group { name: "known", codes }] }, run = List<Finding>()
  for code in codes {
    config.settings.push(Setting { level: :deny, codes: :code(code) })
  }

  for file in 0..20_000 {
    path = "src/part-{file % 97}/module-{file % 13}/file-{file}.c"
    region = Region.of_lines(path, 45, 49)
    config.settings.push(Setting { level: :allow, codes: :group("known"), region })
    for line in 0..50 {
      code = codes[(file + line % 5) % codes.size]
      run.push(Finding {
        code,
        location: Location(path, line),
        message: "something is wrong here",
        tag: file,
      })

      if line < 5 {
        config.waivers.push(waive(:code(code), Region(path), :up_to(3)))
      }
    }
  }

  check("1,000,000 findings, 100,000 waivers", config, run, finding => {
    file = finding.tag
    line = finding.location.line
    if line >= 45 {
      return Verdict { finding, severity: :silent, setting: codes.size + file }
    }

    denied = Verdict { finding, severity: :error, setting: (file + line % 5) % codes.size }
    if line < 15 {
      Verdict { ..denied, severity: :silent, waiver: 5 * file + line % 5 }
    } else {
      denied
    }
  })
}

// 20,000 files have 50 errors each, and a waiver for 10. Each has a cap for its first 25 lines, and
// the finding on its first line is forbidden. The waiver has to pass over the capped ones.
fn capped_project() {
  var config = Config {
    default_severity: :error,
    settings: [Setting { level: :forbid, codes: :code("gets") }],
  }

  var run = List<Finding>(), notices = List<Notice>()
  for file in 0..20_000 {
    path = "vendor/part-{file % 97}/module-{file % 13}/file-{file}.c"
    config.caps.push(Cap { codes: :all, region: Region.of_lines(path, 0, 24) })
    config.waivers.push(waive(:code("tabs"), Region(path), :up_to(10)))
    notices.push(:lowering(Lowering { rule: :cap(file), ban: 0 }))
    for line in 0..50 {
      code = if line == 0 { "gets" } else { "tabs" }
      run.push(Finding { code, location: Location(path, line), tag: file })
    }
  }

  check("1,000,000 findings, 20,000 caps", config, run, finding => {
    line = finding.location.line
    error = Verdict { finding, severity: :error, setting: none }
    if line == 0 { return Verdict { ..error, setting: 0 } }
    if line < 25 {
      return Verdict { ..error, severity: :warning, cap: finding.tag }
    }

    if line < 35 { excused_by(finding.tag, finding) } else { error }
  }, notices)
}

// The waiver that expects findings takes half of them, from the lines whose waivers come last.
fn waiver_on_every_line(count: Size) {
  var waivers: List<Waiver> = [waive(:all, Region.everywhere(), :exactly(count / 2))]
  for line in 0..count {
    waivers.push(waive(:all, Region.of_lines("a.c", line, line), :up_to(1)))
  }

  check(
    "a waiver on every line of one file",
    Config { waivers },
    findings_in("a.c", "tabs", lines_from(0, count)),
    finding => excused_by(
      if finding.location.line < count / 2 { 0 } else { finding.location.line + 1 },
      finding,
    ),
    List.filled_by(count / 2, line => Notice.unused_waiver(line + 1)),
  )
}

// The findings in c.c can be excused only by moving those in b.c to another waiver, and the ones in
// a.c, which can't move, are in the way of every search.
fn crowded_waiver(count: Size) {
  groups: List<Group> = [Group { name: "style", codes: ["tabs"] }]
  waivers: List<Waiver> = [
    waive(:all, Region.everywhere(), :up_to(2 * count)),
    waive(:group("style"), Region("b.c"), :up_to(count)),
  ]

  run = ["a.c", "b.c"].flat_map(path => findings_in(path, "tabs", lines_from(0, count)))
    + findings_in("c.c", "tabs", lines_from(0, 2 * count))
  check("a full waiver whose findings have to move", Config { groups, waivers }, run, finding => {
    if finding.location.line >= count { return excused_by(none, finding) }
    excused_by(if finding.location.path == "b.c" { 1 } else { 0 }, finding)
  })
}

// The waiver for b.c gets its findings only if the widest one trades them for those in c/c.c, which
// the waiver for c has to trade for the leaks.
fn trading_waivers(count: Size) {
  waivers: List<Waiver> = [
    waive(:code("tabs"), Region.everywhere(), :exactly(2 * count)),
    waive(:all, Region("c"), :exactly(count)),
    waive(:all, Region("b.c"), :up_to(count)),
  ]

  lines = lines_from(0, count)
  run = ["a.c", "b.c", "c/c.c"].flat_map(path => findings_in(path, "tabs", lines))
    + findings_in("c/z.c", "leak", lines)
  check("waivers that have to trade findings", Config { waivers }, run, finding => {
    if finding.code == "leak" { return excused_by(1, finding) }
    excused_by(if finding.location.path == "b.c" { 2 } else { 0 }, finding)
  })
}

// To excuse a finding in b.c, a "tabs" in a.c has to move to its line's waiver, and the "leak" on
// that line has to move out of it.
fn two_moves_for_each(count: Size) {
  var waivers: List<Waiver> = [waive(:code("tabs"), Region.everywhere(), :up_to(count))]
  for line in 0..count {
    waivers.push(waive(:all, Region.of_lines("a.c", line, line), :up_to(1)))
  }

  waivers.push(waive(:code("leak"), Region("a.c"), :unlimited))

  lines = lines_from(0, count)
  run = findings_in("a.c", "tabs", lines)
    + findings_in("a.c", "leak", lines)
    + findings_in("b.c", "tabs", lines)
  check("two moves for each finding", Config { waivers }, run, finding => {
    if finding.code == "leak" { return excused_by(count + 1, finding) }
    excused_by(if finding.location.path == "b.c" { 0 } else { finding.location.line + 1 }, finding)
  })
}

// Each pair of lines has a waiver that expects three findings, and gets two that are silent. The
// waivers for the whole file expect nothing, and so needn't be tried on any of them.
fn silent_but_expected(count: Size) {
  var waivers = List<Waiver>(), notices = List<Notice>()
  for at in 0..count {
    waivers.push(waive(:all, Region.of_lines("a.c", 2 * at, 2 * at + 1), :exactly(3)))
    notices.push(:unused_waiver(at))
    notices.push(:missing_findings(Shortfall { waiver: at, expected: 3, found: 2 }))
  }

  for at in count..2 * count {
    waivers.push(waive(:all, Region("a.c"), :unlimited))
    notices.push(:unused_waiver(at))
  }

  check(
    "expected findings that are already silent",
    Config { waivers, default_severity: :silent },
    findings_in("a.c", "tabs", lines_from(0, 2 * count)),
    finding => Verdict { finding, severity: :silent, setting: none },
    notices,
  )
}

fn main() {
  large_project()
  capped_project()
  waiver_on_every_line(200_000)
  crowded_waiver(50_000)
  trading_waivers(50_000)
  two_moves_for_each(50_000)
  silent_but_expected(100_000)
}
