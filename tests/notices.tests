import waivers { Config, Policy, Region, Setting, Shortfall, SpareRoom, Verdict, Waiver }
import ./helpers { date, finding, notice_lines, severities, today, waiver, waivers_used }

test "a waiver that excuses something isn't reported, if it's full or unlimited" {
  policy = Policy(Config { waivers: [waiver(:all, "", each(:up_to(1), :exactly(1), :unlimited))] })
  expect policy.settle([finding("tabs", "a.c")], today()).notices == []
}

test "a waiver that excuses some findings, but fewer than it allows, has spare room" {
  policy = Policy(Config {
    waivers: ["b.c", "a.c", "c.c"].map(path => waiver(:code("x"), path, :up_to(50))),
  })

  report = policy.settle([finding("x", "a.c")], today())
  expect report.notices == [
    :unused_waiver(0),
    :spare_room(SpareRoom { waiver: 1, allowed: 50, excused: 1 }),
    :unused_waiver(2),
  ]
  expect notice_lines(policy, report)[1]
    == "'waive x in a.c' allows 50 findings, but excuses only 1"
}

test "a waiver is unused if its finding is gone, allowed or excused by another" {
  policy = Policy(Config {
    settings: [Setting { level: :allow, codes: :code("naming") }],
    waivers: [
      waiver(:code("leak"), "a.c"),
      waiver(:code("naming"), "a.c"),
      waiver(:code("tabs"), ""),
      waiver(:code("tabs"), "a.c"),
      waiver(:code("tabs"), "a.c", :up_to(0)),
    ],
  })

  expect policy.settle([finding("naming", "a.c"), finding("tabs", "a.c")], today()).notices
    == [:unused_waiver(0), :unused_waiver(1), :unused_waiver(2), :unused_waiver(4)]
}

test "expected findings that never appeared are reported" {
  policy = Policy(Config { waivers: [waiver(:code("tabs"), "a.c", :exactly(3))] })
  expect policy.settle([finding("tabs", "a.c"), finding("tabs", "b.c")], today()).notices
    == [:missing_findings(Shortfall { waiver: 0, expected: 3, found: 1 })]

  expect policy.settle([], today()).notices
    == [:unused_waiver(0), :missing_findings(Shortfall { waiver: 0, expected: 3, found: 0 })]
}

test "an expired waiver is reported only as expired" {
  expired = Waiver { ..waiver(:all, "", :exactly(2)), last_day: date("2027-01-05") }
  run = List.filled(each(0, 1), finding("tabs", "a.c"))
  expect Policy(Config { waivers: [expired] }).settle(run, today()).notices == [:expired_waiver(0)]
}

test "an expected finding that's already silent isn't missing" {
  waivers: List<Waiver> = [waiver(:code("x"), "a.c", :exactly(1))]
  allowed = Config { settings: [Setting { level: :allow, codes: :code("x") }], waivers }
  by_code = Config { code_defaults: Map.of_pairs([("x", :silent)]), waivers }
  config = each(allowed, by_code, Config { default_severity: :silent, waivers })
  seen = finding("x", "a.c", 5)
  report = Policy(config).settle([seen], today())
  setting: Size? = if config.settings.is_empty() { none } else { 0 }
  expect report.verdicts == [Verdict { finding: seen, severity: :silent, setting, waiver: none }]
  expect report.notices == [:unused_waiver(0)]
}

test "an expected finding that's forbidden isn't missing" {
  expected = each(Size(3), Size(2))
  policy = Policy(Config {
    settings: [Setting { level: :forbid, codes: :code("x"), region: Region.of_lines("a.c", 1, 5) }],
    waivers: [waiver(:code("x"), "a.c", :exactly(expected))],
  })

  report = policy.settle([finding("x", "a.c", 3), finding("x", "a.c", 9)], today())
  expect severities(report) == [:error, :silent] and waivers_used(report) == [none, 0]

  missing = "'waive x in a.c' expected 3 findings, but got 2"
  lowering = "'waive x in a.c' can't lower 'forbid x in a.c:1-5'"
  lines: List<Text> = if expected == 3 { [missing, lowering] } else { [lowering] }
  expect notice_lines(policy, report) == lines
}

test "two expectations need two findings, unless the one that appears needs no excuse" {
  waivers = List.filled(2, waiver(:code("x"), "a.c", :exactly(1)))
  run = [finding("x", "a.c", 5)]
  policy = Policy(Config { waivers })
  report = policy.settle(run, today())
  expect waivers_used(report) == [0]
  expect report.notices
    == [:unused_waiver(1), :missing_findings(Shortfall { waiver: 1, expected: 1, found: 0 })]
  expect policy.describe(report.notices[1]) == "'waive x in a.c' expected 1 finding, but got 0"

  expect Policy(Config { waivers, default_severity: :silent }).settle(run, today()).notices
    == [:unused_waiver(0), :unused_waiver(1)]
}

test "a waiver for exactly none excuses nothing, and is only reported as unused" {
  policy = Policy(Config { waivers: [waiver(:code("x"), "a.c", :exactly(0))] })
  report = policy.settle(List.filled(each(0, 1), finding("x", "a.c")), today())
  expect report.count(:silent) == 0 and report.notices == [:unused_waiver(0)]
}

test "thousands of expected findings are written in plain digits" {
  policy = Policy(Config { waivers: [waiver(:code("x"), "a.c", :exactly(2000))] })
  report = policy.settle(List.filled_by(1500, at => finding("x", "a.c", at + 1)), today())
  expect notice_lines(policy, report) == ["'waive x in a.c' expected 2000 findings, but got 1500"]
}
