import waivers { Cap, Config, Finding, Group, Policy, Region, Report, Setting, Verdict, Waiver }
import ./helpers { finding, notice_lines, severities, today, waiver, waivers_used }

fn deny_x() -> Setting { Setting { level: :deny, codes: :code("x") } }

fn cap(path: Str) -> Cap { Cap { codes: :all, region: Region(path) } }

fn caps_named(report: Report) -> List<Size?> { report.verdicts.map(verdict => verdict.cap) }

test "a cap turns the errors in its folder into warnings, and changes nothing else" {
  policy = Policy(Config {
    settings: [deny_x(), Setting { level: :allow, codes: :code("y") }],
    caps: [cap("vendor")],
  })

  run = [
    finding("x", "src/a.c", 3),
    finding("x", "vendor/a.c", 3),
    finding("y", "vendor/a.c", 4),
    finding("z", "vendor/a.c", 5),
    finding("x", "vendor2/a.c", 3),
  ]

  report = policy.settle(run, today())
  expect severities(report) == [:error, :warning, :silent, :warning, :error]
  expect caps_named(report) == [none, 0, none, none, none]
  expect report.notices == []
  expect policy.explain(report.verdicts[1])
    == "vendor/a.c:3: warning: x [set by 'deny x everywhere', capped by 'cap all codes in vendor']"
}

test "a cap works on a setting that's further in" {
  policy = Policy(Config {
    settings: [Setting { ..deny_x(), region: Region.of_lines("vendor/a.c", 1, 9) }],
    caps: [cap("vendor")],
  })

  seen = finding("x", "./vendor/a.c", 3)
  expect policy.settle([seen], today()).verdicts
    == [Verdict { finding: seen, severity: :warning, setting: 0, cap: 0 }]
}

test "a cap works on a default, for just its own codes and lines" {
  policy = Policy(Config {
    default_severity: :error,
    groups: [Group { name: "style", codes: ["tabs"] }],
    caps: [
      Cap { codes: :group("style"), region: Region.of_lines("a.c", 10, 20), source: "lint.toml:4" },
    ],
  })

  run = [9, 10, 20, 21].map(line => finding("tabs", "a.c", line)) + [finding("x", "a.c", 15)]
  report = policy.settle(run, today())
  expect report.verdicts.map(verdict => (verdict.finding.location.line, verdict.severity))
    == [(9, :error), (10, :warning), (15, :error), (20, :warning), (21, :error)]
  expect policy.explain(report.verdicts[1])
    == "a.c:10: warning: tabs [the default, capped by 'cap group style in a.c:10-20' (lint.toml:4)]"
}

test "the first cap that covers a finding is named, and none is reported as unused" {
  policy = Policy(Config {
    settings: [deny_x()],
    caps: [cap("b.c"), Cap { codes: :all }, Cap { ..cap("a.c"), codes: :code("x") }],
  })

  report = policy.settle([finding("x", "a.c")], today())
  expect severities(report) == [:warning]
  expect caps_named(report) == [1]
  expect report.notices == []
}

fn with_one_waiver() -> Config {
  Config { settings: [deny_x()], waivers: [Waiver { ..waiver(:code("x"), ""), reason: "legacy" }] }
}

fn lib_and_src() -> List<Finding> { [finding("x", "lib/a.c"), finding("x", "src/a.c")] }

test "a capped finding competes for a waiver as a warning, and names its cap even if excused" {
  var config = with_one_waiver()
  expect severities(Policy(config).settle(lib_and_src(), today())) == [:silent, :error]

  config.caps.push(cap("lib"))
  expect severities(Policy(config).settle(lib_and_src(), today())) == [:warning, :silent]

  config.waivers[0].count = :up_to(2)
  policy = Policy(config)
  report = policy.settle(lib_and_src(), today())
  expect waivers_used(report) == [0, 0]
  expect caps_named(report) == [0, none]
  expect policy.explain(report.verdicts[0])
    == "lib/a.c:1: silent: x [excused by 'waive x everywhere': legacy]"
}

test "a capped finding goes into a baseline" {
  var config = Config { ..with_one_waiver(), caps: [cap("lib")] }
  baseline = Policy(config).baseline(lib_and_src(), today(), "adopted")
  expect baseline == [Waiver { ..waiver(:code("x"), "lib/a.c"), message: "", reason: "adopted" }]

  config.waivers.append(baseline)
  policy = Policy(config)
  report = policy.settle(lib_and_src(), today())
  expect severities(report) == [:silent, :silent]
  expect report.notices == []
  expect policy.tighten(lib_and_src(), today()) == config.waivers
}

test "no cap lowers a forbidden finding" {
  policy = Policy(Config {
    settings: [Setting { level: :forbid, codes: :code("x"), region: Region("vendor") }],
    caps: [cap(each("", "vendor", "vendor/a.c"))],
  })

  seen = finding("x", "vendor/a.c")
  expect policy.settle([seen], today()).verdicts
    == [Verdict { finding: seen, severity: :error, setting: 0 }]
}

test "each cap that covers a forbidden finding is reported once, and only in such a run" {
  policy = Policy(Config {
    settings: [Setting { level: :forbid, codes: :code("x") }],
    caps: [Cap { ..cap("vendor"), source: "lint.toml:4" }, cap("lib"), cap("vendor/a.c")],
  })

  run = [finding("x", "vendor/a.c", 1), finding("x", "vendor/a.c", 2), finding("y", "lib/a.c")]
  expect notice_lines(policy, policy.settle(run, today())) == [
    "'cap all codes in vendor' (lint.toml:4) can't lower 'forbid x everywhere'",
    "'cap all codes in vendor/a.c' can't lower 'forbid x everywhere'",
  ]

  expect policy.settle([finding("x", "src/a.c")], today()).notices == []
}
