import waivers { Config, Policy, Region, Setting, Waiver }
import ./helpers { date, finding, notice_lines, severities, today, waiver, waivers_used }

fn adopted(code: Str, message: Str, path: Str, count: Size) -> Waiver {
  Waiver { ..waiver(:code(code), path, :up_to(count)), message, reason: "adopted" }
}

test "a baseline has a waiver for each path, code and message that's left standing" {
  config = Config {
    settings: [
      Setting { level: :forbid, codes: :code("gets") },
      Setting { level: :allow, codes: :code("z") },
    ],
    waivers: [waiver(:code("x"), "b.c")],
  }

  run = [
    finding("x", "b.c", 1, "p"),
    finding("x", "b.c", 2, "q"),
    finding("y", "a.c", 1),
    finding("x", "a.c", 2, "p"),
    finding("x", "./a.c", 7, "p"),
    finding("gets", "a.c", 3),
    finding("z", "a.c", 4),
  ]

  day = date("2027-01-07")
  last_day = date("2027-06-30")
  baseline = Policy(config).baseline(run, day, "adopted", last_day)
  expected: List<Waiver> = [
    adopted("x", "p", "a.c", 2),
    adopted("y", "", "a.c", 1),
    adopted("x", "q", "b.c", 1),
  ]
  expect baseline == expected.map(each => Waiver { ..each, last_day })

  policy = Policy(Config { ..config, waivers: config.waivers + baseline })
  report = policy.settle(run, day)
  expect severities(report) == [:silent, :silent, :error, :silent, :silent, :silent, :silent]
  expect report.notices == [] and policy.baseline(run, day, "adopted", last_day) == []
}

test "a baseline is refused for its reason, then its last day, then its first unlisted code" {
  config = Config { codes: ["x"] }
  policy = Policy(config)
  run = [finding("y", "a.c", 1), finding("w", "a.c", 2)]
  day = date("2027-01-07")
  yesterday = date("2027-01-06")
  expect policy.baseline(run, day, each("", " \n"), yesterday) fails :no_reason
  expect policy.baseline(run, day, "adopted", yesterday) fails :past_last_day(_)
  expect policy.baseline(run, day, "adopted", day) fails :unknown_code("w")
  expect policy.baseline(run + [finding("a", "b.c")], day, "adopted") fails :unknown_code("w")

  allowing = Policy(Config { ..config, settings: [Setting { level: :allow, codes: :all }] })
  expect allowing.baseline(run, day, "adopted", day) == []
  expect allowing.baseline(run, day, "") fails :no_reason
  expect allowing.baseline(run, day, "adopted", yesterday) fails :past_last_day(_)
}

test "a baseline leaves out a forbidden finding, and can't come to excuse it" {
  settings: List<Setting> = [
    Setting { level: :forbid, codes: :code("x"), region: Region.of_lines("a.c", 1, 5) },
  ]
  run = [finding("x", "a.c", 3, "p"), finding("x", "a.c", 9, "q")]
  waivers = Policy(Config { settings }).baseline(run, today(), "adopted")
  expect waivers == [adopted("x", "q", "a.c", 1)]

  policy = Policy(Config { settings, waivers })
  report = policy.settle(run, today())
  expect severities(report) == [:error, :silent] and report.notices == []

  reworded = policy.settle([finding("x", "a.c", 3, "q"), run[1]], today())
  expect severities(reworded) == [:error, :silent] and waivers_used(reworded) == [none, 0]
  expect notice_lines(policy, reworded)
    == [`'waive x "q" in a.c' can't lower 'forbid x in a.c:1-5'`]
}

test "a new finding is blamed, and not an old one that has moved" {
  waivers = Policy(Config {}).baseline([finding("x", "a.c", 5, "old")], today(), "adopted")
  run = [finding("x", "a.c", 1, "new"), finding("x", "a.c", 40, "old")]
  expect severities(Policy(Config { waivers }).settle(run, today())) == [:warning, :silent]
}

test "a baseline excuses findings on folders, and with odd paths, in the verdicts' order" {
  run = ["src/a.c", "src.c", "src", "", ".", "..", "../..", "../a.c", "/", "/a.c", "é", "Z"].map(
    path => finding("x", path)
  )
  waivers = Policy(Config {}).baseline(run, today(), "adopted")
  report = Policy(Config { waivers }).settle(run, today())
  expect waivers
    == report.verdicts.map(verdict => adopted("x", "", verdict.finding.location.path, 1))
  expect report.count(:silent) == run.size and report.notices == []
}

test "a baseline also covers the findings of an expired waiver" {
  expired = Waiver { ..waiver(:code("x"), "a.c"), last_day: date("2027-01-05") }
  config = Config { waivers: [expired], default_severity: :error }
  run = [finding("x", "a.c")]
  baseline = Policy(config).baseline(run, today(), "adopted")
  expect baseline == [adopted("x", "", "a.c", 1)]

  policy = Policy(Config { ..config, waivers: config.waivers + baseline })
  report = policy.settle(run, today())
  expect policy.explain(report.verdicts[0])
    == `a.c:1: silent: x [excused by 'waive x "" in a.c': adopted]`
  expect notice_lines(policy, report) == ["'waive x in a.c' expired after 2027-01-05"]
  expect policy.tighten(run, today()) == baseline
}

test "the baselines of single files can fall short of that of a run over everything" {
  wide = Waiver { ..waiver(:code("x"), ""), region: Region.everywhere() }
  policy = Policy(Config { waivers: [wide], default_severity: :error })
  run = [finding("x", "a.c"), finding("x", "b.c")]
  expect policy.baseline([run[each(0, 1)]], today(), "adopted") == []
  expect policy.baseline(run, today(), "adopted") == [adopted("x", "", "b.c", 1)]
}
