import waivers { Config, Policy, Setting, Waiver }
import ./helpers { date, finding, severities, style, today, waiver, waivers_used }

test "a waiver for three findings excuses the first three" {
  policy = Policy(Config { waivers: [waiver(:code("tabs"), "a.c", each(:up_to(3), :exactly(3)))] })
  report = policy.settle([40, 10, 30, 20].map(line => finding("tabs", "a.c", line)), today())
  expect severities(report) == [:silent, :silent, :silent, :warning]
  expect waivers_used(report) == [0, 0, 0, none]
}

test "identical findings count separately, and each uses one waiver" {
  policy = Policy(Config { waivers: [waiver(:all, "a.c"), waiver(:all, "a.c")] })
  expect waivers_used(policy.settle([finding("tabs", "a.c")], today())) == [0]
  expect policy.settle(List.filled(3, finding("tabs", "a.c")), today()).count(:silent) == 2
}

test "overlapping waivers are shared out to excuse the most" {
  waivers = [waiver(:group("style"), "src/a.c"), waiver(:code("tabs"), "src")]
  policy = Policy(Config { groups: [style()], waivers })
  run = [finding("tabs", "src/a.c", 1), finding("naming", "src/a.c", 2)]
  expect waivers_used(policy.settle(run, today())) == [1, 0]
}

test "an error is excused before a warning, and an allowed finding spends nothing" {
  policy = Policy(Config {
    settings: [
      Setting { level: :deny, codes: :code("leak") },
      Setting { level: :allow, codes: :code("naming") },
    ],
    waivers: [waiver(:all, "a.c")],
  })

  run = [finding("naming", "a.c", 1), finding("tabs", "a.c", 2), finding("leak", "a.c", 3)]
  report = policy.settle(run, today())
  expect severities(report) == [:silent, :warning, :silent]
  expect waivers_used(report) == [none, none, 0] and report.verdicts[2].setting == 0
}

test "a waiver that expects a finding gets it, and otherwise the most specific one does" {
  run = [finding("tabs", "src/a.c")]
  wide = waiver(:all, "src", :unlimited)
  narrow = waiver(:all, "src/a.c")
  expecting = waiver(:all, "", :exactly(1))
  expect waivers_used(Policy(Config { waivers: [wide, narrow] }).settle(run, today())) == [1]
  expect waivers_used(Policy(Config { waivers: [narrow, expecting] }).settle(run, today())) == [1]
}

test "a waiver works through its last day" {
  policy = Policy(Config { waivers: [Waiver { ..waiver(:all, ""), last_day: date("2026-12-31") }] })
  run = [finding("tabs", "a.c")]
  expect severities(policy.settle(run, date(each("2025-12-31", "2026-12-31")))) == [:silent]
  expect severities(policy.settle(run, date(each("2027-01-01", "9999-01-01")))) == [:warning]
}

test "no waiver excuses a forbidden finding" {
  policy = Policy(Config {
    settings: [Setting { level: :forbid, codes: :all }],
    waivers: [waiver(:code("leak"), "a.c", :unlimited)],
  })

  expect severities(policy.settle([finding("leak", "a.c")], today())) == [:error]
}

fn shares(waivers: List<Waiver>, paths: [Str]) -> List<Size?> {
  run = paths.map(path => finding("tabs", path))
  waivers_used(Policy(Config { waivers }).settle(run, today()))
}

test "two waivers that are apart can compete through a wider one" {
  wide = waiver(:all, "", :exactly(1))
  first = waiver(:all, "a.c")
  expect shares([wide, first, waiver(:all, "b.c")], ["a.c", "b.c"]) == [1, 0]
  expect shares([wide, first, waiver(:code("tabs"), "b.c")], ["a.c", "b.c"]) == [0, 2]
  expect shares([wide, first, waiver(:all, "long.c")], ["a.c", "long.c"]) == [0, 2]
}
