import time { Date }
import waivers { Config, Policy, Region, Shortfall, Waiver }
import ./helpers { date, finding, notice_lines, severities, today, waiver, waivers_used }

fn ending_today(count: Size) -> Waiver {
  Waiver { ..waiver(:code("x"), "a.c", :up_to(count)), last_day: today(), reason: "old" }
}

fn renewed(count: Size, last_day: Date? = date("2027-06-30")) -> Waiver {
  Waiver { ..ending_today(count), last_day, reason: "renewed" }
}

fn policy_of(waivers: List<Waiver>) -> Policy {
  Policy(Config { waivers, default_severity: :error })
}

test "a renewed waiver is used, and tightening drops the old one" {
  second = renewed(1, each(some(date("2027-06-30")), none))
  policy = policy_of([ending_today(1), second])
  run = [finding("x", "a.c", 5)]
  report = policy.settle(run, today())
  expect policy.explain(report.verdicts[0])
    == "a.c:5: silent: x [excused by 'waive x in a.c': renewed]"
  expect report.notices == [:unused_waiver(0)]
  expect policy.tighten(run, today()) == [second]
}

test "of two waivers that last as long, the first is used" {
  last_day = each(some(today()), none)
  policy = policy_of([Waiver { ..ending_today(1), last_day }, renewed(1, last_day)])
  expect waivers_used(policy.settle([finding("x", "a.c", 5)], today())) == [0]
}

test "the old waiver excuses only what a smaller renewed one has no room for" {
  policy = policy_of([ending_today(3), renewed(2)])
  report = policy.settle([1, 2, 3].map(line => finding("x", "a.c", line)), today())
  expect severities(report) == [:silent, :silent, :silent]
  expect notice_lines(policy, report) == ["'waive x in a.c' allows 3 findings, but excuses only 1"]
}

test "a more specific waiver is used before a wider one that outlasts it" {
  policy = policy_of([ending_today(3), Waiver { ..renewed(3), region: Region(".") }])
  report = policy.settle([1, 2, 3].map(line => finding("x", "a.c", line)), today())
  expect waivers_used(report) == [0, 0, 0] and report.notices == [:unused_waiver(1)]
}

test "an exact waiver that's added again expects more findings, and tightening keeps both" {
  waivers: List<Waiver> = [
    Waiver { ..ending_today(1), count: :exactly(1) },
    Waiver { ..renewed(1, none), count: :exactly(1) },
  ]

  policy = policy_of(waivers)
  run = [finding("x", "a.c", 5)]
  report = policy.settle(run, today())
  expect waivers_used(report) == [1]
  expect report.notices
    == [:unused_waiver(0), :missing_findings(Shortfall { waiver: 0, expected: 1, found: 0 })]
  expect policy.describe(report.notices[1]) == "'waive x in a.c' expected 1 finding, but got 0"
  expect policy.tighten(run, today()) == waivers
}

test "a waiver with a message is used before one that outlasts it" {
  with_message = Waiver { ..ending_today(1), message: "m" }
  policy = policy_of([renewed(1, none), with_message])
  run = [finding("x", "a.c", 5, "m")]
  report = policy.settle(run, today())
  expect waivers_used(report) == [1] and report.notices == [:unused_waiver(0)]
  expect policy.tighten(run, today()) == [with_message]
}
