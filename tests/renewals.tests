import time { Date }
import waivers { Config, Policy, Region, Waiver }
import ./helpers { date, finding, notice_lines, severities, today, waiver, waivers_used }

fn ending_today(count: Size) -> Waiver {
  Waiver { ..waiver(:code("x"), "a.c", :up_to(count)), last_day: today(), reason: "old" }
}

fn renewed(count: Size, last_day: Date? = date("2027-06-30")) -> Waiver {
  Waiver { ..ending_today(count), last_day, reason: "renewed" }
}

fn policy_of(waivers: List<Waiver>) -> Policy {
  Policy(Config { waivers, default_severity: :error })
}

test "a renewed waiver is used, and tightening drops the old one" {
  second = renewed(1, each(some(date("2027-06-30")), none))
  policy = policy_of([ending_today(1), second])
  run = [finding("x", "a.c", 5)]
  report = policy.settle(run, today())
  expect policy.explain(report.verdicts[0])
    == "a.c:5: silent: x [excused by 'waive x in a.c': renewed]"
  expect report.notices == [:unused_waiver(0)]
  expect policy.tighten(run, today()) == [second]
}

test "of two waivers that last as long, the first is used" {
  last_day = each(some(today()), none)
  policy = policy_of([Waiver { ..ending_today(1), last_day }, renewed(1, last_day)])
  expect waivers_used(policy.settle([finding("x", "a.c", 5)], today())) == [0]
}

test "the old waiver excuses only what a smaller renewed one has no room for" {
  policy = policy_of([ending_today(3), renewed(2)])
  report = policy.settle([1, 2, 3].map(line => finding("x", "a.c", line)), today())
  expect severities(report) == [:silent, :silent, :silent]
  expect notice_lines(policy, report) == ["'waive x in a.c' allows 3 findings, but excuses only 1"]
}

test "a more specific waiver is used before a wider one that outlasts it" {
  policy = policy_of([ending_today(3), Waiver { ..renewed(3), region: Region(".") }])
  report = policy.settle([1, 2, 3].map(line => finding("x", "a.c", line)), today())
  expect waivers_used(report) == [0, 0, 0] and report.notices == [:unused_waiver(1)]
}
