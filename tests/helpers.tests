import time { Date }
import waivers {
  Count, Finding, Group, Location, Policy, Region, Report, Selector, Severity, Waiver,
}

pub fn finding(code: Str, path: Str, line: Size = 1, message: Str = "") -> Finding {
  Finding { code, location: Location(path, line), message }
}

pub fn style() -> Group { Group { name: "style", codes: ["tabs", "naming"] } }

pub fn severities(report: Report) -> List<Severity> {
  report.verdicts.map(verdict => verdict.severity)
}

pub fn date(text: Str) -> Date { Date.parse(text) else panic("the tests' dates are valid") }

pub fn today() -> Date { date("2027-01-06") }

pub fn waiver(codes: Selector, path: Str, count: Count = :up_to(1)) -> Waiver {
  Waiver { codes, region: Region(path), count, reason: "old code" }
}

// With findings at a.c and d.c, the first four have spare room, are unused, are short and are in
// use. The last works on `today()`, and has expired on the day after.
pub fn one_of_each() -> List<Waiver> {
  [
    Waiver { ..waiver(:code("x"), "a.c", :up_to(50)), reason: "adopted" },
    waiver(:code("x"), "b.c"),
    waiver(:code("x"), "c.c", :exactly(2)),
    waiver(:code("x"), "d.c", :unlimited),
    Waiver { ..waiver(:code("x"), "e.c"), last_day: date("2027-01-06") },
  ]
}

pub fn waivers_used(report: Report) -> List<Size?> {
  report.verdicts.map(verdict => verdict.waiver)
}

pub fn notice_lines(policy: Policy, report: Report) -> List<Text> {
  report.notices.map(notice => policy.describe(notice))
}
