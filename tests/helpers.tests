import time { Date }
import waivers {
  Count, Finding, Group, Location, Policy, Region, Report, Selector, Severity, Waiver,
}

pub fn finding(code: Str, path: Str, line: Size = 1, message: Str = "") -> Finding {
  Finding { code, location: Location(path, line), message }
}

pub fn style() -> Group { Group { name: "style", codes: ["tabs", "naming"] } }

pub fn severities(report: Report) -> List<Severity> {
  report.verdicts.map(verdict => verdict.severity)
}

pub fn date(text: Str) -> Date { Date.parse(text) else panic("the tests' dates are valid") }

pub fn today() -> Date { date("2027-01-06") }

pub fn waiver(codes: Selector, path: Str, count: Count = :up_to(1)) -> Waiver {
  Waiver { codes, region: Region(path), count, reason: "old code" }
}

pub fn waivers_used(report: Report) -> List<Size?> {
  report.verdicts.map(verdict => verdict.waiver)
}

pub fn notice_lines(policy: Policy, report: Report) -> List<Text> {
  report.notices.map(notice => policy.describe(notice))
}
