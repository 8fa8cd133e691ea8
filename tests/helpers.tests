import time { Date }
import waivers { Count, Finding, Group, Location, Region, Report, Selector, Severity, Waiver }

pub fn finding(code: Str, path: Str, line: Size = 1) -> Finding {
  Finding { code, location: Location(path, line) }
}

pub fn style() -> Group { Group { name: "style", codes: ["tabs", "naming"] } }

pub fn severities(report: Report) -> List<Severity> {
  report.verdicts.map(verdict => verdict.severity)
}

pub fn date(text: Str) -> Date { Date.parse(text) else panic("the tests' dates are valid") }

pub fn today() -> Date { date("2027-01-06") }

pub fn waiver(codes: Selector, path: Str, count: Count = :up_to(1)) -> Waiver {
  Waiver { codes, region: Region(path), count, reason: "old code" }
}

pub fn waivers_used(report: Report) -> List<Size?> {
  report.verdicts.map(verdict => verdict.waiver)
}
