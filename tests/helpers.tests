import waivers { Finding, Group, Location, Report, Severity }

pub fn finding(code: Str, path: Str, line: Size = 1) -> Finding {
  Finding { code, location: Location(path, line) }
}

pub fn style() -> Group { Group { name: "style", codes: ["tabs", "naming"] } }

pub fn severities(report: Report) -> List<Severity> {
  report.verdicts.map(verdict => verdict.severity)
}
