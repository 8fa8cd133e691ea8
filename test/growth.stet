// Rules that have nothing to do with a finding, or with each other, shouldn't slow a run down. This
// tries each kind of region with each kind of selector, and times it against a run of the same size
// whose rules are all for different files.

import waivers { Cap, Config, Finding, Group, Location, Policy, Region, Selector, Setting }
import ./helpers { Timer, Wrong, today, waive }

const count = 40_000

type Place = everywhere | folder | file | line | range | rest_of_file

type Codes = code | group | every_code

// What tells one finding, and so its rules, from the next.
type Difference = path | line | code

data Layout { place: Place, codes: Codes, difference: Difference }

// Whether each rule would cover only its own finding.
fn Layout.keeps_rules_apart(self) -> Bool {
  match @difference {
    :path => @place != :everywhere
    :line => @place is :line | :range
    :code => @codes == :code
  }
}

fn Layout.finding(self, at: Size) -> Finding {
  folder = if @difference == :path { at } else { 0 }
  line = if @difference == :line { 100 * at + 50 } else { 50 }
  code = if @difference == :code { "code-{at}" } else { "tabs" }
  Finding { code, location: Location("src/{folder}/a.c", line), tag: at }
}

fn Layout.region(self, finding: Finding) -> Region {
  path = finding.location.path
  line = finding.location.line
  match @place {
    :everywhere => Region.everywhere()
    :folder => Region("{path}/..")
    :file => Region(path)
    :line => Region.of_lines(path, line, line)
    :range => Region.of_lines(path, line - finding.tag % 47, line + finding.tag % 43)
    :rest_of_file => Region.of_lines(path, line, 1 << 56)
  }
}

fn Layout.selector(self, finding: Finding) -> Selector {
  match @codes {
    :code => :code(finding.code)
    :group => :group("style")
    :every_code => :all
  }
}

// Each finding has a setting of its own. Half are forbidden, and the rest are denied, capped and
// waived. Returns how long it took to settle them.
fn time_run(layout: Layout, limit: Duration? = none) -> Duration {
  run = List.filled_by(count, at => layout.finding(at))
  var config = Config { groups: [Group { name: "style", codes: ["tabs"] }] }
  for at, finding in run {
    codes = layout.selector(finding)
    region = layout.region(finding)
    is_banned = at % 2 == 0
    config.settings.push(Setting { level: if is_banned { :forbid } else { :deny }, codes, region })
    if not is_banned {
      config.waivers.push(waive(codes, region))
      config.caps.push(Cap { codes, region })
    }
  }

  timer = Timer("{layout}", limit)
  policy = Policy(config)
  report = policy.settle(run, today())
  elapsed = timer.report()
  for verdict in report.verdicts {
    at = verdict.finding.tag
    waiver: Int? = if at % 2 == 0 { none } else { at / 2 }
    if verdict.setting != at or verdict.waiver != waiver or verdict.cap != waiver {
      fail Wrong.answer("{layout}: {policy.explain(verdict)}")
    }
  }

  if not report.notices.is_empty() { fail Wrong.answer("{layout}: notices") }
  elapsed
}

fn main() {
  // Trying every rule takes a hundred times as long, so this leaves room for a busy machine.
  limit = time_run(Layout { place: :file, codes: :code, difference: :path }) * 10 + 2s
  for difference in Difference.all {
    for place in Place.all {
      for codes in Codes.all {
        layout = Layout { place, codes, difference }
        if layout.keeps_rules_apart() { _ = time_run(layout, limit) }
      }
    }
  }
}
