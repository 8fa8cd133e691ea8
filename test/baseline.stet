// Writes, settles and tightens baselines for a million findings. It checks every waiver, and fails
// if a step takes as long as one that tried every waiver on every finding would.

import waivers { Config, Finding, Location, Policy, Region, Waiver }
import ./helpers { Timer, Wrong, today }

const total = 1_000_000

// Each step takes a few seconds at most, so this leaves room for a busy machine.
const limit = 30s

// The findings are spread evenly over the files, and those in a file over its messages.
data Project { files: Size, messages: Size }

// The numbers are padded, so that these come in a baseline's order.
fn Project.waiver(self, at: Size, count: Size) -> Waiver {
  Waiver {
    codes: :code("unused"),
    region: Region("src/old/file-{(at / @messages).zero_pad(5)}.c"),
    message: "the variable v{(at % @messages).zero_pad(5)} is never read",
    count: :up_to(count),
    reason: "adopted",
  }
}

// The findings that these waivers have room for, with each kind spread through its file.
fn findings_for(waivers: [Waiver]) -> List<Finding> {
  var run = List<Finding>()
  for at, waiver in waivers {
    (:up_to(count), some(message)) =
      (waiver.count, waiver.message) else panic("a baseline has both")
    for each in 0..count {
      location = Location(waiver.region.path, each * 100 + at % 97)
      run.push(Finding { code: "unused", location, message })
    }
  }

  run
}

fn timed<T, E>(name: Str, step: fn() -> T fails E) -> T {
  timer = Timer(name, limit)
  result = step()
  _ = timer.report()
  result
}

fn check(project: Project) {
  kinds = project.files * project.messages
  each = total / kinds
  expected = List.filled_by(kinds, at => project.waiver(at, each))
  run = findings_for(expected)
  waivers = timed("{project}, write", () => Policy(Config {}).baseline(run, today(), "adopted"))
  if waivers != expected { fail Wrong.answer("{project}, baseline") }

  policy = timed("{project}, index", () => Policy(Config { waivers }))
  timed("{project}, settle", () => {
    report = policy.settle(run, today())
    if report.count(:silent) != total or not report.notices.is_empty() {
      fail Wrong.answer("{project}, report")
    }
  })

  // Every tenth kind loses a finding. The list names a file once for each of its waivers.
  needed = List
    .filled_by(kinds, at => project.waiver(at, each - Int(at % 10 == 0)))
    .filter(waiver => waiver.count != :up_to(0))
  fewer = findings_for(needed)
  checked = expected.map(waiver => waiver.region)
  tightened = timed("{project}, tighten", () => policy.tighten(fewer, today(), checked))
  if tightened != needed { fail Wrong.answer("{project}, tightened") }
}

fn main() {
  check(Project { files: 1, messages: 50_000 })
  check(Project { files: 20_000, messages: 50 })
}
