// Settles large runs that use up a wide waiver exactly. No finding that it excuses can move, and
// none is left over to show that, so a search for room mustn't go through them all each time.

import time { Date }
import waivers { Config, Finding, Location, Policy, Region, Waiver }

// Each run takes under a second, so this leaves room for a busy machine.
const limit = 10s

type Wrong = too_slow(Text) | standing(Text) | notices(Text) | baseline

fn today() -> Date { Date.of(2027, 1, 6) else panic("that's a date") }

fn waive(region: Region, count: Size) -> Waiver {
  Waiver { codes: :code("x"), region, count: :up_to(count), reason: "old code" }
}

fn findings_in(folder: Str, files: Size, lines: [Size]) -> List<Finding> {
  var run = List<Finding>()
  for file in 0..files {
    for line in lines {
      run.push(Finding { code: "x", location: Location("{folder}/f{file}.c", line) })
    }
  }

  run
}

fn fifty_lines() -> List<Size> { List.filled_by(50, at => Size(at + 1)) }

fn policy_of(waivers: List<Waiver>) -> Policy {
  Policy(Config { waivers, default_severity: :error })
}

// Expects just the findings at `errors` to be left standing, and returns the notices.
fn settle(name: Str, waivers: List<Waiver>, run: [Finding], errors: List<Text> = []) -> List<Text> {
  start = Clock.monotonic()
  policy = policy_of(waivers)
  report = policy.settle(run, today())
  elapsed = Clock.monotonic() - start
  Console.print("{name}: {elapsed.ms()} ms")
  if elapsed > limit { fail Wrong.too_slow(name) }

  standing = report.verdicts.filter(verdict => verdict.severity != :silent)
  if standing.map(verdict => "{verdict.finding.location}") != errors { fail Wrong.standing(name) }
  report.notices.map(notice => policy.describe(notice))
}

fn three_nested_waivers() {
  run = ["lib", "src/a", "src/b"].flat_map(folder => findings_in(folder, 1000, fifty_lines()))
  var waivers: List<Waiver> = [
    waive(Region.everywhere(), 50_000),
    waive(Region("src"), 50_000),
    waive(Region("src/a"), 100_000),
  ]

  spare: List<Text> = ["'waive x in src/a' allows 100000 findings, but excuses only 50000"]
  if settle("three nested waivers", waivers, run) != spare { fail Wrong.notices("used up") }

  waivers[0].count = :up_to(49_999)
  if settle("one short", waivers, run, ["lib/f999.c:50"]) != spare { fail Wrong.notices("short") }

  baseline = policy_of(waivers).baseline(run, today(), "old code")
  if baseline != [Waiver { ..waive(Region("lib/f999.c"), 1), message: "" }] { fail Wrong.baseline }
  if settle("with its baseline", waivers + baseline, run) != spare { fail Wrong.notices("adopted") }
}

fn a_move_in_every_file() {
  run = findings_in("lib", 4000, fifty_lines()) + findings_in("src", 40_000, [5, 9])
  var waivers: List<Waiver> = [waive(Region.everywhere(), 200_000)]
  for file in 0..40_000 {
    waivers.push(waive(Region("src/f{file}.c"), 1))
    waivers.push(waive(Region.of_lines("src/f{file}.c", 5, 5), 1))
  }

  if not settle("a move in every file", waivers, run).is_empty() { fail Wrong.notices("moves") }
}

fn main() {
  three_nested_waivers()
  a_move_in_every_file()
}
