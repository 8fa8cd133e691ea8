// Settles large runs that use up a wide waiver exactly. No finding that it excuses can move, and
// none is left over to show that, so a search for room mustn't go through them all each time.

import waivers { Config, Finding, Policy, Region, Waiver }
import ./helpers { Timer, Wrong, findings_in, lines_from, today, waive }

// Each run takes under a second, so this leaves room for a busy machine.
const limit = 10s

// The same lines in each of a folder's files.
fn run_over(folder: Str, files: Size, lines: [Size]) -> List<Finding> {
  List
    .filled_by(files, file => "{folder}/f{file}.c")
    .flat_map(path => findings_in(path, "x", lines))
}

fn policy_of(waivers: List<Waiver>) -> Policy {
  Policy(Config { waivers, default_severity: :error })
}

// Expects just the findings at `errors` to be left standing, and returns the notices.
fn settle(name: Str, waivers: List<Waiver>, run: [Finding], errors: List<Text> = []) -> List<Text> {
  timer = Timer(name, limit)
  policy = policy_of(waivers)
  report = policy.settle(run, today())
  _ = timer.report()

  standing = report.verdicts.filter(verdict => verdict.severity != :silent)
  if standing.map(verdict => "{verdict.finding.location}") != errors { fail Wrong.answer(name) }
  report.notices.map(notice => policy.describe(notice))
}

fn three_nested_waivers() {
  run = ["lib", "src/a", "src/b"].flat_map(folder => run_over(folder, 1000, lines_from(1, 50)))
  var waivers: List<Waiver> = [
    waive(:code("x"), Region.everywhere(), :up_to(50_000)),
    waive(:code("x"), Region("src"), :up_to(50_000)),
    waive(:code("x"), Region("src/a"), :up_to(100_000)),
  ]

  spare: List<Text> = ["'waive x in src/a' allows 100000 findings, but excuses only 50000"]
  if settle("three nested waivers", waivers, run) != spare { fail Wrong.answer("used up") }

  waivers[0].count = :up_to(49_999)
  if settle("one short", waivers, run, ["lib/f999.c:50"]) != spare { fail Wrong.answer("short") }

  baseline = policy_of(waivers).baseline(run, today(), "old code")
  if baseline != [Waiver { ..waive(:code("x"), Region("lib/f999.c")), message: "" }] {
    fail Wrong.answer("baseline")
  }

  if settle("with its baseline", waivers + baseline, run) != spare { fail Wrong.answer("adopted") }
}

fn a_move_in_every_file() {
  run = run_over("lib", 4000, lines_from(1, 50)) + run_over("src", 40_000, [5, 9])
  var waivers: List<Waiver> = [waive(:code("x"), Region.everywhere(), :up_to(200_000))]
  for file in 0..40_000 {
    waivers.push(waive(:code("x"), Region("src/f{file}.c")))
    waivers.push(waive(:code("x"), Region.of_lines("src/f{file}.c", 5, 5)))
  }

  if not settle("a move in every file", waivers, run).is_empty() { fail Wrong.answer("moves") }
}

fn main() {
  three_nested_waivers()
  a_move_in_every_file()
}
