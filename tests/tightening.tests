import waivers { Config, Policy, Region, Waiver }
import ./helpers { date, finding, one_of_each, severities, today, waiver }

test "tightening drops what's expired or unused, lowers spare room and keeps expectations" {
  var waivers = one_of_each()
  for at in 0..waivers.size { waivers[at].source = "waivers.toml:{at + 1}" }

  policy = Policy(Config { waivers })
  run = [finding("x", "a.c", 5), finding("x", "d.c", 5)]
  day = date("2027-01-07")
  lowered = Waiver { ..waivers[0], count: :up_to(1) }
  expect policy.tighten(run, day) == [lowered, waivers[2], waivers[3]]
  expect policy.tighten(run, day, checked: [Region("./a.c")])
    == [lowered, waivers[1], waivers[2], waivers[3]]
  expect policy.tighten(run, day, checked: []) == waivers[..4]
}

test "an expectation goes only once it has expired" {
  expecting = Waiver { ..waiver(:all, "a.c", :exactly(each(0, 2))), last_day: today() }
  policy = Policy(Config { waivers: [expecting] })
  expect policy.tighten([], today()) == [expecting]
  expect policy.tighten([], date("2027-01-07")) == []
}

test "an unchecked waiver doesn't cost a checked one its place" {
  waivers: List<Waiver> = [waiver(:code("x"), "src", :exactly(2)), waiver(:code("x"), "src/a.c")]
  policy = Policy(Config { waivers })
  run = [finding("x", "src/a.c", 5)]
  tightened = policy.tighten(run, today(), checked: [Region("src/a.c")])
  expect tightened == waivers

  // The wider one turns out to be needed for a file that wasn't checked.
  everything = run + List.filled(2, finding("x", "src/b.c"))
  expect severities(Policy(Config { waivers: tightened }).settle(everything, today()))
    == [:silent, :silent, :silent]
  expect policy.tighten(run, today(), checked: [Region(".")]) == waivers[..1]
}

test "a tightened baseline has no room for a finding that comes back" {
  old_findings = [1, 2, 3].map(line => finding("x", "a.c", line, "m"))
  baseline = Policy(Config {}).baseline(old_findings, today(), "adopted", today())
  waivers = Policy(Config { waivers: baseline }).tighten(old_findings[..2], today())
  expect waivers == [Waiver { ..baseline[0], count: :up_to(2) }]
  expect severities(Policy(Config { waivers }).settle(old_findings, today()))
    == [:silent, :silent, :warning]
}
