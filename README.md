# waivers
Any tool that reports problems, such as a linter, a compiler or a scanner, soon needs a way to silence some of them. This Stet package does that part. You give it your user's rules and the findings of one run. It says whether each finding is an error, a warning or silent, and which rule is responsible. It also reports the rules that need mending, such as a waiver that no longer excuses anything. It reads no files and no clock.

## Settling a run
Describe the rules in a `Config`, make a `Policy` from it, and give the findings to `settle`. To try that, make a program:

```sh
stet new lint tool empty
cd lint
stet add PATH/TO/THIS/FOLDER local/waivers
```
Put this in src/main.stet. It makes style findings errors outside `vendor`, and has two waivers for one finding each.

```stet
import time
import local/waivers { Config, Finding, Group, Location, Policy, Region, Setting, Waiver }

fn main() -> u8 {
  policy = Policy(Config {
    codes: ["tabs", "naming", "gets"],
    groups: [Group { name: "style", codes: ["tabs", "naming"] }],
    settings: [
      Setting { level: :deny, codes: :group("style") },
      Setting { level: :allow, codes: :all, region: Region("vendor") },
    ],
    waivers: [
      Waiver { codes: :code("tabs"), region: Region("old.c"), count: :up_to(1), reason: "legacy" },
      Waiver { codes: :code("naming"), region: Region("api.c"), reason: "public names" },
    ],
  })

  findings = [
    Finding { code: "tabs", location: Location("old.c", 9) },
    Finding { code: "tabs", location: Location("old.c", 3) },
  ]

  report = policy.settle(findings, time.date(Clock.now()))
  for verdict in report.verdicts { Console.print(policy.explain(verdict)) }
  for notice in report.notices { Console.print(policy.describe(notice)) }
  if report.count(:error) > 0 { 1 } else { 0 }
}
```
`stet run` prints these lines, and exits with 1 because an error is left:
```
old.c:3: silent: tabs [excused by 'waive tabs in old.c': legacy]
old.c:9: error: tabs [set by 'deny group style everywhere']
'waive naming in api.c' excuses nothing
```
demo/main.stet is a longer example, and NOTES.md has the finer rules.

## Writing the rules
Each rule is for some codes, which are `:code("tabs")`, `:group("style")` or `:all`. It also has a region, which is `Region.everywhere()`, a folder or a file such as `Region("src")`, or `Region.of_lines("src/a.c", 10, 30)`. If you give a rule a `source`, such as `"lint.toml:4"`, messages mention it.

**Write the paths of rules and findings from the same starting folder.** `./src//a.c` and `src/a.c` are the same path, but paths are only text here. Case counts, only `/` separates names, `../project/src` isn't known to be `src`, and an absolute path is never in a relative folder, not even `.`.

`Policy(config)` fails with an `InvalidRule` for a code that isn't listed, a group that isn't declared, a range that ends before it starts, or a waiver with a blank reason. **List your tool's codes in the Config's `codes`.** With no list, any code is accepted, and a ban on a misspelled one forbids nothing.

### Settings
A setting gives its findings a level. `:allow` makes them silent, `:warn` makes them warnings, and `:deny` makes them errors. `:forbid` makes them errors that nothing can lower, and such a setting is called a *ban*.

Apart from bans, the innermost setting wins. In one region, a code beats a group, a smaller group beats a larger one, any group beats `:all`, and a tie goes to the stricter level. Where no setting applies, the Config's `code_defaults` do, and then its `default_severity`, which starts as `:warning`.

### Caps
A cap turns the errors that it covers into warnings, even those of a setting that's further in. To see the problems in vendored code without failing the build, add `Cap { codes: :all, region: Region("vendor") }` to the Config's `caps`. **No cap lowers a ban.** Caps apply before waivers, so adding one can move a waiver from a capped finding to another.

### Waivers
A waiver makes some findings silent, and has to give a reason. Its count is `:up_to(n)`, `:unlimited`, or `:exactly(n)`, which also expects n findings. The default is `:up_to(1)`. It may have a `last_day`, on which it still works. Overlapping waivers are shared out to excuse as many findings as possible, with errors before warnings.

A waiver that gives a `message` covers only findings with exactly that message. **Findings with the same path, code and message can't be told apart, and a reworded message no longer matches.**

To renew a waiver, give it a later `last_day` or none, or add it again with one. The old one then excuses only what the new one has no room for. **Renew an `:exactly(n)` in place,** since a second one would expect n more findings.

**A wider waiver doesn't renew a more specific one.** One for `src/a.c` is used before one for `src` that outlasts it, so tightening can drop the wider one, and the earlier deadline stands. Likewise, a waiver that's checked (see below), has an exact count or gives a message is used before one that only lasts longer.

## Reading the report
`report.verdicts` gives each finding its `severity`, with the positions in the Config of any `setting`, `cap` and `waiver` that applied. The verdicts are sorted by location, so set a finding's `tag` if you need to get back to a record of your own. `report.notices` is about the rules:

| Notice | Meaning |
|-|-|
| `:expired_waiver` | A waiver's last day has passed. |
| `:unused_waiver` | A waiver excused nothing. |
| `:spare_room` | A waiver for `:up_to(n)` excused some findings, but fewer than n. |
| `:missing_findings` | A waiver for `:exactly(n)` covers fewer than n findings that no other waiver excused. |
| `:lowering` | A setting, a waiver or a cap tried to lower a ban, and was overruled. |

`explain` and `describe` turn a verdict or a notice into one line that's safe to print.

## Runs that check only some files
List the folders and files that the run checked, as in `policy.settle(findings, today, checked: [Region("src/a.c")])`. With no list it checked everywhere. An empty path in the list, as from a last line feed, checks nothing.

A waiver is *checked* if its whole region lies within one entry, so `Region(".")` doesn't check one for everywhere. An unchecked waiver excuses findings as usual, but is never reported as unused, as missing findings or as having spare room. **If a run skips some codes, their waivers will look unused,** since the list is only of places.

## Adopting a tool on old code
`policy.baseline(findings, today, "adopted")` returns waivers to add after the Config's own, and can also take a last day for them. There's one for each path, code and message among the warnings and errors that aren't forbidden, for up to as many as there are. If a forbidden finding has the same three, that waiver is reported as an attempt to lower, and the finding stays an error.

- **Write a baseline from a run over everything.** A waiver for one finding anywhere can excuse one in `a.c` in one run and one in `b.c` in another. Neither run needs a baseline, but a run over both files does.
- **A baseline also covers the findings of an expired waiver.** Unless the baseline has a last day, that deadline is gone for good. So deal with expired waivers first.

As findings are fixed, `policy.tighten(findings, today)` returns the Config's waivers in their order, with three changes. Expired waivers go. Unused ones go too, unless they have an exact count. One with spare room has its count lowered to what it excused. **Pass `checked` whenever the run skipped files, and don't tighten by a run that skipped codes,** or their waivers will go as unused.

## Speed
The scripts named here print these times, which are from a machine with four cores.

A million findings under 100,000 waivers and 20,000 settings take a little over a second and under 1 GB (test/large.stet). Writing, settling or tightening their baseline takes about two seconds (test/baseline.stet). Rules for other files, lines or single codes don't slow a finding down (test/growth.stet). So an editor can make one Policy, and settle each file with just that file as `checked`. 10,000 such runs under 50,000 waivers take under a tenth of a second (test/one_file.stet).

Some shapes cost more (slow/shapes.stet):
- **Many rules that overlap are slow.** Write one waiver for 5,000 findings, and not 5,000 that each cover them all, which take 650 MB. That cost grows with the square of their number. 20,000 nested ranges take over three seconds for as many findings.
- **Many rules for groups are slow,** since each is tried on every finding in its region. 500 take ten seconds on a million findings, and exact waivers do even if those are already silent. `Policy(config)` takes about as long to compare 100,000 waivers with 20 bans, if their groups have 500 codes.
- **A long chain of waivers,** where each shares a finding with the next, may have to be searched from end to end. But one of 200,000 takes only half a second.

## What's proved
These hold for every Config and every run. They're stated in proved.stet, and on `Policy.new`, `settle`, `baseline` and `tighten`. No rule depends on a check at run time.

- Those four calls always end, and never panic. `explain` and `describe` never panic on a policy's own report.
- A Config is refused exactly when it has one of the four mistakes above, and the refusal names the first group or rule that has one.
- Every finding gets exactly one verdict, and the order in which findings arrive never changes the report.
- A forbidden finding is an error. Any other has the severity of the setting that wins, or of the default, unless a cap or a waiver lowers it. Its verdict names that setting.
- A finding is capped exactly when it would be an error, isn't forbidden and has a cap for its code and place. Its verdict names the first such cap. Adding caps makes no new error, and leaves as many findings silent.
- A waiver excuses only what it names, no more than its count, and nothing after its last day. A finding uses at most one waiver, and none if it's already silent.
- The waivers excuse as many findings as they possibly can, with errors before warnings, and then earlier before later.
- A report has every notice that's due, with the right numbers, and no other. NOTES.md says when an attempt to lower is due.
- A run's severities don't change if you delete the unused or expired waivers, reorder the waivers or change the list of what was checked.
- A baseline has just the waivers described above, and is refused only as NOTES.md says. With it added, the Config is accepted, and every finding of that run that isn't forbidden is silent.
- Tightening makes just its three changes, and keeps an unchecked waiver that hasn't expired. It changes no severity in that run, or in another that has the same findings in the checked waivers' regions.

The proofs compare runs on one day only, so deleting or tightening can leave a finding to a waiver that will expire, where it had one that would last. They set no limit on time or memory. They assume that memory doesn't run out, and that Stet's standard library works as it says.

## What's only tested
- The cleaning of paths is only tested, so it isn't proved that a ban for `src` applies to `./src//a.c`. Nor is it that a checked waiver covers nothing outside the places that were checked. Drawn paths are compared with a walk through a disk's folders (tests/paths.tests).
- Which of several waivers is used is only tested, and so is which of them is then reported or dropped. So is that the notices come in order, and once each. Drawn runs are compared with a slow model (tests/agreement.tests).
- Drawn runs also test that reordering settings or caps changes no severity, and that listing the codes changes no report (tests/properties.tests).
- Examples test `Report.count`, the wording and safety of messages (tests/messages.tests), and which mistake a refusal names if it isn't an unlisted code (tests/refusals.tests).
