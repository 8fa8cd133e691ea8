# Notes

## Open questions about the spec
- **What is an "expected finding"?** The spec gives regions only four levels, so an expectation is
  taken to be a waiver whose count is exact. A waiver for "up to" some number expects nothing.
- **Can a waiver excuse a forbidden code?** No: "nothing can lower" is taken to include waivers.
- **Is `deny` inside `forbid` an attempt to lower it?** Yes, since a denied finding can be waived.
- **Does a waiver still work on its expiry date?** Yes, so the field is called `last_day`.
- **Has an expected finding "appeared" if it needed no excuse?** No. An exact waiver counts only what
  it excuses, so it's reported as missing a finding that was allowed, forbidden or taken by another
  exact waiver. It could count every finding that it covers instead.
- **What does `:exactly(0)` mean?** It's a waiver that excuses nothing, and so is always reported as
  unused, whether or not a finding appears. It could be refused, or mean "expect none".
- **Is a setting that's less specific than a ban an attempt to lower it?** No, so that "allow the
  group, but forbid this code" is quiet. So with lines 10-20 forbidden, allowing 11-22 is reported
  and allowing 9-12 isn't. The ban holds either way. Ranges that cross could always be reported.
- **Should codes be declared?** They aren't, so a ban covers nothing, and nobody is told, if its code
  is misspelled, its group is empty, or it uses a group's name as a code. Groups don't nest. A Config
  could list the tool's codes, and be refused for any other.

## Rules that must always hold
1. A forbidden finding is always an error, whatever other settings and waivers say.
2. Otherwise the innermost setting that covers a finding sets its level, and is named as the cause.
3. A waiver for three findings excuses at most three, and each finding uses only one waiver.
4. A waiver excuses only the codes and the region that it names, and nothing once it has expired.
5. Every finding gets one verdict, and the order in which they arrive never changes the report.
6. Deleting the waivers that are reported as unused or expired changes no finding's severity.
7. No finding is left standing if the waivers could have been shared out to excuse it as well.

## Other rules that a user would notice
- Where two ranges of lines cross, the one that starts later counts as the inner one.
- Of two settings with the same scope and level, the first is named as the cause. Of several that
  forbid a finding, the innermost is.
- Groups that share a name are merged.
- A waiver's count is for one run. Identical findings count separately, and none is merged.
- Among findings of one severity, waivers go to the first in the report's order that they can.
- When waivers compete, those with an exact count are used first, then the more specific (as for
  settings), and then the first listed. Two that are apart can compete through a third that covers
  both. Then the one with the longer path counts as the inner one, or else the one whose lines start
  later. This decides which waiver is used, and never a severity.
- An expired waiver gets no other notice. A live one with an exact count that excuses nothing is
  reported both as unused and as missing its findings.
- An attempt to lower is reported once for each ban that it contradicts. A waiver that's less specific
  than a ban is reported only in a run where it covers a finding that the ban decides.
