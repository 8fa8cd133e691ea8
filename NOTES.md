# Notes

## Open questions about the spec
- **What is an "expected finding"?** The spec gives regions only four levels, so an expectation is
  taken to be a waiver whose count is exact. A waiver for "up to" some number expects nothing.
- **Can a waiver excuse a forbidden code?** No: "nothing can lower" is taken to include waivers.
- **Is `deny` inside `forbid` an attempt to lower it?** Yes, since a denied finding can be waived.
- **Does a waiver still work on its expiry date?** Yes, so the field is called `last_day`.

## Rules that must always hold
1. A forbidden finding is always an error, whatever other settings and waivers say.
2. Otherwise the innermost setting that covers a finding sets its level, and is named as the cause.
3. A waiver for three findings excuses at most three, and each finding uses only one waiver.
4. A waiver excuses only the codes and the region that it names, and nothing once it has expired.
5. Every finding gets one verdict, and the order in which they arrive never changes the report.
6. Deleting the waivers that are reported as unused or expired changes no finding's severity.
7. No finding is left standing if the waivers could have been shared out to excuse it as well.
