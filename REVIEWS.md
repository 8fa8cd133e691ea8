# Reviews

## 2027-01-07, after caps
One bug, and it's about time. No wrong severity, notice, baseline or tightening was found.

### Bug: a run that uses up a wide waiver exactly takes minutes
**Input.** Every waiver and finding is for the code `x`. There are no settings or caps.
- One waiver is for up to 200,000 everywhere.
- `lib/f0.c` to `lib/f3999.c` have findings on lines 1 to 50, which makes 200,000.
- `src/f0.c` to `src/f39999.c` each have findings on lines 5 and 9, a waiver for up to 1 in the file,
  and then a waiver for up to 1 on line 5.

**Right answer.** All 280,000 findings are silent, with no notices, in about a second or less.
README.md gives a second and a half for a million findings, and this is none of its slow shapes: no
finding has more than three waivers, none is for a group, and no chain is longer than three.

**What it did.** `settle` gave that report after **224 seconds**. The time grows with the square of the
size: half of this input takes 55 s, a quarter 16 s and an eighth 4 s. The full input takes 0.2 s with
one more finding, at `lib/new.c:1`, or with the 200,000 findings under `vendor`.

A user can get here by following README.md. Give the wide waiver room for 201,000, and `tighten`
returns just the waivers above.

### Gaps for the owner to decide
Each was tried, and does what README.md or NOTES.md says.
- **Tightening can drop a lasting waiver and keep one that's about to expire.** Take an error at
  `src/a.c:5`, a waiver for `src` with no last day, and one for `src/a.c` whose last day is today. The
  first is reported as unused, and `tighten` drops it. Once the second has expired, the finding is an
  error, where the untightened Config keeps it silent. Should a waiver that lasts longer be kept?
- **A `:forbid` can cover nothing, and nobody is told.** With `x` forbidden in `src`, findings at
  `/p/src/a.c` and `src\a.c` are only warnings, and go into a baseline. A `:forbid` for lines 1-9 of the
  folder `src` is accepted, and covers no file in it. Should a run that mixes absolute and relative
  paths get a notice?
- **A run that checked `.` never reports or tightens a waiver for everywhere.** One for up to 5 stays at
  5 with no findings at all. So a tool that always passes its folder keeps that room for good.
- **A new finding can use an old one's baseline waiver.** With a waiver for one "m" in `a.c`, a new "m"
  on line 2 is excused, and the old one on line 9 is the error.
- **A forbidden code still fails the build under a cap.** NOTES.md already asks about this.

### What was tried
Everything ran in a separate program that added the package with `stet add`.
- README.md's first example, which prints what it says.
- 30,000 drawn Configs and runs, against a model written for this review. It compared each verdict
  and its explanation, how many findings each waiver excused, the notices with their order and wording,
  the baseline and the tightened waivers. The draws had caps, crossing ranges, identical findings, empty
  groups, partial runs, last days around today, lines and counts near 2^56, and paths such as `src//b.c`,
  `src/x/../a.c`, `../..`, `..a`, `/` and `é.c`. All agreed. One quibble: the number that a waiver
  expected is written with commas, and a notice's other numbers aren't.
- A million findings under 110,000 nested waivers, built so that all can be excused (2 s), under a
  million baseline waivers with 20,000 caps and a checked list (2 s), and under 500 equal caps (6 s).
  100,000 waivers under 50 bans, and paths 500 folders deep, each took under a second.
