# Reviews

## 2027-01-07, after caps
One bug, and it's about time. No wrong severity, notice, baseline or tightening was found.

### Bug: a run that uses up a wide waiver exactly takes minutes
**Input.** Every waiver and finding is for the code `x`. There are no settings or caps.
- One waiver is for up to 200,000 everywhere.
- `lib/f0.c` to `lib/f3999.c` have findings on lines 1 to 50, which makes 200,000.
- `src/f0.c` to `src/f39999.c` each have findings on lines 5 and 9, a waiver for up to 1 in the file,
  and then a waiver for up to 1 on line 5.

**Right answer.** All 280,000 findings are silent, with no notices, in about a second or less.
README.md gives a second and a half for a million findings, and this is none of its slow shapes: no
finding has more than three waivers, none is for a group, and no chain is longer than three.

**What it did.** `settle` gave that report after **224 seconds**. The time grows with the square of the
size: half of this input takes 55 s, a quarter 16 s and an eighth 4 s. The full input takes 0.2 s with
one more finding, at `lib/new.c:1`, or with the 200,000 findings under `vendor`.

A user can get here by following README.md. Give the wide waiver room for 201,000, and `tighten`
returns just the waivers above.

### Gaps for the owner to decide
Each was tried, and does what README.md or NOTES.md says.
- **Tightening can drop a lasting waiver and keep one that's about to expire.** Take an error at
  `src/a.c:5`, a waiver for `src` with no last day, and one for `src/a.c` whose last day is today. The
  first is reported as unused, and `tighten` drops it. Once the second has expired, the finding is an
  error, where the untightened Config keeps it silent. Should a waiver that lasts longer be kept?
- **A `:forbid` can cover nothing, and nobody is told.** With `x` forbidden in `src`, findings at
  `/p/src/a.c` and `src\a.c` are only warnings, and go into a baseline. A `:forbid` for lines 1-9 of the
  folder `src` is accepted, and covers no file in it. Should a run that mixes absolute and relative
  paths get a notice?
- **A run that checked `.` never reports or tightens a waiver for everywhere.** One for up to 5 stays at
  5 with no findings at all. So a tool that always passes its folder keeps that room for good.
- **A new finding can use an old one's baseline waiver.** With a waiver for one "m" in `a.c`, a new "m"
  on line 2 is excused, and the old one on line 9 is the error.
- **A forbidden code still fails the build under a cap.** NOTES.md already asks about this.

### What was tried
Everything ran in a separate program that added the package with `stet add`.
- README.md's first example, which prints what it says.
- 30,000 drawn Configs and runs, against a model written for this review. It compared each verdict
  and its explanation, how many findings each waiver excused, the notices with their order and wording,
  the baseline and the tightened waivers. The draws had caps, crossing ranges, identical findings, empty
  groups, partial runs, last days around today, lines and counts near 2^56, and paths such as `src//b.c`,
  `src/x/../a.c`, `../..`, `..a`, `/` and `é.c`. All agreed. One quibble: the number that a waiver
  expected is written with commas, and a notice's other numbers aren't.
- A million findings under 110,000 nested waivers, built so that all can be excused (2 s), under a
  million baseline waivers with 20,000 caps and a checked list (2 s), and under 500 equal caps (6 s).
  100,000 waivers under 50 bans, and paths 500 folders deep, each took under a second.

## 2027-01-07, a second look
One new bug, and a much smaller Config that shows the one above. Both are about time. No answer was
found that SPEC.md, README.md or NOTES.md rules out.

### Bug: checking a project one file at a time takes minutes
**Input.** `src/f0.c` to `src/f9999.c` each have five findings for `x`, on lines 1 to 5, with the
messages "m0" to "m4". The Config has only their baseline, which is 50,000 waivers. One Policy is made,
and `settle` is called once for each file, with that file's findings and `checked: [Region(path)]`.

**Right answer.** Every finding is silent, with no notices, in a few seconds for all the calls. One call
for the same 50,000 findings takes 0.07 s. README.md offers runs that check only some files, says that
rules for other files don't slow a finding down, and has nothing like this among its slow shapes.

**What it did.** The reports were right, after **231 seconds**. A call for the same five findings takes
about 25 ms under 50,000 waivers, 40 ms under 100,000 and half a second under a million, though only
five of those are for its file. An editor that settles a file as it's changed would pay that each time.

### Bug, more input for the one above: three waivers are enough
**Input.** The waivers are for up to 100,000 `x` everywhere, up to 100,000 in `src` and up to 200,000 in
`src/a`. Each of `lib`, `src/a` and `src/b` has `f0.c` to `f1999.c`, with `x` on lines 1 to 50.

**Right answer.** All 300,000 findings are silent, and the third waiver has spare room, in about a
second or less. It takes 0.8 s if the first waiver is for 101,000, and 0.2 s if it's for 99,999.

**What it did.** `settle` gave that report after **499 seconds**. With a tenth of every count and of the
files it takes 3 s, and with a fifth 19 s.

**Adding a baseline leads here too,** and not only tightening. With the first waiver for 99,999,
`baseline` returns one waiver in 0.3 s. With that added, `settle` takes **497 seconds**.

### Gaps for the owner to decide
Each was tried, and does what README.md or NOTES.md says.
- **One empty entry in `checked` makes `tighten` drop the waivers of files that weren't checked.**
  `"a.c\n"` split at line feeds gives `Region("a.c")` and `Region("")`, which is everywhere. A waiver for
  `b.c` is then reported as unused, and dropped. Should only `Region.everywhere()` mean everywhere?
- **An expectation can be reported as missing when each has a finding of its own.** Allow `y`, and
  expect exactly 1 of all codes in `a.c:1-9` and exactly 1 `x` in `a.c`. The findings are `y` at `a.c:3`
  and `x` at `a.c:5`. The first waiver is already met by `y`, but takes `x` too, so the second "expected
  1 finding, but got 0". Should a waiver that's already met give way?
- **A baseline that's written in parts can fall short.** With a waiver for up to 1 everywhere, and one
  finding in each of `a.c` and `b.c`, each file's own run is silent and has an empty baseline. The run
  over both leaves `b.c`'s standing. README.md warns of partial runs only for tightening.
- **A baseline renews a waiver that has expired.** Its findings get new waivers with the baseline's
  reason and last day, so by default they never expire. Only the old waiver's notice shows it, until
  `tighten` drops that waiver.
- **A finding with no path gets a baseline waiver for everywhere,** and is explained as `:0: warning: x`.
  That waiver is never tightened by a run that checked `.`.

### What was tried
The first four ran in a separate program that added the package with `stet add`.
- 1,000 drawn projects of up to 150,000 findings or so, with folder, file, line and message waivers,
  exact counts, errors among warnings and partial runs. Each was baselined, tightened, settled and
  tightened again, with a timer. Thirteen had a step of over a second, and each of those has a wide
  waiver and looks like the bug above. Four were stopped at 20 s, and run again at a quarter of the size.
  In all, every finding ended silent, and the second tightening changed nothing.
- 3,000 baselines for odd paths, such as empty ones, `..`, `a\b` and a line feed. Each had its regions
  rebuilt from their text, as a tool that saves it would, and was tightened as its findings were fixed
  one by one. The rest stayed silent, with no notices, and no waiver was left at the end. A tool has to
  write its own format for this, since `json.encode` refuses a `Waiver`.
- One Policy shared by 16 tasks, reasons of Unicode spaces, joiners in Persian and emoji, and a last day
  in the year 9999. All were right.
- `stet release` of that program, which passed.
- The package's own 107 tests as JavaScript, which passed.
