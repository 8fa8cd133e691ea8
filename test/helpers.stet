// What the scripts share. This has no `main`, so it isn't run as one.

import time { Date }
import waivers { Count, Finding, Location, Region, Selector, Waiver }

// Each case says which run or step it was.
pub type Wrong = too_slow(Text) | answer(Text)

pub fn today() -> Date { Date.of(2027, 1, 6) else panic("that's a date") }

pub fn waive(codes: Selector, region: Region, count: Count = :up_to(1)) -> Waiver {
  Waiver { codes, region, count, reason: "old code" }
}

pub fn findings_in(path: Str, code: Str, lines: [Size]) -> List<Finding> {
  lines.map(line => Finding { code, location: Location(path, line) })
}

pub fn lines_from(first: Size, count: Size) -> List<Size> {
  List.filled_by(count, at => Size(first + at))
}

// Times a step from when it's made. With no limit, it only reports the time.
pub type Timer { name: Text, limit: Duration?, start: MonotonicTime }

pub fn Timer.new(name: Str, limit: Duration? = none) -> Timer {
  Timer { name, limit, start: Clock.monotonic() }
}

// Returns the time so far, or fails if that's over the limit.
pub fn Timer.check(self) -> Duration {
  elapsed = Clock.monotonic() - @start
  if @limit is some(limit) and elapsed > limit {
    fail Wrong.too_slow("{@name}: {elapsed.ms()} ms, of {limit.ms()} allowed")
  }

  elapsed
}

// The same, and prints the time.
pub fn Timer.report(self) -> Duration {
  elapsed = @check()
  Console.print("{@name}: {elapsed.ms()} ms")
  elapsed
}
