import system { FakeStdout }

test "the demo prints every verdict and notice, and fails the run" {
  today = Date.of(2027, 1, 6) else panic("that's a date")
  var stdout = FakeStdout.new()
  code = with Console = edit stdout { print_report(today) }
  expect code == 1
  expect stdout.out.utf8_lossy().trim_end() == """
    src/io.c:12: error: gets: may overflow [set by 'forbid gets in src' (lint.toml:8)]
    src/io.c:50: warning: leak: line isn't freed [the default]
    src/old.c:3: silent: tabs [excused by 'waive tabs in src/old.c': to be rewritten]
    src/old.c:4: silent: tabs [excused by 'waive tabs in src/old.c': to be rewritten]
    src/old.c:7: silent: naming: too short [excused by 'waive naming "too short" in src/old.c': to be rewritten]
    src/old.c:90: error: tabs [set by 'deny group style everywhere' (lint.toml:2)]
    test/leaks.c:8: silent: leak [excused by 'waive leak in test': tests the leak check]
    vendor/zip.c:1: silent: naming [set by 'allow all codes in vendor' (lint.toml:5)]
    note: 'waive leak in test' expected 2 findings, but got 1
    note: 'waive naming in src/io.c' excuses nothing
    note: 'waive naming "too short" in src/old.c' allows 3 findings, but excuses only 1
    note: 'waive leak in src/io.c' expired after 2026-12-31
    note: 'allow gets in src/io.c:10-30' can't lower 'forbid gets in src' (lint.toml:8)
    """
}
