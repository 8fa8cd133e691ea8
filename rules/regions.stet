// Where a finding is, and the regions that settings, caps and waivers apply to.

// One line of a file. Paths are cleaned as they come in, so that "./src//a.c" can't slip past a
// rule for "src".
pub type Location { pub readonly path: Text, pub readonly line: Size }

Location is Ordered

pub fn Location.new(path: Str, line: Size) -> Location { Location { path: clean(path), line } }

Location is Shown {
  fn text(self) -> Text { "{@path}:{@line}" }
}

// A range of lines that includes both ends.
pub data Lines { first: Size, last: Size }

// Everywhere, a folder with all that's below it, a file, or some lines of a file. "." is the folder
// that relative paths start from.
//
// A region that's made from an empty path is blank. With no lines, it has every path, as everywhere
// does. But in a run's list of what was checked it's no place, since a tool that splits its files
// at line feeds gets one by accident. So `Region("")` isn't equal to `Region.everywhere()`.
pub type Region {
  pub readonly path: Text,
  pub readonly lines: Lines?,
  internal readonly is_blank: Bool,
}
  // Only `Region.everywhere()` has an empty path without being blank.
  claim @is_blank == @path.is_empty() or (@path.is_empty() and @lines is none)

Region is Equal

pub fn Region.everywhere() -> Region { Region { path: "", lines: none, is_blank: false } }

// A folder or a whole file.
pub fn Region.new(path: Str) -> Region { at_clean_path(clean(path), none) }

pub fn Region.of_lines(path: Str, first: Size, last: Size) -> Region {
  at_clean_path(clean(path), Lines { first, last })
}

// The file or folder that a location is in, with all of its lines.
pub fn whole_path(location: Location) -> Region { at_clean_path(location.path, none) }

fn at_clean_path(take path: Text, lines: Lines?) -> Region {
  Region { is_blank: path.is_empty(), path, lines }
}

// Whether a region has every location, whether or not it's blank. A `pub` method would be one of
// the package's public names, so this isn't a method.
pub fn is_everywhere(region: Region) -> Bool { region.path.is_empty() and region.lines is none }

Region is Shown {
  fn text(self) -> Text {
    if is_everywhere(self) { return "the whole project" }
    lines = @lines else return @path
    if lines.first == lines.last { return "{@path}:{lines.first}" }
    "{@path}:{lines.first}-{lines.last}"
  }
}

pub fn Region.has(self, location: Location) -> Bool {
  claim if result { is_spelled_within(location.path, @prefix()) }

  lines = @lines else return is_within(location.path, @path)
  lines.first <= location.line <= lines.last and location.path == @path
}

// The names that every path in this region starts with.
internal fn Region.prefix(self) -> Str {
  if @lines is none and is_upward(@path) { "" } else { @path }
}

pub spec fn Region.is_in_order(self) -> Bool {
  if @lines is some(lines) { lines.first <= lines.last } else { true }
}

// Whether some location is in both regions.
internal fn Region.overlaps(self, other: Region) -> Bool {
  match (@lines, other.lines) {
    (none, none) => is_within(@path, other.path) or is_within(other.path, @path)
    (some(_), none) => is_within(@path, other.path)
    (none, some(_)) => is_within(other.path, @path)
    (some(a), some(b)) => max(a.first, b.first) <= min(a.last, b.last) and @path == other.path
  }
}

// Whether all of this region is in another.
pub fn lies_within(inner: Region, outer: Region) -> Bool {
  claim if result { is_spelled_within(inner.path, outer.prefix()) }

  // Everywhere is more than any folder, though a location with an empty path is in ".".
  if is_everywhere(inner) { return is_everywhere(outer) }
  match (inner.lines, outer.lines) {
    (some(a), some(b)) => b.first <= a.first and a.last <= b.last and inner.path == outer.path
    (none, some(_)) => false
    (_, none) => is_within(inner.path, outer.path)
  }
}

// Whether this range of lines starts before another, and ends inside it, short of its last line.
internal fn Region.runs_into(self, other: Region) -> Bool {
  (some(a), some(b)) = (@lines, other.lines) else return false
  a.first < b.first <= a.last < b.last and @path == other.path
}

// Of two regions that share a location, the inner one has the greater depth. If two ranges of lines
// cross, the one that starts later counts as the inner one.
internal fn Region.depth(self) -> (Int, Int, Int) {
  if is_everywhere(self) { return (Int.min_value(), -1, 0) }
  if @lines is some(lines) { return (@path.size, lines.first, -lines.last) }
  (if is_upward(@path) { -@path.size } else { @path.size }, -1, 0)
}

// Whether `path` is `outer` itself, or something below it.
fn is_within(path: Str, outer: Str) -> Bool {
  if not is_upward(outer) { return is_spelled_within(path, outer) }

  // This folder has every relative path that doesn't climb out of it.
  if path.starts_with("/") { return false }
  if outer == "." { return not is_spelled_within(path, "..") }
  rest = path.strip_prefix(outer) else return true
  not is_spelled_within(rest, "/..")
}

// Whether a cleaned path is the starting folder or one above it: ".", "..", "../.." and so on.
fn is_upward(path: Str) -> Bool {
  path == "." or path == ".." or (path.starts_with("../") and path.ends_with("/.."))
}

// Whether the names in `outer` are the first names in `path`.
pub fn is_spelled_within(path: Str, outer: Str) -> Bool {
  path.starts_with(outer) and is_boundary(path, outer.size)
}

// Whether the first `size` bytes of a path are none of its names, some of them or all.
pub fn is_boundary(path: Str, size: Size) -> Bool {
  size == 0 or size == path.size or path.get(size) == '/' or (size == 1 and path.get(0) == '/')
}

// Removes ".", repeated and final slashes, and each ".." that has a name before it. A relative
// path with nothing left is ".", unless it was empty to begin with.
fn clean(path: Str) -> Text {
  claim never panics
  claim terminates
  claim if path.is_empty() { result.is_empty() }

  if path.is_empty() { return "" }
  is_absolute = path.starts_with("/")
  var names = List<Str>()
  for name in path.split('/') {
    if name == "" or name == "." { continue }
    if name != ".." {
      names.push(name)
    } else if names.last() is some(parent) and parent != ".." {
      _ = names.pop()
    } else if not is_absolute {
      names.push(name)
    }
  }

  if is_absolute { return "/{names.join("/")}" }
  if names.is_empty() { "." } else { names.join("/") }
}
