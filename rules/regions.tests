test "a path has one spelling" {
  expect clean(each("src/a.c", "./src//a.c", "src/./a.c/", "lib/../src/a.c")) == "src/a.c"
  expect clean(each(".", "./", "src/..")) == "."
  expect clean("") == ""
  expect clean("../../a.c") == "../../a.c"
  expect clean("/../usr//include/") == "/usr/include"
}

test "cleaning a path again changes nothing" (path: Text) {
  expect clean(clean(path)) == clean(path)
}

test "a folder has what's below it, and not a neighbor with a longer name" {
  folder = Region("./src/")
  expect folder.has(Location(each("src", "src/a.c", "src/net/é.c"), 1))
  expect not folder.has(Location(each("src2/a.c", "src.c", "lib/src/a.c", "/src/a.c", ""), 1))
}

test "the root has only absolute paths, and everywhere has every path" {
  expect Region("/").has(Location("/usr/a.h", 1))
  expect not Region("/").has(Location("usr/a.h", 1))
  expect Region.everywhere().has(Location(each("", "a.c", "../a.c", "/usr/a.h"), 0))
}

test "a blank region has every path unless it has lines, and differs from everywhere" {
  blank = each(Region(""), whole_path(Location("", 3)))
  expect blank.is_blank and is_everywhere(blank) and blank != Region.everywhere()
  expect is_everywhere(Region.everywhere()) and not Region.everywhere().is_blank
  expect Region.of_lines("", 1, 9).is_blank and not is_everywhere(Region.of_lines("", 1, 9))
  expect not Region("./").is_blank and not is_everywhere(Region("./"))
}

test "a range has both of its ends, in its own file only" {
  range = Region.of_lines("a.c", 10, 20)
  expect range.has(Location("a.c", each(10, 20)))
  expect not range.has(Location("a.c", each(9, 21)))
  expect not range.has(Location(each("b.c", "a.c/b.c"), 15))
}

test "an inner region is deeper" {
  nested = [
    Region.everywhere(),
    Region("../.."),
    Region(".."),
    Region("."),
    Region("src"),
    Region("src/a.c"),
    Region.of_lines("src/a.c", 0, 90),
    Region.of_lines("src/a.c", 0, 20),
    Region.of_lines("src/a.c", 20, 20),
  ]

  for i in 1..nested.size { expect nested[i - 1].depth() < nested[i].depth() }
}

expect "{Region.everywhere()}, {Region("src/")}" == "the whole project, src"
expect "{Region.of_lines("a.c", 3, 3)}, {Region.of_lines("a.c", 3, 9)}" == "a.c:3, a.c:3-9"
