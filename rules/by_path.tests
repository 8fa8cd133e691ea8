import ./regions { Region }

test "the scopes within a path are found, and none whose name only starts the same" {
  paths = ["src/b.c", "src.c", "", "src", "/usr/a.h", "src0", "lib/src", "src/a/a.c", "src", "/"]
  scopes = paths.map(path => Scope { codes: :all, region: Region(path) })
  by_path = ByPath(scopes)
  expect by_path.within("src", scopes) == [3, 8, 7, 0]
  expect by_path.within("src/b.c", scopes) == [0]
  expect by_path.within("sr", scopes) == []
  expect by_path.within("/", scopes) == [9, 4]
  expect by_path.within("", scopes).size == paths.size
}
