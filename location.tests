test "each spelling of a path gives the same names" {
  expect Location.parse(each("usr/lib", "/usr/lib", "//usr/./lib/", "./usr//lib/.")).all_names()
    == ["usr", "lib"]
  expect Location.parse(each("/", ".", "//./")).is_root()
  expect Location.parse("/.../.wh.é ").all_names() == ["...", ".wh.é "]
}

test "a path that could mislead is refused" {
  path = each("", "..", "/a/../b", "a/..", "a\0b")
  expect Location.parse(path) fails Error { path, reason: :invalid_path }
}
