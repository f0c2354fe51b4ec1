test "each spelling of a path gives the same names" {
  expect Location.parse(each("usr/lib", "/usr/lib", "//usr/./lib/", "./usr//lib/.")).names
    == ["usr", "lib"]
  expect Location.parse(each("/", ".", "//./")).names.is_empty()
  expect Location.parse("/.../.wh.é ").names == ["...", ".wh.é "]
}

test "a path that could mislead is refused" {
  path = each("", "..", "/a/../b", "a/..", "a\0b")
  expect Location.parse(path) fails Error { path, reason: :invalid_path }
}
