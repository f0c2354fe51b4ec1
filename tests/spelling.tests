// Paths that end in "/" or "/.".

import unionfs { Error, Union }
import ./helpers { layer_with, names_in, text_of }

fn two_files() -> Union { Union([layer_with([("a", "A"), ("b", "B")])]) }

test "a file isn't renamed from or to a path that's spelled as a directory" {
  var union = two_files()
  expect union.rename("a", "b/") fails Error { path: "b/", reason: :not_a_directory }
  expect union.rename("a", "out/") fails Error { path: "out/", reason: :not_a_directory }
  expect union.rename("a/", "c") fails Error { path: "a/", reason: :not_a_directory }
  expect union.rename("a", "a/") fails Error { path: "a/", reason: :not_a_directory }
  expect union.rename("a", "none/out/") fails Error { path: "none/out/", reason: :missing }
  expect text_of(union, "a") == "A" and text_of(union, "b") == "B" and union.changes().is_empty()
}

test "a path that's spelled as a directory doesn't reach a file" {
  var union = two_files(), buffer = [u8(0); 1]
  path = each("a/", "a/.", "a//", "a/./")
  refusal = Error { path, reason: :not_a_directory }
  expect union.status(path) is none
  expect union.read(path) fails refusal
  expect union.read_at(path, 0, edit buffer) fails refusal
  expect union.write(path, "x") fails refusal
  expect union.append(path, "x") fails refusal
  expect union.write_at(path, 0, "x") fails refusal
  expect union.resize(path, 0) fails refusal
  expect union.set_attributes(path, mode: 0) fails refusal
  expect union.remove("a/") fails Error { path: "a/", reason: :not_a_directory }
  expect union.remove_all("a/") fails Error { path: "a/", reason: :not_a_directory }
  expect union.make_directory(path) fails Error { path, reason: :exists }
  expect union.make_directories(path) fails Error { path, reason: :exists }
  expect union.changes().is_empty()
}

test "no file is created at a path that's spelled as a directory" {
  var union = two_files()
  expect union.write("new/", "x") fails Error { path: "new/", reason: :not_a_directory }
  expect union.append("new/.", "") fails Error { path: "new/.", reason: :not_a_directory }
  expect union.write("none/new/", "x") fails Error { path: "none/new/", reason: :missing }
  expect union.changes().is_empty()
}

test "a directory may be spelled as one, but isn't removed or renamed by a last name of \".\"" {
  var union = two_files()
  union.make_directory("d/")
  union.write("d/./f", "x")
  union.rename("d/", "e//")
  expect names_in(union, "e/.") == "f"
  expect union.write("e/", "x") fails Error { path: "e/", reason: :is_a_directory }
  expect union.rename("a", "e/") fails Error { path: "e/", reason: :is_a_directory }

  for path in ["e/.", "e/./", "e/.//", "e/f/.", "g/."] {
    refusal = Error { path, reason: :invalid_path }
    expect union.remove_all(path) fails refusal
    expect union.remove(path) fails refusal
    expect union.rename(path, "g") fails refusal
    expect union.rename("e", path) fails refusal
    expect union.rename("none", path) fails refusal
  }

  union.remove_all("e/")
  expect names_in(union, "/") == "a b"
}

test "the root is refused as the root, however it's spelled" {
  var union = two_files()
  path = each("/", ".", "./", "/.", "//././")
  refusal = Error { path, reason: :is_root }
  expect union.remove(path) fails refusal
  expect union.remove_all(path) fails refusal
  expect union.rename(path, "c") fails refusal
  expect union.rename("a", path) fails refusal
}

test "a name that only ends in a dot is like any other" {
  var union = Union()
  union.write("./a.", "A")
  union.rename("a.", "/...")
  expect text_of(union, "...") == "A"
  union.remove("...")
}
