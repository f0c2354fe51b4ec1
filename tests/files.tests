import unionfs { Change, Error, Union }
import ./helpers { base, layer_with, maybe_seal, restacked, text_of }

test "a lower file is copied up by its first change, and only then" {
  layers = [base()]
  var union = Union(layers)
  expect text_of(union, "etc/hosts") == "localhost" and union.stored_bytes() == 0

  union.write_at("etc/hosts", 5, "g")
  expect text_of(union, "etc/hosts") == "localgost" and union.stored_bytes() == 9

  union.append("etc/hosts", "!")
  expect text_of(union, "etc/hosts") == "localgost!" and union.stored_bytes() == 10
  expect text_of(Union(layers), "etc/hosts") == "localhost"
}

test "bytes that are replaced or cut off aren't kept" {
  var union = Union([base()])
  union.write("usr/lib/libc", "p")
  union.resize("etc/hosts", 5)
  expect union.stored_bytes() == 6

  union.resize("etc/hosts", 7)
  expect text_of(union, "etc/hosts") == "local\0\0" and text_of(union, "usr/lib/libc") == "p"
}

test "a write that changes nothing copies nothing" {
  var union = Union([base()])
  union.write_at("etc/hosts", 100, "")
  union.append("etc/hosts", "")
  union.resize("etc/hosts", 9)
  expect union.stored_bytes() == 0 and text_of(union, "etc/hosts") == "localhost"
}

test "read_at stops at the end of the file" {
  union = Union([base()])
  var buffer = [u8('.'); 6]
  expect union.read_at("etc/hosts", 5, edit buffer) == 4 and buffer[..] == "host..".bytes
  expect union.read_at("etc/hosts", 50, edit buffer) == 0
}

test "a sealed volume stacks on the layers that it was made over" {
  var union = Union([base()])
  union.append("usr/lib/libm", " cos")
  next = restacked(union)
  expect text_of(next, "usr/lib/libm") == "sin cos" and text_of(next, "usr/lib/libc") == "printf"
  expect next.layers.map(layer => layer.stored_bytes()) == [18, 7]
}

test "a file can't outgrow the largest size, or be read whole past a limit" {
  var union = Union([base()])
  too_large = Error { path: "etc/hosts", reason: :too_large }
  expect union.write_at("etc/hosts", 1 << 56, "x") fails too_large
  expect union.stored_bytes() == 0
  expect union.read("etc/hosts", max_size: 9).size == 9
  expect union.read("etc/hosts", max_size: 8) fails too_large

  union.resize("etc/hosts", 1 << 56)
  expect union.append("etc/hosts", "x") fails too_large
}

test "a huge file isn't read whole, though it can be read in part" {
  var union = Union(), buffer = [u8('.'); 2]
  union.write("f", "A")
  union.resize("f", each(1 << 40, (1 << 30) + 1))
  expect union.read("f") fails Error { path: "f", reason: :too_large }
  expect union.read_at("f", 0, edit buffer) == 2 and buffer[..] == "A\0".bytes
}

type HugeSize = Size where 1 << 30 < it < 1 << 56

// A test is stopped if it uses much memory.
test "no call needs memory for the holes in a huge file" (size: HugeSize) {
  var union = Union(), buffer = [u8(0); 2]
  union.write("f", "A")
  if each(false, true) { union.resize("f", size) } else { union.write_at("f", size - 1, "Z") }
  maybe_seal(edit union)

  expect union.read("f") fails Error { path: "f", reason: :too_large }
  expect union.read_at("f", size - 1, edit buffer) == 1
  expect union.status("f")?.size == size and union.list("/").first()?.status.size == size
  union.set_attributes("f", mode: 0o600)
  union.rename("f", "g")
  match each("append", "write_at", "resize", "write", "remove") {
    "append" => union.append("g", "!")
    "write_at" => union.write_at("g", size / 2, "!")
    "resize" => union.resize("g", size - 1)
    "write" => union.write("g", "!")
    else => union.remove("g")
  }

  expect union.stored_bytes() <= 3 * 16_384
}

test "a refusal names the path and the reason" {
  var union = Union([base()])
  expect union.read("etc") fails Error { path: "etc", reason: :is_a_directory }
  expect union.write("/", "") fails Error { path: "/", reason: :is_a_directory }
  expect union.write("var/log", "") fails Error { reason: :missing, .. }
  expect union.write_at("etc/motd", 0, "") fails Error { reason: :missing, .. }
  expect union.make_directory("usr/lib") fails Error { reason: :exists, .. }
  expect union.make_directories("etc/hosts/a/b") fails Error { reason: :not_a_directory, .. }
  expect "{Error { path: "a", reason: :missing }}" == "a: no such file or directory"
}

test "the stored bytes follow a file as it's renamed, cut, extended and replaced" {
  var union = Union([layer_with([("f", "hello")])])
  union.rename("/f", "/g")
  union.set_attributes("/g", mode: 0o600)
  expect union.stored_bytes() == 0
  union.resize("/g", 2)
  expect union.stored_bytes() == 2
  union.write_at("/g", 16_384, "x")
  expect union.stored_bytes() == 3
  union.write("/h", "abcd")
  expect union.stored_bytes() == 7
  union.rename("/h", "/g")
  expect union.stored_bytes() == 4
  expect union.changes()
    == [Change { path: "/f", record: :whiteout }, Change { path: "/g", record: :file }]
}
