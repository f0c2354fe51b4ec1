// Times each kind of call on a base system of a million files in ten layers.

import random
import unionfs { Layer, Union }

const layer_count = 10
const file_count = 1_000_000

fn timed<E>(what: Str, count: Int, work: fn() fails E) fails E {
  start = Clock.monotonic()
  work()
  nanoseconds = (Clock.monotonic() - start).micros() * 1000 / count
  Console.print("{what.pad_end(40)}{nanoseconds.with_commas().pad_start(12)} ns")
}

fn directory_of(file: Int) -> Text { "usr/share/package{file / 1000}/part{file / 100 % 10}" }

// Every layer has a tenth of the files in every directory, which is the worst case for a lookup.
fn build_base(paths: [Text]) -> List<Layer> {
  var layers = List<Layer>()
  for level in 0..layer_count {
    var union = Union(layers)
    for file in level..paths.size by layer_count {
      if level == 0 { union.make_directories(directory_of(file)) }
      union.write(paths[file], [u8(1); 100])
    }

    layers.push(union.seal())
  }

  layers
}

fn time_small_files() {
  paths = List.filled_by(file_count, file => "{directory_of(file)}/file{file}.txt")
  var layers = List<Layer>(), total = 0, buffer = [u8(0); 100]
  timed("create a file", file_count, () => layers = build_base(paths))
  timed("start a sandbox", 1000, () => for _ in 0..1000 { total += Union(copy layers).layers.size })

  var union = Union(layers), shuffled = copy paths, rng = random.new(1)
  rng.shuffle(edit shuffled)
  timed(
    "status, in order",
    file_count,
    () => for path in paths { total += union.status(path)?.size else 0 },
  )
  timed(
    "status, at random",
    file_count,
    () => for path in shuffled { total += union.status(path)?.size else 0 },
  )
  timed(
    "read 100 bytes",
    file_count,
    () => for path in paths { total += union.read_at(path, 0, edit buffer) },
  )
  timed(
    "list, for each name",
    file_count,
    () => for file in 0..file_count by 100 { total += union.list(directory_of(file)).count() },
  )
  timed(
    "set a lower file's mode",
    file_count,
    () => for path in paths { union.set_attributes(path, mode: 0o600) },
  )
  timed("copy 100 bytes up", file_count, () => for path in paths { union.append(path, "!") })
  timed(
    "status of an upper file",
    file_count,
    () => for path in paths { total += union.status(path)?.size else 0 },
  )

  union = Union(layers)
  for path in paths { union.write(path, [u8(1); 100]) }
  timed("trim a rewritten file", file_count, () => total += union.trim())

  union = Union(layers)
  union.make_link("share", "usr/share")
  timed(
    "status through a link, in order",
    file_count,
    () => for path in paths { total += union.status(path[4..])?.size else 0 },
  )

  union = Union(layers)
  timed("rename a tree of a million files", 1, () => union.rename("usr", "opt"))
  union.rename("opt", "usr")
  timed("delete a lower file", file_count, () => for path in paths { union.remove(path) })
  Console.print("(checksum {total})")
}

fn time_one_directory() {
  var names = List.filled_by(file_count, file => "file{file}"), rng = random.new(1), union = Union()
  rng.shuffle(edit names)
  timed(
    "create, at random in one directory",
    file_count,
    () => for name in names { union.write(name, "") },
  )
  timed("list that, for each name", file_count, () => if union.list("/").count() != file_count {
    panic("lost a name")
  })

  timed("delete those, at random", file_count, () => for name in names { union.remove(name) })
}

fn time_large_file() {
  var image = Union(), buffer = List.filled(1 << 20, u8(1))
  timed(
    "append to a 1 GiB file, for each MiB",
    1024,
    () => for _ in 0..1024 { image.append("large", buffer) },
  )
  var union = Union([image.seal()])
  timed(
    "read it, for each MiB",
    1024,
    () => for at in 0..1024 { _ = union.read_at("large", at << 20, edit buffer) },
  )
  timed("set its mode", 1, () => union.set_attributes("large", mode: 0o600))
  timed("copy it up, for each MiB", 1024, () => union.write_at("large", 0, "!"))
  union.write_at("large", 0, [1])
  timed("trim it, for each MiB", 1024, () => if union.trim() != 1 << 30 { panic("kept a copy") })
}

fn main() {
  time_small_files()
  time_one_directory()
  time_large_file()
}
