// Two build sandboxes share one base system, and one of them becomes a layer for a third.

import unionfs { Layer, Union }

fn build_base() -> Layer {
  var image = Union()
  image.make_directories("/usr/lib")
  image.make_directories("/var/cache")
  image.write("/usr/cc", "a very large compiler")
  image.write("/usr/lib/libc.a", "printf")
  image.write("/var/cache/old.o", "stale")
  image.write("/hosts", "localhost")
  image.seal()
}

// allow(may-not-terminate): each call goes one level deeper in a finite tree.
fn print_tree(union: Union, directory: Str, indent: Str) {
  for item in union.list(directory) {
    path = "{directory}/{item.name}"
    match item.status.kind {
      :file => Console.print("{indent}{item.name}: {union.read(path).utf8_lossy()}")
      :link => Console.print("{indent}{item.name} -> {union.read_link(path)}")
      :directory => {
        Console.print("{indent}{item.name}/")
        print_tree(union, path, "{indent}  ")
      }
    }
  }
}

fn main() {
  base = build_base()
  var builder = Union([base])
  neighbor = Union([base])

  builder.append("/hosts", " builder")
  builder.set_attributes("/usr/cc", mode: 0o755)
  builder.rename("/usr/lib", "/lib")
  builder.remove_all("/var/cache")
  builder.make_directory("/var/cache")

  Console.print("The builder stores {builder.stored_bytes()} bytes, and these records:")
  for change in builder.changes() { Console.print("  {change.path.pad_end(12)}{change.record}") }

  Console.print("A sandbox on top of the builder's layer sees:")
  print_tree(Union([base, builder.seal()]), "/", "  ")

  Console.print("The neighbor still sees:")
  print_tree(neighbor, "/", "  ")
}
