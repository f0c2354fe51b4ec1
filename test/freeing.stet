// Checks that memory is given back. Each check does the same work many times, and leaves little
// behind, so the peak only grows if what was dropped is still held.

import random
import unionfs { Union }
import ./tools/checks { mib, peak_memory, verify }

// Gives `work` a new path in each round.
fn check_rounds<E>(edit union: Union, what: Str, rounds: Size, work: fn(edit Union, Str) fails E)
    fails E {
  before = peak_memory()
  for round in 0..rounds { work(edit union, "{what} {round}") }
  growth = peak_memory() - before
  verify("{what} take {growth / mib} MiB", growth < 8 * mib)
}

// The package stores a file in blocks of this size.
const block_size = 16_384

// Each way for a file to lose its bytes.
type Shrink = resize | resize_in_steps | write | remove | rename_over

// Makes a file of many blocks, and then drops all but a few bytes of it.
fn grow_and_shrink(edit union: Union, path: Str, how: Shrink, edit rng: random.Rng) {
  blocks = 1 + rng.below(600)
  kept = 1 + rng.below(20)
  union.write(path, List.filled(rng.below(2 * block_size), u8(1)))
  for block in 0..blocks { union.write_at(path, block * block_size, "x") }

  match how {
    :resize => union.resize(path, kept)
    :resize_in_steps => for block in reverse 0..blocks {
      union.resize(path, block * block_size + kept)
    }
    :write => union.write(path, List.filled(kept, u8(2)))
    :remove => union.remove(path)
    :rename_over => {
      union.write("small", "")
      union.rename("small", path)
    }
  }
}

// Each way for a directory to lose a name.
type Removal = remove | remove_all | rename_away

// Makes a directory of many names, and then takes out all but a few of them.
fn fill_and_empty(edit union: Union, path: Str, how: Removal, edit rng: random.Rng) {
  var children = List.filled_by(rng.below(3000), child => "{path}/{child}")
  for child in children { union.make_directories(child) }
  rng.shuffle(edit children)

  for child in children[min(rng.below(10), children.size)..] {
    match how {
      :remove => union.remove(child)
      :remove_all => union.remove_all(child)
      :rename_away => union.rename(child, "elsewhere")
    }
  }
}

fn main() {
  // All the checks share one union, so what one of them leaks can't become room for the next.
  var sandbox = Union()
  bytes = List.filled(16_000, u8(1))
  check_rounds(edit sandbox, "files that are cut to one byte", 3000, (union, path) => {
    union.write(path, bytes)
    union.resize(path, 1)
  })

  var rng = random.new(1)
  for how in Shrink.all {
    check_rounds(edit sandbox, "files after {how}", 1000, (union, path) => {
      grow_and_shrink(edit union, path, how, edit rng)
    })
  }

  for how in Removal.all {
    check_rounds(edit sandbox, "directories after {how}", 300, (union, path) => {
      fill_and_empty(edit union, path, how, edit rng)
    })
  }
}
