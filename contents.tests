// A position that's at or beside the edge of one of the first few blocks.
data Edge { block: Int where 0 <= it <= 3, nudge: Int where -2 <= it <= 2 }

fn Edge.offset(self) -> Size { max(@block * block_size + @nudge, 0) }

type Step = write(Edge, Edge) | resize(Edge) | copy_resized(Edge)
type Steps = List<Step> where it.size <= 8

const pattern = List.filled_by(3 * block_size + 10, i => u8(1 + i % 251))

fn read_range(contents: Contents, offset: Size, count: Size) -> List<u8> {
  var buffer = List.filled(count, u8(0xff))
  buffer.truncate(contents.read_at(offset, edit buffer))
  buffer
}

fn resize_list(edit bytes: List<u8>, size: Size) {
  bytes.truncate(size)
  bytes.grow_to(size, 0)
}

test "a sparse file agrees with one list of bytes" (steps: Steps, start: Edge, count: Edge) {
  var contents = Contents.new(), model = List<u8>()
  for index, step in steps {
    match step {
      :write(at, length) => {
        bytes = pattern[index..index + length.offset()]
        contents.write_at(at.offset(), bytes)
        if bytes.is_empty() { continue }
        model.grow_to(at.offset() + bytes.size, 0)
        model[at.offset()..at.offset() + bytes.size].copy_from(bytes)
      }
      :resize(size) => {
        contents.resize(size.offset())
        resize_list(edit model, size.offset())
      }
      :copy_resized(size) => {
        contents = contents.resized_copy(size.offset())
        resize_list(edit model, size.offset())
      }
    }

    expect contents.size == model.size and contents.stored_bytes <= model.size
    expect read_range(contents, 0, model.size + 1) == model
  }

  expected = model[min(start.offset(), model.size)..].first_items(count.offset())
  expect read_range(contents, start.offset(), count.offset()) == expected
}

test "a hole costs no memory, even in the largest file" {
  var contents = Contents.new()
  contents.write_at((1 << 56) - 3, "end")
  expect contents.size == 1 << 56 and contents.stored_bytes == block_size
  expect read_range(contents, (1 << 56) - 4, 9) == "\0end".bytes
  contents.resize(1)
  expect contents.stored_bytes == 0
}

test "a file that's cut short inside a hole still counts that block's part of it" {
  var contents = Contents.new()
  for at in [0, 16_000] { contents.write_at(at, "x") }
  contents.resize(15_000)
  expect contents.stored_bytes == 15_000
}

// Makes a file of three blocks, which is a hole but for these bytes.
fn sparse(bytes: [(Edge, Bool)]) -> Contents {
  var contents = Contents.new()
  contents.resize(3 * block_size + 3)
  for (at, is_set) in bytes { contents.write_at(at.offset(), [u8(Int(is_set))]) }
  contents
}

type FewBytes = List<(Edge, Bool)> where it.size <= 3

test "files are the same just when they read the same" (both: FewBytes, a: FewBytes, b: FewBytes) {
  first = sparse(both + a)
  second = sparse(both + b)
  expect first.has_same_bytes(second)
    == (read_range(first, 0, first.size) == read_range(second, 0, second.size))
}

test "a hole equals zeros, and no other byte or size" {
  hole = sparse([])
  var written = Contents.new()
  written.write_at(0, List.filled(hole.size, u8(0)))
  expect written.has_same_bytes(hole) and hole.has_same_bytes(written)
  expect not hole.has_same_bytes(hole.resized_copy(hole.size + 1))

  written.write_at(each(0, block_size - 1, block_size, hole.size - 1), [1])
  expect not written.has_same_bytes(hole) and not hole.has_same_bytes(written)
}
