// A position that's at or beside the edge of one of the first few blocks.
data Edge { block: Int where 0 <= it <= 3, nudge: Int where -2 <= it <= 2 }

fn Edge.offset(self) -> Size { max(@block * block_size + @nudge, 0) }

type Step = write(Edge, Edge) | resize(Edge) | copy_resized(Edge)
type Steps = List<Step> where it.size <= 8

const pattern = List.filled_by(3 * block_size + 10, i => u8(1 + i % 251))

fn read_range(contents: Contents, offset: Size, count: Size) -> List<u8> {
  var buffer = List.filled(count, u8(0xff))
  buffer.truncate(contents.read_at(offset, edit buffer))
  buffer
}

fn resize_list(edit bytes: List<u8>, size: Size) {
  bytes.truncate(size)
  bytes.grow_to(size, 0)
}

test "a sparse file agrees with one list of bytes" (steps: Steps, start: Edge, count: Edge) {
  var contents = Contents.new(), model = List<u8>()
  for index, step in steps {
    match step {
      :write(at, length) => {
        bytes = pattern[index..index + length.offset()]
        contents.write_at(at.offset(), bytes)
        if bytes.is_empty() { continue }
        model.grow_to(at.offset() + bytes.size, 0)
        model[at.offset()..at.offset() + bytes.size].copy_from(bytes)
      }
      :resize(size) => {
        contents.resize(size.offset())
        resize_list(edit model, size.offset())
      }
      :copy_resized(size) => {
        contents = contents.resized_copy(size.offset())
        resize_list(edit model, size.offset())
      }
    }

    expect contents.size == model.size and contents.stored_bytes() <= model.size
    expect read_range(contents, 0, model.size + 1) == model
  }

  expected = model[min(start.offset(), model.size)..].first_items(count.offset())
  expect read_range(contents, start.offset(), count.offset()) == expected
}

test "a hole costs no memory, even in the largest file" {
  var contents = Contents.new()
  contents.write_at((1 << 56) - 3, "end")
  expect contents.size == 1 << 56 and contents.stored_bytes() == block_size
  expect read_range(contents, (1 << 56) - 4, 9) == "\0end".bytes
  contents.resize(1)
  expect contents.stored_bytes() == 0
}
