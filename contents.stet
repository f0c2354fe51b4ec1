// The bytes of one file.
//
// A file is sparse. It's cut into blocks, and each block holds bytes only up to the last one that
// was written. All the rest read as zeros, so a huge size or offset costs no memory.

const block_size = 16_384

// No block holds bytes at or beyond `size`, so a file that grows again shows only zeros there.
internal type Contents { internal readonly size: Size = 0, blocks: Map<Int, List<u8>> = Map() }

internal fn Contents.new() -> Contents { Contents {} }

internal fn Contents.stored_bytes(self) -> Int {
  var total = 0
  for _, block in @blocks { total += block.size }
  total
}

// Fills the start of the buffer, and returns how many bytes that took.
internal fn Contents.read_at(self, offset: Size, edit buffer: [u8]) -> Size {
  claim result == min(buffer.size, max(@size - offset, 0))

  count = min(buffer.size, max(@size - offset, 0))
  var done = 0
  while done < count {
    start = (offset + done) % block_size
    end = min(count, done + block_size - start)
    if @blocks.get((offset + done) / block_size) is some(block) and start < block.size {
      stored = min(block.size - start, end - done)
      buffer[done..done + stored].copy_from(block[start..start + stored])
      done += stored
    }

    buffer[done..end].fill(0)
    done = end
  }

  count
}

internal fn Contents.write_at(edit self, offset: Size, bytes: [u8]) {
  require Size.of(offset + bytes.size) is not none

  if bytes.is_empty() { return }
  var done = 0
  while done < bytes.size {
    start = (offset + done) % block_size
    end = min(bytes.size, done + block_size - start)
    write_in_block(
      edit @blocks.get_or_insert((offset + done) / block_size, []),
      start,
      bytes[done..end],
    )
    done = end
  }

  @size = max(@size, offset + bytes.size)
}

fn write_in_block(edit block: List<u8>, start: Size, bytes: [u8]) {
  block.grow_to(start, 0)
  overlap = min(block.size - start, bytes.size)
  block[start..start + overlap].copy_from(bytes[..overlap])
  block.extend(bytes[overlap..])
}

internal fn Contents.resize(edit self, size: Size) {
  if size < @size {
    @drop_blocks_from(size.ceil_div(block_size))
    if edit @blocks.get(size / block_size) is some(block) { block.truncate(size % block_size) }
  }

  @size = size
}

fn Contents.drop_blocks_from(edit self, first: Int) {
  // This visits whichever is fewer: the numbers that are cut off, or the blocks that exist.
  end = @size.ceil_div(block_size)
  if end - first < @blocks.size {
    for number in first..end { @blocks.swap_remove(number) }
  } else {
    @blocks.retain((number, _) => number < first)
  }
}

// Returns what `resize` would leave, without copying the bytes that it would cut off.
internal fn Contents.resized_copy(self, size: Size) -> Contents {
  var blocks = Map<Int, List<u8>>()
  for number, block in @blocks {
    room = size - number * block_size
    if room > 0 { blocks[number] = copy block.first_items(room) }
  }

  Contents { size, blocks }
}
