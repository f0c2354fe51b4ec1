// The bytes of one file.
//
// A file is sparse. It's cut into blocks, and each block holds bytes only up to the last one that
// was written. All the rest read as zeros, so a huge size or offset costs at most one block.

import ./peak { Peak }

const block_size = 16_384

internal type Contents {
  internal readonly size: Size = 0,
  internal readonly stored_bytes: Int = 0,
  blocks: Map<Int, List<u8>> = Map(),
  peak: Peak = Peak(),
}
  claim @stored_bytes == bytes_in(@blocks)
  // No block holds bytes at or beyond `size`, so a file that grows again shows only zeros there.
  claim every number, block in @blocks {
    number >= 0
      and block.size <= block_size
      and (block.is_empty() or number * block_size + block.size <= @size)
  }

spec fn bytes_in(blocks: Map<Int, List<u8>>) -> Int { blocks.values().sum(block => block.size) }

// The byte at an offset. It's 0 in a hole, and past the end.
internal spec fn Contents.byte(self, at: Int) -> u8 {
  require at >= 0
  claim if at >= @size { result == 0 }

  byte_of(@blocks, at)
}

spec fn byte_of(blocks: Map<Int, List<u8>>, at: Int) -> u8 {
  if blocks.get(at / block_size) is some(block) { byte_in(block, at % block_size) } else { 0 }
}

spec fn byte_in(block: [u8], at: Int) -> u8 { block.get(at) else 0 }

// Whether these are the contents `before`, with the bytes written at the offset and no other
// change.
internal spec fn Contents.is_written(self, before: Contents, offset: Int, bytes: [u8]) -> Bool {
  @size == (if bytes.is_empty() { before.size } else { max(before.size, offset + bytes.size) })
    and every at in 0..@size {
      @byte(at)
        == if offset <= at < offset + bytes.size { bytes[at - offset] } else { before.byte(at) }
    }
}

// Whether these are the contents `before`, cut short or extended with zeros.
internal spec fn Contents.is_resized(self, before: Contents, size: Int) -> Bool {
  @size == size and every at in 0..size { @byte(at) == before.byte(at) }
}

// Whether no read can tell these from the other contents, wherever their holes are.
internal spec fn Contents.reads_as(self, other: Contents) -> Bool {
  @size == other.size and every at in 0..@size { @byte(at) == other.byte(at) }
}

internal fn Contents.new() -> Contents {
  claim result.size == 0

  Contents {}
}

// A hole equals zeros. This looks only at the blocks that are stored.
internal fn Contents.has_same_bytes(self, other: Contents) -> Bool {
  claim if result { @reads_as(other) }

  if @size != other.size { return false }
  for number, block in @blocks {
    is_same = match other.blocks.get(number) {
      some(other_block) => is_same_block(block, other_block)
      none => is_zeros(block)
    }

    if not is_same { return false }
  }

  other.blocks.all((number, block) => @blocks.has(number) or is_zeros(block))
}

fn is_same_block(a: [u8], b: [u8]) -> Bool {
  claim if result {
    every at in 0..block_size { byte_in(a, at) == byte_in(b, at) }
  }

  shared = min(a.size, b.size)
  a[..shared] == b[..shared] and is_zeros(a[shared..]) and is_zeros(b[shared..])
}

fn is_zeros(bytes: [u8]) -> Bool { bytes.all(byte => byte == 0) }

// Fills the start of the buffer, and returns how many bytes that took.
internal fn Contents.read_at(self, offset: Size, edit buffer: [u8]) -> Size {
  claim result == min(buffer.size, max(@size - offset, 0))
  claim buffer.size == old buffer.size
  claim every at in 0..buffer.size {
    buffer[at] == if at < result { @byte(offset + at) } else { (old buffer)[at] }
  }

  count = min(buffer.size, max(@size - offset, 0))
  var done = 0
  while done < count {
    start = (offset + done) % block_size
    end = min(count, done + block_size - start)
    if @blocks.get((offset + done) / block_size) is some(block) and start < block.size {
      stored = min(block.size - start, end - done)
      buffer[done..done + stored].copy_from(block[start..start + stored])
      done += stored
    }

    buffer[done..end].fill(0)
    done = end
  }

  count
}

internal fn Contents.write_at(edit self, offset: Size, bytes: [u8]) {
  require Size.of(offset + bytes.size) is not none
  claim @is_written(old self, offset, bytes)

  if bytes.is_empty() { return }
  var done = 0
  while done < bytes.size {
    invariant 0 <= done <= bytes.size and @size == old @size
    invariant @stored_bytes == bytes_in(@blocks)
    invariant every number, block in @blocks {
      number >= 0
        and block.size <= block_size
        and (block.is_empty()
          or number * block_size + block.size <= max(@size, offset + bytes.size))
    }

    invariant every at in 0..max(@size, offset + bytes.size) {
      byte_of(@blocks, at)
        == if offset <= at < offset + done { bytes[at - offset] } else { byte_of(old @blocks, at) }
    }

    start = (offset + done) % block_size
    end = min(bytes.size, done + block_size - start)
    edit block = @blocks.get_or_insert((offset + done) / block_size, [])
    size_before = block.size
    write_in_block(edit block, start, bytes[done..end])
    @stored_bytes += block.size - size_before
    done = end
  }

  @size = max(@size, offset + bytes.size)
}

fn write_in_block(edit block: List<u8>, start: Size, bytes: [u8]) {
  claim block.size == max(old block.size, start + bytes.size)
  claim every at in 0..block.size {
    block[at]
      == if start <= at < start + bytes.size { bytes[at - start] } else { byte_in(old block, at) }
  }

  block.grow_to(start, 0)
  overlap = min(block.size - start, bytes.size)
  block[start..start + overlap].copy_from(bytes[..overlap])
  block.extend(bytes[overlap..])
}

internal fn Contents.resize(edit self, size: Size) {
  claim @is_resized(old self, size)

  if size < @size {
    @drop_blocks_from(size.ceil_div(block_size))
    if edit @blocks.get(size / block_size) is some(block) {
      size_before = block.size
      block.truncate(size % block_size)
      block.shrink_to_fit()
      @stored_bytes -= size_before - block.size
    }
  }

  @size = size
}

fn Contents.drop_blocks_from(edit self, first: Int) {
  proved require first >= 0
  claim @size == old @size
  claim every number: Int {
    if number < first {
      @blocks.get(number) == (old @blocks).get(number)
    } else {
      (@blocks.get(number)?.size else 0) == 0
    }
  }

  // This visits whichever is fewer: the numbers that are cut off, or the blocks that exist.
  end = @size.ceil_div(block_size)
  count = @blocks.size
  if end - first < count {
    for number in first..end {
      if @blocks.swap_remove(number) is some(block) { @stored_bytes -= block.size }
    }
  } else {
    @blocks.retain((number, _) => number < first)
    @stored_bytes = count_bytes(@blocks)
  }

  if @peak.note_removal(count, @blocks.size) { @blocks.shrink_to_fit() }
}

// Returns what `resize` would leave, without copying the bytes that it would cut off.
internal fn Contents.resized_copy(self, size: Size) -> Contents {
  claim result.is_resized(self, size)

  var blocks = Map<Int, List<u8>>()
  for number, block in @blocks {
    invariant every done, kept in blocks {
      not _rest.has(done)
        and @blocks.get(done) is some(whole)
        and done * block_size < size
        and kept == whole.first_items(size - done * block_size)
    }

    invariant every done, _ in @blocks {
      _rest.has(done) or done * block_size >= size or blocks.has(done)
    }

    if number < size.ceil_div(block_size) {
      blocks[number] = copy block.first_items(size - number * block_size)
    }
  }

  Contents { size, stored_bytes: count_bytes(blocks), blocks }
}

fn count_bytes(blocks: Map<Int, List<u8>>) -> Int {
  proved require every _, block in blocks { block.size <= block_size }
  claim result == bytes_in(blocks)

  var total = 0
  for _, block in blocks { total += block.size }
  total
}
