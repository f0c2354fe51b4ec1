// Times what a host does to hold a sandbox to a quota: it asks for the stored bytes after each
// call.

import unionfs { Union }
import ./tools/checks { report_failure, time_loop }

const file_count = 300_000

fn require_total(total: Int, expected: Int) {
  if total != expected {
    report_failure("{total} bytes are stored, and not {expected}")
  }
}

fn main() {
  var union = Union()
  time_loop("writing 300,000 files", file_count, file => {
    union.write("f{file}", "x")
    require_total(union.stored_bytes(), file + 1)
  })

  time_loop("removing them", file_count, file => {
    union.remove("f{file}")
    require_total(union.stored_bytes(), file_count - file - 1)
  })

  chunk = List.filled(4096, u8(1))
  time_loop("appending 256 MiB", 65_536, turn => {
    union.append("large", chunk)
    require_total(union.stored_bytes(), (turn + 1) * 4096)
  })

  layer = union.seal()
  time_loop("asking the layer", 100_000, _ => require_total(layer.stored_bytes(), 268_435_456))
}
