// The blocks that I should look at before writing back.

import slips { Code }
import ./records { log_cells, meter }

// Opens the first `count` cells of the memory, and writes back as README.md shows.
fn after_writing_back(code: Code, memory: [u8], count: Size) -> List<u8> {
  opened = code.open(memory[..count])
  if not opened.warnings.is_empty() { return memory }
  cells = match opened.contents {
    :whole(_, written) | :partial(_, _, written) => written
  }

  concat([cells, memory[cells.size..]])
}

test "a short read doesn't cost me the rest of a healthy record" {
  expect after_writing_back(meter(), log_cells(), count: 720) == log_cells()
}
