// Lists the blocks where writing back may erase something good.

part of slips

fn Code.warnings_for(self, readings: [u8], findings: [Finding]) -> List<Warning> {
  proved require findings.size <= max_blocks
  proved require every position, finding in findings { @is_read_at(readings, position, finding) }

  claim never panics
  claim @are_warnings_for(readings, findings.size, result)
  claim if result.is_empty() { findings.size * @design.shape.cells <= readings.size }

  var warnings = List<Warning>()
  for block, finding in findings {
    invariant @are_warnings_for(readings, block, warnings)

    reason = warning_reason(finding, u8(block)) else continue
    warnings.push(Warning { block, reason })
  }

  warnings
}

fn warning_reason(finding: Finding, position: u8) -> WarningReason? {
  match finding {
    :missing => :missing
    :unsound(:wrong_seal(bytes)) if is_sealed_before(bytes, position) => :sound_earlier
    :kept(_) | :unsound(_) | :foreign => none
  }
}

// Whether this is a reason to look at a block before writing back.
spec fn Code.is_due(self, readings: [u8], block: Int, reason: WarningReason) -> Bool {
  match reason {
    :missing => block >= readings.size / @design.shape.cells
    :sound_earlier => 0 <= block < 255
      and @is_unsound_at(readings, block)
      and any earlier in 0..block {
        @sound_block(@block(readings, block), u8(earlier)) is not none
      }
  }
}

// Whether these are all the warnings that are due for the first `count` blocks, and no others, in
// order.
spec fn Code.are_warnings_for(self, readings: [u8], count: Int, warnings: [Warning]) -> Bool {
  (every j, warning in warnings {
    warning.block < count
      and @is_due(readings, warning.block, warning.reason)
      and every i in 0..j { warnings[i].block < warning.block }
  })
    and every block in 0..count {
      every reason: WarningReason {
        if @is_due(readings, block, reason) {
          any warning in warnings { warning.block == block and warning.reason == reason }
        }
      }
    }
}

// The levels that either answer gives to write back.
spec fn Contents.levels(self) -> [u8] {
  match self {
    :whole(_, cells) | :partial(_, _, cells) => cells
  }
}
