// Makes a partial answer, from the data blocks that were kept.

part of slips

fn Code.salvage(self, readings: [u8], label: Label, findings: [Finding]) -> Contents {
  proved require @are_possible(label, findings), @are_found(readings, label, findings)
  claim never panics
  claim result is :partial(length, _, _) and length == label.length
  claim if result is :partial(_, _, cells) {
    cells.size == findings.size * @design.shape.cells
      and are_below(cells, @design.shape.levels)
      and every position in 0..findings.size {
        @is_written_back(readings, label, position, @block(cells, position))
      }
  }

  claim if result is :partial(_, pieces, _) {
    data_blocks = findings.size - label.spares
    (every position in 0..data_blocks {
      if findings[position] is :kept(block) {
        any found in pieces { block.has_piece(position, found) }
      }
    })
      and every found in pieces {
        any position in 0..data_blocks {
          findings[position] is :kept(block) and block.has_piece(position, found)
        }
      }
  }

  size = @share_size()
  var pieces = List<Piece>()
  for position, finding in findings[..data_blocks_for(label.length, size)] {
    invariant every done in 0..position {
      if findings[done] is :kept(block) {
        any found in pieces { block.has_piece(done, found) }
      }
    }

    if finding is :kept(block) {
      offset = position * size
      pieces.push(Piece { offset, bytes: block.share.first_items(label.length - offset) })
    }
  }

  :partial(label.length, pieces, @cells_to_write_back(readings, label, findings))
}

// Whether `bytes` are the part of this data block's share that's within the record's length.
spec fn SoundBlock.has_bytes(self, position: Int, bytes: [u8]) -> Bool {
  bytes.size == min(@share.size, @label.length - position * @share.size)
    and bytes == @share[..bytes.size]
}

spec fn SoundBlock.has_piece(self, position: Int, found: Piece) -> Bool {
  found.offset == position * @share.size and @has_bytes(position, found.bytes)
}
