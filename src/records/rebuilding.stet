// Makes a whole answer, by working out the lost blocks from the ones that were kept.

part of slips

fn Code.rebuild(self, label: Label, findings: [Finding]) -> Contents {
  proved require @are_possible(label, findings)
  proved require findings.count(finding => finding is not :kept(_)) <= label.spares
  claim never panics
  claim result is :whole(bytes, cells)
    and bytes.size == label.length
    and cells.size == findings.size * @design.shape.cells
    and are_below(cells, @design.shape.levels)
  claim if result is :whole(bytes, cells) {
    every position, finding in findings {
      if finding is :kept(block) { block.is_part_of(position, bytes, cells) }
    }
  }

  size = @share_size()
  var shares = List<u8>()
  for position, finding in findings {
    invariant shares.size == position * size
    invariant every done in 0..position {
      if findings[done] is :kept(block) { piece(shares, size, done) == block.share }
    }

    if finding is :kept(block) { shares.extend(block.share) } else { shares.grow_by(size, 0) }
  }

  is_kept = findings.map(finding => finding is :kept(_))
  fill_in(edit shares, size, is_kept, data_blocks_for(label.length, size))

  var cells = List<u8>()
  for position, finding in findings {
    invariant cells.size == position * @design.shape.cells
      and are_below(cells, @design.shape.levels)
    invariant every done in 0..position {
      if findings[done] is :kept(block) { @block(cells, done) == block.cells }
    }

    spec earlier = cells
    if finding is :kept(block) {
      cells.extend(block.cells)
    } else {
      cells.extend(@encode(sealed(label, u8(position), shares.chunk(position, size))))
    }

    proof piece_is_added(earlier, cells, @design.shape.cells, position)
  }

  shares.truncate(label.length)
  :whole(shares, cells)
}

// Whether a whole answer agrees with this block, which holds none of the bytes if it's a spare.
spec fn SoundBlock.is_part_of(self, position: Int, bytes: [u8], cells: [u8]) -> Bool {
  piece(cells, @cells.size, position) == @cells
    and if position * @share.size < bytes.size {
      @has_bytes(position, piece(bytes, @share.size, position))
    }
}
