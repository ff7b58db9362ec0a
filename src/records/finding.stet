// Finds which record the readings start with, and what lies where each of its blocks should be.

part of slips

data MendedBlock { bytes: List<u8>, cells: List<u8> }

// A block that was mended, and whose seal is right for its contents and position.
data SoundBlock { label: Label, share: List<u8>, cells: List<u8> }

// What the readings have where one of the record's blocks should be. All but the first are lost.
type Finding =
  // It's sound, and this record's own.
  | kept(SoundBlock)
  // It's sound, but for another record.
  | foreign
  | unsound(Flaw)
  | missing

type Flaw =
  | unmendable
  // It was mended to these bytes, but they weren't sealed at this position.
  | wrong_seal(bytes: List<u8>)

// Returns the first sound block's label, and a finding for each block of its record.
fn Code.find_record(self, readings: [u8]) -> (Label, List<Finding>)? {
  claim never panics
  claim (result is none) == (@first_label(readings, 0) is none)
  claim if result is some((label, findings)) {
    @first_label(readings, 0) == label
      and @are_possible(label, findings)
      and @are_found(readings, label, findings)
  }

  var findings = List<Finding>()
  for position in 0..min(readings.size / @design.shape.cells, max_blocks) {
    invariant @first_label(readings, 0) == @first_label(readings, position)
    invariant every at, finding in findings {
      finding is :unsound(_) and @is_read_at(readings, at, finding)
    }

    findings.push(@find_block(readings, u8(position), record: none))
    :kept(first) = findings[position] else continue
    label = first.label
    for later in position + 1..label.blocks(@share_size()) {
      invariant findings.size == later and @are_found(readings, label, findings)

      findings.push(@find_block(readings, u8(later), label))
    }

    return (label, findings)
  }

  none
}

// `record` is none until a sound block has been found, and the first is kept because it decides.
fn Code.find_block(self, readings: [u8], position: u8, record: Label?) -> Finding {
  proved require position < max_blocks
  claim never panics
  claim if record is some(label) {
    @is_found_at(readings, label, position, result) and @fits(label, result)
  }

  claim if record is none {
    @is_read_at(readings, position, result)
      and result is not :foreign
      and if result is :kept(block) {
        @sound_at(readings, position) == block and @fits(block.label, result)
      }
  }

  if position >= readings.size / @design.shape.cells { return :missing }
  block = readings.chunk(position, @design.shape.cells)
  MendedBlock { bytes, cells } = @mended_block(block) else return :unsound(:unmendable)
  Unsealed { label, share } = unsealed(bytes, position) else return :unsound(:wrong_seal(bytes))
  if record is some(wanted) and label != wanted { return :foreign }
  :kept(SoundBlock { label, share, cells })
}

// Mends one block as `mend` would, but counts nothing. Returns none if it can't.
fn Code.mended_block(self, block: [u8]) -> MendedBlock? {
  proved require block.size == @design.shape.cells
  claim never panics
  claim if result is some(mended) {
    @design.allows(mended.cells, block)
      and mended.bytes.size == @capacity()
      and @holds(mended.cells, mended.bytes, 1)
  }

  // A block that hasn't slipped always gives its bytes.
  claim every stored: List<u8> {
    if @is_encoding_of(block, stored) { result is some(mended) and mended.bytes == stored }
  }

  prove every stored: List<u8> {
    if @is_encoding_of(block, stored) { @can_restore(block, block) }
  }

  var work = Workspace.new(), quotients = List<u8>(), cells = List<u8>(), bytes = List<u8>()
  @mend_block(block, 0, edit work, edit quotients, edit cells, edit bytes) catch _ { return none }
  prove every stored: List<u8> {
    if cells == block and @holds(block, stored, 1) and stored.size == @capacity() {
      stored == bytes
    }
  } by {
    cells_fix_bytes(self, block, stored, bytes, 1)
  }

  MendedBlock { bytes, cells }
}

// Whether these are the levels of one block that holds just these bytes, with the right checks.
spec fn Code.is_encoding_of(self, cells: [u8], bytes: List<u8>) -> Bool {
  @bch.is_codeword(cells)
    and are_below(cells, @design.shape.levels)
    and bytes.size == @capacity()
    and @holds(cells, bytes, 1)
}

// What it means for one block's readings to be sound at a position.
spec fn Code.sound_block(self, block: [u8], position: u8) -> SoundBlock? {
  claim if result is some(found) {
    found.share.size == @share_size()
      and found.label.has(position, found.share.size)
      and @design.allows(found.cells, block)
      and any bytes: List<u8> {
        @holds(found.cells, bytes, 1) and is_sealed(bytes, found.label, position, found.share)
      }
  }

  if block.size != @design.shape.cells { return none }
  mended = try @mended_block(block)
  opened = try unsealed(mended.bytes, position)
  SoundBlock { label: opened.label, share: opened.share, cells: mended.cells }
}

// The block at this position, if the readings have one and it's sound.
spec fn Code.sound_at(self, readings: [u8], position: Int) -> SoundBlock? {
  if not (0 <= position < min(readings.size / @design.shape.cells, 255)) { return none }
  @sound_block(@block(readings, position), u8(position))
}

// The label of the first sound block, from this position on.
spec fn Code.first_label(self, readings: [u8], from: Int) -> Label? {
  decreases 255 - from

  if from >= 255 { return none }
  if @sound_at(readings, from) is some(block) {
    block.label
  } else {
    @first_label(readings, from + 1)
  }
}

// The block at this position, unless it's lost to the record with this label.
spec fn Code.kept_at(self, readings: [u8], label: Label, position: Int) -> SoundBlock? {
  if @sound_at(readings, position) is some(block) and block.label == label { block } else { none }
}

// Whether a block of the record is in the readings, but isn't sound for any record.
spec fn Code.is_unsound_at(self, readings: [u8], position: Int) -> Bool {
  position < readings.size / @design.shape.cells and @sound_at(readings, position) is none
}

spec fn Code.is_found_at(
  self,
  readings: [u8],
  label: Label,
  position: Int,
  finding: Finding,
) -> Bool {
  (if finding is :kept(block) {
    @kept_at(readings, label, position) == block
  } else {
    @kept_at(readings, label, position) is none
  }) and @is_read_at(readings, position, finding)
}

// What a finding says of its block, whichever record is being opened.
spec fn Code.is_read_at(self, readings: [u8], position: Int, finding: Finding) -> Bool {
  (finding is :unsound(_)) == @is_unsound_at(readings, position)
    and (finding is :missing) == (position >= readings.size / @design.shape.cells)
    and if finding is :unsound(flaw) {
      every other: u8 {
        (@sound_block(@block(readings, position), other) is not none)
          == (flaw is :wrong_seal(bytes) and unsealed(bytes, other) is not none)
      }
    }
}

spec fn Code.are_found(self, readings: [u8], label: Label, findings: [Finding]) -> Bool {
  every position, finding in findings { @is_found_at(readings, label, position, finding) }
}

// Whether there's a finding for each block of a possible record, and the kept blocks fit the code.
spec fn Code.are_possible(self, label: Label, findings: [Finding]) -> Bool {
  @share_size() > 0
    and findings.size == label.blocks(@share_size()) <= max_blocks
    and every finding in findings { @fits(label, finding) }
}

spec fn Code.fits(self, label: Label, finding: Finding) -> Bool {
  if finding is :kept(block) {
    block.label == label
      and block.share.size == @share_size()
      and block.cells.size == @design.shape.cells
      and are_below(block.cells, @design.shape.levels)
  }
}

// Whether a block's cells hold just what sealing this share at this position gives.
spec fn Code.holds_sealed(self, cells: [u8], label: Label, position: u8, share: [u8]) -> Bool {
  are_below(cells, @design.shape.levels)
    and share.size == @share_size()
    and label.has(position, @share_size())
    and any bytes: List<u8> {
      @holds(cells, bytes, 1) and is_sealed(bytes, label, position, share)
    }
}
