// Sealed records, which know their own length and survive the loss of whole blocks.
//
// A record's bytes are cut into one share for each data block, and the spares' shares are worked out
// from those. Each share is sealed, and then written as an ordinary block.

part of slips

pub type Unsealable = no_room | too_many_blocks

Unsealable is Shown {
  fn text(self) -> Text {
    match self {
      :no_room => "a block has to hold more than its seal's {seal_size} bytes"
      :too_many_blocks => "a record can't have more than {max_blocks} blocks, with its spares"
    }
  }
}

// How many bytes a block holds beside its seal, which isn't positive if there's no room.
fn Code.share_size(self) -> Int { @capacity() - seal_size }

// Returns the levels to write for a record: its data blocks, and then its spares. `open` can rebuild
// as many lost blocks as there are spares.
pub fn Code.seal(self, bytes: [u8], spares: Int) -> List<u8> fails Unsealable {
  require spares >= 0

  size = @share_size()
  if size <= 0 { fail :no_room }
  data_blocks = data_blocks_for(bytes.size, size)
  if spares > max_blocks - data_blocks { fail :too_many_blocks }

  blocks = data_blocks + spares
  var shares = copy bytes
  shares.grow_to(blocks * size, 0)
  is_data = List.filled_by(blocks, position => position < data_blocks)
  fill_in(edit shares, size, is_data, data_blocks)

  label = Label.new(bytes, u8(spares))
  var cells = List<u8>()
  for position in 0..blocks {
    cells.extend(@encode(sealed(label, u8(position), shares.chunk(position, size))))
  }

  cells
}
