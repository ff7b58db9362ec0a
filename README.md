# slips

A repair code for memory cells that hold several levels and drift by only a step or two. It protects
just the remainder of each level under a small modulus, and works out a slip from the corrected
remainder. A check takes up only its cell's remainder, so the rest of that cell holds data too.

Add it to a project with `stet add PATH/TO/THIS/FOLDER meter/slips`, and then:

```stet
import meter/slips { Code, Drifts, Shape }

fn main() {
  // Of 100,000 cells, 340 fell by one level, 85 rose by one, and the rest stayed put.
  drifts: Drifts = Map.of_pairs([(-1, 340), (0, 99_575), (1, 85)])

  // At most one block in a billion may slip by more than the code can mend.
  choice = slips.choose(Shape { levels: 8, cells: 240 }, drifts, max_risk: 1e-9)
  code = Code.new(choice.design)  // Modulus 4, 11 slips a block, 74 bytes a block.

  record = "bay 12 paid until 14:30"
  var cells = code.encode(record)  // One level for each cell.
  cells[1] -= 1
  cells[200] += 1

  mended = code.mend(cells, drifts)
  Console.print(mended.bytes[..record.size].utf8_lossy())  // bay 12 paid until 14:30
  Console.print("{mended.drifts[-1]} falls so far")  // 341 falls so far
}
```

| Call | What it does |
|-|-|
| `count_drifts(written, readings)` | Makes a histogram from a test pattern and its readings. It panics if their sizes differ. |
| `choose(shape, drifts, max_risk)` | Returns the design that holds the most bytes of those that meet the target, with its capacity and risk. |
| `Code.new(design)` | Builds a design's tables. You can also write a `Design` by hand. |
| `code.capacity()` | Says how many bytes a block holds. |
| `code.encode(bytes)` | Returns the levels of as many blocks as are needed. Zeros fill up the last one. |
| `code.mend(readings, drifts)` | Returns the bytes, the repaired levels and the updated histogram. If a block is beyond repair, it fails and says which. Mend a block at a time to save the others. |
| `code.seal(bytes, spares)` | Returns the levels of a sealed record: its data blocks, and then its spares. |
| `code.open(readings, drifts)` | Returns a sealed record, whole or in part, with levels to write back, warnings about doing so, each block's state and the updated histogram. |

demo/main.stet is a longer example.

## Sealed records
Memory may do things that your test pattern never showed, and then a plain block can fail, or give wrong
bytes with no warning. A sealed record notices such blocks, rebuilds as many as it has spares, and knows
its own length. It costs 12 bytes of each block, and has at most 255 blocks with its spares.

```stet
import meter/slips { Code, Design, Promise, Shape }

fn main() {
  promise = Promise { slips: 11, down: 1, up: 1 }
  code = Code.new(Design { shape: Shape { levels: 8, cells: 240 }, modulus: 4, promise })

  log = "bay 12 paid until 14:30\n".repeat(8)
  var cells = code.seal(log, spares: 2)  // Four data blocks of 62 bytes, and two spares.
  cells[5] += 1  // This is within the promise.
  cells[250] += 2  // This isn't.
  cells[480..720].fill(0)  // And block 2 is wiped.

  opened = code.open(cells)
  fresh = match opened.contents {
    :whole(bytes, written) => {
      Console.print("all {bytes.size} bytes")  // all 192 bytes
      written
    }
    :partial(length, pieces, left) => {
      for piece in pieces {
        Console.print("{piece.bytes.size} of {length} bytes, at {piece.offset}")
      }

      left
    }
  }

  // Write either answer's cells back, so that slips don't pile up, unless that may erase something.
  if opened.warnings.is_empty() { cells[..fresh.size].copy_from(fresh) }
  for warning in opened.warnings { Console.print("look at block {warning.block}: {warning.reason}") }

  Console.print("{opened.blocks[..4]}")  // [mended(1), rebuilt, rebuilt, mended(0)]
  Console.print("{opened.drifts.get(2) else 0} rise by two")  // 1 rise by two
}
```

- **A block is sound** if it's mended within the promise, and its seal shows that those contents were
  sealed at that position. The readings have to start at the record's first block.
- **The first sound block decides which record is opened.** Its blocks that are unsound, missing from
  the readings or sealed for another record are lost. Blocks past its end are ignored.
- **The answer is whole** if no more blocks are lost than there are spares. Otherwise it's partial, with
  the record's length and each data block that's left.
- **Either answer has cells to write back,** for all of the record's blocks and no others. In a partial
  one, mended blocks are as they were written, missing ones are at level 0, and other lost ones are as
  they were read. Opening those cells gives the same record, with at least the same bytes.
- **A lost block's reading above the top level comes back as the top level,** since no cell can be
  written higher. If that would let another record's block decide which record is opened, those cells get
  level 0, or failing that the whole block does. So keep the readings if you want to study such a block.
- **`seal` fails** if a block holds 12 bytes or fewer, or else if there would be over 255 blocks.
  **`open` fails** only for readings that aren't whole blocks, no sound block, or a count's overflow, in
  that order.
- **The counts** gain the drifts of mended blocks, and those of rebuilt ones even beyond the promise. A
  rebuilt block adds nothing if it was missing, was sound for another record, or differs from what was
  written in more than a quarter of its cells. Blocks that stay lost add nothing, so the counts can still
  understate the worst drift.
- **Sealed bytes are scrambled,** so even all 0xff or all zeros use the levels about as random bytes do.
  That's evenly only if the number of levels and the modulus are both powers of two.

Their limits are these:
- **Each damaged or foreign block has a chance of about one in four billion** of passing for one of the
  record's own, and then the answer may have wrong bytes. A seal is no defense against a forger, and the
  scrambling keeps nothing secret.
- **The quarter is a guess** at where drift ends and overwriting begins. A block that drifted in more
  cells isn't counted, and one that was overwritten in fewer is counted as drift.
- **An older record can show through a newer one that has no sound block.** If the older one's blocks
  lie behind, it's opened instead, and may even be whole. Put a sequence number in your bytes if you have
  to know.

### Before you write back
Either answer's `warnings` list the record's blocks that you should look at first, in order, each with its
reason. If the list is empty, writing back touches only cells that you read, and erases no sound block of
a record that starts further on. Otherwise write back at most the blocks that are `mended`, and go by the
reason:
- **`missing`: the readings end before this block,** so it may be healthy. Read as many blocks as
  `opened.blocks` has, and open them again. If the memory ends there, seal the bytes again where they fit.
- **`sound_earlier`: the block is unsound where it lies, but would be sound at an earlier position,** as
  a block of a record that starts further on would be. The record that was opened may be an old one that
  shows through. Open the readings from block 1, then from block 2, and so on up to this one. If that
  finds a record that you want, move one of the two before you write back. If not, go ahead.

**A worn block, a plain block or other data isn't noticed, and writing back erases it.** Other data includes
a record under another design, or one that starts partway through a block. Nor is a block listed if it's
sound where it lies, as an older record's is, and as a neighbor's is by a chance of one in four billion.

## Before you rely on it
- **Keep the design.** The cells don't store it, and only the same design can read them. For plain
  blocks, keep your data's length too.
- **The promise** is a number of slips for each block, and how far each may go down or up. The risk is
  the chance that a block breaks it, if cells drift independently and as the histogram says, with the
  extra rises below. A drift that the histogram lacks gets no protection, so measure plenty of cells.
- **A modulus that doesn't divide the levels is judged on extra rises.** Let U be the largest multiple of
  the modulus that's at most the number of levels. A check cell only takes the lowest U levels, so it has
  more room to rise than an even pattern's cells do. Such a code is judged as if each rise had been
  counted levels / U times, unrounded, with the extra taken from the steady cells while any are left. Its
  promise, its risk and whether it meets the target follow from those counts. With 5 levels and modulus
  2, 96,000 steady cells and 4,000 rises count as 95,000 and 5,000.
- **That rule is an estimate,** since a histogram can't say which levels drift. It also leaves out that
  data leans a little toward the low levels, under any modulus, unless their number is a power of two.
  With 5 levels and no checks, the top one gets 19% of the cells.
- **A histogram with no slips needs at least `cells / max_risk` steady cells,** which is 240 billion in
  the example. With fewer, `choose` fails with `too_few_cells`. That's all the doubt it has: one slip is
  enough for a histogram to be taken at its word, however small it is. You can still write a design with
  no checks by hand.
- **A cell may read above its top level.** If that's by no more than the promised rise, it's a slip like
  any other, and uses one of the block's. A higher reading is an impossible level, and `mend` names the
  first such cell of the first block that fails. `choose` never promises a rise of as many steps as the
  cell has levels, so that takes a design written by hand.
- **Measure with levels like the ones that you'll store.** A cell at level 0 can't fall, so data with
  many high levels falls more often than an even pattern does, and can run many times the stated risk.
  For sealed records, measure with an even pattern, whatever they'll hold.
- **A plain block that breaks the promise may be mended to the wrong bytes.** A slip by a multiple of the
  modulus can't be seen at all, unless it passes the top level. Seal your data if you have to know.
- **`mend` only counts the slips that it mends.** As its counts grow, other drifts look rarer than they
  are, and `choose` may drop their protection. So use a test pattern again before you choose again.
- **One wild reading in your counts can put a target out of reach, until you drop it.** `open` counts a
  rebuilt block's drifts however large they are. If a 6 reads 14, the first example's counts gain 1 under
  +8, which no chosen code covers, and `choose` calls 1e-9 out of reach. `drifts.swap_remove(8)` drops it.
- **The available codes** are shortened BCH codes, for cells of 2 to 256 levels. The modulus is a
  prime or a power of two, and at most the number of levels. A block has to be shorter than a power of
  the modulus that's at most 65,536: up to 65,535 cells for 2 and 4, 59,048 for 3, and 15,624 for 5.
  In a short block, or with many slips, every cell may be a check. The rest of each still holds data.

## What's proved
These hold for every design. None covers time or memory, and only those that mention panics rule them
out. The claims are in slips.stet, proved.stet, src/records.stet and src/proofs/writing_back.stet.

### Plain blocks
- **No readings make `mend` panic,** and no bytes make `encode` panic as it works out a block's levels.
- **Cells that haven't slipped give back your bytes,** and then zeros.
- **So do blocks that slipped within the promise, if the BCH decoder finds their true remainders.**
  That it does is only tested. The steps around it are proved: `mend` undoes each slip exactly, and
  unpacks what `encode` packed. That includes a rise past the top level, even one that keeps its
  remainder. It fails then only if a count has no room for as many cells as were read.
- **A level is called impossible only if it's above the top level plus the promised rise,** and it's the
  first such. A block that has one is never mended, or called beyond repair.
- **`encode` and `mend` return only levels that the cells can hold.**
- **A repair stays within the promise,** whatever it's given. No cell is moved further than the promised
  size and direction allow, and no block has more cells moved than were promised. The bytes are those
  that are packed in the repaired cells.
- **Each drift's count grows by just the number of cells that drifted that far,** between the readings
  and the levels that `mend` returns or `count_drifts` is given.

### Choosing a code
A risk here is the figure that the package works out. That it follows from the counts with their extra
rises, and is near the true chance, is only tested.
- **The chosen code meets the target, and no other that meets it holds more bytes.** That covers every
  modulus and strength that `Code.new` accepts, up to a slip in every cell. The target is called out of
  reach only if none meets it.
- **Each modulus is judged with the size and direction that cover the most of the histogram's slips,** of
  those that it can tell apart within a cell, with each rise counted levels / U times. The chosen design
  promises just those.
- **`Code.new` accepts the chosen design,** which holds as many bytes as was said.
- **`choose` fails for too few cells just when** the target is valid, the histogram counts steady cells
  and no slips, and the block's cells divided by that count, in floating point, is above the target.

### Sealed records
**That you get back the bytes that you sealed is only tested.** The proofs cover what `open` does with the
blocks that it finds sound. They don't show that `seal` puts the right bytes, length and id in its blocks,
that a block which slipped within the promise is found sound, or that a lost block is rebuilt rightly.
- **`seal` and `open` never panic,** given 0 or more spares, and return only levels that the cells can
  hold.
- **`seal` fails just when it says above,** and otherwise gives the right number of cells.
- **`open` fails just when** the readings aren't whole blocks or it finds no sound block, apart from a
  count's overflow. It never reports that while each count has room for as many cells as were read.
- **A block is found sound only if** its repair is within the promise, and the repaired cells hold a seal
  that's right for their contents and position.
- **`open` follows the first sound block.** It calls a block mended, with its number of slips, just when
  it's sound and its seal has the same id, length and spares as that one's. The answer is whole just when
  the spares cover the rest.
- **A partial answer has the bytes of each mended data block, at its offset, and no others.** A whole one
  agrees with the bytes and cells of each mended block. Both have the length that's in the seal.
- **A partial answer's cells are as it says above,** block by block. A mended block has its repaired
  levels. That those are the ones that were written is only tested.
- **Opening those cells again follows the same record, and keeps every mended block and every byte,** if
  the mended blocks have the right checks and no block at level 0 is sound. Those two are only tested.
- **The warnings list just the blocks that it says above, in order.** If there are none, the answer has no
  more cells than were read, and each of its blocks that would be found sound for a record that starts
  further on is found sound where it lies too.
- **`open`'s counts grow by just the drifts of the blocks that are counted above,** between the readings
  and the mended or rebuilt levels.

## What's only tested
- **That the BCH decoder finds the true remainders.** It's tested in every field of every modulus at its
  longest block, with up to 530 slips in some, and on every promised reading of 15 small codes.
- **That a block is refused if no stored bytes could have slipped into it.** The proof stops short of
  the repaired cells' checks being right. Those 15 codes refuse every such reading, though the longest
  isn't tried above its top level. In every field, and in codes of up to 530 slips, blocks with five
  kinds of damage have to be refused, or else mended to levels that `encode` writes.
- **That the risks follow from the counts,** since they're worked out in floating point. The choice
  is compared with every design for small blocks, with every modulus and reach for some of up to 65,535
  cells, 256 levels or drifts of 12 steps, and with simulated drift.
- **That the estimate suits sealed records.** With 2 to 16 levels, and heat that pushes every level alike
  by up to two steps, the chance for a sealed record's own cells has to be within twice a target of 1e-3.
  With 4 and 8 levels, slow/long_heat.stet heats and opens 20,000 blocks.
- **That the format is stable.** A separate program in tests/format/ worked out the levels for 444
  designs, which cover every field, every number of levels and each design on this page.
- **That a sealed record comes back.** Rebuilding is tested on every choice of lost blocks among up to 10,
  and on some among 255, up to the largest blocks. Whole answers, partial ones, warnings and counts are
  compared with a model, under eight designs, with blocks that are worn, wiped, moved, missing or foreign.
  Under the same designs and damage, partial answers' cells are written back and opened again.
- **That a neighbor's block is found sound if it slipped within the promise,** and so is listed. Under
  those designs, overlapping records are opened and written back, and have to keep every such block.
- **That no block at level 0 is sound.** Under three designs it's mended to bytes that are all zeros, and
  those unscramble to a length and spares that no record can have.
- **That sealed records use 8 levels evenly under modulus 4.**
- **That they keep their format.** Another program in tests/format/ worked out the blocks of ten records.
- **That a seal catches damage.** The one in four billion isn't measured. It supposes that 32 bits of
  XXH64 behave like random ones, both as a block's check and as a record's id.
- **That the safest of equally roomy codes is chosen.**
- **That `choose`, `Code.new`, `count_drifts` and the rest of `encode` don't panic.** The tests build
  every field. `stet add` reports about 115 guards, which are checked at run time. That includes the ones
  in `mend`, `seal` and `open`, which are proved never to fail there.

## Speed
bench/main.stet measures these, in millions of cells a second on one core of a Xeon with AVX-512.

| Levels | Cells | Modulus | Slips promised | Encode | Mend, no slips | One slip a block | All promised |
|-:|-:|-:|-:|-:|-:|-:|-:|
| 8 | 128 | 2 | 5 | 700 | 600 | 290 | 130 |
| 8 | 1,000 | 2 | 8 | 2,000 | 1,500 | 900 | 350 |
| 8 | 1,000 | 4 | 8 | 1,300 | 1,200 | 750 | 300 |
| 6 | 700 | 3 | 7 | 300 | 340 | 250 | 160 |
| 16 | 600 | 5 | 7 | 420 | 380 | 280 | 150 |
| 16 | 65,535 | 4 | 62 | 470 | 420 | 350 | 100 |

It also opens 255 blocks of 65,535 cells, under a code that promises 385 slips. On an EPYC, that takes under
a second with 64 or 65 slips in each, and about 2 seconds with 278. A code has a table for each of its
first 512 promised slips. With the longest blocks, those take about 130 KB each, and 70 MB at most.

**Thousands of slips are still slow.** Each slip past the 512th takes several times as long to search for,
and the other steps grow with the square of the promise. These are on the same EPYC, with 65,535 cells and
modulus 4:

| Slips promised | `Code.new` | Blocks | Slips in each | `open` |
|-:|-:|-:|-:|-:|
| 385 | 0.1 s | 255 | 385 | 3 s |
| 2,789 | 1 s | 255 | 1 | 8 s |
| 2,789 | 1 s | 255 | 2,490 | 2 min |
| 32,000 | 4 s | 1 | 32,000 | 27 s |

Rebuilding takes time in proportion to a record's bytes times its lost blocks, and sealing to its bytes
times its spares. The worst case, 127 spares among 255 blocks of 65,535 bytes, is sealed and rebuilt in
under a second by slow/half_lost.stet, under a code with no checks.

An unsound block that could be mended is hashed once for each earlier position, to see if it needs a
warning. With 254 such blocks of 65,535 bytes, that adds about a tenth of a second.
