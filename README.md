# slips

This package keeps your bytes safe in cheap memory whose cells each hold one of several levels. Heat
nudges such a cell by a step or two, which is called a slip. You measure how your memory drifts, and the
package picks the code that holds the most data while it mends the slips that really happen.

## An example
Add the package to a project with `stet add PATH/TO/THIS/FOLDER meter/slips`. Then put this in
src/main.stet, and run it with `stet run src/main.stet`.

```stet
import meter/slips { Code, Shape }

fn main() {
  // Measure. Write a test pattern, and read it back later. Here 340 cells fell, and 85 rose.
  pattern = List.filled_by(100_000, cell => u8(cell % 8))
  var aged = copy pattern
  for i in 0..340 { aged[8 * i + 3] -= 1 }
  for i in 0..85 { aged[8 * i + 4] += 1 }
  drifts = slips.count_drifts(pattern, aged)

  // Choose. At most one block in a billion may slip by more than the code can mend.
  choice = slips.choose(Shape { levels: 8, cells: 240 }, drifts, max_risk: 1e-9)
  code = Code.new(choice.design)
  Console.print("{choice.capacity} bytes a block, and up to {choice.design.promise.slips} slips")

  // Seal. This gives a level for each cell, in four blocks of data and two spares.
  var memory = code.seal("bay 12 paid until 14:30\n".repeat(8), spares: 2)
  memory[5] += 1            // One cell slips,
  memory[480..720].fill(0)  // and a whole block is wiped.

  // Open.
  opened = code.open(memory, drifts)
  Console.print("{opened.blocks[..4]}")
  fresh = match opened.contents {
    :whole(bytes, cells) => {
      Console.print("all {bytes.size} bytes are back")
      cells
    }
    :partial(length, pieces, cells) => {
      for piece in pieces {
        Console.print("{piece.bytes.size} of {length} bytes, at {piece.offset}")
      }

      cells
    }
  }

  // Write back, so that slips don't pile up, unless that may erase something.
  if opened.warnings.is_empty() { memory[..fresh.size].copy_from(fresh) }
  for warning in opened.warnings {
    Console.print("look at block {warning.block}: {warning.reason}")
  }
}
```

It prints this:

```text
74 bytes a block, and up to 11 slips
[mended(1), mended(0), rebuilt, mended(0)]
all 192 bytes are back
```

**Keep `choice.design`.** The cells don't store it, and only the same design can read them.

## Sealed records or plain blocks?
**Use a sealed record, as the example does, if you have to know that your bytes are right.** Memory may do
things that your test pattern never showed. A sealed record notices the blocks that this spoils, rebuilds
as many as it has spares, and knows its own length. It costs 12 bytes of each block, and has at most 255
blocks with its spares.

**Use plain blocks if you can't spare those bytes, or check your data in another way.** You write them with
`encode`, and read them with `mend`. A plain block that slips by more than its code promises may be mended
to the wrong bytes with no warning. demo/main.stet shows them in use.

| Call | What it does |
|-|-|
| `count_drifts(written, readings)` | It counts the cells that drifted by each amount, in a histogram. It panics if the two sizes differ. |
| `choose(shape, drifts, max_risk)` | It returns the design that holds the most bytes while meeting the target, with its capacity and risk. Of equally roomy ones, it takes the safest. |
| `Code.new(design)` | It builds a design's tables. You can also write a `Design` by hand. |
| `code.capacity()` | It says how many bytes a plain block holds. |
| `code.seal(bytes, spares)` | It returns the levels of a record's data blocks, and then of its spares. |
| `code.open(readings, drifts)` | It returns the record, whole or in part, with levels to write back, warnings, each block's state and the updated histogram. |
| `code.encode(bytes)` | It returns the levels of as many plain blocks as are needed. Zeros fill up the last one, so keep your data's length. |
| `code.mend(readings, drifts)` | It returns the bytes, the repaired levels and the updated histogram. If a block is beyond repair, it fails and says which, so mend a block at a time to save the others. |

## Measuring and choosing
A code's *promise* is a number of slips for each block, and how far each may go down or up. Its *risk* is
the chance that one block breaks the promise, if cells drift independently and as your histogram says.

A code protects only the remainder of each level under a small number, its *modulus*, and works out a
slip from the corrected remainder. A check takes up only its cell's remainder, so the rest of that cell
holds data too, even in a block whose cells are all checks. A slip by a multiple of the modulus keeps its
remainder, so a plain block can't see it unless it passes the top level.

- **Measure plenty of cells.** A drift that the histogram lacks gets no protection, and one slip is enough
  for a histogram to be taken at its word, however small it is. With no slips, `choose` fails with
  `too_few_cells` unless it has `cells / max_risk` steady cells, which is 240 billion in the example. You
  can still write a design with no checks by hand.
- **Measure with levels like the ones that you'll store.** A cell at level 0 can't fall, so plain data with
  many high levels can run many times the stated risk. Sealed bytes are scrambled, and use the levels about
  as random bytes do, so measure for them with an even pattern.
- **Use a test pattern again before you choose again.** `mend` counts only the slips that it mends, and
  `open` doesn't count blocks that stay lost. As those counts grow, other drifts look rarer than they are,
  and `choose` may drop their protection.
- **One wild reading in your counts can put a target out of reach.** If a 6 reads 14 in a block that's
  rebuilt, the counts gain 1 under +8. `choose` never promises a rise of as many steps as a cell has
  levels, so the example's target is then out of reach, until you call `drifts.swap_remove(8)`.
- **A modulus that doesn't divide the levels is judged on extra rises.** Let U be the largest multiple of
  the modulus that's at most the number of levels. A check cell takes only the lowest U levels, so it has
  more room to rise than a test pattern's cells do. So each rise counts levels / U times, unrounded, in the
  promise and the risk, and the extra comes from the steady cells while any are left. With 5 levels and
  modulus 2, 96,000 steady cells and 4,000 rises count as 95,000 and 5,000.
- **The risk is an estimate,** since a histogram can't say which levels drift. It also leaves out that data
  leans a little toward the low levels, unless their number is a power of two. With 5 levels and no checks,
  the top one gets 19% of the cells.
- **A cell may read above its top level.** If that's by no more than the promised rise, it's a slip like any
  other, and uses one of the block's. A higher reading is an impossible level, and `mend` names the first
  such cell of the first block that fails.
- **The available codes are shortened BCH codes, for cells of 2 to 256 levels.** The modulus is a prime or a
  power of two, and at most the number of levels. A block has to be shorter than a power of the modulus
  that's at most 65,536. That allows 65,535 cells for moduli 2 and 4, 59,048 for 3, and 15,624 for 5.

## Opening a record
The readings have to start at the record's first block. A block is *sound* if it's mended within the
promise, and its seal shows that those contents were sealed at that position.

- **The first sound block decides which record is opened.** The record's blocks that are unsound, missing
  from the readings or sealed for another record are lost. Blocks past its end are ignored.
- **The answer is whole if no more blocks are lost than there are spares.** Otherwise it's partial, and has
  the record's length and each data block that's left.
- **The counts gain the drifts of mended blocks, and those of rebuilt ones however large.** A rebuilt block
  adds nothing if it was missing, was sound for another record, or differs from what was written in more
  than a quarter of its cells. The quarter is a guess at where overwriting begins, so heavier drift isn't
  counted, and a write that was cut short may be.
- **`seal` fails** if a block holds 12 bytes or fewer, or else if there would be over 255 blocks. **`open`
  fails** only for readings that aren't whole blocks, no sound block, or a count's overflow, in that order.
- **Each damaged or foreign block has a chance of about one in four billion** of passing for one of the
  record's own, and then the answer may have wrong bytes. A seal is no defense against a forger, and the
  scrambling keeps nothing secret.
- **An older record can show through a newer one that has no sound block.** It's opened instead, and may
  even be whole. Put a sequence number in your bytes if you have to know.

## Writing back
Either answer has cells for all of the record's blocks, and no others. In a partial one, mended blocks are
as they were written, missing ones are at level 0, and other lost ones are as they were read. Opening those
cells gives the same record, with at least the same bytes.

No cell can be written above the top level, so a lost block's reading that's higher comes back as the top
level, and may later be counted as drift. If that would let another record's block decide which record is
opened, those cells get level 0, or failing that the whole block does. So keep the readings if you want to
study such a block.

The answer's `warnings` list, in order, the blocks that you should look at first. If there are none, writing
back touches only cells that you read, and erases no sound block of a record that starts further on.
Otherwise write back at most the blocks that are `mended`, and go by each warning's reason:
- **`missing` means that the readings end before this block,** so it may be healthy. Read as many blocks as
  `opened.blocks` has, and open them again. If the memory ends there, seal the bytes again where they fit.
- **`sound_earlier` means that the block is unsound where it lies, but would be sound at an earlier
  position.** It may belong to a record that starts further on, and the one that was opened may be an old
  one that shows through. Open the readings from block 1, then from block 2, and so on up to this one. If
  that finds a record that you want, move one of the two before you write back. If not, go ahead.

**A worn block, a plain block or other data isn't noticed, and writing back erases it.** Other data includes
a record under another design, or one that starts partway through a block. Nor is a block listed if it's
sound where it lies, as an older record's is, and as a neighbor's is by a chance of one in four billion.

## What's proved
The compiler proves these for every design. None covers time or memory, and only those that mention panics
rule them out.

**Plain blocks**
- Cells that haven't slipped give back your bytes, and then zeros.
- So do blocks that slipped within the promise, even past the top level, if the BCH decoder finds their
  true remainders. `mend` then fails only if a count has no room for as many cells as were read.
- A repair stays within the promise, whatever it's given, and the bytes are those that the repaired cells
  hold.
- `encode` and `mend` return only levels that the cells can hold.
- A level is called impossible only if it's above the top level plus the promised rise, and it's the first
  such. A block that has one is never mended, or called beyond repair.
- Each drift's count grows by just the number of cells that drifted that far, between the readings and the
  levels that `mend` returns or `count_drifts` is given.
- No readings make `mend` panic, and no bytes make `encode` panic as it works out a block's levels.

**Choosing a code,** where a risk is the figure that the package works out
- The chosen code meets the target, and no other modulus or strength that meets it holds more bytes. The
  target is called out of reach only if none meets it.
- Each modulus is judged with the size and direction of slip that cover the most of the histogram, with its
  extra rises, of those that it can tell apart. The chosen design promises just those.
- `Code.new` accepts the chosen design, which holds as many bytes as was said.
- `choose` fails for too few cells just when the target is valid, only steady cells were counted, and the
  block's cells divided by their count, in floating point, is above the target.

**Sealed records,** where the proofs cover what `open` does with the blocks that it finds sound
- `seal` and `open` never panic, given 0 or more spares, and return only levels that the cells can hold.
- They fail just when this page says, and `seal` otherwise gives the right number of cells. `open` reports
  no overflow while each count has room for as many cells as were read.
- A block is found sound only if its repair is within the promise, and the repaired cells hold a seal
  that's right for their contents and position.
- `open` calls a block mended, with its number of slips, just when it's sound for the first sound block's
  record. The answer is whole just when the spares cover the rest.
- A partial answer has the bytes of each mended data block, at its offset, and no others. A whole one agrees
  with the bytes and cells of each mended block. Both have the length that's in the seal.
- A partial answer's cells are as this page says, where a mended block has its repaired levels. Opening them
  follows the same record, and keeps every mended block and every byte, if the mended blocks have the right
  checks and no block at level 0 is sound.
- The warnings list just the blocks that this page says, in order. If there are none, the answer has no more
  cells than were read, and each of its blocks that would be found sound for a record that starts further on
  is found sound where it lies too.
- `open`'s counts grow by just the drifts of the blocks that this page says are counted, between the readings
  and the mended or rebuilt levels.

## What's only tested
- **The BCH decoder finds the true remainders.** It's tried in every field at its longest block, with up to
  530 slips in some, and on every promised reading of 15 small codes.
- **A mended block has the right checks, so one that no bytes could have slipped into is refused.** Those 15
  codes refuse every such reading, though the longest isn't tried above its top level. Every field gets five
  kinds of damage.
- **A sealed record gives back the bytes and levels that you sealed.** No proof shows that `seal` fills its
  blocks rightly, that a block which slipped within the promise is found sound, even a neighbor's, or that a
  lost one is rebuilt rightly. Answers are compared with a model under eight designs, with worn, wiped, moved,
  missing and foreign blocks, and are written back. Rebuilding is tried on every choice of lost blocks among
  up to 10, and on some among 255.
- **A seal catches damage, and no block at level 0 is sound.** The one in four billion isn't measured. It
  supposes that 32 bits of XXH64 behave like random ones, both as a block's check and as a record's id.
- **The risks follow from the counts, and the safest of equally roomy codes is chosen.** Choices are compared
  with slow searches, up to 65,535 cells and 256 levels, and with simulated drift.
- **The risk suits sealed records.** With 2 to 16 levels, and heat that pushes every level alike by up to two
  steps, their chance has to be within twice a target of 1e-3. They use 8 levels evenly under modulus 4.
- **The format is stable.** Separate programs in tests/format/ worked out the levels for 444 designs, which
  cover every field and number of levels, and the blocks of ten sealed records.
- **`choose`, `Code.new`, `count_drifts` and the rest of `encode` don't panic.** `stet add` reports about 115
  guards that are checked at run time, including those in `mend`, `seal` and `open`, which are proved to hold.

## Speed
bench/main.stet measures these, in millions of cells a second. All the times here are for one core of an EPYC.

| Levels | Cells | Modulus | Slips promised | Encode | Mend, no slips | One slip a block | All promised |
|-:|-:|-:|-:|-:|-:|-:|-:|
| 8 | 128 | 2 | 5 | 1,000 | 860 | 370 | 160 |
| 8 | 1,000 | 2 | 8 | 2,500 | 2,400 | 1,300 | 480 |
| 8 | 1,000 | 4 | 8 | 1,900 | 1,900 | 1,000 | 380 |
| 6 | 700 | 3 | 7 | 590 | 680 | 470 | 240 |
| 16 | 600 | 5 | 7 | 950 | 930 | 550 | 250 |
| 16 | 65,535 | 4 | 62 | 510 | 490 | 420 | 150 |

**Thousands of slips in a block are slow.** A code has a table for each of its first 512 promised slips, and
those take 70 MB at most. Each further slip takes several times as long to find, and the other steps grow
with the square of the promise. These records have blocks of 65,535 cells, under modulus 4:

| Slips promised | `Code.new` | Blocks | Slips in each | `open` |
|-:|-:|-:|-:|-:|
| 385 | 0.1 s | 255 | 65 | 0.7 s |
| 385 | 0.1 s | 255 | 385 | 3 s |
| 2,789 | 1 s | 255 | 1 | 8 s |
| 2,789 | 1 s | 255 | 2,490 | 2 min |
| 32,000 | 4 s | 1 | 32,000 | 27 s |

Sealing takes time in proportion to a record's bytes times its spares, and rebuilding to its bytes times its
lost blocks. The worst case, 127 spares among 255 of the largest blocks, takes under a second with no checks.
Looking for warnings adds about a tenth of a second at most.

## Where things are
| Place | What's there |
|-|-|
| slips.stet, records.stet | These are the interface and its claims. The second is for sealed records. |
| src/ | These are the workings, each with its own claims and any tests beside it. The steps of `open` are in src/records/. |
| src/proofs/ | reading_back.stet and writing_back.stet have the theorems about several calls. Each other file has the lemmas for the file of that name in src/. |
| proofs/found/ | The prover saves its long searches here. |
| tests/ | These test the interface, with a file for each subject. |
| test/, slow/ | These scripts run the example above and the largest inputs. Build and run those in slow/ by hand. |
| support/ | The tests, the scripts and bench/ share these helpers. |

To check a change, run `stet prove --thorough`, and then `stet test --thorough --scripts`. NOTES.md has the
rules that must always hold, and the finer points.
