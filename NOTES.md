# Notes

## Rules that must always hold
1. A block with no more than the promised number of slips, each within the promised size and
   direction, gives me back exactly the bytes that I stored, even where a slip carried a cell past its
   top level.
2. Neither writing nor repairing ever gives me a level that my cells can't hold.
3. The chosen code meets my target, judged with the extra rises that README.md gives for its modulus, and
   no available code that does so holds more bytes.
4. My drift counts grow by just what was mended or rebuilt, with every cell counted once. A rebuilt
   block adds nothing if it was missing, was sound for another record, or differs from what was written
   in more than a quarter of its cells.
5. Mending a block never goes beyond the promise. If no stored bytes could have slipped into it within
   the promise, I'm told so, and the program doesn't crash. The promise doesn't limit rebuilding.
6. The same design always lays out cells in the same way, so I can read what I wrote last year. The same
   design, bytes and spares always give the same sealed cells.
7. Every byte that opening gives me was sealed at that offset of one and the same record, but for a
   chance of about one in four billion for each damaged or foreign block.
8. With that exception, my record comes back whole if no more of its blocks drift beyond the promise
   than it has spares.
9. A partial answer can't be mistaken for a whole one.
10. Each mended block's cells come back exactly as they were written, in either answer.
11. Writing a partial answer's cells back loses nothing: opening them gives the same record, with at
    least the bytes that I had.
12. If an answer lists no block, writing its cells back touches only cells that I read, and erases no
    sound block of a record that starts further on. The one exception is a block that's also sound where
    it lies, as a neighbor's is by a chance of one in four billion. Such a block isn't listed.

## Other rules
These are the ones that neither SPEC.md nor README.md gives.

- `choose` refuses, in this order, a target that isn't more than 0 and less than 1, a histogram that
  counts no cells, one with no slips and too few cells, and a target that's out of reach. A drift that's
  listed with a count of 0 is no slip.
- The target is compared with a floating-point risk, so a code whose true risk is exactly the target may
  be passed over.
- Of codes with the same room and the same risk, the one with the smallest modulus is chosen.
- A chosen promise reaches no further than the drifts that were seen, even if the modulus has room for
  more. A drift of as many steps as the cell has levels, or more, counts toward every code's risk.
- An available code holds at least one byte a block. Its field is the smallest that fits the block, and
  its roots start at the power 0 or 1, though other starts would save a check or two in a few strong codes.
- Counts gain no entry for a drift that no cell had.
- `mend` and `open` are all or nothing: if one fails, it returns no bytes and no counts. Either fails at
  the first count that would pass 64 bits. Both count a block's slips in the order of its cells. `open`
  then counts that block's steady cells, while `mend` counts all the steady cells after its last block.
- A record is known by its bytes and its number of spares. Sealing both again makes the same record, so
  the older copy's blocks still count as its own. The same bytes with other spares are another record.
- A partial answer's pieces are in order, and aren't joined even where two adjoin. There are none if only
  spares are left.
- Under a code whose blocks have no room beside a seal, no block is sound.
- A negative number of spares is the caller's mistake, and panics.
