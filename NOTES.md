# Notes

## Open questions
- **Should a block be listed if it's sound both where it lies, for another record, and at an earlier
  position?** A neighbor's block is so by a chance of one in four billion. Rule 12 would have it listed,
  but the ticket lists only blocks that are unsound where they lie, and "no others". For now it isn't.

## Rules that must always hold
1. A block with no more than the promised number of slips, each within the promised size and
   direction, gives me back exactly the bytes that I stored, even where a slip carried a cell past its
   top level.
2. Neither writing nor repairing ever gives me a level that my cells can't hold.
3. The chosen code meets my target, judged with the extra rises that README.md gives for its modulus, and
   no available code that does so holds more bytes.
4. My drift counts grow by just what was mended or rebuilt, with every cell counted once. A rebuilt
   block adds nothing if it was missing, was sound for another record, or differs from what was written
   in more than a quarter of its cells.
5. Mending a block never goes beyond the promise. If no stored bytes could have slipped into it within
   the promise, I'm told so, and the program doesn't crash. The promise doesn't limit rebuilding.
6. The same design always lays out cells in the same way, so I can read what I wrote last year. The same
   design, bytes and spares always give the same sealed cells.
7. Every byte that opening gives me was sealed at that offset of one and the same record, but for a
   chance of about one in four billion for each damaged or foreign block.
8. With that exception, my record comes back whole if no more of its blocks drift beyond the promise
   than it has spares.
9. A partial answer can't be mistaken for a whole one.
10. Each mended block's cells come back exactly as they were written, in either answer.
11. Writing a partial answer's cells back loses nothing: opening them gives the same record, with at
    least the bytes that I had.
12. If an answer lists no block, writing its cells back touches only cells that I read, and erases no
    sound block of a record that starts further on. The open question has the one exception.

## Other rules
- Of codes that hold the same number of bytes, the one with the lowest risk is chosen.
- The target is the chance for one block, for data that drifts like the test pattern. It isn't for the
  worst data.
- The target is compared with a floating-point risk, so a code whose true risk is exactly the target may
  be passed over.
- An available code's field is the smallest that fits the block, and its roots start at the power 0 or
  1, though other starts would save a check or two in a few strong codes.
- A promise reaches no further than the drifts that were seen, even if the modulus has room for more.
- A chosen code never promises a rise of as many steps as the cell has levels. A drift of that many, or
  more, counts toward every code's risk.
- The target has to be more than 0 and less than 1, and a histogram that counts no cells is refused.
- A histogram with no slips is refused for too few cells after those two checks, and before the target
  is called out of reach. A drift that's listed with a count of 0 is no slip.
- A code has to hold at least one byte a block.
- A plain block spends no room on a checksum, so a repair beyond the promise may give wrong bytes with
  no failure.
- `mend`'s counts are a histogram that `choose` accepts, though they never gain a drift that the code
  can't mend.
- `mend` is all or nothing: if it fails, it returns no bytes and no counts. It also fails if a count
  would pass 64 bits.
- A record is known by its bytes and its number of spares. Sealing both again makes the same record, so
  the older copy's blocks still count as its own. The same bytes with other spares are another record.
- A partial answer has a piece for each data block that isn't lost, in order, even where two adjoin. It
  has none if only spares are left.
- A partial answer has a level for every cell of the record, spares included, and none past its end. A
  missing block is all level 0. Any other lost block is as it was read, even if it's another record's,
  except that a cell that read above the top level gets the top level.
- Lowering those cells can make a block sound again. If it comes before the first mended block and would
  be sound for another record, that record would be opened next time. So those cells get level 0 instead,
  and if the block would still be sound for another record, all of its cells do.
- Under a code whose blocks have no room beside a seal, no block is sound.
- If opening fails for a count's overflow, it returns no bytes and no counts.
- A negative number of spares is the caller's mistake, and panics.
