# Notes

## Open questions
- **Should `choose` promise a rise of as many steps as the cell has levels?** It doesn't, so such a drift
  counts toward every code's risk. But `mend` repairs one under a design that's written by hand, such as
  8 levels, modulus 8 and a rise of 8. So a histogram with such rises may be told that its target is out
  of reach, though that design would meet it. The alternative is to let `choose` reach that far.

## Rules that must always hold
1. A block with no more than the promised number of slips, each within the promised size and
   direction, gives me back exactly the bytes that I stored, even where a slip carried a cell past its
   top level.
2. Neither writing nor repairing ever gives me a level that my cells can't hold.
3. The chosen code meets my target, and no available code that meets it holds more bytes.
4. My drift counts grow by just what was repaired, with every cell counted once.
5. A repair never goes beyond the promise. If no stored bytes could have slipped into this block
   within it, I'm told so, and the program doesn't crash.
6. The same design always lays out cells in the same way, so I can read what I wrote last year.

## Other rules
- Of codes that hold the same number of bytes, the one with the lowest risk is chosen.
- The target is the chance for one block, for data that drifts like the test pattern. It isn't for the
  worst data.
- The target is compared with a floating-point risk, so a code whose true risk is exactly the target may
  be passed over.
- An available code's field is the smallest that fits the block, and its roots start at the power 0 or
  1, though other starts would save a check or two in a few strong codes.
- A promise reaches no further than the drifts that were seen, even if the modulus has room for more.
- A drift of as many steps as the cell has levels, or more, counts toward every code's risk.
- The target has to be more than 0 and less than 1, and a histogram that counts no cells is refused.
- A histogram with no slips is refused for too few cells after those two checks, and before the target
  is called out of reach. A drift that's listed with a count of 0 is no slip.
- A code has to hold at least one byte a block.
- A block spends no room on a checksum, so a repair beyond the promise may give wrong bytes with no
  failure.
- `mend`'s counts are a histogram that `choose` accepts, though they never gain a drift that the code
  can't mend.
- `mend` is all or nothing: if it fails, it returns no bytes and no counts. It also fails if a count
  would pass 64 bits.
