# Notes

## Open questions
- **Should `mend`'s counts be used to choose again?** They can be, but they never gain a drift that the
  code can't mend. One fall of two levels in a million cells was diluted until `choose` dropped it, and
  stated a risk of 7e-7 for a true 2e-4. The alternative is a separate type that `choose` won't take.
- **Should the target hold for the worst data?** It holds for data that drifts like the test pattern.
  With 1% of raised cells falling, blocks of 0xff were lost 2 times as often as stated in 8 levels, and
  24 times in 2. The alternative is a histogram for each level, and choosing for the worst one.
- **Should a repair beyond the promise be caught?** No room is spent on that. Under modulus 2 and a
  promise of falls, a single rise usually gives wrong bytes with no failure, and is counted as a fall.
  The alternative is a checksum in each block.
- **What is "the target"?** It's taken to be the greatest chance, for one block, that its slips break
  the code's promise. The chance supposes that cells drift independently, as the histogram says.
- **Which codes are "available"?** Shortened BCH codes on the remainders, with a modulus that's a
  prime or a power of two and no more than the number of levels, in a field of at most 65,536 elements.
  The field is the smallest that fits the block, and the roots start at the power 0 or 1. Other starts
  would save a check or two in a few strong codes, but a design would have to record them.

## Rules that must always hold
1. A block with no more than the promised number of slips, each within the promised size and
   direction, gives me back exactly the bytes that I stored, even where a slip carried a cell past its
   top level.
2. Neither writing nor repairing ever gives me a level that my cells can't hold.
3. The chosen code meets my target, and no available code that meets it holds more bytes.
4. My drift counts grow by just what was repaired, with every cell counted once.
5. A repair never goes beyond the promise. If no stored bytes could have slipped into this block
   within it, I'm told so, and the program doesn't crash.
6. The same design always lays out cells in the same way, so I can read what I wrote last year.

## Other rules
- Of codes that hold the same number of bytes, the one with the lowest risk is chosen.
- The target is compared with a floating-point risk, so a code whose true risk is exactly the target may
  be passed over.
- A promise reaches no further than the drifts that were seen, even if the modulus has room for more.
- A drift of as many steps as the cell has levels, or more, counts toward every code's risk.
- The target has to be more than 0 and less than 1, and a histogram that counts no cells is refused.
- A histogram with no slips is refused for too few cells after those two checks, and before the target
  is called out of reach. A drift that's listed with a count of 0 is no slip.
- A code has to hold at least one byte a block.
- `mend` is all or nothing: if it fails, it returns no bytes and no counts. It also fails if a count
  would pass 64 bits.
