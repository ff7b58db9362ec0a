# Reviews

## 2027-01-09, at 4b696ea
**No bug was found.** All of this was tried from a separate program that added the package:
- About 160,000 random designs, with 2 to 256 levels and up to 65,000 cells. Blocks had just the promised
  slips, a few more, or larger ones, scattered or in bursts at either end. Each within the promise came
  back exactly, and each other was refused or mended within the promise to levels that `encode` writes.
- Sealed records under those designs, through up to four rounds of damage and writing back, with worn,
  wiped, missing, too high and older blocks. Every answer was as README.md says, and no writing back lost
  a byte or changed the record.
- `choose` on 3,000 random histograms, with counts up to 64 bits and targets down to 1e-200, against a
  separate search in 260-digit arithmetic. Every capacity, risk and failure agreed.
- README.md's two examples, the use of levels by sealed records, and the times of the largest records.

### For the owner to decide
README.md or NOTES.md names each of these gaps, but each could hurt. "The meter's design" is 8 levels, 240
cells, modulus 4, 11 slips, down 1, up 1. "The log" is the bytes 0 to 199, sealed under it with 2 spares.

1. **Writing back can replace a newer record with an older one.** Seal "hello" with no spares over the
   log's block 0, and let 12 of its cells fall. `open` gives the log, whole, with block 0 rebuilt. README.md
   warns of that, but its example then writes the cells back, which erases what was left of "hello".
2. **The stand-ins for a high reading can count against the newer record** (see the open question in
   NOTES.md). They keep the block in front from taking over, but after an overwrite that block is the newer
   one. Seal "hello" over block 0 of the same 200 bytes with no spares, and let its first 7 read 9. The
   answer is the old record in part, and that cell comes back as 0. With the top level there, "hello"
   would open whole. Under 2 levels, 150 cells, modulus 2, 2 slips, down 1, up 1, one reading of 3 gets
   the newer record's whole block wiped.
3. **Writing back after a short read wipes good blocks.** Give `open` only the first 720 cells of an
   undamaged log. Its cells have level 0 for blocks 3 to 5, as the ticket asks, so writing them back loses
   bytes 186 to 199 for good. The answer calls those blocks lost, just as if they had been read and were
   damaged, and README.md's example writes back regardless.
4. **A large record can take minutes to open,** since over 64 slips in a block take the slower search.
   These are 255 blocks of 8 levels, under the code that `choose` gives for 1e-9. Every answer was right.

   | Cells | Falls, rises | Slips promised | `seal` | `open` |
   |-:|-|-:|-:|-:|
   | 4,096 | 3%, 0.8% | 234 | 0.04 s | 1 s |
   | 65,535 | 0.34%, 0.085% | 385 | 0.4 s | 35 s |
   | 32,768 | 3%, none | 1,174 | 0.15 s | 50 s |
   | 65,535 | 3%, 0.8% | 2,789 | 6 s | 6 min |

   Under the second, 64 slips a block open in 0.75 s, and 65 in 7 s. Under the third, memory that's all at
   level 7 takes 66 s to open. A scratch copy without the limit of 64 opened the last three in 2.5 s, 10 s
   and 70 s, with larger tables.
5. **A stand-in can later be counted as drift.** Give the log's first 960 cells, with cell 7, a 6, reading
   200. It's written back as 7, and the next opening counts a rise by one that never happened.

These were settled in earlier tickets, and still act as README.md warns:
- 999 steady cells and 1 fall get a stated risk of 2e-10. If 0.08% really fall and 0.02% rise, 147 of
  4,000 plain blocks come back wrong with no failure.
- With 4 levels and 2% falling, plain blocks of 0xff break the promise 11 times as often as was stated.
- Under the meter's design, a plain block with one fall by 4 gives wrong bytes with no failure.
- A rebuilt block with 60 of 240 cells changed is counted, and one with 61 isn't.

## 2027-01-09, at 73a86e8
**One bug was found.** This review looked where the one above didn't, from callers in Stet and Python.

### Bug: under some chosen codes, sealed blocks are lost many times as often as the target allows
**Input.** Cells have 4 levels, and a block has 2,000. Heat raises 4% of cells by one and 1% by two, but
never past the top level. An even test pattern, like the demo's, then gives 96,250 steady, 3,250 under +1
and 500 under +2. For a target of 1e-3, `choose` gives modulus 3, 103 slips, down 0, up 2, and a risk of
7e-4. Seal 26,500 bytes of 0xff with no spares. Heat a fresh copy of its 100 blocks and open it, 200 times.

**Right answer.** About 14 of those 20,000 blocks are lost, or else README.md warns that the risk doesn't
hold for such a code. The ticket for sealed records (0bc236d) has even 0xff use the levels about as random
bytes do, "so that the stated risk applies to them", and README.md says that "sealed records use the
levels evenly".

**What happened.** 624 were lost, which is 31 times the target. The top level was in 14% of the record's
cells, and each other level in 29%. The same heat took just 14 of 20,000 blocks of the pattern past the
promise. No wrong byte came back. Other shapes do it too, with 100 blocks of 0xff and the same target:

| Levels | Cells | Rises by one, two | Steady, +1, +2 | Modulus, slips | Blocks | Stated | Lost |
|-:|-:|-|-|-|-:|-:|-:|
| 8 | 2,000 | 4%, 1% | 95,625, 3,625, 750 | 3, 117 | 20,000 | 17 | 150 |
| 5 | 1,000 | 5%, none | 96,000, 4,000, 0 | 2, 60 | 40,000 | 38 | 608 |

At a target of 1e-9, the chance worked out from the sealed cells is 330 times the target with 4 levels,
and 110 times with 8. It stayed close to the stated risk where cells mostly fell, and where the modulus
divided the number of levels.

NOTES.md limits the target to data that drifts like the test pattern, and README.md says to measure with
levels like the stored ones. I still count it, since README.md tells a user that an even pattern is like
a sealed record, and only warns of high levels.

### Also tried, with no fault found
- About 1,100 random designs, through `encode`, `mend`, `choose`, `seal` and `open`. The output was the
  same from the plain, development, `--min`, `--no-avx512`, Wasm and JavaScript builds, and under valgrind.
- A power cut at every cell of a sealed write, over an older record and over erased memory, and then
  writing back: 338,000 openings under five designs.
- Sealed records opened under the wrong design, 328,000 times. None gave a wrong byte.
- 9,300 small designs written by hand, with promises of up to 65,535 slips and 255 steps. Their 558,000
  readings were compared with a search of everything that could have been stored.
- Targets from 5e-324 to 0.999999 against exact fractions, and the times of `choose` (at most 0.05 s) and
  `Code.new` (7 s) for 440 shapes and histograms.
- As a dependency: a release, `stet prove deps`, a design and counts saved as JSON, and a constant `Code`
  that 200 tasks share.

### For the owner to decide
These follow from rules that README.md gives. The meter's design and the log are as above.

6. **One wild reading can stop `choose` for good.** Let the log's cell 7, a 6, read 14, and open it with
   README.md's histogram. The record is whole, and the counts gain 1 under +8. `choose` then calls 1e-9 out
   of reach, until the user drops that count or has counted some 240 billion cells.
7. **A write that's cut short is counted as drift.** Let the log's last 20 cells read 0, and open it with
   the same histogram. The counts gain falls of up to 7, and the next choice holds 66 bytes, down from 74.
8. **Gap 1 can also erase a healthy neighbor.** Seal "hello" over the log's block 0, and "world" as a record
   of its own over block 1, with no spares. Let 12 cells of "hello" fall. Opening from block 0 gives the
   log, whole, and writing its cells back erases "world", which had no slips.
