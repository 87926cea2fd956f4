# Reviews

## 2027-01-08, at 910ad92

Two bugs, both with `--zones`. None was found in `--lost`, or without zones.

### What was tried
- About 270,000 generated trials, mostly small, for crashes. They had rocks, unequal zones, scarce
  references and blocks of 2 to 12.
- 4,000 zoned trials of 40 to 200 varieties, against the rules for references, replicates and even zones.
- 6,415 losses of plots and blocks. The exit code, CSV, labels, map, seed table, withdrawn packets and
  efficiency factor all matched a separate model.
- 200 and 1,000 varieties in up to 24 zones. The slowest took 32 s, with 1,000 in blocks of four.
- Odd names and CSV, byte-order marks, a list cut short or with its heading twice, odd values of
  `--lost`, the largest options and a full disk.

### Bug 1: a smaller zone's blocks go without references, though there's seed and ground for them

    rows() { yes "$2" | head -n "$1"; }
    { rows 12 WWWWWWWWWWWWWWWWWWWWWWWW; rows 12 DDDDDDDDDDDDDDDDDDDDDDDD; } > field.txt
    { rows 12 AAAAAAAAAABBBBBBBBBBBBBB; rows 12 CCCCCCCCCCDDDDDDDDDDDDDD; } > zones.txt
    { echo variety,seeds,reference; seq -f R%g,20000,yes 3; seq -f V%g,400, 197; } > list.csv
    tmp/main field.txt list.csv --zones zones.txt --seeds-per-plot 20 --random-seed 1 \
      --references-per-block 2 --print report

**The right answer** has two references in nearly every block, and no block without one. Each treatment
has 264 plots in 34 blocks, so its 197 other varieties leave 67 plots for references. NOTES.md says "A
small zone keeps room for its references, so it may get fewer other plots than it could hold", and
README.md promises the references "as seed and ground allow".

**The program** exits with 0, and each reference has over 19,000 seeds left:

                                          watered    dry
      with 0 references                         2      2
      with 1 reference                         12     12
      with 2 references                         7      7
      with 3 references                        13     13

Zone A has 12 reference plots for 14 blocks, and zone B has 53 for 20. C and D are the same. W8, W12,
D2 and D5 have none, while two other varieties get a second plot under each treatment. The efficiency
factor is 0.556. Without `--zones`, every block has two references, and it's 0.672. Asking for just one
reference per block gives every block at least one.

Random seeds 2 to 5 also leave four blocks with none. Five of the 4,000 zoned trials had such a block
despite ample reference seed, all with two references asked for.

### Bug 2: a zoned trial with scarce references crashes

    printf '%s\n' WWDD WWdD WWdD WWDD WWDD WWDd WWDD WWdD WWDD > field.txt
    printf '%s\n' AANN AANN AANN EERR EERR EERR EERR EERR IIVV > zones.txt
    printf '%s\n' variety,seeds,reference R1,4,yes R2,4,yes V3,4, > list.csv
    tmp/main field.txt list.csv --zones zones.txt --seeds-per-plot 1 --random-seed 1 --replicates 3

**The right answer** is a layout. The same trial gets one with random seed 2, or with `--replicates 2`,
and replicates are meant to give way when seed runs short.

**The program** prints no layout, and exits with 101:

    stopped: Requires at src/zone_allocation.stet:29 (Stock.assign: require @packets_left(variety) > 0)

It's rare: two generated trials crashed, both tiny. The other has three rows of nine W in zones
`AAAAABCDD`, over three of nine D in `EEEEEFGHH`. It lists references with 5, 7 and 500 seeds and then
another variety with 20, and takes `--seeds-per-plot 1 --random-seed 1 --block-size 2 --replicates 4
--references-per-block 2`.

### Known gaps, for the owner to decide
- **`--lost` refuses most real washouts.** This is the open question in NOTES.md, and it reaches further
  than single plots. In the README's example, losing any one of the 34 sown rows is refused, as is any
  one of the 98 blocks. So is `--lost 1,8` alone. She then gets no map, labels or report, and following
  the message's advice for that plot changes 382 of the 777 packets that she has filled.
- **Sheets from before and after a loss have the same layout code,** as the ticket asks. With
  `--lost 2,5` it's still Le45f9185, so an old CSV that lists the lost plot seems to match the new map.
- **`--lost` can't tell if the rest of the command has changed.** In the example, `--lost 2,5` withdraws
  packet 39, but packet 137 with `--plant-along columns`. Only the layout code warns her.
- **The layout code doesn't cover which varieties are references.** Two lists that starred different
  varieties got the same code, though their labels and CSV differ.
- **Zones may stay uneven when a reference is short of seed.** Six of the 4,000 trials were uneven with
  ground to spare. In one, a zone with 25 spare plots had 36 other plots, and another had 41.

Two more gaps are as NOTES.md has settled them. Six rows of three plots hold 14 varieties, but are
refused with alleys between the rows. The names 007 and MAR12 reach the CSV as they are, where a
spreadsheet may convert them.

## 2027-01-08, again, at 6de5aad

No new bug was found. Both bugs above still happen.

### What was tried
- 3,000 trials of 12 to 200 varieties on strips, checkerboards and circular fields, with and without
  zones, against the rules for block sizes, references and replicates.
- About 9,800 more, mostly in zones, for how each reference is shared among the blocks and zones.
- 3,707 trials with just the seed that a known layout had used. None was refused.
- 600 trials against builds from before `--zones` and before `--lost`. Every printout was the same.
- 2,000 random seeds on one trial, with and without zones. Each gave a different map, and no plot
  favored any of the non-reference varieties (chi-squared 1,538 and 1,558, where 1,530 is expected).
- Designs whose best answer is known. Without zones, it found the balanced ones for 7, 9, 13 and 16
  varieties. Its efficiency factor came within 0.01 of each square lattice tried, up to 196 varieties.
- Blocks of 2 to 200, up to 999 replicates, 26 zones, and 40,000 plots with a buffer of 30. The slowest
  took 8 s with 200 varieties, and 50 s with 1,000 in blocks of 100.
- Files through pipes and a link, closed output, one processor, and names in other scripts.

### More gaps, for the owner to decide
- **A reference may have both its replicates in one zone, and none in another that has room.** One
  failed valve would lose both. NOTES.md allows them "in any zone that's sown".

      rows() { yes "$2" | head -n "$1"; }
      { rows 13 WWWWW; rows 13 DDDDD; } > field.txt
      { rows 7 AAAAA; rows 6 BBBBB; rows 8 CCCCC; rows 5 DDDDD; } > zones.txt
      { echo variety,seeds,reference; seq -f R%g,2000,yes 5; seq -f V%g,400, 15; } > list.csv
      tmp/main field.txt list.csv --zones zones.txt --seeds-per-plot 20 --random-seed 1 \
        --block-size 6 --print report

  R4 has both watered plots in A, and R2 both dry plots in C, each with 1,920 seeds left. B and D have
  six spare plots each, and show 0 under `missing`, which doesn't count references. It's likeliest in
  small trials with several references and zones of unequal size.
- **A spare row at the very top takes no pass.** NOTES.md says so, but README.md says that planting
  starts at the top left and a spare row takes a pass. Draw `.....WWWWW......` over three rows of 16 W
  and four of 16 D, for 12 varieties with one a reference. Row 1 stays spare, and packet 1 is at row 2,
  column 1. If she sows row 1's filler from the left first, she meets every row's packets backwards.
- **Some lists are misread with no warning,** though they're valid CSV. With ditto marks typed in a
  notes column, as in `B,4,,"` and then `C,4,,"`, variety C vanishes. A `Total,8,` row is sown as a
  variety. `PI-1` is accepted twice if one has the hyphen U+2010, so its seed may be spent twice.
- **The random seed doesn't always choose the zone,** though NOTES.md says it does where a variety
  can't be in every zone. Take 200 varieties in two roomy zones per treatment, where one of the three
  references and one other variety have just two packets. On random seeds 1 to 100, that reference
  was always in B and C. The other was always in A and C, as "earlier letters take the odd plots" asks.
- **Two short references may each miss a zone,** as README.md warns. In those zones, with just two
  references of four packets each, one goes to A, C and D, and the other to A, B and D.
