# Reviews

## 2027-01-08, at 910ad92

Two bugs, both with `--zones`. None was found in `--lost`, or without zones.

### What was tried
- About 270,000 generated trials, mostly small, for crashes. They had rocks, unequal zones, scarce
  references and blocks of 2 to 12.
- 4,000 zoned trials of 40 to 200 varieties, against the rules for references, replicates and even zones.
- 6,415 losses of plots and blocks. The exit code, CSV, labels, map, seed table, withdrawn packets and
  efficiency factor all matched a separate model.
- 200 and 1,000 varieties in up to 24 zones. The slowest took 32 s, with 1,000 in blocks of four.
- Odd names and CSV, byte-order marks, a list cut short or with its heading twice, odd values of
  `--lost`, the largest options and a full disk.

### Bug 1: a smaller zone's blocks go without references, though there's seed and ground for them

    rows() { yes "$2" | head -n "$1"; }
    { rows 12 WWWWWWWWWWWWWWWWWWWWWWWW; rows 12 DDDDDDDDDDDDDDDDDDDDDDDD; } > field.txt
    { rows 12 AAAAAAAAAABBBBBBBBBBBBBB; rows 12 CCCCCCCCCCDDDDDDDDDDDDDD; } > zones.txt
    { echo variety,seeds,reference; seq -f R%g,20000,yes 3; seq -f V%g,400, 197; } > list.csv
    tmp/main field.txt list.csv --zones zones.txt --seeds-per-plot 20 --random-seed 1 \
      --references-per-block 2 --print report

**The right answer** has two references in nearly every block, and no block without one. Each treatment
has 264 plots in 34 blocks, so its 197 other varieties leave 67 plots for references. NOTES.md says "A
small zone keeps room for its references, so it may get fewer other plots than it could hold", and
README.md promises the references "as seed and ground allow".

**The program** exits with 0, and each reference has over 19,000 seeds left:

                                          watered    dry
      with 0 references                         2      2
      with 1 reference                         12     12
      with 2 references                         7      7
      with 3 references                        13     13

Zone A has 12 reference plots for 14 blocks, and zone B has 53 for 20. C and D are the same. W8, W12,
D2 and D5 have none, while two other varieties get a second plot under each treatment. The efficiency
factor is 0.556. Without `--zones`, every block has two references, and it's 0.672. Asking for just one
reference per block gives every block at least one.

Random seeds 2 to 5 also leave four blocks with none. Five of the 4,000 zoned trials had such a block
despite ample reference seed, all with two references asked for.

### Bug 2: a zoned trial with scarce references crashes

    printf '%s\n' WWDD WWdD WWdD WWDD WWDD WWDd WWDD WWdD WWDD > field.txt
    printf '%s\n' AANN AANN AANN EERR EERR EERR EERR EERR IIVV > zones.txt
    printf '%s\n' variety,seeds,reference R1,4,yes R2,4,yes V3,4, > list.csv
    tmp/main field.txt list.csv --zones zones.txt --seeds-per-plot 1 --random-seed 1 --replicates 3

**The right answer** is a layout. The same trial gets one with random seed 2, or with `--replicates 2`,
and replicates are meant to give way when seed runs short.

**The program** prints no layout, and exits with 101:

    stopped: Requires at src/zone_allocation.stet:29 (Stock.assign: require @packets_left(variety) > 0)

It's rare: two generated trials crashed, both tiny. The other has three rows of nine W in zones
`AAAAABCDD`, over three of nine D in `EEEEEFGHH`. It lists references with 5, 7 and 500 seeds and then
another variety with 20, and takes `--seeds-per-plot 1 --random-seed 1 --block-size 2 --replicates 4
--references-per-block 2`.

### Known gaps, for the owner to decide
- **`--lost` refuses most real washouts.** This is the open question in NOTES.md, and it reaches further
  than single plots. In the README's example, losing any one of the 34 sown rows is refused, as is any
  one of the 98 blocks. So is `--lost 1,8` alone. She then gets no map, labels or report, and following
  the message's advice for that plot changes 382 of the 777 packets that she has filled.
- **Sheets from before and after a loss have the same layout code,** as the ticket asks. With
  `--lost 2,5` it's still Le45f9185, so an old CSV that lists the lost plot seems to match the new map.
- **`--lost` can't tell if the rest of the command has changed.** In the example, `--lost 2,5` withdraws
  packet 39, but packet 137 with `--plant-along columns`. Only the layout code warns her.
- **The layout code doesn't cover which varieties are references.** Two lists that starred different
  varieties got the same code, though their labels and CSV differ.
- **Zones may stay uneven when a reference is short of seed.** Six of the 4,000 trials were uneven with
  ground to spare. In one, a zone with 25 spare plots had 36 other plots, and another had 41.

Two more gaps are as NOTES.md has settled them. Six rows of three plots hold 14 varieties, but are
refused with alleys between the rows. The names 007 and MAR12 reach the CSV as they are, where a
spreadsheet may convert them.
