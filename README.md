# Drought trial field layout

`drought-layout` plans a field trial that compares plant varieties on watered and on dry ground. You
give it a drawing of your field and a list of your seed. It randomizes the varieties into small blocks,
spreads out which of them share a block as far as your seed allows, and leaves buffer rows between the
two treatments. It prints a field map, seed packet labels in planting order, and a balance report.

## Laying out a trial

Build the command from the top of this project, and go to the small example.

```sh
stet build -o tmp/drought-layout
export PATH="$PWD/tmp:$PATH"
cd example/small
```

**The field** is a drawing with a mark for each plot, so you choose which ground is watered. Draw it so
that the soil changes from top to bottom, since blocks run along the rows. Spaces, blank lines and
comments after `#` are ignored.

```console
$ cat field.txt
W W w W    # W is a watered plot, and D is a dry one
W W W W    # w and d are unusable spots in that ground
W W W W
D D D D
D D D D
D D D .    # a dot is neither, such as a track
```

**The varieties** are a UTF-8 CSV file with these three columns. Any others are ignored. A *reference*
is a well-known variety that's sown throughout the field, for the others to be compared with.

```console
$ cat varieties.csv
variety,seeds,reference
Sahel,200,yes
PI-1,45,
PI-2,20,
PI-3,25,
```

This command lays the trial out in blocks of three, with ten seeds in each packet. Keep the random seed
with the files, and you can get the same map again.

```console
$ drought-layout field.txt varieties.csv --seeds-per-plot 10 --random-seed 2027 --block-size 3
FIELD MAP, layout Lf531aebd

     column
row  1  2  3  4
     W1---    W1
  1  2  3  x  1*
        W2------
  2  o  1* 2  4

  3  ~  ~  ~  ~

  4  ~  ~  ~  ~
     D1------ D2
  5  4  1* 2  1*
        D2---
  6  o  3  2  .

Each plot shows its variety's number, under the name of its block.
W watered   D dry   * reference   ~ buffer   x unusable   o spare   . outside the zones

1*  Sahel  2  PI-1  3  PI-2  4  PI-3

SEED PACKET LABELS, layout Lf531aebd

+----------------------+----------------------+----------------------+
| Packet 1 of 12       | Packet 2 of 12       | Packet 3 of 12       |
| PI-1                 | PI-2                 | Sahel                |
| variety 2, 10 seeds  | variety 3, 10 seeds  | variety 1*, 10 seeds |
| row 1, column 1      | row 1, column 2      | row 1, column 4      |
| WATERED, block W1    | WATERED, block W1    | WATERED, block W1    |
| layout Lf531aebd     | layout Lf531aebd     | layout Lf531aebd     |
+----------------------+----------------------+----------------------+
| Packet 4 of 12       | Packet 5 of 12       | Packet 6 of 12       |
| PI-3                 | PI-1                 | Sahel                |
| variety 4, 10 seeds  | variety 2, 10 seeds  | variety 1*, 10 seeds |
| row 2, column 4      | row 2, column 3      | row 2, column 2      |
| WATERED, block W2    | WATERED, block W2    | WATERED, block W2    |
| layout Lf531aebd     | layout Lf531aebd     | layout Lf531aebd     |
+----------------------+----------------------+----------------------+
| Packet 7 of 12       | Packet 8 of 12       | Packet 9 of 12       |
| PI-3                 | Sahel                | PI-1                 |
| variety 4, 10 seeds  | variety 1*, 10 seeds | variety 2, 10 seeds  |
| row 5, column 1      | row 5, column 2      | row 5, column 3      |
| DRY, block D1        | DRY, block D1        | DRY, block D1        |
| layout Lf531aebd     | layout Lf531aebd     | layout Lf531aebd     |
+----------------------+----------------------+----------------------+
| Packet 10 of 12      | Packet 11 of 12      | Packet 12 of 12      |
| Sahel                | PI-1                 | PI-2                 |
| variety 1*, 10 seeds | variety 2, 10 seeds  | variety 3, 10 seeds  |
| row 5, column 4      | row 6, column 3      | row 6, column 2      |
| DRY, block D2        | DRY, block D2        | DRY, block D2        |
| layout Lf531aebd     | layout Lf531aebd     | layout Lf531aebd     |
+----------------------+----------------------+----------------------+

BALANCE REPORT, layout Lf531aebd

Random seed 2027, seeds per plot 10, buffer 1
Asked for: block size 3, replicates 2, references per block 1
Varieties included: 4 of 4

                                      watered    dry
Plots sown                                  6      6
Spare plots                                 1      1
Buffer plots                                4      4
Blocks                                      2      2
  of 3 plots                                2      2
  with 1 reference                          2      2
Most links needed to join two blocks        1      1
Varieties other than references             3      3
  with 1 plot                               2      2
  with 2 plots                              1      1
Pairs of varieties                          6      6
  sharing no block                          1      1
  sharing 1 block                           4      4
  sharing 2 blocks                          1      1
Efficiency factor (at most 1)           0.857  0.857

Pairs sharing a block under both treatments: 5

Plots and seed of each variety
no.  variety  watered  dry  seeds  sown  left
1*   Sahel          2    2    200    40   160
2    PI-1           2    2     45    40     5
3    PI-2           1    1     20    20     0
4    PI-3           1    1     25    20     5
```

Print it in a fixed-width font. The map shows each variety's number in your list, under the name of its
block. Buffers and spare plots take a filler crop, which gets none of the counted seed and no labels.
The labels come in the order in which you plant, turning at the end of each row.

The report shows what you got where seed or ground ran short. Here PI-2 and PI-3 have the seed for only
one plot under each treatment. It also shows how often pairs of varieties share a block, and the seed
that's left. Its *efficiency factor* is the harmonic mean of the canonical efficiency factors, which is
1 for complete blocks. Use it to compare options before you plant.

A variety with too little seed for two plots is left out, even if it's a reference. It's named on
standard error and in the report, and the exit code is still 0.

The folder above has a full-size field and list, with 200 varieties. With `--seeds-per-plot 20`, it takes
less than a second and prints over 2,000 lines, so send those to a file. It warns that PI-058 and PI-131
are left out, because they have fewer than 40 seeds.

## Options

| Option | Default | Meaning |
|-|-|-|
| `--seeds-per-plot N` | required | How many seeds go in each packet |
| `--random-seed N` | required | Any whole number of up to 18 digits |
| `--zones FILE` | none | A drawing of the irrigation zones, as described below |
| `--block-size N` | 8 | The most plots in a block |
| `--replicates N` | 2 | Plots of each variety per treatment, as seed, ground and zones allow |
| `--references-per-block N` | 1 | Reference plots in each block, as seed and ground allow |
| `--buffer N` | 1 | Rows left out on each side of the line between watered and dry ground |
| `--plant-along` | `rows` | Whether the planter travels along the `rows` or the `columns` |
| `--lost ROW,COLUMN` | none | A plot to give up without moving the rest, as described below |
| `--print` | `everything` | `map`, `labels` or `report` alone, `csv` for a mail merge or a field book, or `zones` |

Planting starts in the first row or column that has a packet, so a spare row above that takes no pass.
From there on, the planter turns after each pass. A buffer or spare row takes a pass, and a track doesn't.

The command exits with 1 if there's too little seed or ground for a trial, if the trial doesn't fit its
zones, or if it can't do without a lost plot. It exits with 2 for a bad file or option, and with 3 if it
couldn't write the output. A closed pipe ends it quietly with 141.

## Making each irrigation zone a replicate

`--zones` takes a second drawing of the field's shape, with a capital letter over each W and D.
Elsewhere, put a dot or any capital. Plots with the same letter are one zone, even if they lie apart,
and a zone is all watered or all dry. Zones of one treatment need no buffer between them.

```console
$ cat zones.txt
A A . A
B B B B
B B B B
P P P P
P P P P
Q Q Q .
```

Each block then lies in one zone, and only a reference is sown twice in a zone, whatever
`--replicates` says. A treatment with just one zone has no replicates, so its blocks can be linked only
by references.

The map's key gives each zone's blocks, the labels and the CSV give each packet's zone, and the seed
table gives each variety's zones. The report has these figures too, which `--print zones` prints alone:

```console
$ drought-layout field.txt varieties.csv --seeds-per-plot 10 --random-seed 2027 --block-size 3 --zones zones.txt --print zones
zone,treatment,references,others,missing,spare
A,watered,1,2,1,0
B,watered,1,2,1,1
P,dry,1,2,1,1
Q,dry,1,2,1,0
```

They count each zone's reference plots, its other sown plots, the included non-reference varieties
that it lacks, and its spare plots.

**An older zoned map may differ** from what the same files and random seed give today, if it broke the
rules for references in the fine print below. Compare the layout codes before you reprint any part of
it, or use `--lost` on it. Maps without zones haven't changed.

## Giving up a plot

If a plot washes out after the packets are filled, don't mark it unusable, since that draws everything
again. Add `--lost` to the command that made your layout, with the same files. Give it for each lost plot,
in any order. One that's named twice counts once. This gives up row 2, column 3, which had packet 5:

```console
$ drought-layout field.txt varieties.csv --seeds-per-plot 10 --random-seed 2027 --block-size 3 --lost 2,3 --print csv
packet,row,column,treatment,block,number,variety,reference,seeds,layout
1,1,1,watered,W1,2,PI-1,no,10,Lf531aebd
2,1,2,watered,W1,3,PI-2,no,10,Lf531aebd
3,1,4,watered,W1,1,Sahel,yes,10,Lf531aebd
4,2,4,watered,W2,4,PI-3,no,10,Lf531aebd
6,2,2,watered,W2,1,Sahel,yes,10,Lf531aebd
7,5,1,dry,D1,4,PI-3,no,10,Lf531aebd
8,5,2,dry,D1,1,Sahel,yes,10,Lf531aebd
9,5,3,dry,D1,2,PI-1,no,10,Lf531aebd
10,5,4,dry,D2,1,Sahel,yes,10,Lf531aebd
11,6,3,dry,D2,2,PI-1,no,10,Lf531aebd
12,6,2,dry,D2,3,PI-2,no,10,Lf531aebd
```

The plot's packet is withdrawn from the labels and the CSV, and the map shows an `x` there. Every other
packet reads as before, and the blocks' names and the layout code stay. The report and `--print zones`
count only what's still sown, and the report says which packets to pull, here as `Packets withdrawn: 5`.
A place that had no packet is refused with exit code 2.

**Some losses are refused,** with exit code 1 and the reason. They're those that would leave a variety
with no watered or no dry plot, or leave a treatment's blocks unlinked. In the full-size example, 101 of
the 777 plots are a variety's only one under their treatment. To keep a full trial without such a plot,
mark it unusable and lay the trial out again.

## What's proved, and what's tested

These rules are **checked on every run**, before anything is printed. It's proved that the check
passes every layout that keeps them all, and no other. The program would stop if its search ever made
a bad layout.

- No variety is assigned more seed than its row of the list gives. That a repeated name is refused is
  only tested.
- A variety with the seed for two plots is under both treatments, and any other is under neither.
- Within a treatment, all blocks are linked through shared varieties.
- Each sown plot is usable, on its treatment's ground, and more than the buffer's width from any of
  the other treatment's ground.
- No plot is sown twice, and no block has a variety twice.
- With zones, every block lies in one zone, and only a reference is sown twice in a zone.

With `--lost`, that check runs again on what's still sown, and the loss is refused if it fails. It's
**proved** that an accepted loss gives up just the plots that you name, and that every other packet
keeps its number, plot, block and variety. Reading the option, refusing a place with no packet, the
messages and the printouts, including the numbers after `Packets withdrawn`, are only tested. Nothing
checks that your files and other options are the same as before, so compare the layout code with the
one on your packets before you pull any.

These rules for reading your files are **proved** too. Opening the files, and passing them and your
options to the design, is only tested.

- The field's drawing is refused only if it isn't a rectangle of the five marks, with nothing but plain
  spaces between them, or has a carriage return inside a line. Otherwise, each plot is read as the mark
  in its place.
- If the list of varieties is accepted, each filled row below the heading gives one variety, in order,
  with that row's name, seed count and reference. A row here is as CSV reads it, so the refusal of rows
  that quote marks have joined is only tested. So are which other lists are accepted, how the separator
  and the columns' titles are recognized, and all the files' error messages.
- If a drawing of zones is accepted, any plot that has a zone is a W or a D, and its zone is the mark
  drawn in its place. That every W and D gets a zone, which drawings are accepted, and the list of
  zones that's printed are only tested.

The compiler ensures that the design reads no clock, file or outside randomness, so it depends only
on your files, options and random seed. It's **proved** that the search never stops by asking for a
packet that isn't there. No proof says that the program can't crash in another way, or run forever.

The rest is **only tested**:

- **Refusals without zones.** An open field is refused only if no layout could keep the rules. On
  random fields with rocks, ponds and tracks, each refusal matches a plain model that tries every
  number of blocks. Both have the limits on a field's shape that the fine print gives.
- **Refusals with zones.** They match that model if one reference has the seed for all the links, and
  match a full search on 1,200 small trials.
- **Seed and ground without zones.** On random trials, references come before replicates, and a
  variety gets its replicates whenever seed and ground allow. It gets no more unless it's a reference
  or a link.
- **Seed and ground with zones.** On random trials with plenty of reference seed, the zones are even
  and no replicate is dropped just to even them. If such a trial has a block that's short of references,
  no block of that treatment has two more, and only references are repeated under it. References take
  turns, and one short one is shared among roomy zones. On random tight zones, with scarce seed too, no
  doubled reference could move into a block with room in a zone that lacks it.
- **Old maps.** Without zones, one trial's printouts are pinned to those from before that option.
  With zones, one trial's are pinned to those from before `--lost`.
- **The printouts.** The map, labels, CSV and seed table are read back on random trials, and with
  200 and 1,000 varieties. The balance figures are recounted in a plain way on small random trials.
  Random trials are read back and recounted after losses too.
- **The blocks' sizes and shapes, the planting order and the balance.** These are tested on random and
  hand-made trials. The balance comes from a search, and isn't always the best possible.
- **This page's examples.** A test runs the commands on the small example, and compares their output.

## Fine print and limits

**The layout code.** Each printed part carries a layout code, and parts from separate runs belong
together if their codes match. The code covers the packets: what's in each, where it goes, its zone if
any, and their order. It doesn't cover the unsown ground, the seed that's left or which varieties are
references. Nor does `--lost` change it, so give the same lost plots for each part that you print.

**Ditto marks.** Don't type `"` as a ditto mark, since CSV reads all that's between two of them as one
cell. A note in quotes may have line breaks, but its row is refused if two of the row's lines each hold
at least as many separators (here, commas) as the heading. A line with fewer is taken for part of the
note, so a row that lacks some of its cells could still be lost between two ditto marks.

**The field's shape.** The blocks wind down the field in just one way, so a broken field may be refused
a few varieties short of what another winding, or its mirror image, would hold. No block crosses an
alley between two rows, even if linking then takes more seed. So a narrow field with alleys may be
refused with ground to spare.

**References in zones.** References come before even zones and before replicates. While they have the
seed, a block that's short of them never has two fewer than another block of its treatment, as far as
links allow. Within that, a treatment's zones get equal numbers of the other plots, within one, as far
as ground, blocks and links allow. A reference isn't left with two plots in one zone and none in another
sown zone of that treatment, if one could move to spare ground there without unlinking blocks or leaving
more of them short of references. NOTES.md has the details.

The search can miss the rule that a block short of references never has two fewer than another.
Such a block was found in 54 of 35,918 small, tight zoned trials, mostly with three references per block,
and in none of 2,579 larger ones. In 22 of the 54, a reference still had seed.

**How hard it searches with zones.** It places the varieties one at a time, and doesn't try every way.
If it gets stuck, it starts again with each of six ways to share the linking seed between the
treatments, first keeping the zones even and then using as few blocks as it can. If all twelve fail, it
exits with 1. So it may refuse a trial that could just fit, unless a reference has the seed to link
every block. That happened to 1 of 80,292 small, tight trials that a full search could fit. The zones
are evened by moving one plot at a time, which can stop short of the best. That's likeliest with blocks
of two, which may also leave a replicate unsown, or when references run out. If several run out, one may
still have more plots in some zones, or under one treatment.

[NOTES.md](NOTES.md) has the rules that must always hold, and the smaller ones that this page leaves out.
