# Drought trial field layout

`drought-layout` randomizes plant varieties into small watered and dry blocks. It spreads out which
varieties share a block, as far as your seed allows, and leaves buffer rows between the treatments.
It prints a field map, seed packet labels in planting order, and a balance report.

## Running it

    stet build -o tmp/drought-layout
    tmp/drought-layout example/field.txt example/varieties.csv --seeds-per-plot 20 --random-seed 2027

The example has 200 varieties, and takes less than a second. You give it two files, and a third if
you want each irrigation zone to be a replicate. You choose which ground is watered, and the command
randomizes only the varieties. Buffers and spare plots take a filler crop, which gets none of the
counted seed and no labels. A variety with too little seed for two plots is left out, even if it's a
reference. It's named on standard error and in the report, and the exit code is still 0.

**The field** is a drawing with a mark for each plot. Draw it so that the soil changes from top to
bottom, since blocks run along the rows. Spaces, blank lines and comments after `#` are ignored.

    W W W w W W .     # W is a watered plot, and D is a dry one
    W W W W W W W     # w and d are unusable spots in that ground
    W W W W W W W     # a dot is neither, such as a track
    D D D D D D D
    D d D D D D D
    D D D D D D D

**The varieties** are a UTF-8 CSV file with these three columns. Any others are ignored.

    variety,seeds,reference
    Sahel,2000,yes
    PI-001,132,
    PI-002,65,no

Don't type `"` as a ditto mark, since CSV reads all that's between two of them as one cell. A note in
quotes may have line breaks, but its row is refused if two of the row's lines each hold at least as many
separators (here, commas) as the heading. A line with fewer is taken for part of the note, so a row
that lacks some of its cells could still be lost between two ditto marks.

| Option | Default | Meaning |
|-|-|-|
| `--seeds-per-plot N` | required | How many seeds go in each packet |
| `--random-seed N` | required | Any whole number of up to 18 digits. Keep it, with the files, to get the same map again |
| `--zones FILE` | none | A drawing of the irrigation zones, as described below |
| `--block-size N` | 8 | The most plots in a block |
| `--replicates N` | 2 | Plots of each variety per treatment, as seed, ground and zones allow |
| `--references-per-block N` | 1 | Reference plots in each block, as seed and ground allow |
| `--buffer N` | 1 | Rows left out on each side of the line between watered and dry ground |
| `--plant-along` | `rows` | `rows` or `columns`. Planting starts in the first row or column that has a packet, and turns after each pass. From there on, a buffer or spare row takes a pass, and a track doesn't |
| `--lost ROW,COLUMN` | none | A plot to give up without moving the rest, as described below |
| `--print` | `everything` | `map`, `labels` or `report` alone, `csv` for a mail merge or a field book, or `zones` |

It exits with 1 if there's too little seed or ground for a trial, it doesn't fit its zones or it can't
do without a lost plot, 2 for a bad file or option, and 3 if it couldn't write the output. A closed
pipe ends it quietly with 141.

## Making each irrigation zone a replicate

`--zones` takes a second drawing of the field's shape, with a capital letter over each W and D.
Elsewhere, put a dot or any capital. Plots with the same letter are one zone, even if they lie apart,
and a zone is all watered or all dry. Zones of one treatment need no buffer between them.

    A A A . B B .
    A A A B B B B
    A A A B B B B
    C C C C D D D
    C . C C D D D
    C C C C D D D

Each block then lies in one zone, and only a reference is sown twice in a zone, whatever
`--replicates` says. A treatment with just one zone has no replicates, so its blocks can be linked only
by references.

References come before even zones and before replicates. While they have the seed, a block that's short
of them never has two fewer than another block of its treatment, as far as links allow. Within that, a
treatment's zones get equal numbers of the other plots, within one, as far as ground, blocks and links
allow. A reference isn't left with two plots in one zone and none in another sown zone of that
treatment, if one could move to spare ground there without unlinking blocks or leaving more of them
short of references. NOTES.md has the fine print.

**An older zoned map may differ** from what the same files and random seed give today, if it broke these
rules for references. Compare the layout codes before you reprint any part of it, or use `--lost` on it.
Maps without zones haven't changed.

The map's key gives each zone's blocks, the labels and the CSV give each packet's zone, and the seed
table gives each variety's zones. The report has these figures too, which `--print zones` prints alone:

    zone,treatment,references,others,missing,spare
    A,watered,1,4,1,0

They count the zone's reference plots, its other sown plots, the included non-reference varieties
that it lacks, and its spare plots.

**How hard it searches.** It places the varieties one at a time, and doesn't try every way. If it gets
stuck, it starts again with each of six ways to share the linking seed between the treatments, first
keeping the zones even and then using as few blocks as it can. If all twelve fail, it exits with 1.
So it may refuse a trial that could just fit, unless a reference has the seed to link every block.
That happened to 1 of 80,292 small, tight trials that a full search could fit. The zones are evened
by moving one plot at a time, which can stop short of the best. That's likeliest with blocks of two,
which may also leave a replicate unsown, or when references run out. If several run out, one may still
have more plots in some zones, or under one treatment.

The search can also miss the rule that a block short of references never has two fewer than another.
Such a block was found in 54 of 35,918 small, tight zoned trials, mostly with three references per block,
and in none of 2,579 larger ones. In 22 of the 54, a reference still had seed.

## Giving up a plot

If a plot washes out after the packets are filled, don't mark it unusable, since that draws everything
again. Add `--lost 2,5` to the command that made your layout, with the same files. That's row 2,
column 5, as on the labels. Give it for each lost plot, in any order. One that's named twice counts once.

The plot's packet is withdrawn from the labels and the CSV, and the map shows an `x` there. Every other
packet reads as before, and the blocks' names and the layout code stay. The report and `--print zones`
count only what's still sown, and the report says which packets to pull:

    Packets withdrawn: 3, 15

A place that had no packet is refused with exit code 2.

**Some losses are refused,** with exit code 1 and the reason: those that would leave a variety with no
watered or no dry plot, or leave a treatment's blocks unlinked. In the example, 101 of the 777 plots are
a variety's only one under their treatment. To keep a full trial without such a plot, mark it unusable
and lay the trial out again.

## Reading the output

Print it in a fixed-width font. Each part carries a layout code, and parts from separate runs belong
together if their codes match. The code covers the packets: what's in each, where it goes, its zone
if any, and their order. It doesn't cover the unsown ground, the seed that's left or which varieties
are references. Nor does `--lost` change it, so give the same lost plots for each part that you print.

The map shows each variety's number in your list, under its block:

    row  1   2   3   4   5   6   7   8   9   10  11  12  13  14  15  16
         W1----------------------------- W2-----------------------------
      1  43  185 152 3*  132 68  78  70  44  3*  76  57  163 91  119 136

The report shows what you got where seed or ground ran short, how often pairs of varieties share a
block, and the seed that's left. Its *efficiency factor* is the harmonic mean of the canonical
efficiency factors, which is 1 for complete blocks. Use it to compare options before you plant.

## What's proved, and what's tested

These rules are **checked on every run**, before anything is printed. It's proved that the check
passes every layout that keeps them all, and no other. The program would stop if its search ever made
a bad layout.

- No variety is assigned more seed than its row of the list gives. That a repeated name is refused is
  only tested.
- A variety with the seed for two plots is under both treatments, and any other is under neither.
- Within a treatment, all blocks are linked through shared varieties.
- Each sown plot is usable, on its treatment's ground, and more than the buffer's width from any of
  the other treatment's ground.
- No plot is sown twice, and no block has a variety twice.
- With zones, every block lies in one zone, and only a reference is sown twice in a zone.

With `--lost`, that check runs again on what's still sown, and the loss is refused if it fails. It's
**proved** that an accepted loss gives up just the plots that you name, and that every other packet
keeps its number, plot, block and variety. Reading the option, refusing a place with no packet, the
messages and the printouts, including the numbers after `Packets withdrawn`, are only tested. Nothing
checks that your files and other options are the same as before, so compare the layout code with the
one on your packets before you pull any.

These rules for reading your files are **proved** too. Opening the files, and passing them and your
options to the design, is only tested.

- The field's drawing is refused only if it isn't a rectangle of the five marks, with nothing but plain
  spaces between them, or has a carriage return inside a line. Otherwise, each plot is read as the mark
  in its place.
- If the list of varieties is accepted, each filled row below the heading gives one variety, in order,
  with that row's name, seed count and reference. A row here is as CSV reads it, so the refusal of rows
  that quote marks have joined is only tested. So are which other lists are accepted, how the separator
  and the columns' titles are recognized, and all the files' error messages.
- If a drawing of zones is accepted, any plot that has a zone is a W or a D, and its zone is the mark
  drawn in its place. That every W and D gets a zone, which drawings are accepted, and the list of
  zones that's printed are only tested.

The compiler ensures that the design reads no clock, file or outside randomness, so it depends only
on your files, options and random seed. It's **proved** that the search never stops by asking for a
packet that isn't there. No proof says that the program can't crash in another way, or run forever.

The rest is **only tested**:

- **Refusals without zones.** An open field is refused only if no layout could keep the rules. On
  random fields with rocks, ponds and tracks, each refusal matches a plain model that tries every
  number of blocks. Both wind the blocks down the field in just one way, so a nearly full field may be
  refused though its mirror image isn't. No block crosses an alley between two rows, even if linking
  then takes more seed, so a narrow field with alleys may be refused with ground to spare.
- **Refusals with zones.** They match that model if one reference has the seed for all the links, and
  match a full search on 1,200 small trials.
- **Seed and ground without zones.** On random trials, references come before replicates, and a
  variety gets its replicates whenever seed and ground allow. It gets no more unless it's a reference
  or a link.
- **Seed and ground with zones.** On random trials with plenty of reference seed, the zones are even
  and no replicate is dropped just to even them. If such a trial has a block that's short of references,
  no block of that treatment has two more, and only references are repeated under it. References take
  turns, and one short one is shared among roomy zones. On random tight zones, with scarce seed too, no
  doubled reference could move into a block with room in a zone that lacks it.
- **Old maps.** Without zones, one trial's printouts are pinned to those from before that option.
  With zones, one trial's are pinned to those from before `--lost`.
- **The printouts.** The map, labels, CSV and seed table are read back on random trials, and with
  200 and 1,000 varieties. The balance figures are recounted in a plain way on small random trials.
  Random trials are read back and recounted after losses too.
- **The blocks' sizes and shapes, the planting order and the balance.** The balance comes from a
  search, and isn't always the best possible.
