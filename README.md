# Drought trial field layout

`drought-layout` randomizes plant varieties into small watered and dry blocks. It spreads out which
varieties share a block, as far as your seed allows, and leaves buffer rows between the treatments.
It prints a field map, seed packet labels in planting order, and a balance report.

## Running it

    stet build -o tmp/drought-layout
    tmp/drought-layout example/field.txt example/varieties.csv --seeds-per-plot 20 --random-seed 2027

The example has 200 varieties, and takes less than a second. You give it two files.

**The field** is a drawing with a mark for each plot. Draw it so that the soil changes from top to
bottom, since blocks run along the rows. Spaces, blank lines and comments after `#` are ignored.

    W W W w W W .     # W is a watered plot, and D is a dry one
    W W W W W W W     # w and d are unusable spots in those zones
    W W W W W W W     # a dot is in neither zone, such as a track
    D D D D D D D
    D d D D D D D
    D D D D D D D

**The varieties** are a UTF-8 CSV file with these three columns. Any others are ignored.

    variety,seeds,reference
    Sahel,2000,yes
    PI-001,132,
    PI-002,65,no

| Option | Default | Meaning |
|-|-|-|
| `--seeds-per-plot N` | required | How many seeds go in each packet |
| `--random-seed N` | required | Any whole number of up to 18 digits. Keep it, with the files, to get the same map again |
| `--block-size N` | 8 | The most plots in a block |
| `--replicates N` | 2 | Plots of each variety per treatment, as seed and ground allow |
| `--references-per-block N` | 1 | Reference plots in each block, as seed and ground allow |
| `--buffer N` | 1 | Rows left out on each side of the line between watered and dry ground |
| `--plant-along` | `rows` | `rows` or `columns`. Planting starts at the top left, and turns after each pass. A buffer or spare row takes a pass, and a track doesn't |
| `--print` | `everything` | `map`, `labels` or `report` alone, or `csv` for a mail merge or a field book |

It exits with 1 if there's too little seed or ground for a trial, 2 for a bad file or option, and 3
if it couldn't write the output. A closed pipe ends it quietly with 141.

## Reading the output

Print it in a fixed-width font. Each part carries a layout code, and parts from separate runs belong
together if their codes match. The code covers the packets: what's in each, where it goes, and their
order. It doesn't cover the unsown ground, the seed that's left or which varieties are references.

The map shows each variety's number in your list, under its block:

    row  1   2   3   4   5   6   7   8   9   10  11  12  13  14  15  16
         W1----------------------------- W2-----------------------------
      1  43  185 152 3*  132 68  78  70  44  3*  76  57  163 91  119 136

The report shows what you got where seed or ground ran short, how often pairs of varieties share a
block, and the seed that's left. Its *efficiency factor* is the harmonic mean of the canonical
efficiency factors, which is 1 for complete blocks. Use it to compare options before you plant.

## What's proved, and what's tested

These rules are **checked on every run**, before anything is printed. It's proved that no layout
which breaks one can get past that check, and that it never refuses one which keeps them all. The
program would stop if its search ever made a bad one.

- No variety is assigned more seed than its row of the list gives. That a repeated name is refused is
  only tested.
- A variety with the seed for two plots is under both treatments, and any other is under neither.
- Within a treatment, all blocks are linked through shared varieties.
- Each sown plot is usable, in its treatment's zone, and more than the buffer's width from any of
  the other treatment's ground.
- No plot is sown twice, and no block has a variety twice.

How the text of your files is read is **proved** too. Opening them, and passing them and your options
to the design, is only tested.

- A drawing is refused only if it isn't a rectangle of the five marks, with nothing but plain spaces
  between them, or has a lone CR inside a line. Otherwise, each plot is read as the mark in its place.
- If a list is accepted, each row below the heading with anything in it gives one variety, in order,
  with the name, seed count and reference that are under those titles. That a good list is accepted
  and a bad one refused, the choice of its separator and the matching of its titles are only tested,
  as are both files' error messages.

The compiler ensures that the design reads no clock, file or outside randomness, so it depends only
on your files, options and random seed. No proof says that the program can't crash or run forever.

The rest is **only tested**:

- **Refusals.** An open field is refused only if no layout could keep the rules. On random fields
  with rocks, ponds, tracks and several zones, each refusal matches a plain model that tries every
  number of blocks. Both wind the blocks down the field in just one way, so a broken field may be
  refused a few varieties short of what another winding would hold. No block crosses an alley between
  two rows, so a narrow field with alleys may be refused with ground to spare (see NOTES.md).
- **Seed and ground.** On random trials, references come before replicates, and a variety gets its
  replicates whenever seed and ground allow. It gets no more unless it's a reference or a link.
- **The printouts.** The map, labels, CSV and seed table are read back on random trials, and with
  200 and 1,000 varieties. The balance figures are recounted in a plain way on small random trials.
- **The blocks' sizes and shapes, the planting order and the balance.** The balance comes from a
  search, and isn't always the best possible.
