# Notes

## Rules that must always hold
1. I'm never asked to sow more seed of a variety than I have.
2. Every variety that has the seed for it grows both watered and dry, and no other drops out of my
   list without a word.
3. Within a treatment, any two blocks are linked by a chain of shared varieties.
4. Nothing is sown on an unusable spot, on the other treatment's ground or in a buffer, and no plot
   is sown twice.
5. No variety is in the same block twice.
6. The same files, options and random seed give me the same map.
7. The map, the labels and the report all describe the same layout.
8. No printout has a packet for a lost plot, and no other packet ever changes its number, plot, block
   or variety.
9. Any valid input gets a layout or a plain refusal, never a crash.
10. With zones, every block lies in one zone, and only a reference is ever sown twice in a zone.
11. With zones, references come before even zones and before replicates. While they have the seed, no
    block goes without one just to make the zones even, and a block that's short of them never has two
    fewer than another block of its treatment, as far as links allow.
    - A block is *short* if it has fewer references than I asked for, unless it has one in every plot
      but one. The references *have the seed* while any of them has a packet left, or the treatment
      has at least as many reference plots as blocks. With fewer, one block may have two and another
      none.
    - A small zone keeps room for its references, so it may get fewer other plots than it could hold.
      To give a short block a reference, another plot moves to spare ground. Failing that, a replicate
      is dropped, from the variety that has the most plots and then the least seed.
    - References take turns within each zone. One that's short of seed is shared among the zones, and
      may skip a turn in one to keep a packet for another. They get their `--replicates` too, in any
      zone that's sown, even if that takes another block.
    - A reference with two plots in one zone moves one to spare ground in a sown zone of that treatment
      that has none, unless that would unlink blocks, leave a lone plot or a variety twice in a block,
      or leave more blocks with fewer references than I asked for, however small they are. Both zones'
      blocks are cut again, and each zone's references are spread evenly over them, though that may
      leave one more short. When the references have run out, this can take a short block's plot for
      a block that then has two more. The move is still made, even if no other reference makes that up.
    - **A limit:** the search can miss the rule that a short block never has two fewer than another.
      Such a block was found in 54 of 35,918 small, tight zoned trials, mostly with three references per
      block, and in none of 2,579 larger ones. In 22 of the 54, a reference still had seed.

## Other rules that a user would notice

### The files
- Names that differ only in case, in invisible characters, in spaces at their ends, in the kind or
  number of spaces between their words, or in the kind of dash (`-`, U+2010 to U+2015, or U+2212) are
  the same variety, and are refused. Names print as they were typed.
- Every filled row is a variety, even one named `Total`.
- The list's order is part of the input, so sorting it differently gives another map.
- The limit on a row that runs over several lines counts the separators inside its quotes too. The
  heading's are just those between its titles, and the heading is held to the limit as well.
- In all the files, lines end in LF or CR LF. A lone CR between two rows is refused.

### The ground
- The buffer counts diagonals, and counts from a treatment's unusable spots too. A track between the
  treatments counts toward its width.
- A block is a piece of a strip, and is laid out with at least two plots. A strip starts from the
  left, follows its row, and steps over a gap of up to two plots, whether that's unusable ground, a
  track or another zone. Where it stops, it turns into the leftmost stretch of the next row that has an
  end within three columns, and that no earlier strip has taken. It enters by the nearer end. A strip
  of one plot is spare, so a broken field holds a little less than its usable plots.
- Spare ground is left toward the bottom of each strip, and separate strips share the blocks.
- The last plots stay spare, and their packets unsown, if they'd open a block that had a single
  plot, or no room for its references.
- Without zones, a trial is refused only if fewer than two varieties have the seed for it, or no way
  of cutting the strips into blocks has the ground and the seed to hold every variety and link them.
  The command never chooses varieties to give up so that the rest fit.

### Seed and balance
- Seed and ground go first to one plot of each variety per treatment, then to linking the blocks,
  then to references, and last to replicates. If the ground runs out, varieties with more seed get
  the remaining replicates. A variety's odd packet goes to the treatment that has fewer plots so far.
- References take turns in the blocks. When one runs out, the others take its turns, even if they then
  fill a small block. The list needn't have any, but with no references and few replicates the links
  are long chains, and the efficiency factor is low.
- The search avoids these, worst first: a block of references alone, references crowded into one
  block, a pair that meets again, varieties with a single plot crowded into one block, a pair that
  also meets under the other treatment, and a variety's plots at the same end of its treatment's
  ground. With zones, that end is a quarter of the treatment's blocks, and not a half. Halves would
  split zones that lie side by side into two trials, barely linked.

### The CSV output
- A name that a spreadsheet would run as a formula gets a `'` in front. Names such as 007, 1-12 or
  MAR12 stay as they are, though a spreadsheet may convert them.
- It starts with a byte-order mark if any name in it isn't ASCII.

### With `--zones`
- A letter is a zone if it's over any W or D, even if they're all buffer.
- Each zone has its own strips, and its blocks are numbered from the top. Links may pass through the
  treatment's other zones.
- When the zones are evened, earlier letters take the odd plots, and no replicate is dropped just for
  that. It may cost a linking packet, if the seed is there. Four varieties with one replicate go three
  and two into two zones, with one repeated as the link.
- The random seed chooses a variety's zone only where the other rules leave a choice.
- A trial that wouldn't fit without zones either is refused with the message that it would get then.

### With `--lost`
- The lost plots are judged together. So a whole block may be given up, even if its linking plot alone
  may not. A variety may not, even if all of its plots are lost.
- The value has no spaces. A row or column of 0 or less is off the field.
- A trial that can't be laid out exits with 1, whatever places are named. Otherwise, the first place
  with no packet is refused before any loss is judged.
- The map's key gives each zone's first and last block that still have a plot.
