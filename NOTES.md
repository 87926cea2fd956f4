# Notes

## Open questions about the spec
- **When do references "have the seed"?** The rule that keeps their plots even among the blocks holds
  only then. We take it to hold while any reference has a packet left, or a treatment has at least as
  many reference plots as blocks. With fewer, a block may have two and another none, as in older maps.
- **Which rule wins when the references have run out, and the two clash?** Moving a doubled reference to
  a zone that lacks it can take a short block's plot for a block that then has two more. If no other
  reference can make that up, we make the move, since its rule has no exception for seed.

## Rules that must always hold
1. I'm never asked to sow more seed of a variety than I have.
2. Every variety in the trial grows both watered and dry, and none that has the seed for that is
   left out.
3. Within a treatment, any two blocks are linked by a chain of shared varieties.
4. Nothing is sown on an unusable spot, on the other treatment's ground or in a buffer, and no plot
   is sown twice.
5. No variety is in the same block twice.
6. The same files, options and random seed give me the same map.
7. The map, the labels and the report all describe the same layout.
8. With zones, every block lies in one zone, and only a reference is ever sown twice in a zone.
9. Without `--zones`, every printout is exactly what it was before there was such an option, for any
   list that's still accepted.
10. No printout has a packet for a lost plot, and no other packet ever changes its number, plot, block
    or variety.
11. Without `--lost`, every printout is exactly what it was before there was such an option, with or
    without zones. A zoned map may differ only as far as the rules for references below require.
12. No variety drops out of my list without a word.
13. Any valid input gets a layout or a plain refusal, never a crash.
14. While the references have the seed, no block goes without one just to make the zones even.

## Other rules that a user would notice
- The student chooses which ground is watered. The command randomizes varieties, and never that.
- If the field can't hold every variety, the command refuses. It doesn't choose which to give up.
- Strips wind one way, and no other is tried, so a nearly full field may be refused though its mirror
  image isn't.
- No block crosses an alley between two rows, even if linking then takes more seed, or a narrow field
  is refused.
- Buffers and spare plots are sown with a filler crop, which gets none of the counted seed and no
  labels. It's sown in the same trip, so a row that's all buffer or spare takes a pass.
- The CSV has names such as 007, 1-12 or MAR12 as they are, though a spreadsheet may convert them.
- A variety with too little seed for two plots is left out, even if it's a reference. It's named on
  standard error and in the report, and the exit code is still 0.
- Seed and ground go first to one plot of each variety per treatment, then to linking the blocks,
  then to references, and last to replicates. If the ground runs out, varieties with more seed get
  the remaining replicates.
- The last plots stay spare, and their packets unsown, if they'd open a block that had a single
  plot, or no room for its references.
- A variety gets more plots than `--replicates` only if it's a reference, or to link the blocks.
- References take turns in the blocks. The list needn't have any, but with no references and few
  replicates the links are long chains, and the efficiency factor is low.
- When one reference runs out, the others take its turns, even if they then fill a small block.
- A variety's odd packet goes to the treatment that has fewer plots so far.
- The search avoids these, worst first: a block of references alone, references crowded into one
  block, a pair that meets again, varieties with a single plot crowded into one block, a pair that
  also meets under the other treatment, and a variety's plots at the same end of its treatment's
  ground.
- A block is a piece of a strip, and is laid out with at least two plots. A strip starts from the
  left, follows its row, and steps over a gap of up to two plots, whether that's unusable ground or a
  track. Where it stops, it turns into the leftmost stretch of the next row that has an end within
  three columns, and that no earlier strip has taken. It enters by the nearer end. A strip of one
  plot is spare, so a broken field holds a little less than its usable plots.
- Without zones, a trial is refused only if fewer than two varieties have the seed for it, or no way
  of cutting the strips into blocks has the ground and the seed to hold every variety and link them.
- Spare ground is left toward the bottom of each strip, and separate strips share the blocks.
- The first pass is the first row, or column, that has a packet. One with no usable ground, such as
  a track, takes no pass.
- The buffer counts diagonals, and counts from a treatment's unusable spots too. A track between the
  treatments counts toward its width.
- Names that differ only in case, in invisible characters, in spaces at their ends, in the kind or
  number of spaces between their words, or in the kind of dash (`-`, U+2010 to U+2015, or U+2212) are
  the same variety, and are refused. Names print as they were typed.
- The limit on a row that runs over several lines counts the separators inside its quotes too. The
  heading's are just those between its titles, and the heading is held to the limit as well.
- In all the files, lines end in LF or CR LF. A lone CR between two rows is refused.
- Every filled row is a variety, even one named `Total`.
- The list's order is part of the input, so sorting it differently gives another map.
- In the CSV output, a name that a spreadsheet would run as a formula gets a `'` in front.
- The CSV output starts with a byte-order mark if any name in it isn't ASCII.

With `--zones`:
- A letter is a zone if it's over any W or D, even if they're all buffer. A buffer plot needs a letter.
- Each zone has its own strips, and its blocks are numbered from the top.
- A block may step over up to two plots of another zone, as over a rock.
- A variety that isn't a reference gets at most one plot in a zone, even as a link. Within that limit,
  seed and ground are spent in the order above. Links may pass through the treatment's other zones.
- References come before even zones and before replicates. While they have the seed, a block that's
  short of references never has two fewer than another block of its treatment, as far as links allow.
  A block isn't short if it has a reference in every plot but one.
- To give a block a reference that it's short of, another plot moves to spare ground. Failing that, a
  replicate is dropped, from the variety that has the most plots and then the least seed.
- Within that, a treatment's zones get equal numbers of non-reference plots, within one, as far as
  ground, blocks and links allow. Earlier letters take the odd plots. No replicate is dropped just to
  even them.
- Evening the zones may cost a linking packet, if the seed is there. Four varieties with one replicate
  go three and two into two zones, with one repeated as the link.
- The random seed chooses a variety's zone only where the other rules leave a choice.
- References take turns within each zone, and one that's short of seed is shared among the zones.
  It may skip a turn in one zone to keep a packet for another.
- References get their `--replicates` too, in any zone that's sown, even if that takes another block.
- Under a treatment, a reference never has two plots in one zone and none in another sown zone, if one
  could move to spare ground there without unlinking blocks or leaving more blocks short of references.
  Both zones' blocks are cut again for the move, so it isn't made if that would leave a lone plot, or
  a variety twice in a block. Here a block counts as short even if it's too small for all its references.
  Each zone's references are then spread evenly over its blocks, though that may leave one more short.
- A small zone keeps room for its references, so it may get fewer other plots than it could hold.
- A trial that wouldn't fit without zones either is refused with the message that it would get then.
- The search keeps a variety's two plots out of the same quarter of its treatment's blocks, and not
  the same half. Halves would split zones that lie side by side into two trials, barely linked.

With `--lost`:
- The rules that must always hold are judged on what's still sown, with all the lost plots taken
  together. So a whole block may be given up, even if its linking plot alone may not.
- A loss that takes a variety's last plot under a treatment, or the last link, is refused with exit
  code 1. That's so even if all of the variety's plots are lost.
- The value has no spaces. A row or column of 0 or less is off the field.
- A trial that can't be laid out exits with 1, whatever places are named. Otherwise, the first place
  with no packet is refused before any loss is judged.
- The map's key gives each zone's first and last block that still have a plot.
