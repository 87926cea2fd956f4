# Notes

## Open questions about the spec
- **Who chooses which zones are watered?** We assume that the student does, since the pipes are
  hers. The command randomizes varieties, and never a zone's treatment.
- **What if the field can't hold every variety?** The command refuses, and says so. Which varieties
  to give up is a scientific choice, so it doesn't make it.
- **Should a nearly full field be searched harder?** Blocks are cut from strips that wind one way,
  as described below, and no other winding is tried. Around a pond, another can fit a variety or two
  more, so a field may be refused though its mirror image isn't. We assume that this will do, since
  a field that full has no room for replicates.
- **May a block cross an alley between two rows?** We assume not, since the soil changes that way.
  So with alleys, a block is no longer than a row of its zone, and linking takes more seed. In zones
  five plots wide, 200 varieties need 98 extra packets, and 56 without the alleys. A zone that's one
  plot wide then holds nothing. The alternative is to step over an alley, as over a rock in a row.
- **What's sown in buffers and spare plots?** We assume a filler crop. They get none of the counted
  seed, and no labels.
- **Is the filler sown in the same trip as the trial?** We assume so, and the planting order allows a
  pass for a row that's all buffer or spare. The alternative is to count only rows with packets. A
  planter who skips an odd number of filler rows meets the later packets in reverse.
- **Should the CSV protect names such as 007, 1-12 or MAR12?** They're written as they are, and a
  spreadsheet may turn them into numbers or dates. The alternative is a `'` in front, which a mail
  merge would print.

## Rules that must always hold
1. I'm never asked to sow more seed of a variety than I have.
2. Every variety in the trial grows both watered and dry, and none that has the seed for that is
   left out.
3. Within a treatment, any two blocks are linked by a chain of shared varieties.
4. Nothing is sown on an unusable spot, in the wrong zone or in a buffer, and no plot is sown twice.
5. No variety is in the same block twice.
6. The same files, options and random seed give me the same map.
7. The map, the labels and the report all describe the same layout.

## Other rules that a user would notice
- A variety with too little seed for two plots is left out, even if it's a reference. It's named on
  standard error and in the report, and the exit code is still 0.
- Seed and ground go first to one plot of each variety per treatment, then to linking the blocks,
  then to references, and last to replicates. If the ground runs out, varieties with more seed get
  the remaining replicates.
- The last plots stay spare, and their packets unsown, if they'd open a block that had a single
  plot, or no room for its references.
- A variety gets more plots than `--replicates` only if it's a reference, or to link the blocks.
- References take turns in the blocks. The list needn't have any, but with no references and few
  replicates the links are long chains, and the efficiency factor is low.
- When one reference runs out, the others take its turns, even if they then fill a small block.
- A variety's odd packet goes to the treatment that has fewer plots so far.
- The search avoids these, worst first: a block of references alone, references crowded into one
  block, a pair that meets again, varieties with a single plot crowded into one block, a pair that
  also meets under the other treatment, and a variety's plots at the same end of its treatment's
  ground.
- A block is a piece of a strip, and has at least two plots. A strip starts from the left, follows
  its row, and steps over a gap of up to two plots, whether that's unusable ground or a track. Where
  it stops, it turns into the leftmost stretch of the next row that has an end within three columns,
  and that no earlier strip has taken. It enters by the nearer end. A strip of one plot is spare, so
  a broken field holds a little less than its usable plots.
- A trial is refused only if fewer than two varieties have the seed for it, or no way of cutting the
  strips into blocks has the ground and the seed to hold every variety and link the blocks.
- Spare ground is left toward the bottom of each zone, and separate zones share the blocks.
- The first pass is the first row, or column, that has a packet. One with no usable ground, such as
  a track, takes no pass.
- The buffer counts diagonals, and counts from a zone's unusable spots too. A track between the
  zones counts toward its width.
- Names that differ only in case, in invisible characters, in spaces at their ends, or in the kind or
  number of spaces between their words are the same variety, and are refused.
- In both files, lines end in LF or CR LF. A lone CR between two rows is refused.
- The list's order is part of the input, so sorting it differently gives another map.
- In the CSV output, a name that a spreadsheet would run as a formula gets a `'` in front.
- The CSV output starts with a byte-order mark if any name in it isn't ASCII.
