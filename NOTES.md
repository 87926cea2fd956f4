# Notes

## Open questions about the spec
- **Who chooses which zones are watered?** We assume that the student does, since the pipes are
  hers. The command randomizes varieties, and never a zone's treatment.
- **What if the field can't hold every variety?** The command refuses, and says so. Which varieties
  to give up is a scientific choice, so it doesn't make it.
- **What's sown in buffers and spare plots?** We assume a filler crop. They get none of the counted
  seed, and no labels.

## Rules that must always hold
1. I'm never asked to sow more seed of a variety than I have.
2. Every variety in the trial grows both watered and dry, and none that has the seed for that is
   left out.
3. Within a treatment, any two blocks are linked by a chain of shared varieties.
4. Nothing is sown on an unusable spot, in the wrong zone or in a buffer, and no plot is sown twice.
5. No variety is in the same block twice.
6. The same files, options and random seed give me the same map.
7. The map, the labels and the report all describe the same layout.
