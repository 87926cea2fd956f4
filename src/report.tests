import ./drawn
import ./examples { small_layout, trial_of }
import ./field { Position }
import ./trial { Plot }

test "the report counts what the layout has" {
  wishes = Wishes { block_size: 3, replicates: 2, references_per_block: 1 }
  expect write(small_layout(), wishes, 7) == """
    BALANCE REPORT, layout {naming.layout_code(small_layout())}

    Random seed 7, seeds per plot 1, buffer 1
    Asked for: block size 3, replicates 2, references per block 1
    Varieties included: 4 of 5

                                          watered    dry
    Plots sown                                  5      5
    Spare plots                                 3      0
    Buffer plots                                5      5
    Blocks                                      2      2
      of 2 plots                                1      1
      of 3 plots                                1      1
      with 1 reference                          2      2
    Most links needed to join two blocks        1      1
    Varieties other than references             3      3
      with 1 plot                               3      3
    Pairs of varieties                          6      6
      sharing no block                          2      2
      sharing 1 block                           4      4
    Efficiency factor (at most 1)           0.682  0.682

    Pairs sharing a block under both treatments: 4

    Plots and seed of each variety
    no.  variety  watered  dry  seeds  sown  left
    1*   v1             2    2      9     4     5
    2    v2             1    1      2     2     0
    3    v3             1    1      3     2     1
    4    v4             1    1      2     2     0
    5    v5             0    0      1     0     1  left out: too little seed for two plots

    """
}

// Each block has a row of its own. The references are v1 and v2.
fn lopsided_layout() -> Layout {
  drawing = "WWWW/WWWW/WWWw/DDDD/DDDD/DDDD/DDDD/DDDD/DDDD"
  var plots = List<Plot>()
  for (treatment, top, blocks) in [
    (Treatment.watered, 0, "1234 1235"),
    (:dry, 4, "13 34 45 52 52"),
  ] {
    for block, numbers in blocks.words().list() {
      for column, digit in numbers.bytes {
        at = Position { row: top + block, column }
        plots.push(Plot { at, treatment, block, variety: digit - '1' })
      }
    }
  }

  layout.accept(Trial { ..trial_of(drawing, [40, 49], [45, 30, 41]), seeds_per_plot: 10 }, plots)
}

// By hand, the efficiency factors are 12/13 and 20/63.
test "each treatment's figures are its own" {
  wishes = Wishes { block_size: 4, replicates: 3, references_per_block: 2 }
  expect write(lopsided_layout(), wishes, -7) == """
    BALANCE REPORT, layout {naming.layout_code(lopsided_layout())}

    Random seed -7, seeds per plot 10, buffer 1
    Asked for: block size 4, replicates 3, references per block 2
    Varieties included: 5 of 5

                                          watered    dry
    Plots sown                                  8     10
    Spare plots                                 0     10
    Buffer plots                                3      4
    Blocks                                      2      5
      of 2 plots                                0      5
      of 4 plots                                2      0
      with 0 references                         0      2
      with 1 reference                          0      3
      with 2 references                         2      0
    Most links needed to join two blocks        1      3
    Varieties other than references             3      3
      with 1 plot                               2      0
      with 2 plots                              1      2
      with 3 plots                              0      1
    Pairs of varieties                         10     10
      sharing no block                          1      6
      sharing 1 block                           6      3
      sharing 2 blocks                          3      1
    Efficiency factor (at most 1)           0.923  0.317

    Pairs sharing a block under both treatments: 3

    Plots and seed of each variety
    no.  variety  watered  dry  seeds  sown  left
    1*   v1             2    1     40    30    10
    2*   v2             2    2     49    40     9
    3    v3             2    2     45    40     5
    4    v4             1    2     30    30     0
    5    v5             1    3     41    40     1

    """
}

test "a block with one plot left is counted, and one with none isn't" {
  (columns, withdrawn, blocks) = each(
    ("1", "16", "Blocks 2 5 of 1 plot 0 1 of 2 plots 0 4 of 4 plots 2 0 with"),
    ("10", "15, 16", "Blocks 2 4 of 2 plots 0 4 of 4 plots 2 0 with"),
  )

  lost = Set.of(columns.bytes.map(digit => Position { row: 7, column: digit - '0' }))
  wishes = Wishes { block_size: 4, replicates: 3, references_per_block: 2 }
  text = write(lopsided_layout().without(lost), wishes, 1)
  expect text.contains("Varieties included: 5 of 5\nPackets withdrawn: {withdrawn}\n\n")
  expect text.words().list().join(" ").contains("Spare plots 0 10 Buffer plots 3 4 {blocks}")
}

// The rest of this file recounts a report in the plainest way, with none of the report's code.

type Block = List<Size>

fn blocks_under(made: Layout, treatment: Treatment) -> List<Block> {
  made.plots
    .filter(plot => plot.treatment == treatment)
    .group_by(plot => plot.block)
    .map((_, plots) => plots.map(plot => plot.variety))
}

// For each pair of the varieties, how many blocks have both.
fn blocks_shared(blocks: [Block], varieties: [Size]) -> List<Size> {
  var counts = List<Size>()
  for index, a in varieties {
    for b in varieties[..index] {
      counts.push(blocks.count(block => block.has(a) and block.has(b)))
    }
  }

  counts
}

// By the Floyd-Warshall algorithm.
fn most_links(blocks: [Block]) -> Int {
  count = blocks.size
  var links = List.filled_by(count, a => List.filled_by(count, b => {
    if a == b {
      0
    } else if blocks[a].any(variety => blocks[b].has(variety)) {
      1
    } else {
      Int(count)
    }
  }))

  for via in 0..count {
    for a in 0..count {
      for b in 0..count {
        links[a][b] = min(links[a][b], links[a][via] + links[via][b])
      }
    }
  }

  links.flat_map(row => row).max() else 0
}

fn product(left: [List<F64>], right: [List<F64>]) -> List<List<F64>> {
  var rows = List.filled(left.size, List.filled(left.size, 0.0))
  for a in 0..left.size {
    for via in 0..left.size {
      for b in 0..left.size { rows[a][b] += left[a][via] * right[via][b] }
    }
  }

  rows
}

// Takes a walk from a variety to one of its blocks, and on to one of that block's varieties. With
// the long-run share taken out, a step's eigenvalues are a 0 and 1 - e for each canonical factor e.
// So the trace of the sum of its powers is 1 more than the sum of the reciprocals of the factors.
fn efficiency_factor(blocks: [Block], varieties: [Size]) -> F64 {
  plots = blocks.flat_map(block => block)
  var step = varieties.map(a => varieties.map(b => {
    own = blocks.filter(block => block.has(a))
    chance = own.sum(block => if block.has(b) { 1.0 / F64(own.size * block.size) } else { 0.0 })
    chance - F64(plots.count(variety => variety == b)) / F64(plots.size)
  }))

  // Each pass doubles the number of powers in the sum.
  var sum = varieties.map(a => varieties.map(b => if a == b { 1.0 } else { 0.0 }))
  for _ in 0..16 {
    later = product(sum, step)
    for a, row in later {
      for b, entry in row { sum[a][b] += entry }
    }

    step = product(step, step)
  }

  F64(varieties.size - 1) / (List.filled_by(sum.size, a => sum[a][a]).sum() - 1.0)
}

// One treatment's column, by the labels of its rows. Zeros are left out.
fn recount(made: Layout, treatment: Treatment, sown: [Size]) -> Map<Text, Int> {
  (trial, blocks) = (made.trial, blocks_under(made, treatment))
  var figures = Map<Text, Int>()
  for row, grounds in trial.field.rows {
    for column, ground in grounds {
      at = Position { row, column }
      if ground != :usable(treatment) { continue }
      is_buffer = trial.field.trial_treatment(at, trial.buffer) is none
      is_sown = made.plots.any(plot => plot.at == at)
      if not is_sown and made.planned.any(plot => plot.at == at) { continue }
      figures.increment(
        if is_sown { "Plots sown" } else if is_buffer { "Buffer plots" } else { "Spare plots" }
      )
    }
  }

  for block in blocks {
    references = block.count(variety => trial.varieties[variety].is_reference)
    figures.increment("Blocks")
    figures.increment(if block.size == 1 { "of 1 plot" } else { "of {block.size} plots" })
    figures.increment("with {references.with_noun("reference", "references")}")
  }

  for variety in sown.filter(variety => not trial.varieties[variety].is_reference) {
    plots = blocks.count(block => block.has(variety))
    figures.increment("Varieties other than references")
    figures.increment("with {plots.with_noun("plot", "plots")}")
  }

  for count in blocks_shared(blocks, sown) {
    figures.increment("Pairs of varieties")
    figures.increment(
      if count == 0 { "sharing no block" } else { "sharing {count.with_noun("block", "blocks")}" }
    )
  }

  if blocks.size > 1 {
    figures["Most links needed to join two blocks"] = most_links(blocks)
  }

  figures
}

// Returns a row's label, and its figure for this treatment.
fn read_row(line: Str, treatment: Treatment) -> (Text, Text) {
  words = line.words().list()
  (words[..words.size - 2].join(" "), words[words.size - if treatment == :dry { 1 } else { 2 }])
}

fn check_figures(made: Layout, seed: Int) {
  wishes = Wishes { block_size: 9, replicates: 5, references_per_block: 3 }
  [_, settings, figures, in_both, _] =
    write(made, wishes, seed).split_text("\n\n").list() else panic("the report has five parts")
  sown = Set.of(made.plots.map(plot => plot.variety)).keys()
  var withdrawn = ""
  for index, plot in made.planned {
    if made.plots.has(plot) { continue }
    withdrawn.add(if withdrawn.is_empty() { "\nPackets withdrawn: " } else { ", " })
    withdrawn.add("{index + 1}")
  }

  expect settings == """
    Random seed {seed}, seeds per plot {made.trial.seeds_per_plot}, buffer {made.trial.buffer}
    Asked for: block size 9, replicates 5, references per block 3
    Varieties included: {sown.size} of {made.trial.varieties.size}{withdrawn}
    """

  for treatment in Treatment.all {
    var printed = Map.of(figures.lines()[1..], line => read_row(line, treatment))
    factor =
      printed.swap_remove("Efficiency factor (at most 1)")?.to_float() else panic("no factor")
    expect (factor - efficiency_factor(blocks_under(made, treatment), sown)).abs() < 0.000501

    printed.retain((_, figure) => figure != "0")
    expect printed
      == Map.of_pairs(recount(made, treatment, sown).map((label, count) => (label, "{count}")))
  }

  watered = blocks_shared(blocks_under(made, :watered), sown)
  dry = blocks_shared(blocks_under(made, :dry), sown)
  both = List.filled_by(dry.size, pair => min(watered[pair], dry[pair])).count(fewer => fewer > 0)
  expect in_both == "Pairs sharing a block under both treatments: {both}"
}

test "every balance figure of a drawn layout matches a plain recount" (seed: Int) {
  check_figures(drawn.any_layout(seed), seed)
}

test "after losses, the figures count only what's still sown" (seed: Int) {
  check_figures(drawn.with_losses(drawn.any_layout(seed), seed), seed)
}
