// The balance report. Its figures are counted from the finished layout, and not taken from the
// steps that made it.

import unicode { Align }
import ./efficiency
import ./field { Treatment }
import ./grouping { Grouping }
import ./layout { Layout }
import ./naming
import ./trial { Trial, Wishes }
import ./zone_report

fn grouping_of(layout: Layout, treatment: Treatment) -> Grouping {
  var blocks = List<List<Size>>()
  for plot in layout.plots {
    if plot.treatment != treatment { continue }
    blocks.grow_to(plot.block + 1, [])
    blocks[plot.block].push(plot.variety)
  }

  blocks.retain(block => not block.is_empty())  // A block may have lost all of its plots.
  Grouping.of(blocks, layout.trial.varieties.size)
}

// A table with a column for each treatment.
type Comparison { groupings: List<Grouping>, rows: List<List<Text>> = [["", "watered", "dry"]] }

fn Comparison.add(edit self, label: Str, figure: fn(Treatment, Grouping) -> Text) {
  var row: List<Text> = [label]
  for treatment in Treatment.all { row.push(figure(treatment, @groupings[Int(treatment)])) }
  @rows.push(row)
}

// Adds a row for each value that occurs, with how often it does.
fn Comparison.add_tally(edit self, label: fn(Int) -> Text, values: fn(Grouping) -> List<Int>) {
  var tally = Map<Int, [Int; 2]>()
  for column, groups in @groupings {
    for value in values(groups) { tally.get_or_insert(value, [0, 0])[column] += 1 }
  }

  for value in tally.keys().sorted() {
    @rows.push(["  {label(value)}", "{tally[value][0]}", "{tally[value][1]}"])
  }
}

fn add_ground(edit figures: Comparison, layout: Layout) {
  trial = layout.trial
  figures.add("Plots sown", (_, groups) => "{groups.slots().size}")
  figures.add("Spare plots", (treatment, _) => {
    "{layout.count_spare(at => trial.field.ground(at) == :usable(treatment))}"
  })

  figures.add("Buffer plots", (treatment, _) => {
    buffers = trial.count_positions(at => {
      trial.field.ground(at) == :usable(treatment)
        and trial.field.trial_treatment(at, trial.buffer) is none
    })

    "{buffers}"
  })
}

fn add_blocks(edit figures: Comparison, trial: Trial) {
  figures.add("Blocks", (_, groups) => "{groups.blocks.size}")
  figures.add_tally(
    size => "of {size.with_noun("plot", "plots")}",
    groups => groups.blocks.map(block => Int(block.size)),
  )
  figures.add_tally(
    count => "with {count.with_noun("reference", "references")}",
    groups => {
      groups.blocks.map(block => Int(block.count(variety => trial.varieties[variety].is_reference)))
    },
  )

  figures.add("Most links needed to join two blocks", (_, groups) => {
    var longest = 0
    for block in 0..groups.blocks.size { longest = max(longest, groups.longest_chain_from(block)) }
    "{longest}"
  })
}

fn add_varieties(edit figures: Comparison, trial: Trial) {
  included = trial.included()
  others = included.filter(variety => not trial.varieties[variety].is_reference)
  figures.add("Varieties other than references", (_, _) => "{others.size}")
  figures.add_tally(
    count => "with {count.with_noun("plot", "plots")}",
    groups => { others.map(variety => Int(groups.blocks_of[variety].size)) },
  )

  pairs = included.size * (included.size - 1) / 2
  figures.add("Pairs of varieties", (_, _) => "{pairs}")
  figures.add("  sharing no block", (_, groups) => "{pairs - groups.meetings().size}")
  figures.add_tally(
    count => "sharing {count.with_noun("block", "blocks")}",
    groups => groups.meetings().values(),
  )
}

// It's empty if the trial has no zones.
fn zone_table(layout: Layout) -> Text {
  if layout.trial.zones is none { return "" }
  aligns = [Align.left, :left, :right, :right, :right, :right]
  "Plots in each zone, and the varieties that it lacks\n{unicode.format_table(zone_report.rows(layout), aligns)}\n"
}

// The letters of the variety's zones, such as ABD, or a dash if it's left out.
fn zones_of(layout: Layout, variety: Size) -> Text {
  own = layout.plots.filter(plot => plot.variety == variety)
  letters = Set.of(own.filter_map(plot => layout.trial.zone_letter_at(plot.at))).keys().sorted()
  if letters.is_empty() { "-" } else { Text.from_chars(letters) }
}

fn seed_table(layout: Layout, watered: Grouping, dry: Grouping) -> Text {
  trial = layout.trial
  var rows: List<List<Text>> = [["no.", "variety", "watered", "dry", "seeds", "sown", "left"]]
  if trial.zones is not none { rows[0].push("zones") }
  for index, variety in trial.varieties {
    (watered_plots, dry_plots) = (watered.blocks_of[index].size, dry.blocks_of[index].size)
    sown = (watered_plots + dry_plots) * trial.seeds_per_plot
    var row: List<Text> = [naming.variety_number(trial, index), variety.name]
    for figure in [watered_plots, dry_plots, variety.seeds, sown, variety.seeds - sown] {
      row.push("{figure}")
    }

    if trial.zones is not none { row.push(zones_of(layout, index)) }
    if not trial.includes(index) { row.push("left out: too little seed for two plots") }
    rows.push(row)
  }

  unicode.format_table(rows, [Align.left, :left, :right, :right, :right, :right, :right])
}

// It's empty if no plot was lost.
fn withdrawn_line(layout: Layout) -> Text {
  numbers = layout.withdrawn().map(number => "{number}")
  if numbers.is_empty() { "" } else { "Packets withdrawn: {numbers.join(", ")}\n" }
}

pub fn write(layout: Layout, wishes: Wishes, random_seed: Int) -> Text {
  trial = layout.trial
  (watered, dry) = (grouping_of(layout, :watered), grouping_of(layout, :dry))
  var figures = Comparison { groupings: [watered, dry] }
  add_ground(edit figures, layout)
  add_blocks(edit figures, trial)
  add_varieties(edit figures, trial)
  figures.add("Efficiency factor (at most 1)", (_, groups) => efficiency.factor(groups).to_fixed(3))
  dry_meetings = dry.meetings()
  repeated = watered.meetings().count((pair, _) => dry_meetings.has(pair))

  """
    BALANCE REPORT, layout {naming.layout_code(layout)}

    Random seed {random_seed}, seeds per plot {trial.seeds_per_plot}, buffer {trial.buffer}
    Asked for: block size {wishes.block_size}, replicates {wishes.replicates}, references per block {wishes.references_per_block}
    Varieties included: {trial.included().size} of {trial.varieties.size}
    {withdrawn_line(layout)}
    {unicode.format_table(figures.rows, [Align.left, :right, :right])}
    Pairs sharing a block under both treatments: {repeated}

    {zone_table(layout)}Plots and seed of each variety
    {seed_table(layout, watered, dry)}
    """
}
