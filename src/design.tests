import ./drawn
import ./efficiency
import ./examples { one_of, open_field, trial_of }
import ./ground_model
import ./varieties

const usual_wishes = Wishes { block_size: 4, replicates: 2, references_per_block: 1 }

fn sample_trial() -> Trial {
  trial_of(open_field(4, 6), [20, 20], [2, 3, 4, 4, 5, 6, 9, 9, 1])
}

test "the same random seed gives the same layout, and another gives another" {
  first = design(sample_trial(), usual_wishes, :rows, 7)
  expect design(sample_trial(), usual_wishes, :rows, 7).plots == first.plots
  expect design(sample_trial(), usual_wishes, :rows, 8).plots != first.plots
}

fn planting_order(direction: Direction) -> List<(Size, Size)> {
  design(trial_of("WW/WW/../DD/DD", [], [9, 9]), usual_wishes, direction, 1).plots
    .map(plot => (plot.at.row, plot.at.column))
}

test planting_order {
  :rows    => [(0, 0), (0, 1), (1, 1), (1, 0), (3, 0), (3, 1), (4, 1), (4, 0)]
  :columns => [(0, 0), (1, 0), (3, 0), (4, 0), (4, 1), (3, 1), (1, 1), (0, 1)]
}

test "planting starts at the left despite a border, and turns despite alleys between the rows" {
  drawing = each("../WW/WW/../../DD/DD", "WW/../WW/../DD/../DD")
  plots = design(trial_of(drawing, [], [9, 9]), usual_wishes, :rows, 1).plots
  expect plots.map(plot => plot.at.column) == [0, 1, 1, 0, 0, 1, 1, 0]
}

// Walks the field as the planter does, and returns the trial's plots as it comes to them.
fn walk_the_field(made: Layout, direction: Direction) -> List<Position> {
  (ground, sown) = (made.trial.field, Set.of(made.plots.map(plot => plot.at)))
  (height, width) = (ground.rows.size, ground.width)
  lines = match direction {
    :rows =>
      List.filled_by(height, row => List.filled_by(width, column => Position { row, column }))
    :columns =>
      List.filled_by(width, column => List.filled_by(height, row => Position { row, column }))
  }

  var stops = List<Position>(), is_at_far_end = false
  for line in lines {
    if not line.any(at => ground.ground(at) is :usable(_)) { continue }
    stops.extend((if is_at_far_end { line.reversed() } else { line }).filter(at => sown.has(at)))
    if not stops.is_empty() { is_at_far_end = not is_at_far_end }
  }

  stops
}

test "whatever tracks cross the field, each packet is next when the planter reaches its plot" (
  seed: Int,
) {
  var rng = random.new(seed), rows = List<Text>()
  for row in drawn.rough_field(edit rng).split('/') {
    if rng.chance(0.2) {
      rows.push(one_of([".".repeat(row.size), row.lower_ascii()], edit rng))
    }

    rows.push(row)
  }

  trial = Trial { ..drawn.rough_trial(edit rng), field: field.parse(rows.join("\n")) }
  direction = Direction.all[rng.below(2)]
  made = design(trial, usual_wishes, direction, seed) catch allocation.Shortage(_) { return }
  expect made.plots.map(plot => plot.at) == walk_the_field(made, direction)
}

test "on separate strips, a variety's two plots are at different ends, and no pair meets twice" {
  trial = trial_of("WWWW.DDDD.WWWW.DDDD/".repeat(8), [], List.filled(32, Size(4)))
  plots = design(trial, usual_wishes, :rows, 1).plots
  for _, own in plots.group_by(plot => (plot.treatment, plot.variety)) {
    expect own.size == 2 and own.count(plot => plot.at.row < 4) == 1
  }

  blocks = plots.group_by(plot => (plot.treatment, plot.block)).values()
  both = Grouping.of(blocks.map(block => block.map(plot => plot.variety)), 32)
  expect both.meetings().values().all(count => count == 1)
}

test "a small block doesn't take a reference that a large one is owed" {
  trial = trial_of("WWWWWWWW...WW/............./DDDDDDDD...DD", [99, 99, 99], [2, 2, 2, 2, 2, 2])
  wishes = Wishes { block_size: 8, replicates: 1, references_per_block: 3 }
  blocks = design(trial, wishes, :rows, 1).plots.group_by(plot => (plot.treatment, plot.block))
  for _, block in blocks {
    expect (block.size, block.count(plot => plot.variety < 3)) is (8, 3) | (2, 1)
  }
}

test "the planting direction doesn't move any variety" {
  by_rows = design(sample_trial(), usual_wishes, :rows, 7)
  expect Set.of(design(sample_trial(), usual_wishes, :columns, 7).plots) == Set.of(by_rows.plots)
}

test "a variety is about as likely to land on one plot as on another" {
  trial = trial_of(open_field(2, 2), [], [2, 2, 2, 2])
  var landings = Map<Position, Int>()
  for random_seed in 0..400 {
    for plot in design(trial, usual_wishes, :rows, random_seed).plots {
      if plot.variety == 0 { landings.increment(plot.at) }
    }
  }

  expect landings.size == 8 and landings.values().all(count => 70 <= count <= 130)
}

type Few = Size where it <= 7
type Several = Size where 1 <= it <= 7
type References = List<Few> where it.size <= 3
type Others = List<Few> where it.size <= 12
data SmallWishes { extra_size: Few, replicates: Several, references_per_block: Several }

fn SmallWishes.wishes(self) -> Wishes {
  Wishes {
    block_size: 2 + @extra_size,
    replicates: @replicates,
    references_per_block: @references_per_block,
  }
}

// Worked out from the rules alone, for an open field with this many plots in each treatment.
fn is_possible(seeds: [Size], plots_each: Int, block_size: Int) -> Bool {
  included = seeds.filter(count => count >= 2)
  if included.size < 2 { return false }

  // Each block after the first has to spend a plot on a variety that's already been sown.
  links = (included.size - 1).ceil_div(block_size - 1) - 1
  included.size + links <= plots_each and 2 * (included.size + links) <= included.sum()
}

test "an open field is refused only if no layout could keep the rules" (
  references: References,
  others: Others,
  rows: Several,
  width: Several,
  small: SmallWishes,
  random_seed: Int,
) {
  trial = trial_of(open_field(rows, width), references.map(n => Size(n)), others.map(n => Size(n)))
  wishes = small.wishes()
  if is_possible(trial.varieties.map(variety => variety.seeds), rows * width, wishes.block_size) {
    expect design(trial, wishes, :rows, random_seed) succeeds
  } else {
    expect design(trial, wishes, :rows, random_seed) fails _
  }
}

// What the trial would be short of, if its blocks were cut from these pieces of ground.
fn shortage(
  trial: Trial,
  wishes: Wishes,
  pieces: fn(Trial, Treatment) -> List<Int>,
) -> allocation.Shortage? {
  packets =
    trial.varieties.map(each => each.seeds / trial.seeds_per_plot).filter(count => count >= 2)
  if packets.size < 2 { return :varieties(packets.size) }

  block_size = min(wishes.block_size, packets.size)
  var needed = 0
  for treatment in Treatment.all {
    lengths = pieces(trial, treatment)
    room = ground_model.room_by_blocks(lengths, block_size).values().max() else 0
    links = ground_model.fewest_links(lengths, block_size, packets.size)
      else return :ground(treatment, room, packets.size)
    needed += links
  }

  spare = packets.sum() - 2 * packets.size
  if spare < needed { :seed(needed, spare) } else { none }
}

// `design` panics if it breaks one of a Layout's rules, so this tests those as well.
fn check_outcome(trial: Trial, wishes: Wishes, random_seed: Int) {
  expected = shortage(trial, wishes, ground_model.strip_lengths)
  made = design(trial, wishes, :rows, random_seed) catch refusal {
    expect expected == refusal

    // This holds however the strips wind: blocks that stay in their rows wouldn't do either.
    expect shortage(trial, wishes, ground_model.run_lengths) is not none
    return
  }

  expect expected is none
  for _, block in made.plots.group_by(plot => (plot.treatment, plot.block)) {
    expect 2 <= block.size <= wishes.block_size
  }

  // What's sown is what was allocated, so allocation's tests speak for the layout too.
  var rng = random.new(random_seed)
  for index, given in allocation.allocate(trial, wishes, edit rng) {
    sown = made.plots.filter(plot => plot.treatment == Treatment.all[index])
    for variety, count in given.plot_counts {
      expect sown.count(plot => plot.variety == variety) == count
    }
  }
}

test "on rough ground, blocks have from two plots to the size that was asked for" (
  references: References,
  others: Others,
  small: SmallWishes,
  random_seed: Int,
) {
  var rng = random.new(random_seed)
  trial = trial_of(
    drawn.rough_field(edit rng),
    references.map(n => Size(4 * n)),
    others.map(n => Size(n)),
  )
  check_outcome(trial, small.wishes(), random_seed)
}

test "rough ground is refused only for a shortage that no choice of blocks avoids" (seed: Int) {
  var rng = random.new(seed)
  trial = drawn.rough_trial(edit rng)
  check_outcome(trial, drawn.wishes(edit rng), seed)
}

test "rough ground takes its last variety and its last packet, and refuses one past them" (
  seed: Int,
) {
  var rng = random.new(seed), seeds: List<Size> = [999, 2]
  drawing = drawn.rough_field(edit rng)
  wishes = drawn.wishes(edit rng)
  while shortage(trial_of(drawing, [], seeds + [2]), wishes, ground_model.strip_lengths) is none {
    seeds.push(2)
  }

  check_outcome(trial_of(drawing, [], seeds + [2]), wishes, seed)

  seeds[0] = 2
  if shortage(trial_of(drawing, [], seeds), wishes, ground_model.strip_lengths)
      is some(:seed(needed, _)) {
    seeds[0] += needed - 1
    check_outcome(trial_of(drawing, [], seeds), wishes, seed)
    seeds[0] += 1
  }

  check_outcome(trial_of(drawing, [], seeds), wishes, seed)
}

// `design` panics if it breaks one of a Layout's rules, so this tests those as well.
test "in rough zones, blocks are small and numbered by zone, and each zone sows what it was given" (
  seed: Int,
) {
  var rng = random.new(seed)
  for _ in 0..4 {
    trial = drawn.rough_zoned_trial(edit rng)
    wishes = drawn.wishes(edit rng)
    made = design(trial, wishes, :rows, seed) catch refusal {
      expect refusal
        == (shortage(trial, wishes, ground_model.strip_lengths) else allocation.Shortage.zones)
      continue
    }

    expect made.plots.map(plot => plot.at) == walk_the_field(made, :rows)
    var replay = random.new(seed)
    given =
      zone_allocation.allocate(trial, trial.zones else panic("it has zones"), wishes, edit replay)
    for treatment in Treatment.all {
      sown = made.plots.filter(plot => plot.treatment == treatment).sorted_by(plot => plot.block)
      expect sown.chunks_by(plot => plot.block).all(block => 2 <= block.size <= wishes.block_size)
      expect sown.filter_map(plot => trial.zone_letter_at(plot.at)).is_sorted()
      counts = sown.chunks_by(plot => trial.zone_letter_at(plot.at)).map(plots => {
        List.filled_by(
          trial.varieties.size,
          variety => Size(plots.count(plot => plot.variety == variety)),
        )
      })

      // Only references have to stay in the zones that they were given.
      planned = given[Int(treatment)].map(part => part.plot_counts).filter(each => each.sum() > 0)
      expect counts.map(each => each.sum()) == planned.map(each => each.sum())
      for index, variety in trial.varieties {
        (has, had) = (counts.map(each => each[index]), planned.map(each => each[index]))
        expect has.sum() == had.sum() and (has == had or not variety.is_reference)
      }
    }
  }
}

test "the random seed chooses which zone lacks a variety, whatever its seed" {
  trial = examples.zoned_trial_of("AAABBBCCC.PPPP", [9], [9, 8, 7])
  var absences = Map<(Size, Char), Int>()
  for random_seed in 0..150 {
    plots = design(trial, usual_wishes, :rows, random_seed).plots
    for variety in [Size(1), 2, 3] {
      for letter in "ABC".chars {
        if not plots.any(
          plot => plot.variety == variety and trial.zone_letter_at(plot.at) == letter
        ) {
          absences.increment((variety, letter))
        }
      }
    }
  }

  expect absences.size == 9 and absences.values().all(count => 30 <= count <= 70)
}

const example_list: [u8] = embed "../example/varieties.csv"

test "on four strips, the example's second plots are all sown, and its efficiency is kept" {
  drawing = ["A", "P", "C", "Q"].map(letter => letter.repeat(8)).join(each("", ".")) + "/"
  trial = Trial {
    ..examples.zoned_trial_of(drawing.repeat(32), [], []),
    varieties: varieties.parse(example_list.utf8_lossy()),
    seeds_per_plot: 20,
  }

  plots = design(trial, Wishes { ..usual_wishes, block_size: 8 }, :rows, each(1, 7, 2027)).plots
  others = plots.filter(plot => not trial.varieties[plot.variety].is_reference)
  expect others.size - Set.of(others.map(plot => (plot.treatment, plot.variety))).size == 289
  for _, sown in plots.group_by(plot => plot.treatment) {
    blocks = sown.group_by(plot => plot.block).map((_, block) => block.map(plot => plot.variety))
    expect efficiency.factor(Grouping.of(blocks, trial.varieties.size)) >= 0.77
  }
}

test "rough zones take their last variety on a reference's last packet, and refuse one more" (
  seed: Int,
) {
  var rng = random.new(seed), trial = drawn.rough_zoned_trial(edit rng)
  wishes = drawn.wishes(edit rng)
  (trial.seeds_per_plot, trial.varieties) = (1, trial_of("W", [999], [2]).varieties)
  while shortage(trial, wishes, ground_model.strip_lengths_in_zones) is none {
    trial.varieties.push(varieties.Variety { name: "v", seeds: 2, is_reference: rng.chance(0.1) })
  }

  expect design(trial, wishes, :rows, seed) fails _
  _ = trial.varieties.pop()
  if trial.varieties.size < 2 { return }

  trial.varieties[0].seeds = 2
  if shortage(trial, wishes, ground_model.strip_lengths_in_zones) is some(:seed(needed, _)) {
    trial.varieties[0].seeds += needed
  }

  expect design(trial, wishes, :rows, seed) succeeds
}
