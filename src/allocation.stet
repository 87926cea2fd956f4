// Decides how many plots each variety gets under each treatment.
//
// Packets of seed are handed out one at a time, to the most pressing need first:
// 1. one plot of each variety under each treatment
// 2. the repeats that it takes to link the blocks
// 3. reference plots for every block
// 4. further replicates, a round at a time

import random
import ./blocks { Site }
import ./field { Treatment }
import ./stock { Stock }
import ./trial { Trial, Wishes }

// Why no layout can keep the rules.
pub type Shortage =
  | varieties(included: Int)
  | ground(treatment: Treatment, capacity: Int, included: Int)
  | seed(needed: Int, spare: Int)

pub Shortage is Shown {
  fn text(self) -> LogLine {
    match self {
      :varieties(included) =>
        "a trial needs two varieties with the seed for two plots each, and the list has {included}"
      :ground(treatment, capacity, included) => "the {treatment} ground has room for {capacity} plots, too few to hold {included} varieties and link their blocks. Try fewer varieties, larger blocks or a narrower buffer"
      :seed(needed, spare) => "linking the blocks takes {needed} extra plots, and there's seed for {spare}. Try larger blocks or fewer seeds per plot"
    }
  }
}

// What one treatment sows: a number of plots for each variety in the list.
pub data Allocation { site: Site, plot_counts: List<Size> }

type Planner {
  wishes: Wishes,
  stock: Stock,
  included: List<Size>,
  references: List<Size>,
  sites: List<Site>,
  latest: [Size?; 2] = [none, none],      // the variety that each treatment added last
  is_closed: [Bool; 2] = [false, false],  // whether each has given up on opening another block
}

fn Planner.site(self, treatment: Treatment) -> read Site { @sites[Int(treatment)] }

fn Planner.add(edit self, treatment: Treatment, variety: Size) {
  @stock.assign(variety, treatment)
  @latest[Int(treatment)] = variety
}

// It takes n - 1 repeats to link n blocks, and the repeats need room, which may take more blocks.
fn links_needed(site: Site, treatment: Treatment, included: Size) -> Int {
  for plot_count in included..=site.capacity() {
    repeats = plot_count - included
    if repeats >= site.block_sizes(plot_count).size - 1 { return repeats }
  }

  fail Shortage.ground(treatment, site.capacity(), included)
}

// Any variety can be a link. References go first, since they're wanted in every block anyway.
fn Planner.add_links(edit self) {
  needs = Treatment.all.map(each => links_needed(@site(each), each, @included.size))
  spare = @included.sum(variety => i128(@stock.packets_left(variety)))
  if spare < needs.sum() { fail Shortage.seed(needs.sum(), Int(spare)) }

  for link in 0..max(needs[0], needs[1]) {
    for treatment in Treatment.all {
      if link >= needs[Int(treatment)] { continue }
      variety = @least_sown(@references, treatment)
        else (@least_sown(@included, treatment) else panic("the spare packets were counted"))
      @add(treatment, variety)
    }
  }
}

// Of those that have seed left, returns the one with the fewest plots, and then the most seed.
fn Planner.least_sown(self, varieties: [Size], treatment: Treatment) -> Size? {
  varieties
    .filter(variety => @stock.packets_left(variety) > 0)
    .min_by(variety => (@stock.plots(variety, treatment), -@stock.packets_left(variety)))
}

// Whether blocks of these sizes can hold these numbers of plots with no variety twice in a block.
// This is the Gale-Ryser condition: any n varieties can have at most n plots in each block.
fn can_fill(block_sizes: [Int], plot_counts: [Size]) -> Bool {
  largest = block_sizes.max() else 0
  var plots = 0
  for index, count in plot_counts.sorted_by(count => -count).first_items(largest) {
    plots += count
    if plots > block_sizes.sum(size => min(size, index + 1)) { return false }
  }

  true
}

// Adds a plot if there's seed and room for it. It can open one more block at most, and it's a
// repeat, so there are still enough repeats to link the blocks.
fn Planner.try_add(edit self, treatment: Treatment, variety: Size) -> Bool {
  if @stock.packets_left(variety) == 0 or @is_full(treatment) { return false }
  var counts = @stock.plot_counts(treatment)
  counts[variety] += 1
  if not can_fill(@site(treatment).block_sizes(counts.sum()), counts) { return false }
  @add(treatment, variety)
  true
}

fn Planner.is_full(self, treatment: Treatment) -> Bool {
  @is_closed[Int(treatment)] or @stock.total(treatment) == @site(treatment).capacity()
}

// Adds one reference plot, if the blocks would be short of them once `coming` more plots are sown.
fn Planner.add_reference(edit self, treatment: Treatment, coming: Size) -> Bool {
  if @is_full(treatment) { return false }
  per_block = min(@wishes.references_per_block, @references.size)
  sizes = @site(treatment).block_sizes(@stock.total(treatment) + coming)

  // A block keeps a plot for some other variety, unless it has only just been opened.
  wanted = sizes.sum(size => min(per_block, max(size - 1, 1)))
  if @references.sum(variety => @stock.plots(variety, treatment)) >= wanted { return false }
  @least_sown(@references, treatment) is some(variety) and @try_add(treatment, variety)
}

// The treatments take turns, so that they share a reference whose seed runs out.
fn Planner.add_references(edit self) {
  loop {
    added_watered = @add_reference(:watered, coming: 0)
    added_dry = @add_reference(:dry, coming: 0)
    if not (added_watered or added_dry) { return }
  }
}

// Gives each variety with fewer than `round` plots one more. The treatment that has fewer plots
// goes first, so that they share the odd packets.
fn Planner.add_round(edit self, round: Int) {
  for variety in copy @included {
    first = if @stock.total(:dry) < @stock.total(:watered) { Treatment.dry } else { :watered }
    for treatment in [first, first.other()] {
      if @stock.plots(variety, treatment) >= round or @stock.packets_left(variety) == 0 { continue }

      // If this plot would open a block, that block's references come before it.
      while @add_reference(treatment, coming: 1) {}

      if @stock.plots(variety, treatment) < round { _ = @try_add(treatment, variety) }
    }
  }
}

fn Planner.add_references_and_replicates(edit self) {
  @add_references()
  for round in 2..=@wishes.replicates {
    @add_round(round)
    if @stock.most_plots() < round { break }
  }

  @add_references()
}

// A last plot that had to open a block of its own would be compared with nothing.
fn Planner.drop_lone_plot(edit self, treatment: Treatment) -> Bool {
  if not @site(treatment).block_sizes(@stock.total(treatment)).has(1) { return false }
  variety = @latest[Int(treatment)] else panic("the first plots and their links fill blocks")
  @stock.release(variety, treatment)
  @is_closed[Int(treatment)] = true
  true
}

// Returns the watered allocation and then the dry one.
pub fn allocate(trial: Trial, wishes: Wishes, edit rng: random.Rng) -> List<Allocation> {
  var included = trial.included()
  if included.size < 2 { fail Shortage.varieties(included.size) }

  // If the ground runs out partway through a round, those with the least seed are spared.
  rng.shuffle(edit included)
  included.sort_by(variety => -trial.packets(variety))

  block_size = min(wishes.block_size, included.size)
  var planner = Planner {
    wishes,
    stock: Stock(trial),
    references: included.filter(variety => trial.varieties[variety].is_reference),
    included,
    sites: Treatment.all.map(each => Site(trial.field, trial.buffer, each, block_size)),
  }

  planner.add_links()

  // A packet that one treatment gives back may be of use to the other.
  var has_new_seed = true
  while has_new_seed {
    planner.add_references_and_replicates()
    has_new_seed = false
    for treatment in Treatment.all {
      if planner.drop_lone_plot(treatment) { has_new_seed = true }
    }
  }

  Treatment.all.map(treatment => Allocation {
    site: planner.site(treatment),
    plot_counts: planner.stock.plot_counts(treatment),
  })
}
