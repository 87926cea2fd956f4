// Decides how many plots each variety gets under each treatment.
//
// Packets of seed are handed out one at a time, to the most pressing need first:
// 1. one plot of each variety under each treatment
// 2. the repeats that it takes to link the blocks
// 3. reference plots for every block
// 4. further replicates, a round at a time

import random
import ./blocks { Site }
import ./field { Position, Treatment }
import ./spending { Spender }
import ./stock { Stock }
import ./trial { Trial, Wishes }

// Why no layout can keep the rules.
pub type Shortage =
  | varieties(included: Int)
  | ground(treatment: Treatment, capacity: Int, included: Int)
  | seed(needed: Int, spare: Int)
  | zones

pub Shortage is Shown {
  fn text(self) -> LogLine {
    match self {
      :varieties(included) =>
        "a trial needs two varieties with the seed for two plots each, and the list has {included}"
      :ground(treatment, capacity, included) => "the {treatment} ground has room for {capacity} plots, too few to hold {included} varieties and link their blocks. Try fewer varieties, larger blocks or a narrower buffer"
      :seed(needed, spare) => "linking the blocks takes {needed} extra plots, and there's seed for {spare}. Try larger blocks or fewer seeds per plot"
      :zones => "the trial fits the field, but no way was found to fit and link its blocks in these zones, where only a reference may be sown twice in a zone. Try more reference seed, larger blocks or fewer varieties"
    }
  }
}

// What one treatment or zone sows: a number of plots for each variety in the list.
pub data Allocation { site: Site, plot_counts: List<Size> }

pub fn Allocation.blocks(self) -> List<List<Position>> { @site.blocks(@plot_counts.sum()) }

type Planner {
  wishes: Wishes,
  stock: Stock,
  included: List<Size>,
  references: List<Size>,
  sites: List<Site>,
  plot_limits: List<Int>,  // the most plots that each treatment may have
}

fn Planner.site(self, treatment: Treatment) -> read Site { @sites[Int(treatment)] }

// It takes n - 1 repeats to link n blocks, and the repeats need room, which may take more blocks.
fn links_needed(site: Site, treatment: Treatment, included: Size) -> Int {
  for plot_count in included..=site.capacity() {
    repeats = plot_count - included
    if repeats >= site.block_sizes(plot_count).size - 1 { return repeats }
  }

  fail Shortage.ground(treatment, site.capacity(), included)
}

// Any variety can be a link. References go first, since they're wanted in every block anyway.
fn Planner.add_links(edit self) {
  needs = Treatment.all.map(each => links_needed(@site(each), each, @included.size))
  spare = @included.sum(variety => i128(@stock.packets_left(variety)))
  if spare < needs.sum() { fail Shortage.seed(needs.sum(), Int(spare)) }

  for link in 0..max(needs[0], needs[1]) {
    for treatment in Treatment.all {
      if link >= needs[Int(treatment)] { continue }
      variety = @least_sown(@references, treatment)
        else (@least_sown(@included, treatment) else panic("the spare packets were counted"))
      @stock.assign(variety, treatment)
    }
  }
}

// Of those that have seed left, returns the one with the fewest plots, and then the most seed.
fn Planner.least_sown(self, varieties: [Size], treatment: Treatment) -> Size? {
  varieties
    .filter(variety => @stock.packets_left(variety) > 0)
    .min_by(variety => (@stock.plots(variety, treatment), -@stock.packets_left(variety)))
}

// Whether blocks of these sizes can hold these numbers of plots with no variety twice in a block.
// This is the Gale-Ryser condition: any n varieties can have at most n plots in each block.
pub fn can_fill(block_sizes: [Int], plot_counts: [Size]) -> Bool {
  largest = block_sizes.max() else 0
  var plots = 0
  for index, count in plot_counts.sorted_by(count => -count).first_items(largest) {
    plots += count
    if plots > block_sizes.sum(size => min(size, index + 1)) { return false }
  }

  true
}

// Adds a plot if there's seed and room for it. It can open one more block at most, and it's a
// repeat, so there are still enough repeats to link the blocks.
fn Planner.try_add(edit self, treatment: Treatment, variety: Size) -> Bool {
  if @stock.packets_left(variety) == 0 or @is_full(treatment) { return false }
  var counts = @stock.plot_counts(treatment)
  counts[variety] += 1
  if not can_fill(@site(treatment).block_sizes(counts.sum()), counts) { return false }
  @stock.assign(variety, treatment)
  true
}

fn Planner.is_full(self, treatment: Treatment) -> Bool {
  @stock.total(treatment) == @plot_limits[Int(treatment)]
}

// Returns the next reference to sow, if the blocks would be short of them once `coming` more plots
// are sown.
fn Planner.wanted_reference(self, treatment: Treatment, coming: Size) -> Size? {
  per_block = min(@wishes.references_per_block, @references.size)
  wanted = @site(treatment).references_wanted(@stock.total(treatment) + coming, per_block)
  if @references.sum(variety => @stock.plots(variety, treatment)) >= wanted { return none }
  @least_sown(@references, treatment)
}

fn Planner.add_reference(edit self, treatment: Treatment, coming: Size) -> Bool {
  if @is_full(treatment) { return false }
  @wanted_reference(treatment, coming) is some(variety) and @try_add(treatment, variety)
}

Planner is Spender {
  fn assigned(self) -> read Stock { @stock }

  fn add_missing_reference(edit self, treatment: Treatment) -> Bool {
    @add_reference(treatment, coming: 0)
  }

  fn add_replicate(edit self, treatment: Treatment, variety: Size, round: Int) {
    // If this plot would open a block, that block's references come before it.
    while @add_reference(treatment, coming: 1) {}

    if @stock.plots(variety, treatment) < round { _ = @try_add(treatment, variety) }
  }
}

// Whether a replicate has a plot that a missing reference could have had.
fn Planner.crowds_out_reference(self, treatment: Treatment) -> Bool {
  reference = @wanted_reference(treatment, coming: 0) else return false
  var counts = @stock.plot_counts(treatment)
  replicated = @included.filter(variety => counts[variety] > 1 and not @references.has(variety))
  most_sown = replicated.max_by(variety => counts[variety]) else return false
  counts[most_sown] -= 1
  counts[reference] += 1
  can_fill(@site(treatment).block_sizes(counts.sum()), counts)
}

// Whether the last plots opened a block that they couldn't finish: it has a lone plot, which would
// be compared with nothing, or the ground ran out before it had its references.
fn Planner.has_unfinished_block(self, treatment: Treatment) -> Bool {
  @site(treatment).block_sizes(@stock.total(treatment)).has(1) or @crowds_out_reference(treatment)
}

// If a block is left unfinished, this starts again and stops a plot sooner. Just dropping that plot
// would waste a packet that the other treatment could have used.
fn Planner.spend_the_rest(edit self) -> Stock {
  loop {
    var attempt = copy self
    spending.add_references_and_replicates(edit attempt, @included, @wishes.replicates)
    unfinished = Treatment.all.filter(treatment => attempt.has_unfinished_block(treatment))
    if unfinished.is_empty() { return take attempt.stock }

    for treatment in unfinished {
      limit = attempt.stock.total(treatment) - 1
      if limit < @stock.total(treatment) { panic("the first plots and their links fill blocks") }
      @plot_limits[Int(treatment)] = limit
    }
  }
}

// Returns the included varieties in the order in which they get their replicates.
pub fn rank(trial: Trial, edit rng: random.Rng) -> List<Size> {
  var included = trial.included()
  if included.size < 2 { fail Shortage.varieties(included.size) }

  // If the ground runs out partway through a round, those with the least seed are spared.
  rng.shuffle(edit included)
  included.sort_by(variety => -trial.packets(variety))
  included
}

// Returns the watered allocation and then the dry one.
pub fn allocate(trial: Trial, wishes: Wishes, edit rng: random.Rng) -> List<Allocation> {
  included = rank(trial, edit rng)
  block_size = min(wishes.block_size, included.size)
  sites = Treatment.all.map(each => Site(trial.field, trial.buffer, each, block_size))
  var planner = Planner {
    wishes,
    stock: Stock(trial),
    references: included.filter(variety => trial.varieties[variety].is_reference),
    included,
    plot_limits: sites.map(site => site.capacity()),
    sites,
  }

  planner.add_links()
  spent = planner.spend_the_rest()
  Treatment.all.map(treatment => Allocation {
    site: planner.site(treatment),
    plot_counts: spent.plot_counts(treatment),
  })
}
