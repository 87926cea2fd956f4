// One zone's ground, the plots that it's been given, and the blocks that they would form.
//
// A zone can have too few references in three senses, and the maps depend on which is used where.
// They differ on small blocks. If three per block are asked for, this is how many each expects:
//
//   plots in the block                     1  2  3  4 or more
//   due, while plots are handed out        1  1  2  3
//   short, in a finished plan              0  1  2  3
//   below request, to compare two plans    3  3  3  3

import ./allocation
import ./blocks { Site }

pub type Share {
  pub readonly site: Frozen<Site>,
  pub readonly plot_counts: List<Size>,
  pub readonly references: Int = 0,
  pub readonly others: Int = 0,
  pub readonly room_for_others: Int,  // if every block is to have its references
  pub readonly plot_limit: Int,
  references_per_block: Int,
}

pub fn Share.new(take site: Site, variety_count: Size, references_per_block: Int) -> Share {
  var room_for_others = 0
  for plots in 0..=site.capacity() {
    room_for_others =
      max(room_for_others, plots - site.references_wanted(plots, references_per_block))
  }

  Share {
    plot_counts: List.filled(variety_count, Size(0)),
    room_for_others,
    references_per_block,
    plot_limit: site.capacity(),
    site: Frozen.of(site),
  }
}

pub fn Share.count(edit self, variety: Size, is_reference: Bool, change: Int) {
  @plot_counts[variety] += change
  if is_reference { @references += change } else { @others += change }
}

pub fn Share.limit_plots(edit self, limit: Int) {
  require limit >= @total()

  @plot_limit = limit
}

pub fn Share.total(self) -> Int { @references + @others }

pub fn Share.is_full(self) -> Bool { @total() >= @plot_limit }

pub fn Share.block_sizes(self) -> List<Int> { @site.block_sizes(@total()) }

pub fn Share.block_count(self) -> Int { @block_sizes().size }

pub fn Share.has_lone_plot(self) -> Bool { @block_sizes().has(1) }

// Whether no block need have a variety twice. One with a single plot fits wherever there's room.
pub fn Share.can_fill(self) -> Bool {
  allocation.can_fill(@block_sizes(), @plot_counts.filter(count => count > 1))
}

// Whether one more plot would fit with no more blocks.
pub fn Share.has_gap(self) -> Bool { @site.room_opened(@total()) > @total() }

pub fn Share.next_block_room(self) -> Int {
  opened = @site.room_opened(@total())
  @site.room_opened(opened + 1) - opened
}

// Whether the zone's next plot should be a reference, given that `coming` more plots will be sown.
// This guides the handing out of plots, so it looks at the zone's total, and counts a block that
// has only just been opened. It allows for one more plot if the blocks have a gap, since a small
// zone may have nothing but a reference to fill it.
pub fn Share.is_reference_due(self, coming: Size) -> Bool {
  plots = min(@total() + coming + 1, @site.room_opened(@total() + coming))
  @references < @site.references_wanted(plots, @references_per_block)
}

// The references that one block will have, and the number that's enough for its size.
pub data Quota { has: Int, enough: Int }

// This is the sense of "short" in NOTES.md: a block keeps one plot for some other variety.
fn Quota.is_short(self) -> Bool { @has < @enough }

// The search for balance spreads a zone's references evenly over its blocks, and gives one a
// block's last plot only if it has to.
pub fn Share.quotas(self) -> List<Quota> {
  var quotas = List<Quota>(), places = List<(Bool, Int, Size)>()
  for block, size in @block_sizes() {
    quotas.push(Quota { has: 0, enough: min(@references_per_block, size - 1) })
    for place in 1..=size { places.push((place == size, place, block)) }
  }

  places.sort()
  for (_, _, block) in places[..@references] { quotas[block].has += 1 }
  quotas
}

pub fn Share.most_in_a_block(self) -> Int { @quotas().map(quota => quota.has).max() else 0 }

// Returns none if no block is short of references.
pub fn Share.fewest_in_a_short_block(self) -> Int? {
  @quotas().filter(quota => quota.is_short()).map(quota => quota.has).min()
}

// For each block that has fewer references than were asked for, how many fewer. This compares two
// ways of cutting the blocks, so it counts a block that's too small to be short. Otherwise it would
// seem a gain to cut them smaller.
pub fn Share.below_request(self) -> List<Int> {
  @quotas().map(quota => @references_per_block - quota.has).filter(fewer => fewer > 0)
}
