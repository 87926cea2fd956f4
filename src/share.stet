// One zone's ground, the plots that it's been given, and the blocks that they would form.

import ./allocation
import ./blocks { Site }

pub type Share {
  pub readonly site: Frozen<Site>,
  pub readonly plot_counts: List<Size>,
  pub readonly references: Int = 0,
  pub readonly others: Int = 0,
  pub readonly room_for_others: Int,  // if every block is to have its references
  pub readonly plot_limit: Int,
  references_per_block: Int,
}

pub fn Share.new(take site: Site, variety_count: Size, references_per_block: Int) -> Share {
  var room_for_others = 0
  for plots in 0..=site.capacity() {
    room_for_others =
      max(room_for_others, plots - site.references_wanted(plots, references_per_block))
  }

  Share {
    plot_counts: List.filled(variety_count, Size(0)),
    room_for_others,
    references_per_block,
    plot_limit: site.capacity(),
    site: Frozen.of(site),
  }
}

pub fn Share.count(edit self, variety: Size, is_reference: Bool, change: Int) {
  @plot_counts[variety] += change
  if is_reference { @references += change } else { @others += change }
}

pub fn Share.limit_plots(edit self, limit: Int) {
  require limit >= @total()

  @plot_limit = limit
}

pub fn Share.total(self) -> Int { @references + @others }

pub fn Share.is_full(self) -> Bool { @total() >= @plot_limit }

pub fn Share.block_sizes(self) -> List<Int> { @site.block_sizes(@total()) }

pub fn Share.block_count(self) -> Int { @block_sizes().size }

pub fn Share.has_lone_plot(self) -> Bool { @block_sizes().has(1) }

// Whether no block need have a variety twice. One with a single plot fits wherever there's room.
pub fn Share.can_fill(self) -> Bool {
  allocation.can_fill(@block_sizes(), @plot_counts.filter(count => count > 1))
}

// Whether one more plot would fit with no more blocks.
pub fn Share.has_gap(self) -> Bool { @site.room_opened(@total()) > @total() }

pub fn Share.next_block_room(self) -> Int {
  opened = @site.room_opened(@total())
  @site.room_opened(opened + 1) - opened
}

// Whether the blocks would be short of references once `coming` more plots are sown. That allows
// for one more plot if they have a gap, since a small zone may have nothing but a reference to fill
// it.
pub fn Share.lacks_reference(self, coming: Size) -> Bool {
  plots = min(@total() + coming + 1, @site.room_opened(@total() + coming))
  @references < @site.references_wanted(plots, @references_per_block)
}

// The references that one block will have, and those that it should have.
pub data Quota { has: Int, wants: Int }

// The search for balance spreads a zone's references evenly over its blocks, and gives one a
// block's last plot only if it has to.
pub fn Share.quotas(self) -> List<Quota> {
  var quotas = List<Quota>(), places = List<(Bool, Int, Size)>()
  for block, size in @block_sizes() {
    quotas.push(Quota { has: 0, wants: min(@references_per_block, size - 1) })
    for place in 1..=size { places.push((place == size, place, block)) }
  }

  places.sort()
  for (_, _, block) in places[..@references] { quotas[block].has += 1 }
  quotas
}

pub fn Share.most_in_a_block(self) -> Int { @quotas().map(quota => quota.has).max() else 0 }

// Returns none if no block is short of references.
pub fn Share.fewest_in_a_short_block(self) -> Int? {
  @quotas().filter(quota => quota.has < quota.wants).map(quota => quota.has).min()
}

// For each block that has fewer references than were asked for, how many it lacks. That counts a
// block that's too small for them, so that nothing is gained by cutting the blocks smaller.
pub fn Share.shortfalls(self) -> List<Int> {
  @quotas().map(quota => @references_per_block - quota.has).filter(lacking => lacking > 0)
}
