// Which varieties are sown in each of one treatment's zones.
//
// Each change returns a new Spread, or none if its plots couldn't be dealt into linked blocks with
// only references repeated in a zone.

import ./allocation
import ./blocks { Site }
import ./field { Treatment }
import ./linking { Sowing }
import ./trial { Trial, Wishes }
import ./zones { Zones }

// One zone's ground, and the plots that it's been given.
pub type Share {
  pub readonly site: Frozen<Site>,
  pub readonly plot_counts: List<Size>,
  pub readonly references: Int = 0,
  pub readonly others: Int = 0,
  pub readonly room_for_others: Int,  // if every block is to have its references
  references_per_block: Int,
  plot_limit: Int,
}

fn Share.new(take site: Site, variety_count: Size, references_per_block: Int) -> Share {
  var room_for_others = 0
  for plots in 0..=site.capacity() {
    room_for_others =
      max(room_for_others, plots - site.references_wanted(plots, references_per_block))
  }

  Share {
    plot_counts: List.filled(variety_count, Size(0)),
    room_for_others,
    references_per_block,
    plot_limit: site.capacity(),
    site: Frozen.of(site),
  }
}

pub fn Share.total(self) -> Int { @references + @others }

pub fn Share.is_full(self) -> Bool { @total() >= @plot_limit }

fn Share.block_sizes(self) -> List<Int> { @site.block_sizes(@total()) }

pub fn Share.block_count(self) -> Int { @block_sizes().size }

pub fn Share.has_lone_plot(self) -> Bool { @block_sizes().has(1) }

// Whether one more plot would fit with no more blocks.
pub fn Share.has_gap(self) -> Bool { @site.room_opened(@total()) > @total() }

pub fn Share.next_block_room(self) -> Int {
  opened = @site.room_opened(@total())
  @site.room_opened(opened + 1) - opened
}

// Whether the blocks would be short of references once `coming` more plots are sown. That allows
// for one more plot if they have a gap, since a small zone may have nothing but a reference to fill
// it.
pub fn Share.lacks_reference(self, coming: Size) -> Bool {
  plots = min(@total() + coming + 1, @site.room_opened(@total() + coming))
  @references < @site.references_wanted(plots, @references_per_block)
}

// The references that one block will have, and those that it should have.
data Quota { has: Int, wants: Int }

// The search for balance spreads a zone's references evenly over its blocks, and gives one a
// block's last plot only if it has to.
fn Share.quotas(self) -> List<Quota> {
  var quotas = List<Quota>(), places = List<(Bool, Int, Size)>()
  for block, size in @block_sizes() {
    quotas.push(Quota { has: 0, wants: min(@references_per_block, size - 1) })
    for place in 1..=size { places.push((place == size, place, block)) }
  }

  places.sort()
  for (_, _, block) in places[..@references] { quotas[block].has += 1 }
  quotas
}

pub fn Share.most_in_a_block(self) -> Int { @quotas().map(quota => quota.has).max() else 0 }

// Returns none if no block is short of references.
pub fn Share.fewest_in_a_short_block(self) -> Int? {
  @quotas().filter(quota => quota.has < quota.wants).map(quota => quota.has).min()
}

// For each block that has fewer references than were asked for, how many it lacks. That counts a
// block that's too small for them, so that nothing is gained by cutting the blocks smaller.
pub fn Share.shortfalls(self) -> List<Int> {
  @quotas().map(quota => @references_per_block - quota.has).filter(lacking => lacking > 0)
}

// The shares are in letter order.
pub type Spread { pub readonly shares: List<Share>, is_reference: List<Bool> }

// Begins with nothing sown, and leaves out any zone that has no room for a block.
pub fn Spread.new(trial: Trial, zones: Zones, treatment: Treatment, wishes: Wishes) -> Spread {
  (included, is_reference) = (trial.included(), trial.varieties.map(each => each.is_reference))
  block_size = min(wishes.block_size, included.size)
  per_block = min(wishes.references_per_block, included.count(variety => is_reference[variety]))
  var shares = List<Share>()
  for zone in zones.all {
    site = Site.of(trial.field, block_size, at => {
      zones.letter_at(at) == zone.letter
        and trial.field.trial_treatment(at, trial.buffer) == treatment
    })

    if site.capacity() > 0 { shares.push(Share(site, is_reference.size, per_block)) }
  }

  Spread { shares, is_reference }
}

// Returns the indexes of the shares. Earlier letters win ties.
pub fn Spread.zones_by<K: Ordered>(self, key: fn(Size, Share) -> K) -> List<Size> {
  keys = List.filled_by(@shares.size, zone => key(zone, @shares[zone]))
  var zones = List.filled_by(@shares.size, zone => Size(zone))
  zones.sort_with((a, b) => keys[a] < keys[b])
  zones
}

fn Spread.quotas(self) -> List<Quota> { @shares.flat_map(share => share.quotas()) }

pub fn Spread.shortfalls(self) -> List<Int> { @shares.flat_map(share => share.shortfalls()) }

// How many more references it would take for no block that's short of them to have two fewer than
// another block.
pub fn Spread.lag(self) -> Int {
  quotas = @quotas()
  most = quotas.map(quota => quota.has).max() else 0
  quotas.sum(quota => max(min(quota.wants, most - 1) - quota.has, 0))
}

pub fn Spread.limit_plots(edit self, zone: Size, limit: Int) {
  require limit >= @shares[zone].total()

  @shares[zone].plot_limit = limit
}

pub fn Spread.lift_limits(edit self) {
  for edit share in @shares { share.plot_limit = share.site.capacity() }
}

fn Spread.count(edit self, variety: Size, zone: Size, change: Int) {
  edit share = @shares[zone]
  share.plot_counts[variety] += change
  if @is_reference[variety] { share.references += change } else { share.others += change }
}

// A variety with one plot fits wherever there's room.
fn Spread.can_fill(self, zone: Size) -> Bool {
  share = @shares[zone]
  allocation.can_fill(share.block_sizes(), share.plot_counts.filter(count => count > 1))
}

fn Spread.can_link(self) -> Bool {
  linking.can_link(@shares.map(share => Sowing {
    block_sizes: share.block_sizes().map(size => Size(size)),
    plot_counts: share.plot_counts,
  }))
}

fn Spread.can_take(self, variety: Size, zone: Size) -> Bool {
  not @shares[zone].is_full()
    and (@is_reference[variety] or @shares[zone].plot_counts[variety] == 0)
}

// A repeat links any block that it opens. A variety's first plot doesn't, so it needs a gap.
pub fn Spread.with_plot(self, variety: Size, zone: Size) -> Spread? {
  if not @can_take(variety, zone) { return none }
  var changed = copy self
  changed.count(variety, zone, 1)
  if changed.can_fill(zone) { changed } else { none }
}

// Moves the non-reference variety with the fewest plots, since it's least likely to be a link.
fn Spread.shifted(self, from: Size, to: Size) -> Spread? {
  var movers = List<Size>()
  for variety, count in @shares[from].plot_counts {
    if count > 0 and not @is_reference[variety] and @can_take(variety, to) { movers.push(variety) }
  }

  mover = try movers.min_by(variety => @shares.sum(share => share.plot_counts[variety]))
  var changed = try @with_plot(mover, to)
  changed.count(mover, from, -1)
  changed
}

pub data Move { from: Size, to: Size }

// The moves that would make the zones more even, or give an odd plot to an earlier letter. Those
// that would help most come first.
pub fn Spread.evening_moves(self) -> List<Move> {
  var moves = List<Move>()
  for to, taker in @shares {
    for from, giver in reverse @shares {
      if (giver.others - 1, from) > (taker.others, to) { moves.push(Move { from, to }) }
    }
  }

  moves.sorted_by(move => @shares[move.to].others - @shares[move.from].others)
}

fn Spread.is_sound(self, changed_zones: [Size]) -> Bool {
  changed_zones.all(zone => @can_fill(zone) and not @shares[zone].has_lone_plot()) and @can_link()
}

// Moves one non-reference plot.
pub fn Spread.with_move(self, move: Move) -> Spread? {
  changed = try @shifted(move.from, move.to)
  if changed.is_sound([move.from, move.to]) { changed } else { none }
}

// Moves one non-reference plot and one of this reference, between the same two zones.
pub fn Spread.with_both_moves(self, move: Move, reference: Size, its_move: Move) -> Spread? {
  var changed = copy self
  changed.count(reference, its_move.from, -1)
  changed = try changed.shifted(move.from, move.to)
  changed = try changed.with_plot(reference, its_move.to)
  if changed.is_sound([move.from, move.to]) { changed } else { none }
}

// A way to give a reference one more plot in a zone.
pub data Placing {
  reference: Size,
  donor: Size?,  // the zone that the plot comes from, unless it's a new one
  zone: Size,
  room_in: Size,   // If this is another zone, a non-reference plot moves there to make way.
  dropped: Size?,  // the variety that gives up its plot in `room_in`, unless spare ground is used
}

pub fn Spread.with_reference(self, placing: Placing) -> Spread? {
  Placing { reference, donor, zone, room_in, dropped } = placing
  var changed = copy self
  if donor is some(from) { changed.count(reference, from, -1) }
  if dropped is some(variety) { changed.count(variety, room_in, -1) }
  if room_in != zone { changed = try changed.shifted(zone, room_in) }
  changed = try changed.with_plot(reference, zone)
  if changed.is_sound([zone, room_in, donor else zone]) { changed } else { none }
}

// Gives a plot to a reference that has far fewer. The blocks can always still be filled and linked.
pub fn Spread.hand_over(edit self, zone: Size, ahead: Size, behind: Size) {
  require @shares[zone].plot_counts[ahead] > @shares[zone].plot_counts[behind] + 1

  @count(ahead, zone, -1)
  @count(behind, zone, 1)
}

// Gives the variety one more plot, and the zone one more plot. If the variety is there already, it
// goes to another zone, and a chain of other varieties moves up to make way.
pub fn Spread.with_repeat(self, variety: Size, zone: Size) -> Spread? {
  if @can_take(variety, zone) { return @with_plot(variety, zone) }
  if @shares[zone].is_full() or @shares.all(share => share.plot_counts[variety] > 0) { return none }

  // Each spread is one plot short in the zone that's at the same index.
  var gaps: List<Size> = [zone], spreads: List<Spread> = [self], next = 0
  while next < gaps.size {
    for from in 0..@shares.size {
      if gaps.has(from) { continue }
      moved = spreads[next].shifted(from, gaps[next]) else continue
      if moved.with_plot(variety, from) is some(done) and done.can_link() { return done }
      gaps.push(from)
      spreads.push(moved)
    }

    next += 1
  }

  none
}
