// Which varieties are sown in each of one treatment's zones.
//
// Each change returns a new Spread, or none if its plots couldn't be dealt into linked blocks with
// only references repeated in a zone.

import ./blocks { Site }
import ./field { Treatment }
import ./linking { Sowing }
import ./share { Quota, Share }
import ./trial { Trial, Wishes }
import ./zones { Zone, ZoneIndex, Zones }

// The shares are in letter order.
pub type Spread { pub readonly shares: List<Share>, is_reference: List<Bool> }

// Begins with nothing sown, and leaves out any zone that has no room for a block.
pub fn Spread.new(trial: Trial, zones: Zones, treatment: Treatment, wishes: Wishes) -> Spread {
  (included, is_reference) = (trial.included(), trial.varieties.map(each => each.is_reference))
  block_size = min(wishes.block_size, included.size)
  per_block = min(wishes.references_per_block, included.count(variety => is_reference[variety]))
  var shares = List<Share>()
  for Zone { letter, .. } in zones.all {
    site = Site.of(trial.field, block_size, at => {
      zones.letter_at(at) == letter and trial.field.trial_treatment(at, trial.buffer) == treatment
    })

    if site.capacity() > 0 { shares.push(Share(site, is_reference.size, per_block)) }
  }

  Spread { shares, is_reference }
}

// Earlier letters win ties.
pub fn Spread.zones_by<K: Ordered>(self, key: fn(ZoneIndex, Share) -> K) -> List<ZoneIndex> {
  keys = List.filled_by(@shares.size, zone => key(zone, @shares[zone]))
  var zones = List.filled_by(@shares.size, zone => ZoneIndex(zone))
  zones.sort_with((a, b) => keys[a] < keys[b])
  zones
}

fn Spread.quotas(self) -> List<Quota> { @shares.flat_map(share => share.quotas()) }

pub fn Spread.below_request(self) -> List<Int> { @shares.flat_map(share => share.below_request()) }

// How many more references it would take for no block that's short of them to have two fewer than
// another block.
pub fn Spread.lag(self) -> Int {
  quotas = @quotas()
  most = quotas.map(quota => quota.has).max() else 0
  quotas.sum(quota => max(min(quota.enough, most - 1) - quota.has, 0))
}

pub fn Spread.limit_plots(edit self, zone: ZoneIndex, limit: Int) {
  @shares[zone].limit_plots(limit)
}

pub fn Spread.lift_limits(edit self) {
  for edit share in @shares { share.limit_plots(share.site.capacity()) }
}

fn Spread.count(edit self, variety: Size, zone: ZoneIndex, change: Int) {
  @shares[zone].count(variety, @is_reference[variety], change)
}

fn Spread.can_link(self) -> Bool {
  linking.can_link(@shares.map(share => Sowing {
    block_sizes: share.block_sizes().map(size => Size(size)),
    plot_counts: share.plot_counts,
  }))
}

fn Spread.can_take(self, variety: Size, zone: ZoneIndex) -> Bool {
  not @shares[zone].is_full()
    and (@is_reference[variety] or @shares[zone].plot_counts[variety] == 0)
}

// A repeat links any block that it opens. A variety's first plot doesn't, so it needs a gap.
pub fn Spread.with_plot(take self, variety: Size, zone: ZoneIndex) -> Spread? {
  if not @can_take(variety, zone) { return none }
  @count(variety, zone, 1)
  if @shares[zone].can_fill() { self } else { none }
}

pub data Route { from: ZoneIndex, to: ZoneIndex }

// Moves the non-reference variety with the fewest plots, since it's least likely to be a link.
fn Spread.shifted(take self, route: Route) -> Spread? {
  var movers = List<Size>()
  for variety, count in @shares[route.from].plot_counts {
    if count > 0 and not @is_reference[variety] and @can_take(variety, route.to) {
      movers.push(variety)
    }
  }

  mover = try movers.min_by(variety => @shares.sum(share => share.plot_counts[variety]))
  @count(mover, route.from, -1)
  @with_plot(mover, route.to)
}

// The ways for a non-reference plot to make the zones more even, or to give an odd plot to an
// earlier letter. Those that would help most come first.
pub fn Spread.evening_routes(self) -> List<Route> {
  var routes = List<Route>()
  for to, taker in @shares {
    for from, giver in reverse @shares {
      if (giver.others - 1, from) > (taker.others, to) { routes.push(Route { from, to }) }
    }
  }

  routes.sorted_by(route => @shares[route.to].others - @shares[route.from].others)
}

// What can be done with one plot, once the blocks are linked.
pub type Move =
  | shift_other(Route)  // `shifted` chooses which non-reference variety goes
  | shift_reference(reference: Size, Route)
  | add_reference(reference: Size, zone: ZoneIndex)
  | drop_replicate(variety: Size, zone: ZoneIndex)

fn Move.zones(self) -> List<ZoneIndex> {
  match self {
    :shift_other(route) | :shift_reference(_, route) => [route.from, route.to]
    :add_reference(_, zone) | :drop_replicate(_, zone) => [zone]
  }
}

// Makes the moves as one change, so only their end result has to be linked, with no lone plot.
pub fn Spread.with_moves(self, moves: [Move]) -> Spread? {
  var changed = copy self

  // The named varieties leave first, so that any of the moves can use their ground.
  for move in moves {
    match move {
      :shift_reference(reference, route) => changed.count(reference, route.from, -1)
      :drop_replicate(variety, zone) => changed.count(variety, zone, -1)
      :shift_other(_) | :add_reference(_, _) => {}
    }
  }

  for move in moves {
    match move {
      :shift_other(route) => changed = try changed.shifted(route)
      :shift_reference(reference, route) => changed = try changed.with_plot(reference, route.to)
      :add_reference(reference, zone) => changed = try changed.with_plot(reference, zone)
      :drop_replicate(_, _) => {}
    }
  }

  if changed.is_sound(moves.flat_map(move => move.zones())) { changed } else { none }
}

fn Spread.is_sound(self, changed_zones: [ZoneIndex]) -> Bool {
  changed_zones.all(zone => @shares[zone].can_fill() and not @shares[zone].has_lone_plot())
    and @can_link()
}

// Gives a plot to a reference that has far fewer. The blocks can always still be filled and linked.
pub fn Spread.hand_over(edit self, zone: ZoneIndex, ahead: Size, behind: Size) {
  require @shares[zone].plot_counts[ahead] > @shares[zone].plot_counts[behind] + 1

  @count(ahead, zone, -1)
  @count(behind, zone, 1)
}

// Gives the variety one more plot, and the zone one more plot. If the variety is there already, it
// goes to another zone, and a chain of other varieties moves up to make way.
pub fn Spread.with_repeat(self, variety: Size, zone: ZoneIndex) -> Spread? {
  if @can_take(variety, zone) { return @with_plot(variety, zone) }
  if @shares[zone].is_full() or @shares.all(share => share.plot_counts[variety] > 0) { return none }

  // Each spread is one plot short in the zone that's at the same index.
  var gaps: List<ZoneIndex> = [zone], spreads: List<Spread> = [self], next = 0
  while next < gaps.size {
    for from in 0..@shares.size {
      if gaps.has(from) { continue }
      moved = spreads[next].shifted(Route { from, to: gaps[next] }) else continue
      if moved.with_plot(variety, from) is some(done) and done.can_link() { return done }
      gaps.push(from)
      spreads.push(moved)
    }

    next += 1
  }

  none
}
