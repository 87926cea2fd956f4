// Shares the references out again, where handing out plots one at a time has served them badly.
//
// A plan that keeps the rules for references is left alone, so that its map stays as it was.

import ./field { Treatment }
import ./spread { Move, Route, Spread }
import ./zone_plan { ZonePlan }
import ./zones { ZoneIndex }

// A reference that a zone could have, from another zone or else from the seed that's left.
data Source { reference: Size, donor: ZoneIndex? }

// Plots that are sown already go first, from the zones whose blocks have the most.
fn sources(plan: ZonePlan, treatment: Treatment, zone: ZoneIndex, fewest: Int) -> List<Source> {
  if not plan.has_seed_for_blocks(treatment) { return [] }
  spread = plan.spread(treatment)
  here = spread.shares[zone].plot_counts
  var found = List<Source>()
  for donor in spread.zones_by((_, share) => (-share.most_in_a_block(), share.others)) {
    if donor == zone or spread.shares[donor].most_in_a_block() < fewest + 2 { continue }
    there = spread.shares[donor].plot_counts
    offered = plan.references.filter(variety => there[variety] > 0).sorted_by(variety => {
      would_move_back = there[variety] == 1 and here[variety] > 0
      (would_move_back, here[variety] - there[variety])
    })

    for reference in offered { found.push(Source { reference, donor }) }
  }

  for reference in plan.references_in_turn(treatment, zone) {
    found.push(Source { reference, donor: none })
  }

  block_count = spread.shares[zone].block_count()
  found.filter(source => here[source.reference] < block_count)
}

// The zone's non-reference variety that has the most plots, and then the least seed. Returns none
// if each has only one plot.
fn spare_replicate(plan: ZonePlan, treatment: Treatment, zone: ZoneIndex) -> Size? {
  counts = plan.spread(treatment).shares[zone].plot_counts
  plan.others.reversed()
    .filter(variety => counts[variety] > 0 and plan.stock.plots(variety, treatment) > 1)
    .min_by(variety => -plan.stock.plots(variety, treatment))
}

// The moves that free a plot in `zone`, by using ground in `room_in`. That's spare ground, unless a
// replicate is to be dropped there. Returns none if it has no replicate to drop.
fn making_room(
  plan: ZonePlan,
  treatment: Treatment,
  zone: ZoneIndex,
  room_in: ZoneIndex,
  drops_replicate: Bool,
) -> List<Move>? {
  var moves = List<Move>()
  if drops_replicate {
    moves.push(:drop_replicate(try spare_replicate(plan, treatment, room_in), room_in))
  }

  if room_in != zone { moves.push(:shift_other(Route { from: zone, to: room_in })) }
  moves
}

// Moves a reference's plot from another zone, if that lessens the lag.
fn try_sown_reference(
  edit plan: ZonePlan,
  treatment: Treatment,
  reference: Size,
  route: Route,
  room: [Move],
) -> Bool {
  moved = plan.with_moves(treatment, room + [:shift_reference(reference, route)]) else return false
  if moved.spread(treatment).lag() >= plan.spread(treatment).lag() { return false }
  plan = moved
  true
}

// Sows one more of a reference's packets, if that brings the blocks nearer to the request.
fn try_new_reference(
  edit plan: ZonePlan,
  treatment: Treatment,
  reference: Size,
  zone: ZoneIndex,
  room: [Move],
) -> Bool {
  var attempt = copy plan

  // A plot that moves to spare ground may open a block there, which needs references too.
  if room is [:shift_other(route)] {
    attempt.add_due_references_sparing(treatment, route.to, reference)
  }

  added = attempt.with_moves(treatment, room + [:add_reference(reference, zone)]) else return false
  (before, after) = (plan.spread(treatment), added.spread(treatment))
  if after.below_request().sum() >= before.below_request().sum() { return false }
  plan = added
  true
}

// Gives one more reference to a zone whose neediest block has `fewest`. Dropping a replicate is the
// last resort.
fn supply_zone(edit plan: ZonePlan, treatment: Treatment, zone: ZoneIndex, fewest: Int) -> Bool {
  choices = sources(plan, treatment, zone, fewest)
  for drops_replicate in [false, true] {
    for Source { reference, donor } in choices {
      nearest = plan.spread(treatment)
        .zones_by((each, share) => { (each != zone, each != donor, share.others) })

      for room_in in nearest {
        room = making_room(plan, treatment, zone, room_in, drops_replicate) else continue
        is_supplied = match donor {
          some(from) =>
            try_sown_reference(edit plan, treatment, reference, Route { from, to: zone }, room)
          none => try_new_reference(edit plan, treatment, reference, zone, room)
        }

        if is_supplied { return true }
      }
    }
  }

  false
}

// Among zones that are as short, the one with the most other plots goes first, which evens them.
fn supply_one_block(edit plan: ZonePlan, treatment: Treatment) -> Bool {
  fewest = plan.spread(treatment).shares.map(share => share.fewest_in_a_short_block())
  zones =
    plan.spread(treatment).zones_by((zone, share) => (fewest[zone] else 0, -share.others, -zone))
  for zone in zones {
    if fewest[zone] is some(count) and supply_zone(edit plan, treatment, zone, count) {
      return true
    }
  }

  false
}

// Whether moving a reference along this route has to leave more blocks below request,
// whichever blocks it leaves and joins.
fn puts_more_below_request(before: Spread, after: Spread, route: Route) -> Bool {
  (was_below, is_below) = (before.below_request(), after.below_request())
  if is_below.size <= was_below.size { return false }

  // More references are missing in all, as when the move opens a block.
  if is_below.sum() > was_below.sum() { return true }

  // No more are missing, but they're missing from more blocks. If a choice of blocks would have
  // avoided that, it comes of spreading each zone's references evenly, and the move isn't to blame.
  could_leave_a_block_below = not before.shares[route.from].below_request().is_empty()
  could_complete_a_block = before.shares[route.to].below_request().has(1)
  not (could_leave_a_block_below or could_complete_a_block)
}

// Moves a plot of a reference that has several in one zone, to spare ground in a sown zone that has
// none. Returns false if every such move would leave more blocks below request.
fn scatter_one_plot(edit plan: ZonePlan, treatment: Treatment) -> Bool {
  before = plan.spread(treatment)
  for reference in plan.references {
    counts = before.shares.map(share => share.plot_counts[reference])
    for donor in before.zones_by((zone, _) => -counts[zone]).filter(zone => counts[zone] > 1) {
      for zone, share in before.shares {
        if counts[zone] > 0 or share.total() == 0 { continue }
        route = Route { from: donor, to: zone }
        moved = plan.with_moves(treatment, [:shift_reference(reference, route)]) else continue
        if puts_more_below_request(before, moved.spread(treatment), route) { continue }
        plan = moved
        return true
      }
    }
  }

  false
}

// Gives short blocks the references that can be had. Returns false if it changed nothing.
//
// It stops, since each round either sows another reference plot or lessens the lag.
pub fn supply_short_blocks(edit plan: ZonePlan) -> Bool {
  var has_changed = false

  // The treatments take turns, so that they share the last packets.
  loop {
    supplied_watered = supply_one_block(edit plan, :watered)
    supplied_dry = supply_one_block(edit plan, :dry)
    if not (supplied_watered or supplied_dry) { return has_changed }
    plan.make_up_turns()
    has_changed = true
  }
}

// Moves doubled references to zones that lack them. Returns false if it changed nothing.
//
// It stops, since each move brings a reference into one more zone, and takes it out of none.
pub fn scatter_doubled(edit plan: ZonePlan) -> Bool {
  var has_changed = false
  while scatter_one_plot(edit plan, :watered) or scatter_one_plot(edit plan, :dry) {
    plan.make_up_turns()
    has_changed = true
  }

  has_changed
}
