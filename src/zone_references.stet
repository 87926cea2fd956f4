// Shares the references out again, where handing out plots one at a time has served them badly.
//
// A plan that keeps the rules for references is left alone, so that its map stays as it was.

import ./field { Treatment }
import ./spread { Placing, Spread }
import ./zone_plan { ZonePlan }

// A reference that a zone could have, from another zone or else from the seed that's left.
data Source { reference: Size, donor: Size? }

// Plots that are sown already go first, from the zones whose blocks have the most.
fn sources(plan: ZonePlan, treatment: Treatment, zone: Size, fewest: Int) -> List<Source> {
  if not plan.has_seed_for_blocks(treatment) { return [] }
  spread = plan.spread(treatment)
  here = spread.shares[zone].plot_counts
  var found = List<Source>()
  for donor in spread.zones_by((_, share) => (-share.most_in_a_block(), share.others)) {
    if donor == zone or spread.shares[donor].most_in_a_block() < fewest + 2 { continue }
    there = spread.shares[donor].plot_counts
    offered = plan.references.filter(variety => there[variety] > 0).sorted_by(variety => {
      would_move_back = there[variety] == 1 and here[variety] > 0
      (would_move_back, here[variety] - there[variety])
    })

    for reference in offered { found.push(Source { reference, donor }) }
  }

  for reference in plan.references_in_turn(treatment, zone) {
    found.push(Source { reference, donor: none })
  }

  block_count = spread.shares[zone].block_count()
  found.filter(source => here[source.reference] < block_count)
}

// The zone's non-reference variety that has the most plots, and then the least seed. Returns none
// if each has only one plot.
fn spare_replicate(plan: ZonePlan, treatment: Treatment, zone: Size) -> Size? {
  counts = plan.spread(treatment).shares[zone].plot_counts
  plan.others.reversed()
    .filter(variety => counts[variety] > 0 and plan.stock.plots(variety, treatment) > 1)
    .min_by(variety => -plan.stock.plots(variety, treatment))
}

// A new plot has to leave fewer references missing, and one that's moved has to lessen the lag.
fn try_placing(edit plan: ZonePlan, treatment: Treatment, placing: Placing) -> Bool {
  var attempt = copy plan
  if placing.donor is none {
    if attempt.stock.packets_left(placing.reference) == 0 { return false }
    attempt.stock.assign(placing.reference, treatment)
    if placing.room_in != placing.zone and placing.dropped is none {
      while attempt.add_reference(treatment, placing.room_in, coming: 1) {}
    }
  }

  placed = attempt.spread(treatment).with_reference(placing) else return false
  is_better = if placing.donor is none {
    placed.below_request().sum() < plan.spread(treatment).below_request().sum()
  } else {
    placed.lag() < plan.spread(treatment).lag()
  }

  if not is_better { return false }
  if placing.dropped is some(variety) { attempt.stock.take_back(variety, treatment) }
  attempt.spreads[Int(treatment)] = placed
  plan = attempt
  true
}

// Gives one more reference to a zone whose neediest block has `fewest`. Dropping a replicate is the
// last resort.
fn supply_zone(edit plan: ZonePlan, treatment: Treatment, zone: Size, fewest: Int) -> Bool {
  choices = sources(plan, treatment, zone, fewest)
  for drops in [false, true] {
    for Source { reference, donor } in choices {
      nearest = plan.spread(treatment)
        .zones_by((each, share) => { (each != zone, each != donor, share.others) })

      for room_in in nearest {
        dropped = if drops { spare_replicate(plan, treatment, room_in) else continue } else { none }
        if try_placing(edit plan, treatment, Placing { reference, donor, zone, room_in, dropped }) {
          return true
        }
      }
    }
  }

  false
}

// Among zones that are as short, the one with the most other plots goes first, which evens them.
fn supply_one_block(edit plan: ZonePlan, treatment: Treatment) -> Bool {
  fewest = plan.spread(treatment).shares.map(share => share.fewest_in_a_short_block())
  zones =
    plan.spread(treatment).zones_by((zone, share) => (fewest[zone] else 0, -share.others, -zone))
  for zone in zones {
    if fewest[zone] is some(count) and supply_zone(edit plan, treatment, zone, count) {
      return true
    }
  }

  false
}

// Whether moving a reference from `donor` to `zone` has to leave more blocks below request,
// whichever blocks it leaves and joins.
fn puts_more_below_request(before: Spread, after: Spread, donor: Size, zone: Size) -> Bool {
  (was_below, is_below) = (before.below_request(), after.below_request())
  if is_below.size <= was_below.size { return false }

  // More references are missing in all, as when the move opens a block.
  if is_below.sum() > was_below.sum() { return true }

  // No more are missing, but they're missing from more blocks. If a choice of blocks would have
  // avoided that, it comes of spreading each zone's references evenly, and the move isn't to blame.
  could_leave_a_block_below = not before.shares[donor].below_request().is_empty()
  could_complete_a_block = before.shares[zone].below_request().has(1)
  not (could_leave_a_block_below or could_complete_a_block)
}

// Moves a plot of a reference that has several in one zone, to spare ground in a sown zone that has
// none. Returns false if every such move would leave more blocks below request.
fn scatter_one_plot(edit plan: ZonePlan, treatment: Treatment) -> Bool {
  before = plan.spread(treatment)
  for reference in plan.references {
    counts = before.shares.map(share => share.plot_counts[reference])
    for donor in before.zones_by((zone, _) => -counts[zone]).filter(zone => counts[zone] > 1) {
      for zone, share in before.shares {
        if counts[zone] > 0 or share.total() == 0 { continue }
        placing = Placing { reference, donor, zone, room_in: zone, dropped: none }
        moved = before.with_reference(placing) else continue
        if puts_more_below_request(before, moved, donor, zone) { continue }
        plan.spreads[Int(treatment)] = moved
        return true
      }
    }
  }

  false
}

// Returns whether any zone gained or lost a reference plot.
pub fn reshare(edit plan: ZonePlan) -> Bool {
  var has_changed = false

  // The treatments take turns, so that they share the last packets.
  loop {
    while plan.make_up_a_turn() {}

    supplied_watered = supply_one_block(edit plan, :watered)
    supplied_dry = supply_one_block(edit plan, :dry)
    if not (supplied_watered or supplied_dry) { break }
    has_changed = true
  }

  while scatter_one_plot(edit plan, :watered) or scatter_one_plot(edit plan, :dry) {
    while plan.make_up_a_turn() {}

    has_changed = true
  }

  has_changed
}
