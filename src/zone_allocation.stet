// Decides how many plots each variety gets in each zone. The needs are met in the same order as
// without zones, and each plot goes to the zone that has least of its kind.
//
// These are the steps, and what each may change:
// 1. `first_plots.place` sows one plot of each variety under each treatment, and the links.
// 2. `spend_the_rest` adds references and replicates. It may move another variety to make way.
// 3. `even_zones` moves non-reference plots. It may move a reference too, or add a reference or a
//    link for a new block.
// 4. `make_up_turns` changes which reference has a plot, within a zone.
// 5. `supply_short_blocks` moves or adds references, and may move another variety to make way. It's
//    the only step that drops a replicate.
// 6. `scatter_doubled` moves references, and no other variety.
//
// Steps 5 and 6 repeat step 4 after each change, and `settle` repeats steps 2 to 6.

import random
import ./allocation { Allocation, Shortage }
import ./field { Treatment }
import ./first_plots
import ./spending
import ./trial { Trial, Wishes }
import ./zone_evening
import ./zone_plan { ZonePlan }
import ./zone_references
import ./zones { Zones }

// If a zone is left with a plot alone in a block, this starts again and stops that zone a plot
// sooner. It does so for one zone at a time, since two lone plots can make a block together.
fn spend_the_rest(take plan: ZonePlan, included: [Size], replicates: Int) -> ZonePlan {
  loop {
    var attempt = copy plan, is_finished = true
    spending.add_references_and_replicates(edit attempt, included, replicates)
    for treatment in Treatment.all {
      spread = attempt.spread(treatment)
      zone = spread.shares.find_last_where(share => share.has_lone_plot()) else continue
      plan.limit_plots(treatment, zone, spread.shares[zone].total() - 1)
      is_finished = false
    }

    if is_finished {
      attempt.lift_limits()
      return attempt
    }
  }
}

// Evening the zones can free ground for more plots, so these two steps take turns. That stops,
// since neither takes a plot away, and with no new plots the zones can only get more even.
fn spend_evenly(take plan: ZonePlan, included: [Size], replicates: Int) -> ZonePlan {
  loop {
    plan = spend_the_rest(plan, included, replicates)
    if not zone_evening.even_zones(edit plan) { return plan }
  }
}

// Moving a reference can free ground too, so the steps are repeated until no zone gains or loses
// one. But spending and evening may undo that move, and so go round in a circle. There are only so
// many plans, so a circle comes back to one that's been seen. It stops there, just after the
// references' steps, which gives their rules the last word.
fn settle(take plan: ZonePlan, included: [Size], replicates: Int) -> ZonePlan {
  var seen = List<ZonePlan>()
  loop {
    plan = spend_evenly(plan, included, replicates)
    plan.make_up_turns()
    has_supplied = zone_references.supply_short_blocks(edit plan)
    has_scattered = zone_references.scatter_doubled(edit plan)
    if not (has_supplied or has_scattered) or seen.has(plan) { return plan }
    seen.push(plan)
  }
}

// Returns the watered zones' allocations and then the dry zones', each in letter order.
pub fn allocate(
  trial: Trial,
  zones: Zones,
  wishes: Wishes,
  edit rng: random.Rng,
) -> List<List<Allocation>> {
  included = allocation.rank(trial, edit rng)
  linked = first_plots.place(ZonePlan(trial, zones, wishes, included)) else {
    // This names the shortage, if the zones aren't to blame.
    _ = allocation.allocate(trial, wishes, edit rng)
    fail Shortage.zones
  }

  settle(linked, included, wishes.replicates).spreads.map(spread => {
    spread.shares.map(share => Allocation {
      site: share.site.value,
      plot_counts: share.plot_counts,
    })
  })
}
