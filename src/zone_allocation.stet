// Decides how many plots each variety gets in each zone. The needs are met in the same order as
// without zones, and each plot goes to the zone that has least of its kind.

import random
import ./allocation { Allocation, Shortage }
import ./field { Treatment }
import ./first_plots
import ./spending
import ./trial { Trial, Wishes }
import ./zone_evening
import ./zone_plan { ZonePlan }
import ./zone_references
import ./zones { Zones }

// If a zone is left with a plot alone in a block, this starts again and stops that zone a plot
// sooner. It does so for one zone at a time, since two lone plots can make a block together.
fn spend_the_rest(take plan: ZonePlan, included: [Size], replicates: Int) -> ZonePlan {
  loop {
    var attempt = copy plan, is_finished = true
    spending.add_references_and_replicates(edit attempt, included, replicates)
    for treatment in Treatment.all {
      spread = attempt.spread(treatment)
      zone = spread.shares.find_last_where(share => share.has_lone_plot()) else continue
      plan.limit_plots(treatment, zone, spread.shares[zone].total() - 1)
      is_finished = false
    }

    if is_finished {
      attempt.lift_limits()
      return attempt
    }
  }
}

// Returns the watered zones' allocations and then the dry zones', each in letter order.
pub fn allocate(
  trial: Trial,
  zones: Zones,
  wishes: Wishes,
  edit rng: random.Rng,
) -> List<List<Allocation>> {
  included = allocation.rank(trial, edit rng)
  var plan = first_plots.place(ZonePlan(trial, zones, wishes, included)) else {
    // This names the shortage, if the zones aren't to blame.
    _ = allocation.allocate(trial, wishes, edit rng)
    fail Shortage.zones
  }

  // Moving a plot can free ground for more. If the steps go round in a circle, the references have
  // the last word.
  var seen = List<ZonePlan>()
  loop {
    plan = spend_the_rest(plan, included, wishes.replicates)
    if zone_evening.even_zones(edit plan) { continue }
    if not zone_references.reshare(edit plan) or seen.has(plan) { break }
    seen.push(plan)
  }

  plan.spreads.map(spread => {
    spread.shares.map(share => Allocation {
      site: share.site.value,
      plot_counts: share.plot_counts,
    })
  })
}
