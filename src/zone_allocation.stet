// Decides how many plots each variety gets in each zone. The needs are met in the same order as
// without zones, and each plot goes to the zone that has least of its kind.

import random
import ./allocation { Allocation, Shortage }
import ./field { Treatment }
import ./first_plots
import ./spending { Spender }
import ./stock { Stock }
import ./trial { Trial, Wishes }
import ./zone_plan { ZonePlan }
import ./zones { Zones }

type Planner { plan: ZonePlan, references_per_block: Int }

// Adds a reference if the zone's blocks would be short of them once `coming` more plots are sown.
fn Planner.add_reference(edit self, treatment: Treatment, zone: Size, coming: Size) -> Bool {
  share = @plan.spread(treatment).shares[zone]
  if share.is_full() { return false }

  // A zone may have so few varieties that only another reference would make its block any larger.
  plots = min(share.total() + coming + 1, share.site.room_opened(share.total() + coming))
  share.references < share.site.references_wanted(plots, @references_per_block)
    and @plan.references_in_turn(treatment, zone).first() is some(variety)
    and @try_add(treatment, variety, zone)
}

fn Planner.try_add(edit self, treatment: Treatment, variety: Size, zone: Size) -> Bool {
  @plan.spreads[Int(treatment)] =
    @plan.spread(treatment).with_repeat(variety, zone) else return false
  @plan.stock.assign(variety, treatment)
  true
}

// A reference only joins a zone that's sown already, and doesn't jump its turn there.
fn Planner.zones_for_reference(self, treatment: Treatment, variety: Size) -> List<Size> {
  spread = @plan.spread(treatment)
  zones = spread.zones_by((_, share) => {
    (share.plot_counts[variety], F64(share.references + 1) / F64(share.site.capacity()))
  })

  zones.filter(zone => {
    counts = spread.shares[zone].plot_counts
    spread.shares[zone].total() > 0
      and @plan.references_in_turn(treatment, zone).all(other => counts[other] >= counts[variety])
  })
}

Planner is Spender {
  fn assigned(self) -> read Stock { @plan.stock }

  fn add_missing_reference(edit self, treatment: Treatment) -> Bool {
    for zone in @plan.spread(treatment).zones_by((_, share) => share.references) {
      if @add_reference(treatment, zone, coming: 0) { return true }
    }

    false
  }

  fn add_replicate(edit self, treatment: Treatment, variety: Size, round: Int) {
    zones = if @plan.references.has(variety) {
      @zones_for_reference(treatment, variety)
    } else {
      @plan.spread(treatment).zones_by((_, share) => (not share.has_lone_plot(), share.others))
    }

    for zone in zones {
      // If this plot would open a block, that block's references come before it.
      var attempt = copy self
      while attempt.add_reference(treatment, zone, coming: 1) {}

      if attempt.plan.stock.plots(variety, treatment) >= round
          or attempt.try_add(treatment, variety, zone) {
        @plan = take attempt.plan
        return
      }
    }
  }
}

// If a zone is left with a plot alone in a block, this starts again and stops that zone a plot
// sooner. It does so for one zone at a time, since two lone plots can make a block together.
fn Planner.spend_the_rest(take self, included: [Size], replicates: Int) -> Planner {
  loop {
    var attempt = copy self, is_finished = true
    spending.add_references_and_replicates(edit attempt, included, replicates)
    for index, spread in attempt.plan.spreads {
      zone = spread.shares.find_last_where(share => share.has_lone_plot()) else continue
      @plan.spreads[index].limit_plots(zone, spread.shares[zone].total() - 1)
      is_finished = false
    }

    if is_finished { return attempt }
  }
}

// Returns the watered zones' allocations and then the dry zones', each in letter order.
pub fn allocate(
  trial: Trial,
  zones: Zones,
  wishes: Wishes,
  edit rng: random.Rng,
) -> List<List<Allocation>> {
  included = allocation.rank(trial, edit rng)
  plan = first_plots.place(ZonePlan(trial, zones, wishes, included)) else {
    // This names the shortage, if the zones aren't to blame.
    _ = allocation.allocate(trial, wishes, edit rng)
    fail Shortage.zones
  }

  references_per_block = min(wishes.references_per_block, plan.references.size)
  spent = Planner { plan, references_per_block }.spend_the_rest(included, wishes.replicates)
  spent.plan.spreads.map(spread => {
    spread.shares.map(share => Allocation {
      site: share.site.value,
      plot_counts: share.plot_counts,
    })
  })
}
