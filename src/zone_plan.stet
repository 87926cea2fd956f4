// The seed that's been assigned so far in a trial with zones, and the zones that it went to.

import ./field { Treatment }
import ./spread { Spread }
import ./stock { Stock }
import ./trial { Trial, Wishes }
import ./zones { Zones }

pub data ZonePlan {
  stock: Stock,
  spreads: List<Spread>,  // indexed by treatment
  references: List<Size>,
  others: List<Size>,
}

// The stock has set aside each variety's first plots, but they're in no zone yet.
pub fn ZonePlan.new(trial: Trial, zones: Zones, wishes: Wishes, included: [Size]) -> ZonePlan {
  ZonePlan {
    stock: Stock(trial),
    spreads: Treatment.all.map(treatment => Spread(trial, zones, treatment, wishes)),
    references: included.filter(variety => trial.varieties[variety].is_reference),
    others: included.filter(variety => not trial.varieties[variety].is_reference),
  }
}

pub fn ZonePlan.spread(self, treatment: Treatment) -> read Spread { @spreads[Int(treatment)] }

pub fn ZonePlan.has_reference_seed(self) -> Bool {
  @references.any(variety => @stock.packets_left(variety) > 0)
}

// The references that have seed left, beginning with the one whose turn it is in this zone.
pub fn ZonePlan.references_in_turn(self, treatment: Treatment, zone: Size) -> List<Size> {
  @references.filter(variety => @stock.packets_left(variety) > 0).sorted_by(variety => {
    (here, left) =
      (@spread(treatment).shares[zone].plot_counts[variety], @stock.packets_left(variety))

    // One that's short of seed holds back until the other zones have had as much of it.
    owed = @spreads.sum(each => each.shares.sum(share => max(here - share.plot_counts[variety], 0)))
    (here, left <= owed, @stock.plots(variety, treatment), -left)
  })
}

// Whether no reference that has seed left has fewer plots in the zone than this one.
pub fn ZonePlan.has_turn(self, reference: Size, treatment: Treatment, zone: Size) -> Bool {
  counts = @spread(treatment).shares[zone].plot_counts
  @references.all(other => counts[other] >= counts[reference] or @stock.packets_left(other) == 0)
}
