// The seed that's been assigned so far in a trial with zones, and the zones that it went to.

import ./field { Treatment }
import ./spread { Spread }
import ./stock { Stock }
import ./trial { Trial, Wishes }
import ./zones { Zones }

pub data ZonePlan {
  stock: Stock,
  spreads: List<Spread>,  // indexed by treatment
  references: List<Size>,
  others: List<Size>,
}

// The stock has set aside each variety's first plots, but they're in no zone yet.
pub fn ZonePlan.new(trial: Trial, zones: Zones, wishes: Wishes, included: [Size]) -> ZonePlan {
  ZonePlan {
    stock: Stock(trial),
    spreads: Treatment.all.map(treatment => Spread(trial, zones, treatment, wishes)),
    references: included.filter(variety => trial.varieties[variety].is_reference),
    others: included.filter(variety => not trial.varieties[variety].is_reference),
  }
}

pub fn ZonePlan.spread(self, treatment: Treatment) -> read Spread { @spreads[Int(treatment)] }

// The references that have seed left, beginning with the one whose turn it is in this zone.
pub fn ZonePlan.references_in_turn(self, treatment: Treatment, zone: Size) -> List<Size> {
  @references.filter(variety => @stock.packets_left(variety) > 0).sorted_by(variety => {
    (here, left) =
      (@spread(treatment).shares[zone].plot_counts[variety], @stock.packets_left(variety))

    // One that's short of seed holds back until the other zones have had as much of it.
    owed = @spreads.sum(each => each.shares.sum(share => max(here - share.plot_counts[variety], 0)))
    (here, left <= owed, @stock.plots(variety, treatment), -left)
  })
}
