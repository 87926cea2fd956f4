// The seed that's been assigned so far in a trial with zones, and the zones that it went to.

import ./field { Treatment }
import ./spread { Spread }
import ./stock { Stock }
import ./trial { Trial, Wishes }
import ./zones { Zones }

pub data ZonePlan {
  stock: Stock,
  spreads: List<Spread>,  // indexed by treatment
  references: List<Size>,
  others: List<Size>,
}

// The stock has set aside each variety's first plots, but they're in no zone yet.
pub fn ZonePlan.new(trial: Trial, zones: Zones, wishes: Wishes, included: [Size]) -> ZonePlan {
  ZonePlan {
    stock: Stock(trial),
    spreads: Treatment.all.map(treatment => Spread(trial, zones, treatment, wishes)),
    references: included.filter(variety => trial.varieties[variety].is_reference),
    others: included.filter(variety => not trial.varieties[variety].is_reference),
  }
}

pub fn ZonePlan.spread(self, treatment: Treatment) -> read Spread { @spreads[Int(treatment)] }

pub fn ZonePlan.has_reference_seed(self) -> Bool {
  @references.any(variety => @stock.packets_left(variety) > 0)
}

// Blocks may lag once the references have run out, with fewer plots than the treatment has blocks.
pub fn ZonePlan.has_seed_for_blocks(self, treatment: Treatment) -> Bool {
  @has_reference_seed()
    or @spread(treatment).shares.sum(share => share.references - share.block_count()) >= 0
}

// Whether it would take all of the reference's seed for the zones that are behind this one to catch
// up.
fn ZonePlan.is_owed_elsewhere(self, reference: Size, treatment: Treatment, zone: Size) -> Bool {
  here = @spread(treatment).shares[zone].plot_counts[reference]
  var owed = 0
  for each in @spreads {
    level = min(here, each.shares.map(share => share.plot_counts[reference]).max() else 0)
    for share in each.shares {
      if share.others < share.room_for_others {
        owed += max(level - share.plot_counts[reference], 0)
      }
    }
  }

  @stock.packets_left(reference) <= owed
}

// The references that have seed left, beginning with the one whose turn it is in this zone.
pub fn ZonePlan.references_in_turn(self, treatment: Treatment, zone: Size) -> List<Size> {
  counts = @spread(treatment).shares[zone].plot_counts
  @references.filter(variety => @stock.packets_left(variety) > 0).sorted_by(variety => {
    must_wait = @is_owed_elsewhere(variety, treatment, zone)
    (must_wait, counts[variety], @stock.plots(variety, treatment), -@stock.packets_left(variety))
  })
}

// Whether no reference that has seed left has fewer plots in the zone than this one.
pub fn ZonePlan.has_turn(self, reference: Size, treatment: Treatment, zone: Size) -> Bool {
  counts = @spread(treatment).shares[zone].plot_counts
  @references.all(other => counts[other] >= counts[reference] or @stock.packets_left(other) == 0)
}

// Adds a reference if one is due in the zone, given that `coming` more plots will be sown.
pub fn ZonePlan.add_reference(edit self, treatment: Treatment, zone: Size, coming: Size) -> Bool {
  share = @spread(treatment).shares[zone]
  if share.is_full() { return false }
  share.is_reference_due(coming)
    and @references_in_turn(treatment, zone).first() is some(variety)
    and @try_add(treatment, variety, zone)
}

pub fn ZonePlan.try_add(edit self, treatment: Treatment, variety: Size, zone: Size) -> Bool {
  if @stock.packets_left(variety) == 0 { return false }
  @spreads[Int(treatment)] = @spread(treatment).with_repeat(variety, zone) else return false
  @stock.assign(variety, treatment)
  true
}

// Gives a reference a turn that it missed, as when it waited for a zone that never needed it.
// Returns false if none has the seed for that.
pub fn ZonePlan.make_up_a_turn(edit self) -> Bool {
  for treatment in Treatment.all {
    for zone in 0..@spread(treatment).shares.size {
      counts = copy @spread(treatment).shares[zone].plot_counts
      ahead = @references.max_by(variety => counts[variety]) else return false
      behind = @references_in_turn(treatment, zone)
          .first_where(variety => counts[variety] + 1 < counts[ahead])
        else continue
      @spreads[Int(treatment)].hand_over(zone, ahead, behind)
      @stock.take_back(ahead, treatment)
      @stock.assign(behind, treatment)
      return true
    }
  }

  false
}
