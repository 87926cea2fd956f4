// The seed that's been assigned so far in a trial with zones, and the zones that it went to.
//
// Only this module changes a plan, and it keeps the stock in step with the zones. A `try_` method
// that returns false has changed nothing.

import ./field { Treatment }
import ./spending { Spender }
import ./spread { Move, Route, Spread }
import ./stock { Stock }
import ./trial { Trial, Wishes }
import ./zones { ZoneIndex, Zones }

pub type ZonePlan {
  pub readonly stock: Stock,
  pub readonly spreads: List<Spread>,  // indexed by treatment
  pub readonly references: List<Size>,
  pub readonly others: List<Size>,
}

// The stock has set aside each variety's first plots, but they're in no zone yet.
pub fn ZonePlan.new(trial: Trial, zones: Zones, wishes: Wishes, included: [Size]) -> ZonePlan {
  ZonePlan {
    stock: Stock(trial),
    spreads: Treatment.all.map(treatment => Spread(trial, zones, treatment, wishes)),
    references: included.filter(variety => trial.varieties[variety].is_reference),
    others: included.filter(variety => not trial.varieties[variety].is_reference),
  }
}

pub fn ZonePlan.spread(self, treatment: Treatment) -> read Spread { @spreads[Int(treatment)] }

pub fn ZonePlan.has_reference_seed(self) -> Bool {
  @references.any(variety => @stock.packets_left(variety) > 0)
}

// Blocks may lag once the references have run out, with fewer plots than the treatment has blocks.
pub fn ZonePlan.has_seed_for_blocks(self, treatment: Treatment) -> Bool {
  @has_reference_seed()
    or @spread(treatment).shares.sum(share => share.references - share.block_count()) >= 0
}

// Whether it would take all of the reference's seed for the zones that are behind this one to catch
// up.
fn ZonePlan.is_owed_elsewhere(
  self,
  reference: Size,
  treatment: Treatment,
  zone: ZoneIndex,
) -> Bool {
  here = @spread(treatment).shares[zone].plot_counts[reference]
  var owed = 0
  for each in @spreads {
    level = min(here, each.shares.map(share => share.plot_counts[reference]).max() else 0)
    for share in each.shares {
      if share.others < share.room_for_others {
        owed += max(level - share.plot_counts[reference], 0)
      }
    }
  }

  @stock.packets_left(reference) <= owed
}

// The references that have seed left, beginning with the one whose turn it is in this zone.
pub fn ZonePlan.references_in_turn(self, treatment: Treatment, zone: ZoneIndex) -> List<Size> {
  counts = @spread(treatment).shares[zone].plot_counts
  @references.filter(variety => @stock.packets_left(variety) > 0).sorted_by(variety => {
    must_wait = @is_owed_elsewhere(variety, treatment, zone)
    (must_wait, counts[variety], @stock.plots(variety, treatment), -@stock.packets_left(variety))
  })
}

// Whether no reference that has seed left has fewer plots in the zone than this one.
fn ZonePlan.has_turn(self, reference: Size, treatment: Treatment, zone: ZoneIndex) -> Bool {
  counts = @spread(treatment).shares[zone].plot_counts
  @references.all(other => counts[other] >= counts[reference] or @stock.packets_left(other) == 0)
}

// Finds room for a plot that the stock has set aside.
pub fn ZonePlan.try_first_plot(
  edit self,
  treatment: Treatment,
  variety: Size,
  zone: ZoneIndex,
) -> Bool {
  @spreads[Int(treatment)] = @spread(treatment).with_plot(variety, zone) else return false
  true
}

// The plot that joins the link in a new block, so that it isn't alone.
pub type Partner = first_plot(variety: Size) | shifted_from(zone: ZoneIndex)

// Opens a block with a repeat of `link`, and its partner.
pub fn ZonePlan.try_new_block(
  edit self,
  treatment: Treatment,
  zone: ZoneIndex,
  link: Size,
  partner: Partner,
) -> Bool {
  if @stock.packets_left(link) == 0 { return false }
  linked = @spread(treatment).with_repeat(link, zone) else return false
  opened = match partner {
    :first_plot(variety) => linked.with_plot(variety, zone)
    :shifted_from(from) => linked.with_moves([:shift_other(Route { from, to: zone })])
  }

  @spreads[Int(treatment)] = opened else return false
  @stock.assign(link, treatment)
  true
}

fn ZonePlan.try_repeat(edit self, treatment: Treatment, variety: Size, zone: ZoneIndex) -> Bool {
  if @stock.packets_left(variety) == 0 { return false }
  @spreads[Int(treatment)] = @spread(treatment).with_repeat(variety, zone) else return false
  @stock.assign(variety, treatment)
  true
}

// Adds a reference if one is due in the zone, given that `coming` more plots will be sown.
fn ZonePlan.try_due_reference(
  edit self,
  treatment: Treatment,
  zone: ZoneIndex,
  coming: Size,
) -> Bool {
  share = @spread(treatment).shares[zone]
  if share.is_full() { return false }
  share.is_reference_due(coming)
    and @references_in_turn(treatment, zone).first() is some(variety)
    and @try_repeat(treatment, variety, zone)
}

// Adds the references that the zone will be due once it has one more plot.
pub fn ZonePlan.add_due_references(edit self, treatment: Treatment, zone: ZoneIndex) {
  while @try_due_reference(treatment, zone, coming: 1) {}
}

// The same, but as if one of this reference's packets were sown already, so that it's left for the
// caller. It adds nothing if there's no such packet.
pub fn ZonePlan.add_due_references_sparing(
  edit self,
  treatment: Treatment,
  zone: ZoneIndex,
  reference: Size,
) {
  if @stock.packets_left(reference) == 0 { return }
  @stock.assign(reference, treatment)
  @add_due_references(treatment, zone)
  @stock.take_back(reference, treatment)
}

// Returns none if the blocks or the seed don't allow the moves.
pub fn ZonePlan.with_moves(self, treatment: Treatment, moves: [Move]) -> ZonePlan? {
  moved = try @spread(treatment).with_moves(moves)
  var changed = copy self
  changed.spreads[Int(treatment)] = moved
  for move in moves {
    match move {
      :add_reference(reference, _) => {
        if changed.stock.packets_left(reference) == 0 { return none }
        changed.stock.assign(reference, treatment)
      }
      :drop_replicate(variety, _) => changed.stock.take_back(variety, treatment)
      :shift_other(_) | :shift_reference(_, _) => {}
    }
  }

  changed
}

// Gives the references the turns that they missed, as when one waited for a zone that never needed
// it. Each takes a plot from a reference that's ahead, so no zone gains or loses one.
pub fn ZonePlan.make_up_turns(edit self) {
  while @try_missed_turn() {}
}

// Returns false if no reference that has missed a turn has the seed to make it up.
fn ZonePlan.try_missed_turn(edit self) -> Bool {
  for treatment in Treatment.all {
    for zone in 0..@spread(treatment).shares.size {
      counts = copy @spread(treatment).shares[zone].plot_counts
      ahead = @references.max_by(variety => counts[variety]) else return false
      behind = @references_in_turn(treatment, zone)
          .first_where(variety => counts[variety] + 1 < counts[ahead])
        else continue
      @spreads[Int(treatment)].hand_over(zone, ahead, behind)
      @stock.take_back(ahead, treatment)
      @stock.assign(behind, treatment)
      return true
    }
  }

  false
}

pub fn ZonePlan.limit_plots(edit self, treatment: Treatment, zone: ZoneIndex, limit: Int) {
  @spreads[Int(treatment)].limit_plots(zone, limit)
}

pub fn ZonePlan.lift_limits(edit self) {
  for edit spread in @spreads { spread.lift_limits() }
}

// A reference only joins a zone that's sown already, and doesn't jump its turn there.
fn ZonePlan.zones_for_reference(self, treatment: Treatment, variety: Size) -> List<ZoneIndex> {
  spread = @spread(treatment)
  zones = spread.zones_by((_, share) => {
    (references, capacity) = (share.references + 1, share.site.capacity())
    crowds_others = capacity - references < min(share.room_for_others, @others.size)
    (crowds_others, share.plot_counts[variety], F64(references) / F64(capacity))
  })

  zones.filter(zone => spread.shares[zone].total() > 0 and @has_turn(variety, treatment, zone))
}

pub ZonePlan is Spender {
  fn assigned(self) -> read Stock { @stock }

  fn add_missing_reference(edit self, treatment: Treatment) -> Bool {
    for zone in @spread(treatment).zones_by((_, share) => share.references) {
      if @try_due_reference(treatment, zone, coming: 0) { return true }
    }

    false
  }

  fn add_replicate(edit self, treatment: Treatment, variety: Size, round: Int) {
    zones = if @references.has(variety) {
      @zones_for_reference(treatment, variety)
    } else {
      @spread(treatment).zones_by((_, share) => (not share.has_lone_plot(), share.others))
    }

    for zone in zones {
      // If this plot would open a block, that block's references come before it.
      var attempt = copy self
      attempt.add_due_references(treatment, zone)

      share = attempt.spread(treatment).shares[zone]
      if share.is_full() and share.is_reference_due(coming: 0) { continue }
      if attempt.stock.plots(variety, treatment) >= round
          or attempt.try_repeat(treatment, variety, zone) {
        self = attempt
        return
      }
    }
  }
}
