// Decides how many plots each variety gets in each zone. The needs are met in the same order as
// without zones, and each plot goes to the zone that has least of its kind.

import random
import ./allocation { Allocation, Shortage }
import ./field { Treatment }
import ./first_plots
import ./spending { Spender }
import ./spread { Move }
import ./stock { Stock }
import ./trial { Trial, Wishes }
import ./zone_plan { ZonePlan }
import ./zone_references
import ./zones { Zones }

type Planner { plan: ZonePlan }

// A reference only joins a zone that's sown already, and doesn't jump its turn there.
fn Planner.zones_for_reference(self, treatment: Treatment, variety: Size) -> List<Size> {
  spread = @plan.spread(treatment)
  zones = spread.zones_by((_, share) => {
    (references, capacity) = (share.references + 1, share.site.capacity())
    crowds_others = capacity - references < min(share.room_for_others, @plan.others.size)
    (crowds_others, share.plot_counts[variety], F64(references) / F64(capacity))
  })

  zones.filter(zone => spread.shares[zone].total() > 0 and @plan.has_turn(variety, treatment, zone))
}

Planner is Spender {
  fn assigned(self) -> read Stock { @plan.stock }

  fn add_missing_reference(edit self, treatment: Treatment) -> Bool {
    for zone in @plan.spread(treatment).zones_by((_, share) => share.references) {
      if @plan.add_reference(treatment, zone, coming: 0) { return true }
    }

    false
  }

  fn add_replicate(edit self, treatment: Treatment, variety: Size, round: Int) {
    zones = if @plan.references.has(variety) {
      @zones_for_reference(treatment, variety)
    } else {
      @plan.spread(treatment).zones_by((_, share) => (not share.has_lone_plot(), share.others))
    }

    for zone in zones {
      // If this plot would open a block, that block's references come before it.
      var attempt = copy self
      while attempt.plan.add_reference(treatment, zone, coming: 1) {}

      share = attempt.plan.spread(treatment).shares[zone]
      if share.is_full() and share.is_reference_due(coming: 0) { continue }
      if attempt.plan.stock.plots(variety, treatment) >= round
          or attempt.plan.try_add(treatment, variety, zone) {
        @plan = take attempt.plan
        return
      }
    }
  }
}

// If a zone is left with a plot alone in a block, this starts again and stops that zone a plot
// sooner. It does so for one zone at a time, since two lone plots can make a block together.
fn Planner.spend_the_rest(take self, included: [Size], replicates: Int) -> Planner {
  loop {
    var attempt = copy self, is_finished = true
    spending.add_references_and_replicates(edit attempt, included, replicates)
    for index, spread in attempt.plan.spreads {
      zone = spread.shares.find_last_where(share => share.has_lone_plot()) else continue
      @plan.spreads[index].limit_plots(zone, spread.shares[zone].total() - 1)
      is_finished = false
    }

    if is_finished { return attempt }
  }
}

// Moves a plot to another zone, and adds any references that it needs there.
fn Planner.try_move(edit self, treatment: Treatment, move: Move) -> Bool {
  var attempt = copy self
  while attempt.plan.add_reference(treatment, move.to, coming: 1) {}

  moved = attempt.plan.spread(treatment).with_move(move) else return false
  @plan = take attempt.plan
  @plan.spreads[Int(treatment)] = moved
  true
}

// Moves a plot, and a reference with it or in exchange for it.
fn Planner.try_both_moves(edit self, treatment: Treatment, move: Move, its_move: Move) -> Bool {
  counts = @plan.spread(treatment).shares[its_move.from].plot_counts
  reference = @plan.references_in_turn(treatment, its_move.to)
      .filter(variety => counts[variety] > 0)
      .max_by(variety => counts[variety])
    else return false
  moved = @plan.spread(treatment).with_both_moves(move, reference, its_move) else return false
  was_due = @plan.spread(treatment).shares[move.to].is_reference_due(coming: 0)
  if moved.shares[move.to].is_reference_due(coming: 0) and not was_due { return false }
  if @plan.has_seed_for_blocks(treatment) and moved.lag() > @plan.spread(treatment).lag() {
    return false
  }

  @plan.spreads[Int(treatment)] = moved
  true
}

// Moves a plot into a new block, which another variety is repeated to link. That's the last resort,
// so it isn't done for an odd plot, or if there's a reference or a repeat to spare.
fn Planner.try_move_with_link(edit self, treatment: Treatment, move: Move) -> Bool {
  shares = @plan.spread(treatment).shares
  repeats = @plan.stock.total(treatment) - @plan.references.size - @plan.others.size
  if shares[move.from].others == shares[move.to].others + 1
      or @plan.has_reference_seed()
      or repeats >= shares.sum(share => share.block_count()) {
    return false
  }

  first_plots.open_block(edit @plan, treatment, move.to, saves_references: false, linked => {
    linked.with_move(move)
  })
}

fn Planner.even_one_plot(edit self, treatment: Treatment) -> Bool {
  for move in @plan.spread(treatment).evening_moves() {
    if @try_move(treatment, move)
        or @try_both_moves(treatment, move, move)
        or @try_both_moves(treatment, move, Move { from: move.to, to: move.from })
        or @try_move_with_link(treatment, move) {
      return true
    }
  }

  false
}

// Returns whether any plot moved.
fn Planner.even_zones(edit self) -> Bool {
  var has_moved = false
  for treatment in Treatment.all {
    @plan.spreads[Int(treatment)].lift_limits()
    while @even_one_plot(treatment) { has_moved = true }
  }

  has_moved
}

// Returns the watered zones' allocations and then the dry zones', each in letter order.
pub fn allocate(
  trial: Trial,
  zones: Zones,
  wishes: Wishes,
  edit rng: random.Rng,
) -> List<List<Allocation>> {
  included = allocation.rank(trial, edit rng)
  plan = first_plots.place(ZonePlan(trial, zones, wishes, included)) else {
    // This names the shortage, if the zones aren't to blame.
    _ = allocation.allocate(trial, wishes, edit rng)
    fail Shortage.zones
  }

  // Moving a plot can free ground for more. If the steps go round in a circle, the references have
  // the last word.
  var spent = Planner { plan }, seen = List<ZonePlan>()
  loop {
    spent = spent.spend_the_rest(included, wishes.replicates)
    if spent.even_zones() { continue }
    if not zone_references.reshare(edit spent.plan) or seen.has(spent.plan) { break }
    seen.push(spent.plan)
  }

  spent.plan.spreads.map(spread => {
    spread.shares.map(share => Allocation {
      site: share.site.value,
      plot_counts: share.plot_counts,
    })
  })
}
