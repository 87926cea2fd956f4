// Evens out the non-reference plots among each treatment's zones, by moving one at a time.

import ./field { Treatment }
import ./first_plots
import ./spread { Move }
import ./zone_plan { ZonePlan }

// Moves a plot to another zone, and adds any references that it needs there.
fn try_move(edit plan: ZonePlan, treatment: Treatment, move: Move) -> Bool {
  var attempt = copy plan
  while attempt.add_reference(treatment, move.to, coming: 1) {}

  moved = attempt.spread(treatment).with_move(move) else return false
  plan = attempt
  plan.spreads[Int(treatment)] = moved
  true
}

// Moves a plot, and a reference with it or in exchange for it.
fn try_both_moves(edit plan: ZonePlan, treatment: Treatment, move: Move, its_move: Move) -> Bool {
  counts = plan.spread(treatment).shares[its_move.from].plot_counts
  reference = plan.references_in_turn(treatment, its_move.to)
      .filter(variety => counts[variety] > 0)
      .max_by(variety => counts[variety])
    else return false
  moved = plan.spread(treatment).with_both_moves(move, reference, its_move) else return false
  was_due = plan.spread(treatment).shares[move.to].is_reference_due(coming: 0)
  if moved.shares[move.to].is_reference_due(coming: 0) and not was_due { return false }
  if plan.has_seed_for_blocks(treatment) and moved.lag() > plan.spread(treatment).lag() {
    return false
  }

  plan.spreads[Int(treatment)] = moved
  true
}

// Moves a plot into a new block, which another variety is repeated to link. That's the last resort,
// so it isn't done for an odd plot, or if there's a reference or a repeat to spare.
fn try_move_with_link(edit plan: ZonePlan, treatment: Treatment, move: Move) -> Bool {
  shares = plan.spread(treatment).shares
  repeats = plan.stock.total(treatment) - plan.references.size - plan.others.size
  if shares[move.from].others == shares[move.to].others + 1
      or plan.has_reference_seed()
      or repeats >= shares.sum(share => share.block_count()) {
    return false
  }

  first_plots.open_block(edit plan, treatment, move.to, saves_references: false, linked => {
    linked.with_move(move)
  })
}

fn even_one_plot(edit plan: ZonePlan, treatment: Treatment) -> Bool {
  for move in plan.spread(treatment).evening_moves() {
    if try_move(edit plan, treatment, move)
        or try_both_moves(edit plan, treatment, move, move)
        or try_both_moves(edit plan, treatment, move, Move { from: move.to, to: move.from })
        or try_move_with_link(edit plan, treatment, move) {
      return true
    }
  }

  false
}

// Returns whether any plot moved.
pub fn even_zones(edit plan: ZonePlan) -> Bool {
  var has_moved = false
  for treatment in Treatment.all {
    plan.spreads[Int(treatment)].lift_limits()
    while even_one_plot(edit plan, treatment) { has_moved = true }
  }

  has_moved
}
