// Evens out the non-reference plots among each treatment's zones, by moving one at a time.

import ./field { Treatment }
import ./first_plots
import ./spread { Route }
import ./zone_plan { Partner, ZonePlan }

// Moves a plot to another zone, and adds any references that it needs there.
fn try_shift(edit plan: ZonePlan, treatment: Treatment, route: Route) -> Bool {
  var attempt = copy plan
  attempt.add_due_references(treatment, route.to)
  plan = attempt.with_moves(treatment, [:shift_other(route)]) else return false
  true
}

// Moves a plot, and a reference with it or in exchange for it. That mustn't leave the plot's new
// zone due a reference, or add to the lag while the references have the seed.
fn try_shift_with_reference(
  edit plan: ZonePlan,
  treatment: Treatment,
  route: Route,
  reference_route: Route,
) -> Bool {
  counts = plan.spread(treatment).shares[reference_route.from].plot_counts
  reference = plan.references_in_turn(treatment, reference_route.to)
      .filter(variety => counts[variety] > 0)
      .max_by(variety => counts[variety])
    else return false
  moved = plan.with_moves(treatment, [
    :shift_other(route),
    :shift_reference(reference, reference_route),
  ]) else return false

  (before, after) = (plan.spread(treatment), moved.spread(treatment))
  was_due = before.shares[route.to].is_reference_due(coming: 0)
  if after.shares[route.to].is_reference_due(coming: 0) and not was_due { return false }
  if plan.has_seed_for_blocks(treatment) and after.lag() > before.lag() { return false }
  plan = moved
  true
}

// Moves a plot into a new block, which another variety is repeated to link. That's the last resort,
// so it isn't done for an odd plot, or if there's a reference or a repeat to spare.
fn try_shift_with_link(edit plan: ZonePlan, treatment: Treatment, route: Route) -> Bool {
  shares = plan.spread(treatment).shares
  repeats = plan.stock.total(treatment) - plan.references.size - plan.others.size
  if shares[route.from].others == shares[route.to].others + 1
      or plan.has_reference_seed()
      or repeats >= shares.sum(share => share.block_count()) {
    return false
  }

  partner = Partner.shifted_from(route.from)
  first_plots.open_block(edit plan, treatment, route.to, saves_references: false, partner)
}

fn even_one_plot(edit plan: ZonePlan, treatment: Treatment) -> Bool {
  for route in plan.spread(treatment).evening_routes() {
    way_back = Route { from: route.to, to: route.from }
    if try_shift(edit plan, treatment, route)
        or try_shift_with_reference(edit plan, treatment, route, route)
        or try_shift_with_reference(edit plan, treatment, route, way_back)
        or try_shift_with_link(edit plan, treatment, route) {
      return true
    }
  }

  false
}

// Returns false if it changed nothing.
//
// It stops, since each move either sows another plot, or leaves the zones more even, or gives an
// odd plot to an earlier letter.
pub fn even_zones(edit plan: ZonePlan) -> Bool {
  var has_moved = false
  for treatment in Treatment.all {
    while even_one_plot(edit plan, treatment) { has_moved = true }
  }

  has_moved
}
