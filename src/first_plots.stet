// Finds a zone for each variety's first plot under each treatment, and the repeats that link them.
//
// Varieties are placed one at a time, and each new block begins with a repeat of one that's placed
// already. That's a greedy search, so if it gets stuck, it tries again with another tactic.

import ./field { Treatment }
import ./zone_plan { Partner, ZonePlan }
import ./zones { ZoneIndex }

data Tactic {
  leader: Treatment?,  // It has the first pick of the seed. With none, the treatments take turns.
  saves_references: Bool,  // for the links that no other variety can make
}

// Returns the varieties that could link a new block in the zone, best first. References go first,
// since they're wanted in every block anyway.
fn link_choices(
  plan: ZonePlan,
  treatment: Treatment,
  zone: ZoneIndex,
  saves_references: Bool,
) -> List<Size> {
  references = plan.references_in_turn(treatment, zone)
  richest = plan.others
    .filter(variety => plan.stock.packets_left(variety) > 0)
    .sorted_by(variety => -plan.stock.packets_left(variety))
  if saves_references { return richest + references }
  references + richest.sorted_by(variety => plan.stock.plots(variety, treatment))
}

// Opens one more block in the zone, with the best link that can take this partner.
pub fn open_block(
  edit plan: ZonePlan,
  treatment: Treatment,
  zone: ZoneIndex,
  saves_references: Bool,
  partner: Partner,
) -> Bool {
  target = plan.spread(treatment).shares[zone]
  if target.has_gap() or target.next_block_room() < 2 { return false }

  // Varieties that are in the same zones would do equally well.
  var tried = Set<(Bool, List<Size>)>()
  for link in link_choices(plan, treatment, zone, saves_references) {
    plots = plan.spread(treatment).shares.map(share => share.plot_counts[link])
    if plots.sum() == 0 or not tried.add((plan.references.has(link), plots)) { continue }
    if plan.try_new_block(treatment, zone, link, partner) { return true }
  }

  false
}

// Returns the zones for a variety's first plot, best first. A thrifty choice opens as few blocks as
// it can, and any other keeps the zones even.
fn zone_choices(
  plan: ZonePlan,
  treatment: Treatment,
  variety: Size,
  is_thrifty: Bool,
) -> List<ZoneIndex> {
  has_reference_seed = plan.has_reference_seed()
  plan.spread(treatment).zones_by((zone, share) => {
    cost = if is_thrifty and not share.has_gap() { (1, -share.next_block_room()) } else { (0, 0) }
    crowding = if plan.references.has(variety) {
      // The last zones get no other variety to compare it with, if there are too few to go around.
      with_link = share.references + if share.has_gap() { 1 } else { 2 }
      (zone >= plan.others.size, F64(with_link) / F64(share.site.capacity()))
    } else {
      (has_reference_seed and share.others >= share.room_for_others, F64(share.others))
    }

    // The second plot always joins the first, which would otherwise be alone.
    (share.total() != 1, cost, crowding)
  })
}

// Varieties with seed to spare go first, so that they're there to link the later blocks. A
// reference with none goes last, since it can't be moved to make way for a link.
fn place_next(
  edit plan: ZonePlan,
  edit waiting: List<Size>,
  treatment: Treatment,
  tactic: Tactic,
  thrifty: Int,
) -> Bool {
  next = waiting.find_min_by(variety => {
    (left, is_reference) = (plan.stock.packets_left(variety), plan.references.has(variety))
    (not (is_reference and left > 0), -left, is_reference)
  }) else panic("each variety has one turn under each treatment")

  variety = waiting.remove(next)
  is_first = plan.spread(treatment).shares.all(share => share.total() == 0)
  for zone in zone_choices(plan, treatment, variety, is_thrifty: waiting.size < thrifty) {
    is_placed = if is_first or plan.spread(treatment).shares[zone].has_gap() {
      plan.try_first_plot(treatment, variety, zone)
    } else {
      open_block(edit plan, treatment, zone, tactic.saves_references, :first_plot(variety))
    }

    if is_placed { return true }
  }

  false
}

// `thrifty` is how many varieties, counting from the last, give up even zones to save links.
fn place_all(take plan: ZonePlan, tactic: Tactic, thrifty: Int) -> ZonePlan? {
  var waiting = List.filled(2, plan.references + plan.others)
  var turns = List.filled_by(2 * waiting[0].size, turn => Treatment.all[turn % 2])
  turns.sort_by(treatment => treatment != tactic.leader)
  for treatment in turns {
    if not place_next(edit plan, edit waiting[Int(treatment)], treatment, tactic, thrifty) {
      return none
    }
  }

  plan
}

fn try_each_tactic(empty: ZonePlan, thrifty: Int) -> ZonePlan? {
  leaders: List<Treatment?> = [none, :watered, :dry]
  for saves_references in [false, true] {
    for leader in leaders {
      if place_all(copy empty, Tactic { leader, saves_references }, thrifty) is some(plan) {
        return plan
      }
    }
  }

  none
}

// Is only as thrifty as it has to be. Returns none if it finds no way.
pub fn place(empty: ZonePlan) -> ZonePlan? {
  if try_each_tactic(empty, thrifty: 0) is some(even) { return even }

  var too_few = 0, enough = empty.references.size + empty.others.size
  var best = try try_each_tactic(empty, enough)
  while enough - too_few > 1 {
    middle = (too_few + enough) / 2
    match try_each_tactic(empty, middle) {
      some(plan) => (best, enough) = (plan, middle)
      none => too_few = middle
    }
  }

  best
}
