// The order in which seed and ground are spent once the blocks are linked, with or without zones.

import ./field { Treatment }
import ./stock { Stock }

pub trait Spender {
  assigned(self) -> read Stock

  // Returns false if the blocks lack none, or there's no seed or room for it.
  add_missing_reference(edit self, treatment: Treatment) -> Bool

  // Gives a variety that has fewer than `round` plots another, if there's room for it.
  add_replicate(edit self, treatment: Treatment, variety: Size, round: Int)
}

// The treatments take turns, so that they share a reference whose seed runs out.
fn add_references<S: Spender>(edit spender: S) {
  loop {
    added_watered = spender.add_missing_reference(:watered)
    added_dry = spender.add_missing_reference(:dry)
    if not (added_watered or added_dry) { return }
  }
}

// Gives each variety with fewer than `round` plots one more. The treatment that has fewer plots
// goes first, so that they share the odd packets.
fn add_round<S: Spender>(edit spender: S, included: [Size], round: Int) {
  for variety in included {
    is_dry_behind = spender.assigned().total(:dry) < spender.assigned().total(:watered)
    first = if is_dry_behind { Treatment.dry } else { :watered }
    for treatment in [first, first.other()] {
      stock = spender.assigned()
      if stock.plots(variety, treatment) >= round or stock.packets_left(variety) == 0 { continue }
      spender.add_replicate(treatment, variety, round)
    }
  }
}

pub fn add_references_and_replicates<S: Spender>(
  edit spender: S,
  included: [Size],
  replicates: Int,
) {
  add_references(edit spender)
  for round in 2..=replicates {
    add_round(edit spender, included, round)
    if spender.assigned().most_plots() < round { break }
  }

  add_references(edit spender)
}
