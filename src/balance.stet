// Spreads out which varieties share a block, by swapping them between blocks.
//
// Each flaw below has a cost for every block or pair of plots that shows it, and the search lowers
// the total. The costs are whole numbers, so a random seed takes the same path on every machine.

import random
import ./grouping { Grouping, Slot }
import ./varieties { Variety }
import ./zones { ZoneIndex }

table Flaw                    | cost: Int {
  block_of_references_alone   | 1 << 44  // It would test none of the other varieties.
  references_in_one_block     | 1 << 24  // Nothing below is worth leaving another block without one.
  pair_meets_again            | 32
  singles_in_one_block        | 8  // A variety with one plot links nothing, so they'd weaken the block.
  pair_met_in_other_treatment | 2
  replicates_in_one_band      | 1  // A variety's plots should be at different ends of the field.
}

const tries_per_plot = 1000

type Kind = reference | single | replicated

table Kind.crowding_cost(self) -> Int {
  :reference  => Flaw.references_in_one_block.cost
  :single     => Flaw.singles_in_one_block.cost
  :replicated => 0
}

type Search {
  groups: Grouping,
  kinds: List<Kind>,
  bands: List<List<Int>>,          // for each variety, each block's part of the field
  meeting_costs: List<List<Int>>,  // what it would cost for two varieties to share one more block
}

fn add_meetings(edit costs: List<List<Int>>, groups: Grouping, flaw: Flaw) {
  for block in groups.blocks {
    for a in block {
      for b in block { costs[a][b] += flaw.cost }
    }
  }
}

fn Search.new(
  take groups: Grouping,
  varieties: [Variety],
  other_treatment: Grouping?,
  bands_per_plot: Int = 1,
) -> Search {
  var kinds = List<Kind>(), most_replicates = 2
  for index, variety in varieties {
    plots = groups.blocks_of[index].size
    kinds.push(
      if variety.is_reference { :reference } else if plots == 1 { :single } else { :replicated }
    )
    if not variety.is_reference { most_replicates = max(most_replicates, plots) }
  }

  var meeting_costs = List.filled(varieties.size, List.filled(varieties.size, 0))
  add_meetings(edit meeting_costs, groups, :pair_meets_again)
  if other_treatment is some(other) {
    add_meetings(edit meeting_costs, other, :pair_met_in_other_treatment)
  }

  // With more bands than plots, a variety could use only those at one end.
  bands = groups.blocks_of.map(blocks => {
    band_count = min(blocks.size, most_replicates) * bands_per_plot
    List.filled_by(groups.blocks.size, block => block * band_count / groups.blocks.size)
  })

  Search { groups, kinds, bands, meeting_costs }
}

// What it costs for the variety in one slot to take the place of the variety in another. That's
// half of a swap.
inline fn Search.move_cost(self, from: Slot, to: Slot) -> Int {
  (mover, replaced) = (@groups.variety_in(from), @groups.variety_in(to))
  (leaving, joining) = (@groups.blocks[from.block], @groups.blocks[to.block])
  kind = @kinds[mover]
  var cost = 0
  for other in leaving {
    if other == mover or joining.has(other) { continue }
    cost -= @meeting_costs[mover][other] - Flaw.pair_meets_again.cost
    if @kinds[other] == kind { cost -= kind.crowding_cost() }
  }

  for other in joining {
    if other == replaced or leaving.has(other) { continue }
    cost += @meeting_costs[mover][other]
    if @kinds[other] == kind { cost += kind.crowding_cost() }
  }

  if kind == :reference and @kinds[replaced] != :reference {
    if leaving.all(other => @kinds[other] == :reference) {
      cost -= Flaw.block_of_references_alone.cost
    }

    if joining.all(other => other == replaced or @kinds[other] == :reference) {
      cost += Flaw.block_of_references_alone.cost
    }
  }

  bands = @bands[mover]
  for block in @groups.blocks_of[mover] {
    if block == from.block { continue }
    if bands[block] == bands[from.block] { cost -= Flaw.replicates_in_one_band.cost }
    if bands[block] == bands[to.block] { cost += Flaw.replicates_in_one_band.cost }
  }

  cost
}

inline fn Search.swap_cost(self, a: Slot, b: Slot) -> Int { @move_cost(a, b) + @move_cost(b, a) }

// Adds to the costs between the slot's variety and each of the others in its block.
fn Search.change_meeting_costs(edit self, slot: Slot, change: Int) {
  variety = @groups.variety_in(slot)
  for other in @groups.blocks[slot.block] {
    if other == variety { continue }
    @meeting_costs[variety][other] += change
    @meeting_costs[other][variety] += change
  }
}

fn Search.swap(edit self, a: Slot, b: Slot) {
  for slot in [a, b] { @change_meeting_costs(slot, -Flaw.pair_meets_again.cost) }
  @groups.swap(a, b)
  for slot in [a, b] { @change_meeting_costs(slot, Flaw.pair_meets_again.cost) }
}

// Tries swapping each slot with a partner, over and over, and keeps the blocks linked.
//
// Nearly all of a run's time is spent here. The costs and `are_linked` are marked inline, since the
// compiler would otherwise call them, which takes 3% more instructions.
fn Search.run(take self, choose_partner: fn(Search, Slot) -> Slot) -> Grouping {
  slots = @groups.slots()
  for sweep in 0..tries_per_plot {
    // A swap may make things a little worse at first, to get out of a dead end, but not at the
    // last.
    allowance = Flaw.pair_meets_again.cost * max(tries_per_plot * 3 / 4 - sweep, 0) / tries_per_plot
    for a in slots {
      b = choose_partner(self, a)
      if not @groups.can_swap(a, b) or @swap_cost(a, b) > allowance { continue }

      // Every block still has a chain to one of these two, so only they could have come apart.
      @swap(a, b)
      if not @groups.are_linked(a.block, b.block) { @swap(a, b) }
    }
  }

  take @groups
}

// Takes linked blocks, in order from the top of the field, and returns them better balanced and
// still linked.
pub fn improve(
  take groups: Grouping,
  varieties: [Variety],
  other_treatment: Grouping?,
  edit rng: random.Rng,
) -> Grouping {
  slots = groups.slots()
  Search(groups, varieties, other_treatment).run((_, _) => slots[rng.below(slots.size)])
}

// Whether the variety could move to the other slot's zone. References stay where they were put.
fn Search.can_enter_zone(self, from: Slot, to: Slot, zones: [ZoneIndex]) -> Bool {
  (mover, zone) = (@groups.variety_in(from), zones[to.block])
  @kinds[mover] != :reference and @groups.blocks_of[mover].all(block => zones[block] != zone)
}

// The same, for blocks that lie in these zones. No variety enters a zone that has it already.
pub fn improve_in_zones(
  take groups: Grouping,
  zones: [ZoneIndex],
  varieties: [Variety],
  other_treatment: Grouping?,
  edit rng: random.Rng,
) -> Grouping {
  slots = groups.slots()
  slots_by_zone = slots.group_by(slot => zones[slot.block])

  // In two zones side by side, opposite ends would tie the top of each only to the bottom of the
  // other, and so split the trial in two. Narrower bands keep the plots apart without that.
  Search(groups, varieties, other_treatment, bands_per_plot: 2).run((search, a) => {
    b = slots[rng.below(slots.size)]
    if search.can_enter_zone(a, b, zones) and search.can_enter_zone(b, a, zones) { return b }
    nearby = slots_by_zone[zones[a.block]]
    nearby[rng.below(nearby.size)]
  })
}
