// Puts the steps together: shares out the seed, fills the blocks, and places them in the field.

import random
import ./allocation { Allocation }
import ./balance
import ./field { Field, Position, Treatment }
import ./grouping { Grouping }
import ./layout { Layout }
import ./linking { Sowing }
import ./trial { Plot, Trial, Wishes }
import ./zone_allocation

// The way that the planter travels. It starts at the top left, and turns at the end of each pass.
pub type Direction = rows | columns

// Returns the row or column that the planter is in, and how far along that it is.
fn Direction.locate(self, at: Position) -> (Int, Int) {
  match self {
    :rows => (at.row, at.column)
    :columns => (at.column, at.row)
  }
}

// The rows or columns that have something to sow, even if it's only filler. A track takes no pass.
fn lines_to_sow(ground: Field, direction: Direction) -> List<Int> {
  var lines = Set<Int>()
  for row, cells in ground.rows {
    for column, cell in cells {
      if cell is :usable(_) { lines.add(direction.locate(Position { row, column }).0) }
    }
  }

  lines.keys().sorted()
}

fn sort_for_planting(edit plots: List<Plot>, ground: Field, direction: Direction) {
  first_line = plots.map(plot => direction.locate(plot.at).0).min() else panic("a trial has plots")
  passes = lines_to_sow(ground, direction).filter(line => line >= first_line)
  plots.sort_by(plot => {
    (line, along) = direction.locate(plot.at)
    pass = passes.find(line) else panic("a plot is on usable ground")
    (pass, if pass % 2 == 0 { along } else { -along })
  })
}

data Block { number: Size, zone: Size, positions: List<Position> }

// Numbers one treatment's blocks, zone by zone.
fn number_blocks(zones: [Allocation]) -> List<Block> {
  var blocks = List<Block>()
  for zone, given in zones {
    for positions in given.blocks() { blocks.push(Block { number: blocks.size, zone, positions }) }
  }

  blocks
}

// Returns the varieties in each block. The blocks are linked.
fn deal(whole: Allocation, edit rng: random.Rng) -> List<List<Size>> {
  var groups = grouping.deal(whole.blocks().map(block => block.size), whole.plot_counts, edit rng)
  groups.link()
  groups.blocks
}

fn deal_in_zones(trial: Trial, zones: [Allocation], edit rng: random.Rng) -> List<List<Size>> {
  sowings = zones.map(zone => Sowing {
    block_sizes: zone.blocks().map(block => block.size),
    plot_counts: zone.plot_counts,
  })

  // The zones were filled in order of seed, so varieties with as many plots trade places by lot.
  var stand_ins = List.filled_by(trial.varieties.size, variety => Size(variety))
  others = stand_ins.filter(variety => not trial.varieties[variety].is_reference)
  for _, peers in others.group_by(variety => zones.sum(zone => zone.plot_counts[variety])) {
    var drawn = copy peers
    rng.shuffle(edit drawn)
    for index, variety in peers { stand_ins[variety] = drawn[index] }
  }

  linking.deal(sowings, edit rng).map(block => block.map(variety => stand_ins[variety]))
}

// Returns a layout whose plots are in planting order. It reads nothing but its arguments, so the
// same ones always give the same layout.
pub fn design(trial: Trial, wishes: Wishes, direction: Direction, random_seed: Int) -> Layout
    uses nothing {
  claim if succeeds { result.trial == trial }

  var rng = random.new(random_seed), plots = List<Plot>(), previous: Grouping? = none
  allocations = match trial.zones {
    some(zones) => zone_allocation.allocate(trial, zones, wishes, edit rng)
    none => allocation.allocate(trial, wishes, edit rng).map(whole => List.filled(1, whole))
  }

  for treatment in Treatment.all {
    parts = allocations[Int(treatment)]
    dealt = if trial.zones is none {
      deal(parts[0], edit rng)
    } else {
      deal_in_zones(trial, parts, edit rng)
    }

    // The search takes the blocks from the top of the field, whatever their zones.
    blocks = number_blocks(parts).sorted_by(block => block.positions[0].row)
    var groups = Grouping.of(blocks.map(block => dealt[block.number]), trial.varieties.size)
    zones = if trial.zones is none { List<Size>() } else { blocks.map(block => block.zone) }
    groups = balance.improve(groups, trial.varieties, previous, edit rng, zones)

    for index, block in blocks {
      var members = copy groups.blocks[index]
      rng.shuffle(edit members)
      for place, at in block.positions {
        plots.push(Plot { at, treatment, block: block.number, variety: members[place] })
      }
    }

    previous = groups
  }

  sort_for_planting(edit plots, trial.field, direction)
  layout.accept(trial, plots) catch rule { panic("the design broke the rule about {rule.name}") }
}
