// Puts the steps together: shares out the seed, fills the blocks, and places them in the field.

import random
import ./allocation { Allocation }
import ./balance
import ./field { Field, Position, Treatment }
import ./grouping { Grouping }
import ./layout { Layout }
import ./linking { Sowing }
import ./trial { Plot, Trial, Wishes }
import ./varieties { Variety }
import ./zone_allocation

// The way that the planter travels. It starts in the first row or column that has a packet, from
// the left or the top, and turns at the end of each pass.
pub type Direction = rows | columns

// Returns the row or column that the planter is in, and how far along that it is.
fn Direction.locate(self, at: Position) -> (Int, Int) {
  match self {
    :rows => (at.row, at.column)
    :columns => (at.column, at.row)
  }
}

// The rows or columns that have something to sow, even if it's only filler. A track takes no pass.
fn lines_to_sow(ground: Field, direction: Direction) -> List<Int> {
  var lines = Set<Int>()
  for row, cells in ground.rows {
    for column, cell in cells {
      if cell is :usable(_) { lines.add(direction.locate(Position { row, column }).0) }
    }
  }

  lines.keys().sorted()
}

fn sort_for_planting(edit plots: List<Plot>, ground: Field, direction: Direction) {
  first_line = plots.map(plot => direction.locate(plot.at).0).min() else panic("a trial has plots")
  passes = lines_to_sow(ground, direction).filter(line => line >= first_line)
  plots.sort_by(plot => {
    (line, along) = direction.locate(plot.at)
    pass = passes.find(line) else panic("a plot is on usable ground")
    (pass, if pass % 2 == 0 { along } else { -along })
  })
}

// `number` counts the treatment's blocks zone by zone, and `part` is the allocation that it's from.
data Block { number: Size, part: Size, positions: List<Position> }

// The search for balance takes the blocks from the top of the field, whatever their zones.
fn blocks_from_the_top(parts: [Allocation]) -> List<Block> {
  var blocks = List<Block>()
  for part, given in parts {
    for positions in given.blocks() { blocks.push(Block { number: blocks.size, part, positions }) }
  }

  blocks.sort_by(block => block.positions[0].row)
  blocks
}

// One treatment's blocks, and the varieties in each, in the same order.
data FilledBlocks { blocks: List<Block>, groups: Grouping }

fn fill_whole(
  whole: Allocation,
  varieties: [Variety],
  other_treatment: Grouping?,
  edit rng: random.Rng,
) -> FilledBlocks {
  blocks = blocks_from_the_top([whole])
  var dealt = grouping.deal(blocks.map(block => block.positions.size), whole.plot_counts, edit rng)
  dealt.link()
  FilledBlocks { blocks, groups: balance.improve(dealt, varieties, other_treatment, edit rng) }
}

// The zones were filled in order of seed, so varieties with as many plots trade places by lot.
// Returns the variety that takes each one's place. A reference keeps its own.
fn draw_lots(parts: [Allocation], varieties: [Variety], edit rng: random.Rng) -> List<Size> {
  var stand_ins = List.filled_by(varieties.size, variety => Size(variety))
  others = stand_ins.filter(variety => not varieties[variety].is_reference)
  for _, peers in others.group_by(variety => parts.sum(part => part.plot_counts[variety])) {
    var drawn = copy peers
    rng.shuffle(edit drawn)
    for index, variety in peers { stand_ins[variety] = drawn[index] }
  }

  stand_ins
}

// There's an allocation for each of the treatment's zones.
fn fill_zones(
  parts: List<Allocation>,
  varieties: [Variety],
  other_treatment: Grouping?,
  edit rng: random.Rng,
) -> FilledBlocks {
  sowings = parts.map(part => Sowing {
    block_sizes: part.blocks().map(block => block.size),
    plot_counts: part.plot_counts,
  })

  stand_ins = draw_lots(parts, varieties, edit rng)
  dealt = linking.deal(sowings, edit rng).map(block => block.map(variety => stand_ins[variety]))
  blocks = blocks_from_the_top(parts)
  linked = Grouping.of(blocks.map(block => dealt[block.number]), varieties.size)
  zones = blocks.map(block => block.part)
  groups = balance.improve_in_zones(linked, zones, varieties, other_treatment, edit rng)
  FilledBlocks { blocks, groups }
}

// Fills the watered blocks and then the dry ones, and gives each block's varieties their plots at
// random. `given` is what was allocated to each treatment.
fn sow<Given>(
  given: [Given],
  varieties: [Variety],
  edit rng: random.Rng,
  fill: fn(Given, [Variety], Grouping?, edit random.Rng) -> FilledBlocks,
) -> List<Plot> {
  var plots = List<Plot>(), previous: Grouping? = none
  for treatment in Treatment.all {
    FilledBlocks { blocks, groups } = fill(given[Int(treatment)], varieties, previous, edit rng)
    for index, block in blocks {
      var members = copy groups.blocks[index]
      rng.shuffle(edit members)
      for place, at in block.positions {
        plots.push(Plot { at, treatment, block: block.number, variety: members[place] })
      }
    }

    previous = groups
  }

  plots
}

// Returns a layout whose plots are in planting order. It reads nothing but its arguments, so the
// same ones always give the same layout.
pub fn design(trial: Trial, wishes: Wishes, direction: Direction, random_seed: Int) -> Layout
    uses nothing {
  claim if succeeds { result.trial == trial }

  var rng = random.new(random_seed)
  var plots = match trial.zones {
    none => {
      given = allocation.allocate(trial, wishes, edit rng)
      sow(given, trial.varieties, edit rng, fill_whole)
    }
    some(zones) => {
      given = zone_allocation.allocate(trial, zones, wishes, edit rng)
      sow(given, trial.varieties, edit rng, fill_zones)
    }
  }

  sort_for_planting(edit plots, trial.field, direction)
  layout.accept(trial, plots) catch rule { panic("the design broke the rule about {rule.name}") }
}
