// Puts the steps together: shares out the seed, fills the blocks, and places them in the field.

import random
import ./allocation
import ./balance
import ./field { Field, Position, Treatment }
import ./grouping { Grouping }
import ./layout { Layout }
import ./trial { Plot, Trial, Wishes }

// The way that the planter travels. It starts at the top left, and turns at the end of each pass.
pub type Direction = rows | columns

// Returns the row or column that the planter is in, and how far along that it is.
fn Direction.locate(self, at: Position) -> (Int, Int) {
  match self {
    :rows => (at.row, at.column)
    :columns => (at.column, at.row)
  }
}

// The rows or columns that have something to sow, even if it's only filler. A track takes no pass.
fn lines_to_sow(ground: Field, direction: Direction) -> List<Int> {
  var lines = Set<Int>()
  for row, cells in ground.rows {
    for column, cell in cells {
      if cell is :usable(_) { lines.add(direction.locate(Position { row, column }).0) }
    }
  }

  lines.keys().sorted()
}

fn sort_for_planting(edit plots: List<Plot>, ground: Field, direction: Direction) {
  first_line = plots.map(plot => direction.locate(plot.at).0).min() else panic("a trial has plots")
  passes = lines_to_sow(ground, direction).filter(line => line >= first_line)
  plots.sort_by(plot => {
    (line, along) = direction.locate(plot.at)
    pass = passes.find(line) else panic("a plot is on usable ground")
    (pass, if pass % 2 == 0 { along } else { -along })
  })
}

// Returns a layout whose plots are in planting order. It reads nothing but its arguments, so the
// same ones always give the same layout.
pub fn design(trial: Trial, wishes: Wishes, direction: Direction, random_seed: Int) -> Layout
    uses nothing {
  claim if succeeds { result.trial == trial }

  var rng = random.new(random_seed), plots = List<Plot>(), previous: Grouping? = none
  allocations = allocation.allocate(trial, wishes, edit rng)
  for treatment in Treatment.all {
    counts = allocations[Int(treatment)].plot_counts
    blocks = allocations[Int(treatment)].site.blocks(counts.sum())
    var groups = grouping.deal(blocks.map(block => block.size), counts, edit rng)
    groups.link()
    groups = balance.improve(groups, trial.varieties, previous, edit rng)

    for block, positions in blocks {
      var members = copy groups.blocks[block]
      rng.shuffle(edit members)
      for index, at in positions {
        plots.push(Plot { at, treatment, block, variety: members[index] })
      }
    }

    previous = groups
  }

  sort_for_planting(edit plots, trial.field, direction)
  layout.accept(trial, plots) catch rule { panic("the design broke the rule about {rule.name}") }
}
