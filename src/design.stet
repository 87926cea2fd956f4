// Puts the steps together: shares out the seed, fills the blocks, and places them in the field.

import random
import ./allocation
import ./balance
import ./field { Position, Treatment }
import ./grouping { Grouping }
import ./layout { Layout }
import ./trial { Plot, Trial, Wishes }

// The way that the planter travels. It starts at the top left, and turns at the end of each pass.
pub type Direction = rows | columns

fn planting_key(at: Position, direction: Direction) -> (Int, Int) {
  (pass, along) = match direction {
    :rows => (at.row, at.column)
    :columns => (at.column, at.row)
  }

  (pass, if pass % 2 == 0 { along } else { -along })
}

// Returns a layout whose plots are in planting order. It reads nothing but its arguments, so the
// same ones always give the same layout.
pub fn design(trial: Trial, wishes: Wishes, direction: Direction, random_seed: Int) -> Layout
    uses nothing {
  claim if succeeds { result.trial == trial }

  var rng = random.new(random_seed), plots = List<Plot>(), previous: Grouping? = none
  allocations = allocation.allocate(trial, wishes, edit rng)
  for treatment in Treatment.all {
    counts = allocations[Int(treatment)].plot_counts
    blocks = allocations[Int(treatment)].site.blocks(counts.sum())
    var groups = grouping.deal(blocks.map(block => block.size), counts, edit rng)
    groups.link()
    groups = balance.improve(groups, trial.varieties, previous, edit rng)

    for block, positions in blocks {
      var members = copy groups.blocks[block]
      rng.shuffle(edit members)
      for index, at in positions {
        plots.push(Plot { at, treatment, block, variety: members[index] })
      }
    }

    previous = groups
  }

  plots.sort_by(plot => planting_key(plot.at, direction))
  layout.accept(trial, plots) catch rule { panic("the design broke the rule about {rule.name}") }
}
