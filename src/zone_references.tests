// These read the finished layout, so they hold whichever step would have broken them.
import random
import ./allocation { Shortage }
import ./design
import ./drawn
import ./field { Treatment }
import ./layout { Layout }
import ./trial { Trial, Wishes }

data Block { zone: Char?, size: Int, references: Int }

fn blocks_of(made: Layout, treatment: Treatment) -> List<Block> {
  sown = made.plots.filter(plot => plot.treatment == treatment)
  sown.group_by(plot => plot.block).map((_, plots) => Block {
    zone: made.trial.zone_at(plots[0].at),
    size: plots.size,
    references: plots.count(plot => made.trial.varieties[plot.variety].is_reference),
  })
}

fn references_asked(trial: Trial, wishes: Wishes) -> Int {
  listed = trial.included().count(variety => trial.varieties[variety].is_reference)
  min(wishes.references_per_block, listed)
}

fn Block.is_short(self, asked: Int) -> Bool { @references < min(asked, @size - 1) }

test "with seed to spare, no block is short of references for another's sake or a replicate's" (
  seed: Int,
) {
  var rng = random.new(seed)
  for is_rough in [false, false, true] {
    var trial = if is_rough { drawn.zoned_trial(edit rng) } else { drawn.tight_trial(2, edit rng) }
    for edit variety in trial.varieties {
      if variety.is_reference { variety.seeds = 99_999 }
    }

    wishes = drawn.wishes(edit rng)
    made = design.design(trial, wishes, :rows, seed) catch Shortage(_) { continue }
    for treatment in Treatment.all {
      blocks = blocks_of(made, treatment)
      for short in blocks.filter(block => block.is_short(references_asked(trial, wishes))) {
        expect blocks.all(block => block.references < short.references + 2)
        expect blocks.sum(block => block.size - block.references)
          == trial.included().count(variety => not trial.varieties[variety].is_reference)
      }
    }
  }
}

test "with seed to spare, no block is short of references while another has a plot to offer" (
  seed: Int,
) {
  var rng = random.new(seed)
  for _ in 0..3 {
    trial = drawn.tight_trial(999, edit rng)
    wishes = drawn.wishes(edit rng)
    made = design.design(trial, wishes, :rows, seed) catch Shortage(_) { continue }
    asked = references_asked(trial, wishes)
    for treatment in Treatment.all {
      blocks = blocks_of(made, treatment)
      if not blocks.any(block => block.is_short(asked)) { continue }
      for block in blocks {
        ground = trial.count_positions(at => trial.zone_at(at) == block.zone)
        is_zone_full = made.plots.count(plot => trial.zone_at(plot.at) == block.zone) == ground
        is_block_full = block.size == min(wishes.block_size, trial.varieties.size)

        // A block that's any smaller would need the plot for a reference of its own.
        expect is_zone_full or is_block_full or block.size <= asked
      }
    }
  }
}
