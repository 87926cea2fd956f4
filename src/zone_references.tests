// These read the finished layout, so they hold whichever step would have broken them.
import random
import ./allocation { Shortage }
import ./design
import ./drawn
import ./field { Position, Treatment }
import ./layout { Layout }
import ./trial { Plot, Trial, Wishes }

data Block { number: Size, letter: Char?, size: Int, references: Int }

fn blocks_of(made: Layout, treatment: Treatment) -> List<Block> {
  sown = made.plots.filter(plot => plot.treatment == treatment)
  sown.group_by(plot => plot.block).map((number, plots) => Block {
    number,
    letter: made.trial.zone_letter_at(plots[0].at),
    size: plots.size,
    references: plots.count(plot => made.trial.varieties[plot.variety].is_reference),
  })
}

fn references_asked(trial: Trial, wishes: Wishes) -> Int {
  listed = trial.included().count(variety => trial.varieties[variety].is_reference)
  min(wishes.references_per_block, listed)
}

fn Block.is_short(self, asked: Int) -> Bool { @references < min(asked, @size - 1) }

test "with seed to spare, no block is short of references for another's sake or a replicate's" (
  seed: Int,
) {
  var rng = random.new(seed)
  for is_rough in [false, false, true] {
    var trial = if is_rough {
      drawn.rough_zoned_trial(edit rng)
    } else {
      drawn.tight_trial(2, edit rng)
    }

    for edit variety in trial.varieties {
      if variety.is_reference { variety.seeds = 99_999 }
    }

    wishes = drawn.wishes(edit rng)
    made = design.design(trial, wishes, :rows, seed) catch Shortage(_) { continue }
    for treatment in Treatment.all {
      blocks = blocks_of(made, treatment)
      for short in blocks.filter(block => block.is_short(references_asked(trial, wishes))) {
        expect blocks.all(block => block.references < short.references + 2)
        expect blocks.sum(block => block.size - block.references)
          == trial.included().count(variety => not trial.varieties[variety].is_reference)
      }
    }
  }
}

// The field has just one row.
fn spare_plot(made: Layout, letter: Char?) -> Position? {
  List.filled_by(made.trial.field.width, column => Position { row: 0, column }).first_where(at => {
    made.trial.zone_letter_at(at) == letter and made.plots.all(plot => plot.at != at)
  })
}

test "with seed to spare, no block is short of references while another has a plot to offer" (
  seed: Int,
) {
  var rng = random.new(seed)
  for _ in 0..3 {
    trial = drawn.tight_trial(999, edit rng)
    wishes = drawn.wishes(edit rng)
    made = design.design(trial, wishes, :rows, seed) catch Shortage(_) { continue }
    asked = references_asked(trial, wishes)
    for treatment in Treatment.all {
      blocks = blocks_of(made, treatment)
      if not blocks.any(block => block.is_short(asked)) { continue }
      for block in blocks {
        is_zone_full = spare_plot(made, block.letter) is none
        is_block_full = block.size == min(wishes.block_size, trial.varieties.size)

        // A block that's any smaller would need the plot for a reference of its own.
        expect is_zone_full or is_block_full or block.size <= asked
      }
    }
  }
}

fn plots_in(made: Layout, letter: Char?, variety: Size) -> Int {
  made.plots.count(plot => plot.variety == variety and made.trial.zone_letter_at(plot.at) == letter)
}

// Whether the block could lose a reference, and leave its zone with evenly shared references, no
// lone plot, and enough blocks for each variety's plots once they're cut again.
fn can_give(made: Layout, block: Block, peers: [Block], block_size: Int) -> Bool {
  blocks_left = (peers.sum(peer => peer.size) - 1).ceil_div(block_size)
  block.size > 2
    and peers.all(peer => peer.references <= block.references)
    and made.trial.included().all(variety => plots_in(made, block.letter, variety) <= blocks_left)
}

// Tries moving the plot into each block of a zone that lacks its variety.
fn could_move(made: Layout, wishes: Wishes, plot: Plot) -> Bool {
  asked = references_asked(made.trial, wishes)
  block_size = min(wishes.block_size, made.trial.varieties.size)
  blocks = blocks_of(made, plot.treatment)
  from = blocks.first_where(block => block.number == plot.block) else panic("it's in a block")
  if not can_give(made, from, blocks.filter(block => block.letter == from.letter), block_size) {
    return false
  }

  for to in blocks {
    leaves_more_short = from.references == asked and to.references + 1 != asked
    if leaves_more_short or to.size == block_size or plots_in(made, to.letter, plot.variety) > 0 {
      continue
    }

    at = spare_plot(made, to.letter) else continue
    moved = made.plots.filter(each => each != plot) + [Plot { ..plot, at, block: to.number }]
    _ = layout.accept(made.trial, moved) catch :links { continue }
    return true
  }

  false
}

test "no reference that's doubled in a zone could move to spare ground in one that lacks it" (
  seed: Int,
) {
  var rng = random.new(seed)
  for least_packets in [Size(2), 4, 999] {
    (trial, wishes) = (drawn.tight_trial(least_packets, edit rng), drawn.wishes(edit rng))
    made = design.design(trial, wishes, :rows, seed) catch Shortage(_) { continue }
    for plot in made.plots {
      is_doubled = plots_in(made, trial.zone_letter_at(plot.at), plot.variety) > 1
      expect not (is_doubled and could_move(made, wishes, plot))
    }
  }
}
