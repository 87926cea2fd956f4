import random
import ./examples { zoned_trial_of }
import ./trial { Trial, Wishes }
import ./zone_model

fn placed(trial: Trial, block_size: Size) -> ZonePlan? {
  wishes = Wishes { block_size, replicates: 1, references_per_block: 1 }
  place(ZonePlan(trial, trial.zones else panic("it has zones"), wishes, trial.included()))
}

// Returns each zone's reference plots and its others, as in "1+4 1+3 / 2+7".
fn counts(drawing: Str, reference_seeds: [Size], other_seeds: [Size], block_size: Size) -> Text {
  plan =
    placed(zoned_trial_of(drawing, reference_seeds, other_seeds), block_size) else return "none"
  plan.spreads
    .map(spread => spread.shares.map(share => "{share.references}+{share.others}").join(" "))
    .join(" / ")
}

test "the zones share the varieties, and a reference links them if there is one" {
  expect counts("AAAABBBB.PPPPQQQQ", [9], [4, 4, 4, 4, 4], 4) == "1+3 1+2 / 1+3 1+2"
  expect counts("AAAABBBB.PPPPQQQQ", [], [4, 4, 4, 4, 4], 3) == "0+3 0+3 / 0+3 0+3"
}

test "only a reference can link the blocks of a treatment with one zone, so it's saved for that" {
  expect counts("AAAABBBB.PPPPPPPP", [], [4, 4, 4, 4, 4], 3) == "none"
  expect counts("AAAABBBB.PPPPPPPP", [3], [3, 2, 2, 2], 3) is "1+2 0+3 / 2+4" | "0+3 1+2 / 2+4"
}

test "a small zone is sown only if there's seed to link its block" {
  drawing = "AABBBBBBBB.PPPPPPPP"
  expect counts(drawing, [5], [2, 2, 2, 2, 2, 2], 4) == "1+1 2+5 / 2+6"
  expect counts(drawing, [4], [2, 2, 2, 2, 2, 2], 4) == "0+0 2+6 / 2+6"
}

test "a reference with no seed to spare doesn't take the place that a link needs" {
  expect counts("AAAAAAAAAABBB.PPPPPQQQQQQ", [2], [5, 2, 4], 2) != "none"
}

// The search isn't exhaustive, as README.md says, so these are always the same trials.
test "small, tight trials are refused just when no way of sharing out the varieties fits" {
  var rng = random.new(each(0..8))
  for _ in 0..150 {
    small = zone_model.draw(edit rng)
    expect (placed(small.trial(), small.block_size) is not none) == small.fits()
  }
}
