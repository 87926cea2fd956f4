import ./blocks { Site }
import ./drawn
import ./examples { row_of_zones, zoned_trial_of }
import ./ground_model { can_deal }
import ./varieties { Variety }

const usual = Wishes { block_size: 4, replicates: 2, references_per_block: 1 }

fn allocated(trial: Trial, wishes: Wishes) -> List<List<Allocation>> {
  var rng = random.new(1)
  allocate(trial, trial.zones else panic("it has zones"), wishes, edit rng)
}

// Returns each zone's reference plots and its others, as in "1+4 1+3 / 2+7".
fn counts(drawing: Str, references: [Size], others: [Size], wishes: Wishes = usual) -> Text {
  first = references.size
  allocated(zoned_trial_of(drawing, references, others), wishes)
    .map(parts => {
      parts
        .map(part => "{part.plot_counts[..first].sum()}+{part.plot_counts[first..].sum()}")
        .join(" ")
    })
    .join(" / ")
}

test "a variety gets one plot in a zone at most, however many are asked for" {
  wishes = Wishes { ..usual, replicates: 1 << 56 }
  expect counts(row_of_zones([9, 9], [9]), [], [99, 99, 99, 1 << 56], wishes) == "0+4 0+4 / 0+4"
}

test "no replicate is dropped to even the zones, and a small zone keeps room for its reference" {
  expect counts(row_of_zones([3, 20], [20, 5]), [99], [4, 4, 4, 4, 2, 2]) == "1+2 2+6 / 2+6 1+3"
}

test "two plots that would each be alone in a block share one" {
  wishes = Wishes { ..usual, block_size: 2 }
  expect counts(row_of_zones([9, 9, 9], [9, 9, 9]), [], [4, 4, 4, 4], wishes)
    == "0+4 0+2 0+2 / 0+4 0+2 0+2"
  expect counts(row_of_zones([9, 9], [9, 9]), [], [4, 4, 4], wishes) == "0+2 0+2 / 0+2 0+2"
}

test "the zones are blamed only if the trial would fit without them" {
  expect counts(row_of_zones([9], [9]), [], [4, 4, 4, 4, 4]) fails Shortage.zones
  expect counts(row_of_zones([9], [9]), [], [3, 2, 2, 2, 2]) fails :seed(2, 1)
}

test "the zones are evened even if that takes another link, so long as there's seed for it" {
  (drawing, wishes) = (row_of_zones([12, 12], [12, 12]), Wishes { ..usual, replicates: 1 })
  expect counts(drawing, [], [4, 4, 4, 2, 2, 2, 2, 2], wishes) == "0+6 0+5 / 0+6 0+5"
  expect counts(drawing, [], [4, 4, 2, 2, 2, 2, 2, 2], wishes) == "0+6 0+4 / 0+6 0+4"
}

test "on roomy ground, seed and zones alone settle the counts" (seed: Int) {
  var rng = random.new(seed)
  for _ in 0..5 {
    (watered, dry) = (rng.between(1, 4), rng.between(1, 4))
    (first, wishes) = (rng.between(1, 3), drawn.wishes(edit rng))
    others = List.filled_by(rng.between(4, 20), _ => Size(rng.between(2, 9)))
    drawing = row_of_zones(List.filled(watered, Size(100)), List.filled(dry, Size(100)))
    given = allocated(zoned_trial_of(drawing, List.filled(first, Size(999)), others), wishes)
    most = min(watered, wishes.replicates) + min(dry, wishes.replicates)
    for index, packets in others {
      expect given.sum(parts => parts.sum(part => part.plot_counts[first + index]))
        == min(packets, most)
    }

    for parts in given {
      total = parts.sum(part => part.plot_counts[first..].sum())
      for index, part in parts {
        expect part.plot_counts[first..].sum() == (total - index).ceil_div(parts.size)
        expect is_within_one(part.plot_counts[..first])
        sizes = part.site.block_sizes(part.plot_counts.sum())
        per_block = min(wishes.references_per_block, first)
        expect part.plot_counts[..first].sum() >= sizes.sum(size => min(per_block, size - 1))
      }
    }
  }
}

fn is_within_one(plots: [Size]) -> Bool { plots.all(a => plots.all(b => a <= b + 1)) }

// The most non-reference plots that a site holds with a reference in each block.
fn most_others(site: Site) -> Int {
  List
      .filled_by(site.capacity() + 1, plots => site.block_sizes(plots))
      .filter(sizes => not sizes.has(1))
      .map(sizes => sizes.sum(size => size - 1))
      .max()
    else 0
}

test "on rough ground, no other way of sharing the zones would fit a replicate that's missing" (
  seed: Int,
) {
  var rng = random.new(seed)
  for _ in 0..10 {
    var trial = drawn.rough_zoned_trial(edit rng)
    for edit variety in trial.varieties { variety.is_reference = false }
    trial.varieties[0] = Variety { name: "plenty", seeds: 99_999, is_reference: true }
    wishes = Wishes { ..drawn.wishes(edit rng), references_per_block: 1 }
    given = allocated(trial, wishes) catch Shortage(_) { continue }
    for parts in given {
      // The reference's own replicates may have taken more blocks than the others need.
      room =
        parts.map(part => min(most_others(part.site), part.site.capacity() - part.plot_counts[0]))
      plots = List.filled_by(
        trial.varieties.size,
        variety => Size(parts.sum(part => part.plot_counts[variety])),
      )
      for variety in trial.included()[1..] {
        sown = given.sum(each => each.sum(part => part.plot_counts[variety]))
        if sown == trial.packets(variety) or plots[variety] >= wishes.replicates { continue }
        var more = copy plots
        more[variety] += 1
        expect not can_deal(room, more[1..])
      }

      others = parts.map(part => part.plot_counts[1..].sum())
      for zone, count in others {
        expect count >= room[zone] or others.all(other => other <= count + 1)
      }
    }
  }
}

test "blocks of two are evened by moving a reference as well, one way or the other" {
  drawing = row_of_zones([20, 20, 20, 20], [20, 20, 20, 20])
  in_twos = Wishes { ..usual, block_size: 2 }
  expect counts(drawing, [99, 99], [4, 4, 4, 4, 2, 2, 2], in_twos).starts_with("3+3 3+3 3+3 2+2 /")
  expect counts(drawing, [99, 99, 99], [4, 2, 8, 2], Wishes { ..in_twos, replicates: 4 })
      .count("+2")
    == 8
}

test "a reference that runs out is shared evenly among roomy zones" (seed: Int) {
  var rng = random.new(seed)
  for _ in 0..5 {
    sizes = List.filled(rng.between(2, 4), Size(150))
    references = [Size(rng.between(2, 16))] + List.filled(rng.below(3), Size(999))

    // With four packets each, these can link the blocks without a reference.
    others = List.filled_by(rng.between(8, 30), _ => Size(rng.between(4, 9)))
    trial = zoned_trial_of(row_of_zones(sizes, sizes), references, others)
    given = allocated(trial, drawn.wishes(edit rng))
    plots = given.map(parts => parts.map(part => part.plot_counts[0]))
    if plots.sum(parts => parts.sum()) == references[0] {
      expect plots.all(each => is_within_one(each))
    }
  }
}

test "a zone that gets ahead doesn't keep another's share of a short reference" {
  drawing = row_of_zones([30, 30, 30, 30], [30, 30, 30, 30])
  trial = zoned_trial_of(drawing, [8, 999], List.filled(16, Size(4)))
  for parts in allocated(trial, Wishes { ..usual, block_size: 2 }) {
    expect parts.map(part => part.plot_counts[0]) == [1, 1, 1, 1]
  }
}

test "ground that evening frees goes to a replicate" {
  (references, others) = ([Size(999), 999, 999, 999, 4], List.filled(12, Size(4)))
  sown = counts(row_of_zones([34], [26, 12]), references, others, Wishes { ..usual, replicates: 3 })
  expect sown.ends_with("+12 3+9")
}

test "a reference's replicate doesn't open a block that has no room for its references" {
  wishes = Wishes { block_size: 8, replicates: 5, references_per_block: 2 }
  expect counts(row_of_zones([9, 9], [9]), [99, 99], List.filled(6, Size(3)), wishes)
    == "2+6 2+6 / 2+6"
}

test "a reference's last packet isn't kept for a zone that has no use for it" {
  trial = zoned_trial_of(
    row_of_zones([17, 13], [35]),
    [999, 9],
    [3, 2, 2, 2, 2, 3, 4, 6, 4, 6, 2, 3, 5, 2],
  )
  given = allocated(trial, Wishes { ..usual, block_size: 3 })
  expect given.sum(parts => parts.sum(part => part.plot_counts[1])) == 9
}

test "on rough ground, references take turns in each zone for as long as their seed lasts" (
  seed: Int,
) {
  var rng = random.new(seed)
  for _ in 0..10 {
    trial = drawn.rough_zoned_trial(edit rng)
    given = allocated(trial, drawn.wishes(edit rng)) catch Shortage(_) { continue }
    parts = given.flat_map(each => each)
    references = trial.included().filter(variety => trial.varieties[variety].is_reference)
    for variety in references {
      if parts.sum(part => part.plot_counts[variety]) == trial.packets(variety) { continue }
      for part in parts {
        expect references.all(other => part.plot_counts[other] <= part.plot_counts[variety] + 1)
      }
    }
  }
}

test "a block can move to another zone even if it isn't its reference's turn there" {
  drawing = row_of_zones([15, 15, 15], [16, 16, 16, 16, 16])
  sown = counts(drawing, [999, 999], [2, 3, 3, 2, 2, 3, 2, 3, 3], Wishes { ..usual, block_size: 2 })
  expect sown.starts_with("4+4 4+4 4+4 /")
}

test "a zone that's filled with first plots takes references from one that has more" {
  wishes = Wishes { block_size: 4, replicates: 1, references_per_block: 3 }
  expect counts(row_of_zones([9, 20], [29]), [99, 99, 99], List.filled(14, Size(2)), wishes)
    == "5+4 10+10 / 15+14"
}

test "a plot moves to a larger zone's spare ground, to make way for a reference" {
  wishes = Wishes { block_size: 8, replicates: 1, references_per_block: 3 }
  expect counts(row_of_zones([5, 7, 5], [7, 10]), [7, 4, 5], List.filled(10, Size(2)), wishes)
    == "2+3 2+5 3+2 / 2+5 3+5"
}

test "a replicate gives up its plot to a reference that has seed left" {
  wishes = Wishes { block_size: 4, replicates: 2, references_per_block: 3 }
  expect counts(row_of_zones([37, 9], [15, 16, 16]), [8, 4, 999], List.filled(15, Size(20)), wishes)
    == "11+15 5+4 / 6+9 6+10 6+10"
}

test "references with just a plot for each block go one to a block, though a replicate is dropped" {
  wishes = Wishes { block_size: 8, replicates: 4, references_per_block: 1 }
  expect counts(row_of_zones([4, 3, 2, 2], [6, 4]), [2, 2, 4], List.filled(4, Size(20)), wishes)
    == "1+3 1+2 1+1 1+1 / 3+3 1+3"
}

test "references that run out with fewer plots than there are blocks stay where they were" {
  wishes = Wishes { block_size: 8, replicates: 3, references_per_block: 1 }
  expect counts(row_of_zones([6, 6, 2], [2, 4, 9]), [2, 2], [2, 2, 4, 4, 4], wishes)
    == "1+3 1+3 0+2 / 0+2 0+3 2+3"
}

test "a doubled reference moves to a zone that lacks it, even if that opens a block" {
  wishes = Wishes { ..usual, block_size: 10 }
  trial = zoned_trial_of(row_of_zones([15, 11], [15, 11]), [999, 999], List.filled(19, Size(4)))
  for parts in allocated(trial, wishes) {
    expect parts.map(part => copy part.plot_counts[..2]) == [[1, 1], [1, 1]]
  }
}

test "a zone gives a short block a reference that it has several of, and not its only one" {
  wishes = Wishes { block_size: 5, replicates: 2, references_per_block: 2 }
  expect counts(row_of_zones([50], [10, 25]), [10, 3], List.filled(17, Size(4)), wishes)
    == "6+17 / 2+8 5+17"
}

test "a doubled reference moves to a zone where it could have filled a block's last gap" {
  others: List<Size> = [
    6, 4, 6, 2, 2, 2, 6, 2, 2, 4, 6, 4, 4, 2, 3, 4, 5, 4, 2, 4, 4, 5, 5, 6, 5, 3,
  ]
  trial = zoned_trial_of(row_of_zones([14, 23, 14, 9], [34, 17, 17]), [8, 4], others)
  given = allocated(trial, Wishes { block_size: 5, replicates: 1, references_per_block: 2 })
  expect given[0].map(part => part.plot_counts[0]) == [1, 1, 1, 1]
}
