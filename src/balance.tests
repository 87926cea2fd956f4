fn listed(count: Size, references: Size) -> List<Variety> {
  List.filled_by(count, index => Variety { name: "v", seeds: 99, is_reference: index < references })
}

fn balanced(
  block_size: Size,
  counts: [Size],
  references: Size,
  other: Grouping? = none,
) -> Grouping {
  var rng = random.new(1)
  var groups = grouping.deal(List.filled(counts.sum() / block_size, block_size), counts, edit rng)
  groups.link()
  improve(groups, listed(counts.size, references), other, edit rng)
}

test "it finds the classic designs in which every pair meets exactly once" {
  (varieties, block_size, replicates) = each((7, 3, 3), (9, 3, 4), (16, 4, 5))
  met = balanced(block_size, List.filled(varieties, Size(replicates)), 0).meetings()
  expect met.size == varieties * (varieties - 1) / 2 and met.values().all(count => count == 1)
}

test "each block gets one reference, and its share of the varieties that have one plot" {
  groups = balanced(5, [4, 4] + List.filled(16, Size(1)) + List.filled(8, Size(2)), 2)
  for block in groups.blocks {
    expect block.count(variety => variety < 2) == 1
    expect block.count(variety => 2 <= variety < 18) == 2
  }
}

test "blocks of any sizes each get their share of the references that were sown for them" (
  seed: Int,
) {
  var rng = random.new(seed)
  per_block = rng.between(1, 4)
  sizes = List.filled_by(rng.between(2, 8), _ => Size(rng.between(2, 9)))
  shares = sizes.map(size => min(per_block, size - 1))

  // The references take turns, and the other varieties each have one plot.
  var counts = List.filled(shares.max() else panic("there are blocks"), Size(0))
  references = counts.size
  for plot in 0..shares.sum() { counts[plot % references] += 1 }
  counts.grow_by(sizes.sum() - shares.sum(), 1)

  var groups = grouping.deal(sizes, counts, edit rng)
  groups.link()
  groups = improve(groups, listed(counts.size, references), none, edit rng)
  expect groups.blocks.map(block => Int(block.count(variety => variety < references))) == shares
}

test "a variety's two plots are at different ends, and it has new neighbors when it's dry" {
  counts = List.filled(32, Size(2))
  watered = balanced(4, counts, 0)
  dry = balanced(4, counts, 0, other: watered)
  for groups in [watered, dry] {
    expect groups.blocks_of.all(blocks => blocks.count(block => block < 8) == 1)
    expect groups.meetings().values().all(count => count == 1)
  }

  expect not Set.of(watered.meetings().keys()).has_any(Set.of(dry.meetings().keys()))
}

test "one variety with many plots doesn't stop the others from reaching both ends" {
  groups = balanced(4, List.filled(60, Size(2)) + [8], 0)
  expect groups.blocks_of[..60].count(blocks => blocks.count(block => block < 16) != 1) == 0
}

test "however uneven the seed, a variety with several plots has some in each half" (seed: Int) {
  var rng = random.new(seed)
  (most, share_with_more) = (rng.between(2, 8), rng.float() / 4.0)
  var counts = List.filled_by(50, _ => {
    Size(if rng.chance(share_with_more) { rng.between(2, most) } else { 2 })
  })

  counts.grow_by(rng.below(25), 1)
  while counts.sum() % 6 != 0 { counts.push(1) }

  groups = balanced(3, counts, 0)
  for blocks in groups.blocks_of {
    expect blocks.size == 1
      or 0 < blocks.count(block => 2 * block < groups.blocks.size) < blocks.size
  }
}

// Looks at every two plots, as the table of flaws describes.
fn total_cost(search: Search, other: Grouping) -> Int {
  groups = search.groups
  met_elsewhere = other.meetings()
  var total = 0
  for (a, b), count in groups.meetings() {
    total += count * (count - 1) / 2 * Flaw.pair_meets_again.cost
    total += count * (met_elsewhere.get((a, b)) else 0) * Flaw.pair_met_in_other_treatment.cost
    if b < 2 { total += count * Flaw.references_in_one_block.cost }
    if a >= 2 and groups.blocks_of[a].size == 1 and groups.blocks_of[b].size == 1 {
      total += Flaw.singles_in_one_block.cost
    }
  }

  for block in groups.blocks {
    if block.all(variety => variety < 2) { total += Flaw.block_of_references_alone.cost }
  }

  for variety, blocks in groups.blocks_of {
    bands = blocks.map(block => search.bands[variety][block])
    for index, band in bands {
      total += bands[..index].count(earlier => earlier == band) * Flaw.replicates_in_one_band.cost
    }
  }

  total
}

test "a swap's cost is the change in the total" (seed: u32) {
  var rng = random.new(seed)
  (sizes, counts) = ([Size(4), 4, 4, 3, 3, 2], [Size(4), 3, 3, 3, 2, 2, 1, 1, 1, 0])
  other = grouping.deal(sizes, counts, edit rng)
  var search = Search(grouping.deal(sizes, counts, edit rng), listed(counts.size, 2), other)
  slots = search.groups.slots()
  for _ in 0..30 {
    (a, b) = (slots[rng.below(slots.size)], slots[rng.below(slots.size)])
    if not search.groups.can_swap(a, b) { continue }
    predicted = total_cost(search, other) + search.swap_cost(a, b)
    search.swap(a, b)
    expect total_cost(search, other) == predicted
  }
}
