fn sowing(block_sizes: [Size], plot_counts: [Size]) -> Sowing {
  Sowing { block_sizes, plot_counts }
}

test "a zone's blocks are linked through another zone, if that shares a variety with each" {
  expect can_link([sowing([2, 2], [1, 1, 1, 1]), sowing([2], [1, 1, 0, 0])])
  expect not can_link([sowing([2, 2], [1, 1, 1, 1]), sowing([], [0, 0, 0, 0])])
}

test "repeats to spare in some zones don't link another" {
  twins = sowing([3], [1, 1, 1, 0, 0, 0])
  expect not can_link([twins, twins, sowing([2, 2], [1, 0, 0, 1, 1, 1])])
}

// Nash-Williams's condition for splitting a graph's vertices and keeping it connected: any set of
// zones has the plots to join its own blocks and the clusters that there would be without it.
fn has_plots_to_link(sowings: [Sowing], variety_count: Size) -> Bool {
  sown = List
    .filled_by(variety_count, variety => Size(variety))
    .filter(variety => sowings.any(each => each.plot_counts[variety] > 0))
  for chosen in 0..1 << sowings.size {
    var clusters = UnionFind.new(), surplus = 1
    for index, each in sowings {
      if ((chosen >> index) & 1) == 1 {
        surplus += each.plot_counts.sum() - each.block_sizes.size
      } else {
        members = sown.filter(variety => each.plot_counts[variety] > 0)
        for variety in members { _ = clusters.union(members[0], variety) }
      }
    }

    if Set.of(sown.map(variety => clusters.find(variety))).size > surplus { return false }
  }

  true
}

fn draw_sowing(variety_count: Size, edit rng: random.Rng) -> Sowing {
  block_sizes = List.filled_by(rng.below(4), _ => Size(rng.between(2, 3)))
  var varieties = List.filled_by(variety_count, variety => variety)
  var plot_counts = List.filled(variety_count, Size(0))
  for size in block_sizes {
    rng.shuffle(edit varieties)
    for variety in varieties[..size] { plot_counts[variety] += 1 }
  }

  Sowing { block_sizes, plot_counts }
}

test "zones are linked whenever they can be, and each keeps its own plots" (seed: Int) {
  var rng = random.new(seed)
  for _ in 0..50 {
    variety_count = rng.between(4, 20)
    sowings = List.filled_by(rng.between(1, 6), _ => draw_sowing(variety_count, edit rng))
    expect can_link(sowings) == has_plots_to_link(sowings, variety_count)
    if not can_link(sowings) { continue }

    groups = Grouping.of(deal(sowings, edit rng), variety_count)
    for block in 0..groups.blocks.size { expect groups.are_linked(0, block) }

    var first = 0
    for each in sowings {
      own = Grouping.of(groups.blocks[first..][..each.block_sizes.size], variety_count)
      expect own.blocks.map(block => Set.of(block).size) == each.block_sizes
      expect own.blocks_of.map(blocks => blocks.size) == each.plot_counts
      first += own.blocks.size
    }
  }
}
