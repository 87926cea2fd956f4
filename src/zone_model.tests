// Whether a small trial fits its zones, by trying every way to share out its varieties. Of the
// program's code it uses only `linking.can_link`, which has a model of its own.

import random
import ./examples { row_of_zones, zoned_trial_of }
import ./linking { Sowing }
import ./trial { Trial }

// Each zone is one stretch of a row. There's at most one reference, and every variety is included.
pub data SmallTrial {
  zone_sizes: List<List<Size>>,  // indexed by treatment
  block_size: Size,
  reference_seeds: List<Size>,
  other_seeds: List<Size>,
}

// Seed and ground are both tight.
pub fn draw(edit rng: random.Rng) -> SmallTrial {
  reference_seeds = List.filled(rng.below(2), Size(rng.between(2, 6)))
  other_seeds = List.filled_by(
    rng.between(2, 7),
    _ => Size(if rng.chance(0.5) { 2 } else { rng.between(3, 5) }),
  )
  SmallTrial {
    zone_sizes: List.filled_by(
      2,
      _ => List.filled_by(rng.between(1, 3), _ => Size(rng.between(2, 10))),
    ),
    block_size: min(rng.between(2, 5), reference_seeds.size + other_seeds.size),
    reference_seeds,
    other_seeds,
  }
}

pub fn SmallTrial.trial(self) -> Trial {
  zoned_trial_of(row_of_zones(@zone_sizes[0], @zone_sizes[1]), @reference_seeds, @other_seeds)
}

// Every way to have from none to `most` plots in each zone, with some in at least one.
fn placings(zones: Size, most: Size) -> List<List<Size>> {
  List.filled_by((most + 1).pow(zones) - 1, code => {
    List.filled_by(zones, zone => Size((code + 1) / (most + 1).pow(zone) % (most + 1)))
  })
}

fn SmallTrial.holds(self, sizes: [Size], placed: [List<Size>]) -> Bool {
  var zones = List<Sowing>()
  for zone, size in sizes {
    plots = placed.sum(placing => placing[zone])
    blocks = plots.ceil_div(@block_size)
    if not (2 * blocks <= plots <= size) or placed[0][zone] > blocks { return false }
    zones.push(Sowing {
      block_sizes: List.filled_by(blocks, block => Size((plots + block) / blocks)),
      plot_counts: placed.map(placing => placing[zone]),
    })
  }

  linking.can_link(zones)
}

// Adds the plot counts of each way to place the rest. Their order doesn't matter yet.
fn SmallTrial.search(
  self,
  sizes: [Size],
  placed: [List<Size>],
  choices: [List<Size>],
  edit found: Set<List<Int>>,
) {
  if placed.size == @reference_seeds.size + @other_seeds.size {
    counts = placed.map(placing => Int(placing.sum()))
    if not found.has(counts) and @holds(sizes, placed) { found.add(counts) }
    return
  }

  for index, choice in choices {
    @search(sizes, placed + [choice], choices[index..], edit found)
  }
}

// Whether the two treatments' plot counts can be handed out so that each variety has the seed.
fn can_afford(seeds: [Size], watered: [Int], dry: [Int]) -> Bool {
  if seeds.is_empty() { return true }
  if watered.sum() + dry.sum() > seeds.sum() { return false }
  for a, in_watered in watered {
    for b, in_dry in dry {
      if watered[..a].has(in_watered) or dry[..b].has(in_dry) or in_watered + in_dry > seeds[0] {
        continue
      }

      if can_afford(seeds[1..], watered[..a] + watered[a + 1..], dry[..b] + dry[b + 1..]) {
        return true
      }
    }
  }

  false
}

pub fn SmallTrial.fits(self) -> Bool {
  ways = @zone_sizes.map(sizes => {
    var found = Set<List<Int>>()
    once = placings(sizes.size, 1).sorted_by(placing => placing.sum())
    match @reference_seeds.first() {
      none => @search(sizes, [], once, edit found)
      some(seeds) => for placing in placings(sizes.size, seeds) {
        if placing.sum() < seeds { @search(sizes, [placing], once, edit found) }
      }
    }

    found.keys()
  })

  first = @reference_seeds.size
  ways[0].any(watered => ways[1].any(dry => {
    can_afford(@reference_seeds, watered[..first], dry[..first])
      and can_afford(@other_seeds, watered[first..], dry[first..])
  }))
}
