// Links the blocks of one treatment's zones, with no plot leaving its zone.
//
// Think of each zone as a single block at first, and join all the zones and varieties in a tree.
// A zone that ties k varieties together can still do so when it's cut into n blocks, if it has
// k + n - 1 plots. So the blocks can be linked just if some tree asks no more than that of any
// zone.

import graph { UnionFind }
import random
import ./grouping { Grouping }
import ./zones { ZoneIndex }

// What's sown in one zone: its blocks, and a number of plots for each variety in the list.
pub data Sowing { block_sizes: List<Size>, plot_counts: List<Size> }

// An edge of the tree.
data Tie { zone: ZoneIndex, variety: Size }

fn Tie.nodes(self) -> (Size, Size) { (2 * @zone, 2 * @variety + 1) }

type Forest {
  allowances: List<Int>,  // how many more ties each zone can take. It's negative if overloaded.
  ties: List<Tie> = [],
  clusters: UnionFind = UnionFind.new(),
}

fn Forest.would_join(edit self, tie: Tie) -> Bool {
  (zone_node, variety_node) = tie.nodes()
  @clusters.find(zone_node) != @clusters.find(variety_node)
}

// Leaves out a tie that would close a loop.
fn Forest.add(edit self, tie: Tie) {
  (zone_node, variety_node) = tie.nodes()
  if not @clusters.union(zone_node, variety_node) { return }
  @ties.push(tie)
  @allowances[tie.zone] -= 1
}

// Trades one of the zone's ties for one in a zone that can take more. If only full zones could take
// over, it relieves one of those first. Returns none if no chain of such trades would help.
fn Forest.relieve(self, zone: ZoneIndex, empty: Forest, choices: [Tie]) -> Forest? {
  var strained = Set.of([zone])
  loop {
    var rest = copy empty
    for tie in @ties {
      if not strained.has(tie.zone) { rest.add(tie) }
    }

    helpers = choices.filter(tie => not strained.has(tie.zone) and rest.would_join(tie))
    if helpers.is_empty() { return none }
    if helpers.first_where(tie => @allowances[tie.zone] > 0) is some(helper) {
      rest.add(helper)
      for tie in @ties { rest.add(tie) }
      return rest
    }

    strained.extend(helpers.map(tie => tie.zone))
  }
}

fn find_tree(sowings: [Sowing]) -> List<Tie>? {
  var choices = List<Tie>(), zone_counts = List.filled(sowings[0].plot_counts.size, 0)
  for zone, sowing in sowings {
    for variety, count in sowing.plot_counts {
      if count == 0 { continue }
      choices.push(Tie { zone, variety })
      zone_counts[variety] += 1
    }
  }

  // Varieties with the least choice go first, which leaves few trades to make.
  choices.sort_by_int(tie => zone_counts[tie.variety])
  empty = Forest { allowances: sowings.map(sowing => sowing.block_sizes.sum(size => size - 1) + 1) }
  var tree = copy empty
  for tie in choices {
    if tree.allowances[tie.zone] > 0 { tree.add(tie) }
  }

  for tie in choices { tree.add(tie) }
  nodes = sowings.count(sowing => not sowing.block_sizes.is_empty())
    + zone_counts.count(count => count > 0)
  if tree.ties.size < nodes - 1 { return none }

  while tree.allowances.find_where(left => left < 0) is some(overloaded) {
    tree = try tree.relieve(overloaded, empty, choices)
  }

  take tree.ties
}

pub fn can_link(sowings: [Sowing]) -> Bool { find_tree(sowings) is not none }

// Returns linked blocks, zone by zone. Each zone relies on the finished blocks of those before it,
// and on no more than the ties of those after it.
pub fn deal(sowings: [Sowing], edit rng: random.Rng) -> List<List<Size>> {
  tree = find_tree(sowings) else panic("the zones were given plots that can be linked")
  var blocks = List<List<Size>>()
  for zone, sowing in sowings {
    later = tree.filter(tie => tie.zone > zone).group_by(tie => tie.zone)
    fixed = (copy blocks) + later.map((_, ties) => ties.map(tie => tie.variety))
    own = grouping.deal(sowing.block_sizes, sowing.plot_counts, edit rng)
    var groups = Grouping.of(fixed + own.blocks, sowing.plot_counts.size)
    groups.link(fixed: fixed.size)
    blocks.extend(groups.blocks[fixed.size..])
  }

  blocks
}
