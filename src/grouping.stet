// Which varieties share each of one treatment's blocks.

import graph { UnionFind }
import random

// A place in a block.
pub data Slot { block: Size, index: Size }

// The two lists say the same thing from either side, and varieties are indexes into the trial's.
pub type Grouping {
  pub readonly blocks: List<List<Size>>,
  pub readonly blocks_of: List<List<Size>>,
}

pub fn Grouping.of(take blocks: List<List<Size>>, variety_count: Size) -> Grouping {
  var blocks_of = List.filled(variety_count, List<Size>())
  for block, members in blocks {
    for variety in members { blocks_of[variety].push(block) }
  }

  Grouping { blocks, blocks_of }
}

// Deals each variety into the blocks that have the most room left. That fills them, with no variety
// twice in a block, whenever any way of dealing would.
pub fn deal(block_sizes: [Size], plot_counts: [Size], edit rng: random.Rng) -> Grouping {
  var blocks = List.filled(block_sizes.size, List<Size>())
  var varieties = List.filled_by(plot_counts.size, index => Size(index))
  var by_room = List.filled_by(blocks.size, index => index)
  rng.shuffle(edit varieties)
  for variety in varieties {
    rng.shuffle(edit by_room)
    by_room.sort_by_int(block => blocks[block].size - block_sizes[block])
    for block in by_room[..plot_counts[variety]] { blocks[block].push(variety) }
  }

  Grouping.of(blocks, plot_counts.size)
}

pub fn Grouping.variety_in(self, slot: Slot) -> Size { @blocks[slot.block][slot.index] }

pub fn Grouping.slots(self) -> List<Slot> {
  var slots = List<Slot>()
  for block, members in @blocks {
    for index in 0..members.size { slots.push(Slot { block, index }) }
  }

  slots
}

fn Grouping.put(edit self, slot: Slot, variety: Size) {
  @blocks_of[@variety_in(slot)].retain(block => block != slot.block)
  @blocks_of[variety].push(slot.block)
  @blocks[slot.block][slot.index] = variety
}

// Whether each of the two varieties would be new to the other's block.
pub fn Grouping.can_swap(self, a: Slot, b: Slot) -> Bool {
  not @blocks[a.block].has(@variety_in(b)) and not @blocks[b.block].has(@variety_in(a))
}

pub fn Grouping.swap(edit self, a: Slot, b: Slot) {
  (was_in_a, was_in_b) = (@variety_in(a), @variety_in(b))
  @put(a, was_in_b)
  @put(b, was_in_a)
}

// Returns a slot that its cluster of linked blocks could lose and still be linked, and a slot in
// another cluster. Returns none if there's only one cluster.
fn Grouping.find_joining_swap(self, fixed: Size = 0) -> (Slot, Slot)? {
  var clusters = UnionFind.new(), spare: Slot? = none
  for slot in @slots() {
    // The varieties are numbered after the blocks.
    if not clusters.union(slot.block, @blocks.size + @variety_in(slot)) { spare = slot }
  }

  home = clusters.find(spare?.block else 0)
  elsewhere =
    try @slots().first_where(slot => slot.block >= fixed and clusters.find(slot.block) != home)
  (spare else panic("there are enough repeats to link the blocks"), elsewhere)
}

// Swaps varieties until all of the blocks are linked. For n blocks, that takes n - 1 plots beyond
// each variety's first. With that many, separate clusters must have a spare link among them, and
// each swap trades one for a join. The first `fixed` blocks are left alone, if the rest have the
// repeats to do without their spare links.
pub fn Grouping.link(edit self, fixed: Size = 0) {
  while @find_joining_swap(fixed) is some((spare, elsewhere)) { @swap(spare, elsewhere) }
}

// Whether a chain of shared varieties leads from one block to the other.
pub inline fn Grouping.are_linked(self, from: Size, to: Size) -> Bool {
  var is_reached = List.filled(@blocks.size, false), reached: List<Size> = [from], next = 0
  is_reached[from] = true
  while next < reached.size and not is_reached[to] {
    for variety in @blocks[reached[next]] {
      for block in @blocks_of[variety] {
        if not is_reached[block] { reached.push(block) }
        is_reached[block] = true
      }
    }

    next += 1
  }

  is_reached[to]
}

// How many shared varieties it takes to get from this block to the farthest one that it's linked
// to.
pub fn Grouping.longest_chain_from(self, start: Size) -> Int {
  var blocks = Set.of([start]), varieties = Set<Size>(), frontier: List<Size> = [start], links = 0
  loop {
    var next = List<Size>()
    for variety in frontier.flat_map(block => @blocks[block]) {
      if not varieties.add(variety) { continue }
      for block in @blocks_of[variety] {
        if blocks.add(block) { next.push(block) }
      }
    }

    if next.is_empty() { return links }
    frontier = next
    links += 1
  }
}

// How many blocks each pair of varieties shares, for those that share any. The lower comes first.
pub fn Grouping.meetings(self) -> Map<(Size, Size), Int> {
  var counts = Map<(Size, Size), Int>()
  for block in @blocks {
    for a in block {
      for b in block {
        if a < b { counts.increment((a, b)) }
      }
    }
  }

  counts
}
