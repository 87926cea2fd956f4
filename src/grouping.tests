fn counts_of(grouping: Grouping) -> List<Size> { grouping.blocks_of.map(blocks => blocks.size) }

test "dealing fills the blocks when there's only one way to" (seed: u32) {
  var rng = random.new(seed)
  grouping = deal([4, 2, 3], [3, 1, 0, 3, 2], edit rng)
  expect grouping.blocks.map(block => block.sorted()) == [[0, 1, 3, 4], [0, 3], [0, 3, 4]]
}

test "a swap is refused if it would repeat a variety in a block" {
  grouping = Grouping.of([[0, 1], [1, 2]], 3)
  expect grouping.can_swap(Slot { block: 0, index: 0 }, Slot { block: 1, index: 1 })
  expect not grouping.can_swap(Slot { block: 0, index: 0 }, Slot { block: 1, index: 0 })
  expect not grouping.can_swap(Slot { block: 0, index: 1 }, Slot { block: 1, index: 1 })
  expect not grouping.can_swap(Slot { block: 0, index: 0 }, Slot { block: 0, index: 1 })
}

test "linking joins separate clusters, with no repeat to spare" {
  var grouping = Grouping.of([[3, 4], [0, 1, 2], [0, 1, 2], [5, 6]], 7)
  expect grouping.find_joining_swap() is not none
  grouping.link()
  expect counts_of(grouping) == [2, 2, 2, 1, 1, 1, 1]
  expect grouping.blocks.map(block => Set.of(block).size) == [2, 3, 3, 2]

  // Four blocks are linked by three repeats only if no two of them share two varieties.
  expect Set.of(grouping.blocks_of[..3].map(blocks => blocks.sorted())).size == 3
  expect grouping.blocks.all(block => block.any(variety => variety < 3))
}

test "blocks that are linked already are left alone" {
  var grouping = Grouping.of([[0, 1], [1, 2], [2, 0]], 3)
  grouping.link()
  expect grouping.blocks == [[0, 1], [1, 2], [2, 0]]
}

test "blocks are linked through other blocks" {
  grouping = Grouping.of([[0, 1], [2, 3], [1, 2], [4, 5]], 6)
  expect grouping.are_linked(0, 1) and grouping.are_linked(3, 3) and not grouping.are_linked(0, 3)
}

test "a chain's length is by the shortest way" {
  grouping = Grouping.of([[0, 1], [1, 2], [2, 3], [3, 0], [3, 4]], 5)
  expect [0, 1, 2, 3, 4].map(block => grouping.longest_chain_from(block)) == [2, 2, 2, 2, 2]
  expect Grouping.of([[0, 1], [1, 2], [2, 3], [3, 4]], 5).longest_chain_from(0) == 3
  expect Grouping.of([[0, 1]], 2).longest_chain_from(0) == 0
}

test "meetings are counted whichever variety comes first" {
  expect Grouping.of([[0, 1, 2], [2, 1]], 3).meetings()
    == Map.of_pairs([((Size(0), Size(1)), 1), ((0, 2), 1), ((1, 2), 2)])
}
