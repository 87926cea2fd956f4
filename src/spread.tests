import ./examples { zoned_trial_of }

// Each word has the varieties of one watered zone, and 0 is a reference. Blocks have three plots.
fn sown(drawing: Str, words: Str) -> Spread {
  trial = zoned_trial_of(drawing, [9], [9, 9, 9, 9, 9])
  wishes = Wishes { block_size: 3, replicates: 2, references_per_block: 1 }
  var spread = Spread(trial, trial.zones else panic("it has zones"), :watered, wishes)
  for zone, word in words.words().list() {
    for digit in word.bytes { spread.count(digit - '0', zone, 1) }
  }

  spread
}

test "a zone has blocks on its own ground, and keeps room for their references" {
  shares = sown("AAAAAAABCCC.PP", "").shares
  expect shares.map(share => (share.plot_limit, share.room_for_others)) == [(7, 4), (3, 2)]
}

test "a block with a reference in every plot but one isn't short, though it's below request" {
  trial = zoned_trial_of("AA.PP", [9, 9, 9], [9])
  wishes = Wishes { block_size: 4, replicates: 1, references_per_block: 3 }
  var spread = Spread(trial, trial.zones else panic("it has zones"), :watered, wishes)

  // A block that has only just been opened is due a reference, but isn't short.
  spread.count(3, 0, 1)
  expect spread.shares[0].is_reference_due(coming: 0)
  expect spread.shares[0].fewest_in_a_short_block() is none and spread.below_request() == [3]

  spread.count(0, 0, 1)
  expect not spread.shares[0].is_reference_due(coming: 0)
  expect spread.shares[0].fewest_in_a_short_block() is none and spread.below_request() == [2]
}

test "only a reference is repeated in a zone, and only in another block" {
  drawing = "AAAAAABB"
  expect sown(drawing, "012").with_plot(0, 0) == sown(drawing, "0012")
  expect sown(drawing, "012").with_plot(1, 0) is none
  expect sown(drawing, "01").with_plot(0, 0) is none
  expect sown(drawing, "01 02").with_plot(1, 1) is none
}

test "a plot isn't moved if that would leave a block with no link" {
  (drawing, shift) = ("AAAAAABBBBBB", Move.shift_other(Route { from: 0, to: 1 }))
  expect sown(drawing, "123 14").with_moves([shift]) == sown(drawing, "13 124")
  expect sown(drawing, "123 145").with_moves([shift]) is none
}

test "other varieties make way for a repeat, even through a third zone" {
  drawing = "AAABBBCC"
  expect sown(drawing, "01 02").with_repeat(1, 0) == sown(drawing, "012 01")
  expect sown(drawing, "12 013 02").with_repeat(1, 0) == sown(drawing, "123 012 01")
  expect sown(drawing, "12 12 12").with_repeat(1, 0) is none
}

test "a block lags if it's short of references and another has two more" {
  drawing = "AAAAAAAAABBBBBB"
  expect sown(drawing, "01 023").lag() == 0
  expect sown(drawing, "01 2345").lag() == 0
  expect sown(drawing, "0001 23").lag() == 1
  expect sown(drawing, "0001 2345").lag() == 2
  expect sown(drawing, "0001 02").lag() == 0
}
