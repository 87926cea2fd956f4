import ./examples { open_field, trial_of }

const usual_wishes = Wishes { block_size: 4, replicates: 2, references_per_block: 1 }

// Returns each treatment's plot counts, as in "2 1 1 / 2 2 1".
fn counts(trial: Trial, wishes: Wishes = usual_wishes) -> Text {
  var rng = random.new(1)
  allocate(trial, wishes, edit rng)
    .map(allocation => allocation.plot_counts.map(count => "{count}").join(" "))
    .join(" / ")
}

test "with plenty of everything, each variety is replicated and each block has a reference" {
  expect counts(trial_of(open_field(6, 4), [99, 99], [9, 9, 9, 9, 9, 9]))
    == "2 2 2 2 2 2 2 2 / 2 2 2 2 2 2 2 2"
  in_twos = Wishes { ..usual_wishes, block_size: 2 }
  expect counts(trial_of(open_field(6, 4), [99], [9, 9, 9]), in_twos) == "6 2 2 2 / 6 2 2 2"
}

test "scarce seed means fewer plots, and a variety that can't have two gets none" {
  expect counts(trial_of(open_field(6, 4), [99], [9, 2, 1, 0])) == "2 2 1 0 0 / 2 2 1 0 0"
}

test "the treatments share odd packets and a reference that runs out" {
  expect counts(trial_of(open_field(6, 4), [], [3, 3, 4, 4])) is "2 1 2 2 / 1 2 2 2"
    | "1 2 2 2 / 2 1 2 2"
  expect counts(trial_of(open_field(6, 4), [6], [9, 9, 9, 9, 9, 9]))
    == "3 2 2 2 2 2 2 / 3 2 2 2 2 2 2"
}

test "on scarce ground, references come before replicates, and those with most seed are next" {
  expect counts(trial_of(open_field(2, 4), [99], [5, 9, 6, 7, 8])) == "2 1 2 1 1 1 / 2 1 2 1 1 1"
}

test "a variety gets more plots than were asked for if that links the blocks" {
  wishes = Wishes { ..usual_wishes, replicates: 1 }
  expect counts(trial_of(open_field(6, 4), [], [2, 2, 2, 2, 9]), wishes) == "1 1 1 1 2 / 1 1 1 1 2"
}

test "a variety has no more plots than there are blocks, however many are asked for" {
  wishes = Wishes { ..usual_wishes, replicates: 1 << 56 }
  expect counts(trial_of(open_field(6, 4), [], [1 << 56, 2, 2, 2]), wishes) == "2 1 1 1 / 2 1 1 1"
}

test "no plot is left alone in a block" {
  expect counts(trial_of(open_field(1, 4), [], [4, 2])) == "1 1 / 1 1"
}

test "each shortage is named" {
  expect counts(trial_of(open_field(6, 4), [], [9, 1])) fails :varieties(1)
  expect counts(trial_of("WWWW.DDD", [], [9, 9, 9, 9])) fails :ground(:dry, 3, 4)
  expect counts(trial_of("WWWW", [], [9, 9])) fails :ground(:dry, 0, 2)
  expect counts(trial_of(open_field(1, 5), [], [9, 9, 9, 9, 9])) fails :ground(:watered, 5, 5)
  expect counts(trial_of(open_field(6, 4), [], [3, 2, 2, 2, 2])) fails :seed(2, 1)
}

test can_fill {
  [3, 3, 2], [3, 3, 2]    => true
  [3, 3, 2], [4, 2, 2]    => false
  [4, 4, 2], [3, 3, 3, 1] => false
}

test "broken ground makes more blocks, and so takes more of the spare packets" {
  drawing = "WWWW.DD...DD...DD"
  expect counts(trial_of(drawing, [], [4, 2, 2, 2])) == "1 1 1 1 / 3 1 1 1"
  expect counts(trial_of(drawing, [], [3, 2, 2, 2])) fails :seed(2, 1)
}
