import ./drawn
import ./examples { open_field, trial_of }
import ./ground_model { can_deal }

const usual_wishes = Wishes { block_size: 4, replicates: 2, references_per_block: 1 }

// Returns each treatment's plot counts, as in "2 1 1 / 2 2 1".
fn counts(trial: Trial, wishes: Wishes = usual_wishes) -> Text {
  var rng = random.new(1)
  allocate(trial, wishes, edit rng)
    .map(allocation => allocation.plot_counts.map(count => "{count}").join(" "))
    .join(" / ")
}

test "with plenty of everything, each variety is replicated and each block has a reference" {
  expect counts(trial_of(open_field(6, 4), [99, 99], [9, 9, 9, 9, 9, 9]))
    == "2 2 2 2 2 2 2 2 / 2 2 2 2 2 2 2 2"
  in_twos = Wishes { ..usual_wishes, block_size: 2 }
  expect counts(trial_of(open_field(6, 4), [99], [9, 9, 9]), in_twos) == "6 2 2 2 / 6 2 2 2"
}

test "scarce seed means fewer plots, and a variety that can't have two gets none" {
  expect counts(trial_of(open_field(6, 4), [99], [9, 2, 1, 0])) == "2 2 1 0 0 / 2 2 1 0 0"
}

test "the treatments share odd packets and a reference that runs out" {
  expect counts(trial_of(open_field(6, 4), [], [3, 3, 4, 4])) is "2 1 2 2 / 1 2 2 2"
    | "1 2 2 2 / 2 1 2 2"
  expect counts(trial_of(open_field(6, 4), [6], [9, 9, 9, 9, 9, 9]))
    == "3 2 2 2 2 2 2 / 3 2 2 2 2 2 2"
}

test "on scarce ground, references come before replicates, and those with most seed are next" {
  expect counts(trial_of(open_field(2, 4), [99], [5, 9, 6, 7, 8])) == "2 1 2 1 1 1 / 2 1 2 1 1 1"
}

test "a variety gets more plots than were asked for if that links the blocks" {
  wishes = Wishes { ..usual_wishes, replicates: 1 }
  expect counts(trial_of(open_field(6, 4), [], [2, 2, 2, 2, 9]), wishes) == "1 1 1 1 2 / 1 1 1 1 2"
}

test "a variety has no more plots than there are blocks, however many are asked for" {
  wishes = Wishes { ..usual_wishes, replicates: 1 << 56 }
  expect counts(trial_of(open_field(6, 4), [], [1 << 56, 2, 2, 2]), wishes) == "2 1 1 1 / 2 1 1 1"
}

test "no plot is left alone in a block" {
  expect counts(trial_of(open_field(1, 4), [], [4, 2])) == "1 1 / 1 1"
}

test "a packet that would be alone in a block goes to the other treatment" {
  expect counts(trial_of("WW...WW...WW.DDDDDDDDD", [2], [3, 6])) == "1 1 2 / 1 2 2"
}

test "the last plot stays spare if it would open a block with no room for its references" {
  wishes = Wishes { ..usual_wishes, references_per_block: 2 }
  expect counts(trial_of(open_field(3, 3), [99, 98], [9, 8, 7]), wishes) == "2 2 2 1 1 / 2 2 2 1 1"
}

test "each shortage is named" {
  expect counts(trial_of(open_field(6, 4), [], [9, 1])) fails :varieties(1)
  expect counts(trial_of("WWWW.DDD", [], [9, 9, 9, 9])) fails :ground(:dry, 3, 4)
  expect counts(trial_of("WWWW", [], [9, 9])) fails :ground(:dry, 0, 2)
  expect counts(trial_of(open_field(1, 5), [], [9, 9, 9, 9, 9])) fails :ground(:watered, 5, 5)
  expect counts(trial_of(open_field(6, 4), [], [3, 2, 2, 2, 2])) fails :seed(2, 1)
}

test can_fill {
  [3, 3, 2], [3, 3, 2]    => true
  [3, 3, 2], [4, 2, 2]    => false
  [4, 4, 2], [3, 3, 3, 1] => false
}

test "broken ground makes more blocks, and so takes more of the spare packets" {
  drawing = "WWWW.DD...DD...DD"
  expect counts(trial_of(drawing, [], [4, 2, 2, 2])) == "1 1 1 1 / 3 1 1 1"
  expect counts(trial_of(drawing, [], [3, 2, 2, 2])) fails :seed(2, 1)
}

// What one treatment was given, and what seed and ground were left over.
data Spending {
  trial: Trial,
  wishes: Wishes,
  plots: List<Size>,
  packets_left: List<Int>,
  site: Site,
  room: Map<Int, Int>,  // the most plots that each number of blocks could hold
  links_needed: Int,
}

// Returns one for each treatment, or none at all if the trial is refused.
fn spend_on_a_trial(edit rng: random.Rng) -> List<Spending> {
  trial = drawn.rough_trial(edit rng)
  wishes = drawn.wishes(edit rng)
  given = allocate(trial, wishes, edit rng) catch Shortage(_) { return [] }
  included = trial.included().size
  block_size = min(wishes.block_size, included)
  Treatment.all.map(treatment => {
    strips = ground_model.strip_lengths(trial, treatment)
    Spending {
      trial,
      wishes,
      plots: given[Int(treatment)].plot_counts,
      packets_left: List.filled_by(trial.varieties.size, variety => {
        trial.packets(variety) - given.sum(each => each.plot_counts[variety])
      }),
      site: given[Int(treatment)].site,
      room: ground_model.room_by_blocks(strips, block_size),
      links_needed: ground_model.fewest_links(strips, block_size, included) else panic("it fits"),
    }
  })
}

// Allocating is quick, and some of its faults show in few trials, so each run draws many.
fn draw_spendings(seed: Int) -> List<Spending> {
  var rng = random.new(seed), spendings = List<Spending>()
  for _ in 0..25 { spendings.append(spend_on_a_trial(edit rng)) }
  spendings
}

fn Spending.block_sizes(self) -> List<Int> { @site.block_sizes(@plots.sum()) }

fn Spending.references(self) -> List<Size> {
  @trial.included().filter(variety => @trial.varieties[variety].is_reference)
}

fn Spending.others(self) -> List<Size> {
  @trial.included().filter(variety => not @trial.varieties[variety].is_reference)
}

fn Spending.capacity(self) -> Int { @room.values().max() else 0 }

// How many more reference plots it would take to give blocks of these sizes their share.
fn Spending.references_missing(self, block_sizes: [Int]) -> Int {
  per_block = min(@wishes.references_per_block, @references().size)
  wanted = block_sizes.sum(size => min(per_block, size - 1))
  max(wanted - @references().sum(variety => @plots[variety]), 0)
}

// Whether some number of further plots covers the references that their blocks would be owed.
fn Spending.has_room_for_references(self) -> Bool {
  packets = @references().sum(variety => @packets_left[variety])

  // While there's any reference seed, a new block needs room for its whole share.
  most_owed = if packets == 0 { 0 } else { max(packets, @wishes.references_per_block) }
  for total in @plots.sum() + 1..=@capacity() {
    owed = min(@references_missing(@site.block_sizes(total)), most_owed)
    if @plots.sum() + owed <= total { return true }
  }

  false
}

// Whether seed and ground allow one more plot, with none alone and no variety twice in a block. If
// it would open a block, there has to be room for the references that come before it.
fn Spending.could_add(self, variety: Size) -> Bool {
  if @packets_left[variety] == 0 or @plots.sum() == @capacity() { return false }
  var plots = copy @plots
  plots[variety] += 1
  sizes = @site.block_sizes(plots.sum())
  if sizes.size > @block_sizes().size and not @has_room_for_references() { return false }
  not sizes.has(1) and can_deal(sizes, plots)
}

fn Spending.could_take_replicate(self, taker: Size, giver: Size) -> Bool {
  var plots = copy @plots
  plots[giver] -= 1
  plots[taker] += 1
  @packets_left[taker] > 0 and plots[giver] > 0 and can_deal(@block_sizes(), plots)
}

test "a variety gets its replicates whenever seed and ground allow" (seed: Int) {
  for spent in draw_spendings(seed) {
    for variety in spent.trial.included() {
      expect spent.plots[variety] >= spent.wishes.replicates or not spent.could_add(variety)
    }
  }
}

test "only a reference, or a link that's needed, gets more plots than were asked for" (seed: Int) {
  for spent in draw_spendings(seed) {
    repeats = spent.plots.sum() - spent.trial.included().size
    for variety in spent.others() {
      expect spent.plots[variety] <= spent.wishes.replicates or repeats == spent.links_needed
    }
  }
}

test "the blocks get their references before ground goes to replicates" (seed: Int) {
  for spent in draw_spendings(seed) {
    if spent.references_missing(spent.block_sizes()) == 0 { continue }
    for reference in spent.references() {
      expect not spent.could_add(reference)
      expect not spent.others().any(other => spent.could_take_replicate(reference, other))
    }
  }
}

test "references take turns, and stop once every block has its share" (seed: Int) {
  for spent in draw_spendings(seed) {
    plots = spent.references().map(variety => spent.plots[variety])
    most = plots.max() else continue
    for variety in spent.references() {
      expect spent.plots[variety] >= most - 1 or spent.packets_left[variety] == 0
    }

    if most > spent.wishes.replicates {
      for_blocks = spent.wishes.references_per_block * spent.block_sizes().size
      expect plots.sum() <= max(for_blocks, plots.size + spent.links_needed)
    }
  }
}

test "ground that runs out is shared evenly, and the remainder goes to those with more seed" (
  seed: Int,
) {
  for spent in draw_spendings(seed) {
    if spent.plots.sum() < spent.capacity() { continue }
    for short in spent.others() {
      if spent.plots[short] >= spent.wishes.replicates or spent.packets_left[short] == 0 {
        continue
      }

      for other in spent.others() {
        lead = if spent.trial.packets(other) >= spent.trial.packets(short) { 1 } else { 0 }
        expect spent.plots[other] <= spent.plots[short] + lead
      }
    }
  }
}
