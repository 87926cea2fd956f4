// A slow, plain account of what a treatment's ground can hold. It follows NOTES.md, and shares no
// code with blocks.stet, which it checks.

import ./field { Position, Treatment }
import ./trial { Trial }

// The plots of one row that have no gap of more than two between them.
data Run { row: Int, columns: List<Int> }

fn runs(trial: Trial, treatment: Treatment, letter: Char? = none) -> List<Run> {
  var found = List<Run>()
  for row in 0..trial.field.rows.size {
    columns = List.filled_by(trial.field.width, column => Int(column)).filter(column => {
      at = Position { row, column }
      trial.field.trial_treatment(at, trial.buffer) == treatment
        and (letter is none or trial.zone_letter_at(at) == letter)
    })

    for column in columns {
      if not columns.any(left => 1 <= column - left <= 3) { found.push(Run { row, columns: [] }) }
      found[found.size - 1].columns.push(column)
    }
  }

  found
}

// The pieces of ground that there would be if no block could turn into the next row.
pub fn run_lengths(trial: Trial, treatment: Treatment) -> List<Int> {
  runs(trial, treatment).map(run => Int(run.columns.size))
}

pub fn strip_lengths(trial: Trial, treatment: Treatment) -> List<Int> {
  wind(runs(trial, treatment))
}

pub fn strip_lengths_in_zones(trial: Trial, treatment: Treatment) -> List<Int> {
  trial.all_zones().flat_map(zone => wind(runs(trial, treatment, zone.letter)))
}

// Follows one strip to its end before it starts the next.
fn wind(take unused: List<Run>) -> List<Int> {
  var lengths = List<Int>()
  while not unused.is_empty() {
    var run = unused.remove(0), length = 0
    loop {
      length += run.columns.size
      (row, end) = (run.row, run.columns[run.columns.size - 1])
      next = unused.find_where(below => {
        (left, right) = below.distances(end)
        below.row == row + 1 and min(left, right) <= 3
      }) else break

      run = unused.remove(next)
      (to_left, to_right) = run.distances(end)
      if to_right < to_left { run.columns.reverse() }
    }

    lengths.push(length)
  }

  lengths
}

// How far the run's two ends are from this column.
fn Run.distances(self, column: Int) -> (Int, Int) {
  ((@columns[0] - column).abs(), (@columns[@columns.size - 1] - column).abs())
}

// Tries every way to share blocks among pieces of these lengths. Returns the most plots that each
// possible number of blocks can hold.
pub fn room_by_blocks(lengths: [Int], block_size: Int) -> Map<Int, Int> {
  var room = Map.of_pairs([(0, 0)])
  for length in lengths {
    for blocks, plots in copy room {
      for more in 1..=length / 2 {
        edit most = room.get_or_insert(blocks + more, 0)
        most = max(most, plots + min(length, more * block_size))
      }
    }
  }

  room
}

// Each block after the first has to spend a plot on a variety that's already been sown. Returns
// none if no number of blocks has room for that.
pub fn fewest_links(lengths: [Int], block_size: Int, varieties: Int) -> Int? {
  room = room_by_blocks(lengths, block_size)
  blocks = try room.keys().filter(count => count > 0 and room[count] >= varieties + count - 1).min()
  blocks - 1
}

// Whether blocks or zones with this much room can hold these plots, with no variety twice in one.
// It finds out by dealing each variety into those that have the most room left, and so shares no
// code with `allocation.can_fill`.
pub fn can_deal(take room: List<Int>, plot_counts: [Size]) -> Bool {
  for count in plot_counts {
    room.sort_by(left => -left)
    if room.count(left => left > 0) < count { return false }
    for index in 0..count { room[index] -= 1 }
  }

  true
}
