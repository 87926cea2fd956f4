// Forms a treatment's plots into small blocks.
//
// The soil changes from the top of the drawing to the bottom, so blocks run along the rows. The
// plots are first threaded into strips that wind down the field, and a block is a piece of a strip.

import ./field { Buffer, Field, Position, Treatment }

// How many columns apart two neighbors in a strip may be. A block can step over a rock or two, but
// not over a pond, or over the other treatment's ground and its buffers.
const longest_step = 3

type Strip = List<Position>

// One more block in a strip, and how many more plots that brings into use.
type Opening { strip: Size, plots: Int, share_used: F64 }

// The ground of one treatment or zone. Its openings are in the order in which they're used.
pub type Site { strips: List<Strip>, openings: List<Opening> }

// Splits a row's trial plots wherever the gap between two is too long for a block.
fn runs_in_row(field: Field, row: Size, can_use: fn(Position) -> Bool) -> List<Strip> {
  var runs = List<Strip>(), previous: Int? = none
  for column in 0..field.width {
    at = Position { row, column }
    if not can_use(at) { continue }
    if previous is some(left) and column - left <= longest_step {
      runs[runs.size - 1].push(at)
    } else {
      runs.push([at])
    }

    previous = column
  }

  runs
}

fn ends_just_above(strip: Strip, at: Position) -> Bool {
  strip.last() is some(end)
    and end.row + 1 == at.row
    and (end.column - at.column).abs() <= longest_step
}

// Continues a strip from the row above with this run, by its nearer end, or else starts a strip.
fn thread(edit strips: List<Strip>, take run: Strip) {
  (left, right) = (run[0], run[run.size - 1])
  for edit strip in strips {
    if ends_just_above(strip, left) or ends_just_above(strip, right) {
      column = strip[strip.size - 1].column
      if right.column - column < column - left.column { run.reverse() }
      strip.extend(run)
      return
    }
  }

  strips.push(run)
}

// Full blocks come first, since the fewer blocks there are, the less seed it takes to link them.
// Strips take turns in proportion to their lengths, so a field with room to spare still uses each
// of its separate pieces of ground.
fn list_openings(strips: [Strip], block_size: Int) -> List<Opening> {
  var openings = List<Opening>()
  for index, strip in strips {
    // A block compares nothing unless it has two plots.
    count = min(strip.size.ceil_div(block_size), strip.size / 2)
    for block in 0..count {
      openings.push(Opening {
        strip: index,
        plots: min(block_size, strip.size - block * block_size),
        share_used: (F64(block) + 0.5) / F64(count),
      })
    }
  }

  openings.sort_by(opening => (-opening.plots, opening.share_used))
  openings
}

pub fn Site.new(field: Field, buffer: Buffer, treatment: Treatment, block_size: Size) -> Site {
  Site.of(field, block_size, at => field.trial_treatment(at, buffer) == treatment)
}

pub fn Site.of(field: Field, block_size: Size, can_use: fn(Position) -> Bool) -> Site {
  require block_size >= 2

  var strips = List<Strip>()
  for row in 0..field.rows.size {
    for run in runs_in_row(field, row, can_use) { thread(edit strips, run) }
  }

  openings = list_openings(strips, block_size)
  Site { strips, openings }
}

// The most plots that the site's blocks can hold.
pub fn Site.capacity(self) -> Int { @openings.sum(opening => opening.plots) }

// The most plots that would fit in the blocks that this many need.
pub fn Site.room_opened(self, plot_count: Int) -> Int {
  var room = 0
  for opening in @openings {
    if room < plot_count { room += opening.plots }
  }

  room
}

// How much of one strip is used.
type Usage { plots: Int = 0, blocks: Int = 0 }

// The sizes differ by one at most, and the larger come first.
fn Usage.block_sizes(self) -> List<Int> {
  List.filled_by(@blocks, index => (@plots - index).ceil_div(@blocks))
}

// Shares the plots among as few blocks as will hold them.
fn Site.usages(self, plot_count: Int) -> List<Usage> {
  require plot_count <= @capacity()

  var usages = List.filled(@strips.size, Usage {}), room = 0
  for opening in @openings {
    if room >= plot_count { break }
    usages[opening.strip].plots += opening.plots
    usages[opening.strip].blocks += 1
    room += opening.plots
  }

  for _ in plot_count..room {
    fullest = usages.find_max_by(usage => usage.block_sizes().first() else 0)
      else panic("the room is in some strip")
    usages[fullest].plots -= 1
  }

  usages
}

// The sizes of the blocks that `blocks` would form, in no particular order.
pub fn Site.block_sizes(self, plot_count: Int) -> List<Int> {
  @usages(plot_count).flat_map(usage => usage.block_sizes())
}

// A block keeps a plot for some other variety, unless it has only just been opened.
pub fn Site.references_wanted(self, plot_count: Int, per_block: Int) -> Int {
  @block_sizes(plot_count).sum(size => min(per_block, max(size - 1, 1)))
}

// Returns each block's plots, from the top of the field to the bottom.
pub fn Site.blocks(self, plot_count: Int) -> List<List<Position>> {
  var blocks = List<List<Position>>()
  for index, usage in @usages(plot_count) {
    var start = 0
    for size in usage.block_sizes() {
      blocks.push(copy @strips[index][start..start + size])
      start += size
    }
  }

  blocks.sort_by(block => block[0].row)
  blocks
}
