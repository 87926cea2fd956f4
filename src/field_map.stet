// Draws a layout as a grid, with a key to its varieties.

import unicode
import ./field { Position }
import ./layout { Layout }
import ./naming
import ./trial { Trial }

const key_columns = 4

const legend = """
  Each plot shows its variety's number, under the name of its block.
  W watered   D dry   * reference   ~ buffer   x unusable   o spare   . outside the zones
  """

// One position of the grid. Only a sown plot has a block.
type Cell { block: Text?, mark: Text }

fn unsown_mark(layout: Layout, at: Position) -> Str {
  if layout.lost.has(at) { return "x" }
  trial = layout.trial
  match trial.field.ground(at) {
    :outside => "."
    :unusable(_) => "x"
    :usable(_) => if trial.field.trial_treatment(at, trial.buffer) is none { "~" } else { "o" }
  }
}

fn cells(layout: Layout) -> List<List<Cell>> {
  trial = layout.trial
  var rows = List.filled_by(trial.field.rows.size, row => {
    List.filled_by(trial.field.width, column => {
      Cell { block: none, mark: unsown_mark(layout, Position { row, column }) }
    })
  })

  for plot in layout.plots {
    rows[plot.at.row][plot.at.column] = Cell {
      block: naming.block_name(plot.treatment, plot.block),
      mark: naming.variety_number(trial, plot.variety),
    }
  }

  rows
}

// Names each block over its first plot in the row, and draws a line over the rest.
fn block_line(row: [Cell], cell_width: Size) -> Text {
  var line = ""
  for run in row.chunks_by(cell => cell.block) {
    width = run.size * cell_width
    line.add(
      (if run[0].block is some(name) { name.pad_end(width - 1, '-') } else { "" }).pad_end(width)
    )
  }

  line
}

fn grid(layout: Layout) -> Text {
  rows = cells(layout)
  columns = List.filled_by(layout.trial.field.width, column => "{column + 1}")
  margin = max("{rows.size}".size, "row".size)
  var cell_width = columns[columns.size - 1].size + 1
  for row in rows {
    for cell in row {
      cell_width = max(cell_width, max(cell.mark.size, cell.block?.size else 0) + 1)
    }
  }

  var lines: List<Text> = [
    grid_line("", margin, "column"),
    grid_line("row", margin, in_cells(columns, cell_width)),
  ]
  for index, row in rows {
    lines.push(grid_line("", margin, block_line(row, cell_width)))
    lines.push(grid_line("{index + 1}", margin, in_cells(row.map(cell => cell.mark), cell_width)))
  }

  lines.join("")
}

fn in_cells(marks: [Text], cell_width: Size) -> Text {
  marks.map(mark => mark.pad_end(cell_width)).join("")
}

fn grid_line(label: Str, margin: Size, contents: Str) -> Text {
  "{label.pad_start(margin)}  {contents}".trim_end() + "\n"
}

fn key(trial: Trial) -> Text {
  var entries = List<List<Text>>()
  for index, variety in trial.varieties {
    if trial.includes(index) {
      entries.push([naming.variety_number(trial, index), variety.name])
    }
  }

  unicode.format_table(entries.chunks(key_columns).map(row => row.flat_map(entry => entry)), [])
}

// Says which blocks are in each zone. It's empty if the trial has no zones.
fn zone_key(layout: Layout) -> Text {
  var text = ""
  for zone in layout.trial.all_zones() {
    blocks = Set.of(layout.plots_in(zone).map(plot => plot.block)).keys().sorted()
    names = blocks.map(block => naming.block_name(zone.treatment, block))
    range = match names.size {
      0 => "no blocks"
      1 => "block {names[0]}"
      else => "blocks {names[0]} to {names[names.size - 1]}"
    }

    text.add("zone {zone.letter}, {zone.treatment.name}: {range}\n")
  }

  if text.is_empty() { text } else { text + "\n" }
}

pub fn draw(layout: Layout) -> Text {
  "FIELD MAP, layout {naming.layout_code(layout)}\n\n{grid(layout)}\n{legend}\n\n{zone_key(layout)}{key(layout.trial)}"
}
