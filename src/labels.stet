// The seed packets in planting order: as labels to cut out, and as rows for a spreadsheet.

import csv
import unicode
import ./layout { Layout, Packet }
import ./naming

const labels_across = 3

const headings: List<Text> = [
  "packet", "row", "column", "treatment", "block", "number", "variety", "reference", "seeds",
  "layout",
]

// Where the zone goes, if the trial has zones.
const zone_column = 4

fn label_lines(layout: Layout, packet: Packet, code: Str) -> List<Text> {
  plot = packet.plot
  seeds = layout.trial.seeds_per_plot.with_noun("seed", "seeds")
  in_zone = if layout.trial.zone_letter_at(plot.at) is some(letter) {
    "zone {letter}, "
  } else {
    ""
  }

  [
    "Packet {packet.number} of {layout.planned.size}",
    layout.trial.varieties[plot.variety].name,
    "variety {naming.variety_number(layout.trial, plot.variety)}, {seeds}",
    "row {plot.at.row + 1}, column {plot.at.column + 1}",
    "{plot.treatment.name.upper_ascii()}, {in_zone}block {naming.block_name(plot.treatment, plot.block)}",
    "layout {code}",
  ]
}

fn cutting_line(labels: Size, width: Size) -> Text {
  "+{"-".repeat(width + 2)}".repeat(labels) + "+\n"
}

// The labels read from left to right, and then down.
pub fn sheet(layout: Layout) -> Text {
  code = naming.layout_code(layout)
  labels = layout.packets().map(packet => label_lines(layout, packet, code))
  var width = 0
  for label in labels {
    for line in label { width = max(width, unicode.display_width(line)) }
  }

  var text = "SEED PACKET LABELS, layout {code}\n\n"
  text.add(cutting_line(min(labels.size, labels_across), width))
  for row in labels.chunks(labels_across) {
    for line in 0..row[0].size {
      for label in row {
        text.add("| {label[line]}{" ".repeat(width - unicode.display_width(label[line]))} ")
      }

      text.add("|\n")
    }

    text.add(cutting_line(row.size, width))
  }

  text
}

// One row for each packet, for a mail merge or a field book.
pub fn spreadsheet(layout: Layout) -> Text {
  code = naming.layout_code(layout)
  var writer = csv.Writer.for_people(',', line_ending: :lf)
  var titles = copy headings
  if layout.trial.zones is not none { titles.insert(zone_column, "zone") }
  writer.write_row(titles)
  for Packet { number, plot } in layout.packets() {
    variety = layout.trial.varieties[plot.variety]
    var cells: List<Text> = [
      "{number}",
      "{plot.at.row + 1}",
      "{plot.at.column + 1}",
      plot.treatment.name,
      naming.block_name(plot.treatment, plot.block),
      "{plot.variety + 1}",
      variety.name,
      if variety.is_reference { "yes" } else { "no" },
      "{layout.trial.seeds_per_plot}",
      code,
    ]
    if layout.trial.zone_letter_at(plot.at) is some(letter) {
      cells.insert(zone_column, "{letter}")
    }

    writer.write_row(cells)
  }

  // Excel garbles other letters without a byte-order mark, but a script may trip over one.
  text = writer.take_text()
  if text.is_ascii() { text } else { "\u{feff}" + text }
}
