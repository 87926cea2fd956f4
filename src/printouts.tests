// Reads each printout back, as the student would, and compares it with the layout. If each agrees
// with that, they agree with one another.

import csv
import ./design
import ./drawn
import ./examples { open_field, trial_of }
import ./field { Position }
import ./field_map
import ./labels
import ./layout { Layout }
import ./naming
import ./report
import ./trial { Plot, Wishes }

const wishes = Wishes { block_size: 4, replicates: 2, references_per_block: 1 }

fn number_of(made: Layout, variety: Size) -> Text {
  "{variety + 1}" + if made.trial.varieties[variety].is_reference { "*" } else { "" }
}

fn block_of(plot: Plot) -> Text { plot.treatment.name[..1].upper_ascii() + "{plot.block + 1}" }

fn single_spaced(text: Str) -> Text { text.words().list().join(" ") }

// Returns the block and the mark that the map should have there.
fn expected_on_map(made: Layout, at: Position) -> (Text, Text) {
  if made.plots.first_where(each => each.at == at) is some(plot) {
    return (block_of(plot), number_of(made, plot.variety))
  }

  match made.trial.field.ground(at) {
    :usable(zone) if made.trial.field.trial_treatment(at, made.trial.buffer) == zone => ("", "o")
    :usable(_) => ("", "~")
    :unusable(_) => ("", "x")
    :outside => ("", ".")
  }
}

fn word_at(line: Str, start: Size) -> Text { line.pad_end(start)[start..].cut(' ').0 }

fn check_map(made: Layout, code: Str) {
  (lines, ground) = (field_map.draw(made).lines().map(line => "{line} "), made.trial.field)
  expect lines[0] == "FIELD MAP, layout {code} "
  for row in 0..ground.rows.size {
    (blocks, marks) = (lines[4 + 2 * row], lines[5 + 2 * row])
    expect marks.words().first() == "{row + 1}" and marks.words().count() == 1 + ground.width

    var block = ""
    for column in 0..ground.width {
      start = 1 + (lines[3].bytes.find_bytes(" {column + 1} ") else panic("a column has no number"))
      over = word_at(blocks, start)
      if not over.starts_with("-") { block = over.trim_chars("-") }
      expect (block, word_at(marks, start)) == expected_on_map(made, Position { row, column })
    }
  }

  sown = Set.of(made.plots.map(plot => plot.variety)).keys().sorted()
  key = sown.map(variety => "{number_of(made, variety)} {made.trial.varieties[variety].name}")
  expect single_spaced(lines[8 + 2 * ground.rows.size..].join("")) == key.join(" ")
}

// Returns each label's lines, in reading order.
pub fn cut_out(sheet: Str) -> List<List<Text>> {
  var cut = List<List<Text>>()
  for strip in sheet.lines().filter(line => line.starts_with("|")).chunks(6) {
    for across in 1..strip[0].count("|") {
      cut.push(strip.map(line => "{line.split('|').list()[across].trim()}"))
    }
  }

  cut
}

// With no byte-order mark, Excel takes each byte for a character.
fn as_excel_reads(file: Str) -> Text {
  if file.starts_with("\u{feff}") { return file }
  Text.from_chars(file.bytes.map(byte => Char(byte)))
}

fn check_labels(made: Layout, code: Str) {
  sheet = labels.sheet(made)
  (cut, rows) = (cut_out(sheet), csv.rows(as_excel_reads(labels.spreadsheet(made)), ','))
  expect sheet.starts_with("SEED PACKET LABELS, layout {code}\n")
  expect cut.size == made.plots.size and rows.size == 1 + made.plots.size

  for index, plot in made.plots {
    (variety, seeds) = (made.trial.varieties[plot.variety], made.trial.seeds_per_plot)
    (packet, row, column) = (index + 1, plot.at.row + 1, plot.at.column + 1)
    expect cut[index].join("\n") == """
      Packet {packet} of {made.plots.size}
      {variety.name}
      variety {number_of(made, plot.variety)}, {seeds.with_noun("seed", "seeds")}
      row {row}, column {column}
      {plot.treatment.name.upper_ascii()}, block {block_of(plot)}
      layout {code}
      """

    reference = if variety.is_reference { "yes" } else { "no" }
    expect rows[packet].join("|")
      == "{packet}|{row}|{column}|{plot.treatment.name}|{block_of(plot)}|{plot.variety + 1}|"
        + "{variety.name}|{reference}|{seeds}|{code}"
  }
}

// report.tests checks the balance figures.
fn check_seed_table(made: Layout, code: Str) {
  text = report.write(made, wishes, 1)
  expect text.starts_with("BALANCE REPORT, layout {code}\n")

  lines = text.lines()
  for index, line in lines.last_items(made.trial.varieties.size) {
    variety = made.trial.varieties[index]
    watered = made.plots.count(plot => plot.variety == index and plot.treatment == :watered)
    dry = made.plots.count(plot => plot.variety == index and plot.treatment == :dry)
    sown = (watered + dry) * made.trial.seeds_per_plot
    remark = if sown == 0 { " left out: too little seed for two plots" } else { "" }
    expect single_spaced(line)
      == "{number_of(made, index)} {variety.name} {watered} {dry} "
        + "{variety.seeds} {sown} {variety.seeds - sown}{remark}"
  }
}

fn check_printouts(made: Layout) {
  code = naming.layout_code(made)
  check_map(made, code)
  check_labels(made, code)
  check_seed_table(made, code)
}

test "the printouts of a drawn trial all show its layout" (seed: Int) {
  check_printouts(drawn.any_layout(seed))
}

test "with 200 varieties, numbers of three digits keep their places" {
  (rows_each, width) = each((5, 120), (60, 10))
  var trial = trial_of(open_field(rows_each, width), [], List.filled(199, Size(4)) + [999])
  trial.varieties[199].is_reference = true
  made = design.design(trial, wishes, :rows, 2027)
  expect made.plots.size > 1000 and made.plots.any(plot => plot.block > 100)
  check_printouts(made)
}

test "the map's cells make room for a column's number or a block's name, if that's the widest" {
  (rows_each, width, replicates) = each((1, 120, 1), (44, 5, 110))
  trial = trial_of(open_field(rows_each, width), [], [999, 999])
  check_printouts(design.design(trial, Wishes { ..wishes, replicates }, :rows, 1))
}
