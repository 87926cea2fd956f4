// Reads each printout back, as the student would, and compares it with the layout. If each agrees
// with that, they agree with one another.

import csv
import ./design
import ./drawn
import ./examples { open_field, trial_of }
import ./field { Position }
import ./field_map
import ./labels
import ./layout { Layout }
import ./naming
import ./report
import ./trial { Plot, Wishes }
import ./zone_report

const wishes = Wishes { block_size: 4, replicates: 2, references_per_block: 1 }

fn number_of(made: Layout, variety: Size) -> Text {
  "{variety + 1}" + if made.trial.varieties[variety].is_reference { "*" } else { "" }
}

fn block_of(plot: Plot) -> Text { plot.treatment.name[..1].upper_ascii() + "{plot.block + 1}" }

fn single_spaced(text: Str) -> Text { text.words().list().join(" ") }

// What the map shows for one plot. An unsown one has a blank for its block.
pub data MapCell { block: Text = "", mark: Text }

fn word_at(line: Str, start: Size) -> Text { line.pad_end(start)[start..].cut(' ').0 }

// Finds the plot by its row and its column's number, and follows its block's line back to the name.
pub fn read_map(lines: [Str], at: Position) -> MapCell {
  start = "{lines[3]} ".bytes.find_bytes(" {at.column + 1} ") else panic("a column has no number")
  over = word_at(lines[4 + 2 * at.row], start + 1)
  block = if over.starts_with("-") {
    read_map(lines, Position { ..at, column: at.column - 1 }).block
  } else {
    over.trim_chars("-")
  }

  MapCell { block, mark: word_at(lines[5 + 2 * at.row], start + 1) }
}

fn expected_on_map(made: Layout, at: Position) -> MapCell {
  if made.plots.first_where(each => each.at == at) is some(plot) {
    return MapCell { block: block_of(plot), mark: number_of(made, plot.variety) }
  }

  if made.planned.any(plot => plot.at == at) { return MapCell { mark: "x" } }
  mark = match made.trial.field.ground(at) {
    :usable(treatment) if made.trial.field.trial_treatment(at, made.trial.buffer) == treatment =>
      "o"
    :usable(_) => "~"
    :unusable(_) => "x"
    :outside => "."
  }

  MapCell { mark }
}

// The letters of the zones that these plots are in, in order.
fn letters_of(made: Layout, is_wanted: fn(Plot) -> Bool) -> Text {
  letters = "ABCDEFGHIJKLMNOPQRSTUVWXYZ".char_list().filter(letter => {
    made.plots.any(plot => is_wanted(plot) and made.trial.zone_letter_at(plot.at) == letter)
  })

  Text.from_chars(letters)
}

// Each zone's blocks follow on from those of the treatment's earlier zones. A range doesn't start
// or end with a block that has lost all its plots.
fn expected_zone_key(made: Layout) -> List<Text> {
  var lines = List<Text>(), numbered = [0, 0]
  for zone in made.trial.all_zones() {
    own = made.planned.filter(plot => made.trial.zone_letter_at(plot.at) == zone.letter)
    initial = zone.treatment.name[..1].upper_ascii()
    var first = numbered[Int(zone.treatment)] + 1
    var last = first + Set.of(own.map(plot => plot.block)).size - 1
    numbered[Int(zone.treatment)] = last

    sown = own.filter(plot => made.plots.has(plot)).map(plot => plot.block + 1)
    while first <= last and not sown.has(first) { first += 1 }
    while first <= last and not sown.has(last) { last -= 1 }
    blocks = if last < first {
      "no blocks"
    } else if last == first {
      "block {initial}{first}"
    } else {
      "blocks {initial}{first} to {initial}{last}"
    }

    lines.push("zone {zone.letter}, {zone.treatment.name}: {blocks}")
  }

  lines
}

fn check_map(made: Layout, code: Str) {
  (map, ground) = (field_map.draw(made), made.trial.field)
  lines = map.lines()
  expect lines[0] == "FIELD MAP, layout {code}"
  for row in 0..ground.rows.size {
    marks = lines[5 + 2 * row]
    expect marks.words().first() == "{row + 1}" and marks.words().count() == 1 + ground.width

    for column in 0..ground.width {
      at = Position { row, column }
      expect read_map(lines, at) == expected_on_map(made, at)
    }
  }

  sown = Set.of(made.plots.map(plot => plot.variety)).keys().sorted()
  key = sown.map(variety => "{number_of(made, variety)} {made.trial.varieties[variety].name}")
  expect single_spaced(lines[8 + 2 * ground.rows.size..].join(" "))
    == (expected_zone_key(made) + key).join(" ")
}

// Returns each label's lines, in reading order.
pub fn cut_out(sheet: Str) -> List<List<Text>> {
  var cut = List<List<Text>>()
  for strip in sheet.lines().filter(line => line.starts_with("|")).chunks(6) {
    for across in 1..strip[0].count("|") {
      cut.push(strip.map(line => "{line.split('|').list()[across].trim()}"))
    }
  }

  cut
}

// With no byte-order mark, Excel takes each byte for a character.
fn as_excel_reads(file: Str) -> Text {
  if file.starts_with("\u{feff}") { return file }
  Text.from_chars(file.bytes.map(byte => Char(byte)))
}

fn check_labels(made: Layout, code: Str) {
  sheet = labels.sheet(made)
  (cut, rows) = (cut_out(sheet), csv.rows(as_excel_reads(labels.spreadsheet(made)), ','))
  expect sheet.starts_with("SEED PACKET LABELS, layout {code}\n")
  expect cut.size == made.plots.size and rows.size == 1 + made.plots.size

  for index, plot in made.plots {
    (variety, seeds) = (made.trial.varieties[plot.variety], made.trial.seeds_per_plot)
    (packet, row, column) = (index + 1, plot.at.row + 1, plot.at.column + 1)
    (on_label, in_row) = match made.trial.zone_letter_at(plot.at) {
      some(letter) => ("zone {letter}, ", "{letter}|")
      none => ("", "")
    }

    expect cut[index].join("\n") == """
      Packet {packet} of {made.plots.size}
      {variety.name}
      variety {number_of(made, plot.variety)}, {seeds.with_noun("seed", "seeds")}
      row {row}, column {column}
      {plot.treatment.name.upper_ascii()}, {on_label}block {block_of(plot)}
      layout {code}
      """

    reference = if variety.is_reference { "yes" } else { "no" }
    expect rows[packet].join("|")
      == "{packet}|{row}|{column}|{plot.treatment.name}|{in_row}{block_of(plot)}|{plot.variety + 1}|"
        + "{variety.name}|{reference}|{seeds}|{code}"
  }
}

// report.tests checks the balance figures.
fn check_seed_table(made: Layout, code: Str) {
  text = report.write(made, wishes, 1)
  expect text.starts_with("BALANCE REPORT, layout {code}\n")

  lines = text.lines()
  for index, line in lines.last_items(made.trial.varieties.size) {
    variety = made.trial.varieties[index]
    watered = made.plots.count(plot => plot.variety == index and plot.treatment == :watered)
    dry = made.plots.count(plot => plot.variety == index and plot.treatment == :dry)
    sown = (watered + dry) * made.trial.seeds_per_plot
    remark = if sown == 0 { " left out: too little seed for two plots" } else { "" }
    zones = if made.trial.zones is none {
      ""
    } else if sown == 0 {
      " -"
    } else {
      " " + letters_of(made, plot => plot.variety == index)
    }

    expect single_spaced(line)
      == "{number_of(made, index)} {variety.name} {watered} {dry} "
        + "{variety.seeds} {sown} {variety.seeds - sown}{zones}{remark}"
  }
}

fn check_printouts(made: Layout) {
  code = naming.layout_code(made)
  check_map(made, code)
  check_labels(made, code)
  check_seed_table(made, code)
}

test "the printouts of a drawn trial all show its layout" (seed: Int) {
  check_printouts(drawn.any_layout(seed))
}

// Counts what the map shows over each zone's ground.
fn check_zone_figures(made: Layout) {
  others = Set.of(made.plots.map(plot => number_of(made, plot.variety)))
    .filter(number => not number.has('*'))
  var expected = "zone,treatment,references,others,missing,spare\n"
  for zone in made.trial.all_zones() {
    var marks = List<Text>()
    for row in 0..made.trial.field.rows.size {
      for column in 0..made.trial.field.width {
        at = Position { row, column }
        if made.trial.zone_letter_at(at) == zone.letter {
          marks.push(expected_on_map(made, at).mark)
        }
      }
    }

    expected.add("{zone.letter},{zone.treatment.name},{marks.count(mark => mark.has('*'))},")
    expected.add(
      "{marks.count(mark => others.has(mark))},{others.count(number => not marks.has(number))},"
    )
    expected.add("{marks.count(mark => mark == "o")}\n")
  }

  expect zone_report.spreadsheet(made) == expected
  expect single_spaced(report.write(made, wishes, 1))
    .contains(single_spaced(expected.replace(",", " ")) + " ")
}

test "the printouts of a drawn trial with zones all show its layout and its zones" (seed: Int) {
  made = drawn.any_layout(seed, has_zones: true)
  check_printouts(made)
  check_zone_figures(made)
  expect labels.spreadsheet(made).lines()[0]
    == "packet,row,column,treatment,zone,block,number,variety,reference,seeds,layout"
}

test "lost plots leave the printouts, and every other packet reads as before" (
  seed: Int,
  has_zones: Bool,
) {
  whole = drawn.any_layout(seed, has_zones)
  (left, code) = (drawn.with_losses(whole, seed), naming.layout_code(whole))
  check_map(left, code)
  check_seed_table(left, code)
  if has_zones { check_zone_figures(left) }

  spreadsheet = labels.spreadsheet(whole)
  var cut = cut_out(labels.sheet(whole)), rows = spreadsheet.lines()
  for index, plot in reverse whole.plots {
    if not left.lost.has(plot.at) { continue }
    cut.remove(index)
    rows.remove(index + 1)
  }

  expect labels.sheet(left).starts_with("SEED PACKET LABELS, layout {code}\n")
  expect cut_out(labels.sheet(left)) == cut
  expect labels.spreadsheet(left).lines() == rows
}

test "with 200 varieties, numbers of three digits keep their places" {
  (rows_each, width) = each((5, 120), (60, 10))
  var trial = trial_of(open_field(rows_each, width), [], List.filled(199, Size(4)) + [999])
  trial.varieties[199].is_reference = true
  made = design.design(trial, wishes, :rows, 2027)
  expect made.plots.size > 1000 and made.plots.any(plot => plot.block > 100)
  check_printouts(made)
}

test "the map's cells make room for a column's number or a block's name, if that's the widest" {
  (rows_each, width, replicates) = each((1, 120, 1), (44, 5, 110))
  trial = trial_of(open_field(rows_each, width), [], [999, 999])
  check_printouts(design.design(trial, Wishes { ..wishes, replicates }, :rows, 1))
}
