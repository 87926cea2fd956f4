// The student's list of varieties, and how much seed she has of each.

import csv
import unicode

pub data Variety { name: Text, seeds: Size, is_reference: Bool = false }

pub table Problem | message: LogLine {
  missing_column  | "the heading needs the columns variety, seeds and reference"
  blank_name      | "the variety has no name"
  unprintable     | "the name has a line break or another control character"
  repeated_name   | "this variety is already in the list"
  bad_seeds       | "seeds must be a whole number, 0 or more, written with digits only"
  bad_reference   | "reference must be yes, no or empty"
  joined_rows     | "a quote mark joins this row to another below it. If it's a ditto mark, write the words out"
}

pub data ListError { line: Int, problem: Problem }

pub ListError is Shown {
  fn text(self) -> LogLine { "line {@line}: {@problem.message}" }
}

table parse_yes_or_no(word: Str) -> Bool? {
  "yes"      => true
  "no" or "" => false
  else       => none
}

// Where the three columns are in each row.
data Columns { name: Size, seeds: Size, reference: Size }

fn is_title(cell: Str, title: Str) -> Bool { unicode.trim(cell).equals_no_case_ascii(title) }

fn is_blank(cells: [Text]) -> Bool { cells.all(cell => cell.is_blank()) }

fn has_heading(text: Str, separator: csv.Separator) -> Bool {
  var reader = csv.reader(text, separator)
  while reader.next() catch csv.ParseError(_) { return false } {
    if is_blank(reader.row) { continue }
    return ["variety", "seeds", "reference"].all(
      title => reader.row.any(cell => is_title(cell, title))
    )
  }

  false
}

// The heading settles it, where a guess could be misled by commas in the cells. If no separator
// gives the heading, the guess only decides which mistake is reported.
fn find_separator(text: Str) -> csv.Separator {
  separators: [csv.Separator; 4] = [',', ';', '\t', '|']
  separators.first_where(each => has_heading(text, each)) else csv.guess_separator(text)
}

fn find_column(heading: [Text], title: Str, line: Size) -> Size {
  if heading.count(cell => is_title(cell, title)) > 1 {
    fail csv.ParseError { line, kind: :duplicate_column }
  }

  heading.find_where(cell => is_title(cell, title))
    else fail ListError { line, problem: :missing_column }
}

// Pasted text brings odd spaces and invisible characters with it.
fn visible_part(name: Str) -> Text {
  visible = Text.from_chars(name.char_list().filter(c => not unicode.is_default_ignorable(c)))
  unicode.words(visible).join(" ")
}

fn is_dash(c: Char) -> Bool { c is '-' | '\u{2010}'..='\u{2015}' | '\u{2212}' }

// Two names are the same variety if they have the same key.
fn variety_key(name: Str) -> Text {
  marks = visible_part(name).char_list().map(c => if is_dash(c) { '-' } else { c })
  unicode.name_key(Text.from_chars(marks))
}

spec fn says(row: [Text], columns: Columns, variety: Variety) -> Bool {
  max(columns.name, max(columns.seeds, columns.reference)) < row.size
    and variety.name == unicode.trim(row[columns.name])
    and variety.seeds == value_of_digits(unicode.trim(row[columns.seeds]), 10)
    and variety.is_reference == (unicode.trim(row[columns.reference]).lower_ascii() == "yes")
}

fn parse_variety(row: [Text], columns: Columns, line: Size) -> Variety {
  claim if succeeds { says(row, columns, result) }

  name = unicode.trim(row[columns.name])
  if visible_part(name).is_empty() { fail ListError { line, problem: :blank_name } }
  if name.chars.any(c => c == '\t' or c == '\n' or c.is_unsafe_to_print()) {
    fail ListError { line, problem: :unprintable }
  }

  number = unicode.trim(row[columns.seeds]).parse_digits(10)
    else fail ListError { line, problem: :bad_seeds }
  seeds = Size.of(number) else fail ListError { line, problem: :bad_seeds }
  is_reference = parse_yes_or_no(unicode.trim(row[columns.reference]).lower_ascii())
    else fail ListError { line, problem: :bad_reference }
  Variety { name, seeds, is_reference }
}

data Row { line: Size, cells: List<Text> }

// Whether two of the row's lines could each be a row, as when one ditto mark opens a quoted cell
// and the next one closes it.
fn joins_rows(cells: [Text], separator: csv.Separator, column_count: Size) -> Bool {
  lines = cells.join("{Char(separator)}").lines()
  lines.count(line => line.split(separator).count() >= column_count) >= 2
}

// A named_reader would refuse two of the other columns for having the same title.
fn read_rows(text: Str, separator: csv.Separator) -> List<Row> {
  spec table = csv.table_of(csv.without_bom(text, true), separator)
  claim if succeeds { csv.has_same_cells(result.map(row => row.cells), table) }

  var reader = csv.reader(text, separator), rows = List<Row>(), column_count: Size? = none
  while reader.next() {
    invariant rows.size <= table.size
      and table[rows.size..] == csv.table_of(reader.remaining(), separator)
    invariant csv.has_same_cells(rows.map(row => row.cells), table[..rows.size])

    if column_count is none and not is_blank(reader.row) { column_count = reader.row.size }
    if column_count is some(count) and joins_rows(reader.row, separator, count) {
      fail ListError { line: reader.line, problem: :joined_rows }
    }

    rows.push(Row { line: reader.line, cells: reader.row })
  }

  rows
}

spec fn are_titled(heading: [Text], columns: Columns) -> Bool {
  max(columns.name, max(columns.seeds, columns.reference)) < heading.size
    and is_title(heading[columns.name], "variety")
    and is_title(heading[columns.seeds], "seeds")
    and is_title(heading[columns.reference], "reference")
}

// Each row gives one variety, in order, from the columns that the heading names.
spec fn lists(heading: Row, rows: [Row], varieties: [Variety]) -> Bool {
  varieties.size == rows.size and any columns: Columns {
    are_titled(heading.cells, columns)
      and every index, row in rows { says(row.cells, columns, varieties[index]) }
  }
}

fn parse_rows(heading: Row, rows: [Row]) -> List<Variety> {
  claim if succeeds { lists(heading, rows, result) }

  columns = Columns {
    name: find_column(heading.cells, "variety", heading.line),
    seeds: find_column(heading.cells, "seeds", heading.line),
    reference: find_column(heading.cells, "reference", heading.line),
  }

  var varieties = List<Variety>(), names = Set<Text>()
  for row in rows {
    line = row.line
    if row.cells.size != heading.cells.size {
      fail csv.ParseError { line, kind: :wrong_cell_count }
    }

    variety = parse_variety(row.cells, columns, line)
    if not names.add(variety_key(variety.name)) { fail ListError { line, problem: :repeated_name } }

    varieties.push(variety)
  }

  varieties
}

spec fn has_contents(row: Row) -> Bool {
  any cell in row.cells { not cell.is_blank() }
}

spec fn filled(rows: [Row]) -> [Row] { rows.filter(row => has_contents(row)) }

// Reads a spreadsheet's CSV. Other columns, and rows with nothing in them, are ignored.
pub fn parse(text: Str) -> List<Variety> {
  claim if succeeds {
    read_rows(text, find_separator(text)) returns saved
      and filled(saved).size > 0
      and lists(filled(saved)[0], filled(saved)[1..], result)
  }

  rows = read_rows(text, find_separator(text)).filter(row => not is_blank(row.cells))
  heading = rows.first() else fail ListError { line: 1, problem: :missing_column }
  parse_rows(heading, rows[1..])
}
