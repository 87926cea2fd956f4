// The student's list of varieties, and how much seed she has of each.

import csv
import unicode

pub data Variety { name: Text, seeds: Size, is_reference: Bool = false }

pub table Problem | message: LogLine {
  missing_column  | "the heading needs the columns variety, seeds and reference"
  blank_name      | "the variety has no name"
  unprintable     | "the name has a line break or another control character"
  repeated_name   | "this variety is already in the list"
  bad_seeds       | "seeds must be a whole number, 0 or more, written with digits only"
  bad_reference   | "reference must be yes, no or empty"
}

pub data ListError { line: Int, problem: Problem }

pub ListError is Shown {
  fn text(self) -> LogLine { "line {@line}: {@problem.message}" }
}

table parse_yes_or_no(word: Str) -> Bool? {
  "yes"      => true
  "no" or "" => false
  else       => none
}

// Where the three columns are in each row.
data Columns { name: Size, seeds: Size, reference: Size }

fn is_title(cell: Str, title: Str) -> Bool { unicode.trim(cell).equals_no_case_ascii(title) }

fn has_heading(text: Str, separator: csv.Separator) -> Bool {
  var reader = csv.reader(text, separator)
  _ = reader.next() catch csv.ParseError(_) { return false }
  ["variety", "seeds", "reference"].all(title => reader.row.any(cell => is_title(cell, title)))
}

// The heading settles it, where a guess could be misled by commas in the cells. If no separator
// gives the heading, the guess only decides which mistake is reported.
fn find_separator(text: Str) -> csv.Separator {
  separators: [csv.Separator; 4] = [',', ';', '\t', '|']
  separators.first_where(each => has_heading(text, each)) else csv.guess_separator(text)
}

fn find_column(heading: [Text], title: Str, line: Size) -> Size {
  if heading.count(cell => is_title(cell, title)) > 1 {
    fail csv.ParseError { line, kind: :duplicate_column }
  }

  heading.find_where(cell => is_title(cell, title))
    else fail ListError { line, problem: :missing_column }
}

fn parse_variety(row: [Text], columns: Columns, line: Size) -> Variety {
  name = unicode.trim(row[columns.name])
  if name.is_empty() { fail ListError { line, problem: :blank_name } }
  if name.chars.any(c => c == '\t' or c == '\n' or c.is_unsafe_to_print()) {
    fail ListError { line, problem: :unprintable }
  }

  number = unicode.trim(row[columns.seeds]).parse_digits(10)
    else fail ListError { line, problem: :bad_seeds }
  seeds = Size.of(number) else fail ListError { line, problem: :bad_seeds }
  is_reference = parse_yes_or_no(unicode.trim(row[columns.reference]).lower_ascii())
    else fail ListError { line, problem: :bad_reference }
  Variety { name, seeds, is_reference }
}

// Reads a spreadsheet's CSV. Other columns, and rows with nothing in them, are ignored.
pub fn parse(text: Str) -> List<Variety> {
  // A named_reader would refuse two of the other columns for having the same title.
  var reader = csv.reader(text, find_separator(text))
  if not reader.next() {
    fail ListError { line: reader.line, problem: :missing_column }
  }

  heading = copy reader.row
  columns = Columns {
    name: find_column(heading, "variety", reader.line),
    seeds: find_column(heading, "seeds", reader.line),
    reference: find_column(heading, "reference", reader.line),
  }

  var varieties = List<Variety>(), names = Set<Text>()
  while reader.next() {
    line = reader.line
    if reader.row.size != heading.size { fail csv.ParseError { line, kind: :wrong_cell_count } }
    if reader.row.all(cell => cell.is_blank()) { continue }
    variety = parse_variety(reader.row, columns, line)
    if not names.add(unicode.name_key(variety.name)) {
      fail ListError { line, problem: :repeated_name }
    }

    varieties.push(variety)
  }

  varieties
}
