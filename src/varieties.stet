// The student's list of varieties, and how much seed she has of each.

import csv
import unicode

pub data Variety { name: Text, seeds: Size, is_reference: Bool = false }

pub table Problem | message: LogLine {
  missing_column  | "the heading needs the columns variety, seeds and reference"
  blank_name      | "the variety has no name"
  unprintable     | "the name has a line break or another control character"
  repeated_name   | "this variety is already in the list"
  bad_seeds       | "seeds must be a whole number, 0 or more, written with digits only"
  bad_reference   | "reference must be yes, no or empty"
}

pub data ListError { line: Int, problem: Problem }

pub ListError is Shown {
  fn text(self) -> LogLine { "line {@line}: {@problem.message}" }
}

table parse_yes_or_no(word: Str) -> Bool? {
  "yes"      => true
  "no" or "" => false
  else       => none
}

fn cell(reader: csv.Reader, column: Str) -> Text {
  unicode.trim(reader.get(column) else panic("the heading was checked"))
}

fn parse_variety(reader: csv.Reader) -> Variety {
  line = reader.line
  name = cell(reader, "variety")
  if name.is_empty() { fail ListError { line, problem: :blank_name } }
  if name.chars.any(c => c == '\t' or c == '\n' or c.is_unsafe_to_print()) {
    fail ListError { line, problem: :unprintable }
  }

  number = cell(reader, "seeds").parse_digits(10) else fail ListError { line, problem: :bad_seeds }
  seeds = Size.of(number) else fail ListError { line, problem: :bad_seeds }
  is_reference = parse_yes_or_no(cell(reader, "reference").lower_ascii())
    else fail ListError { line, problem: :bad_reference }
  Variety { name, seeds, is_reference }
}

// Reads a spreadsheet's CSV. Other columns, and rows with nothing in them, are ignored.
pub fn parse(text: Str) -> List<Variety> {
  var reader = csv.named_reader(text, csv.guess_separator(text))
  reader.rename_columns(name => name.trim().lower_ascii())
  if not ["variety", "seeds", "reference"].all(column => reader.names.has(column)) {
    fail ListError { line: reader.line, problem: :missing_column }
  }

  var varieties = List<Variety>(), names = Set<Text>()
  while reader.next() {
    if reader.row.all(each => each.is_blank()) { continue }
    variety = parse_variety(reader)
    if not names.add(unicode.name_key(variety.name)) {
      fail ListError { line: reader.line, problem: :repeated_name }
    }

    varieties.push(variety)
  }

  varieties
}
