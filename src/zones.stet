// The irrigation zones, as the student drew them over the field with a letter for each.

import ./field { Field, Position, Treatment }

pub data Zone { letter: Char, treatment: Treatment }

// While a trial is planned, a zone goes by its place among those of its treatment that have room
// for a block, in letter order.
pub type ZoneIndex = Size

pub type Zones {
  letters: Map<Position, Char>,  // for the field's usable plots only
  pub readonly all: List<Zone>,  // in letter order
}

pub fn Zones.letter_at(self, at: Position) -> Char? { @letters.get(at) }

pub type ZonesError =
  | lone_cr(line: Int)
  | unknown_mark(line: Int, mark: Text)
  | wrong_width(line: Int, width: Int, expected: Int)
  | wrong_height(height: Int, expected: Int)
  | no_letter(row: Int, column: Int)
  | both_treatments(letter: Text)

pub ZonesError is Shown {
  fn text(self) -> LogLine {
    match self {
      :lone_cr(line) => "{field.FieldError.lone_cr(line)}"
      :unknown_mark(line, mark) =>
        "line {line}: expected a capital from A to Z or a dot, but found {mark}"
      :wrong_width(line, width, expected) =>
        "line {line}: this row is {width} wide, but the field is {expected} wide"
      :wrong_height(height, expected) =>
        "the number of rows is {height}, but the field has {expected}"
      :no_letter(row, column) => "the plot at row {row}, column {column} needs a zone's letter"
      :both_treatments(letter) => "zone {letter} has both watered and dry plots"
    }
  }
}

// Returns the marks in each row.
fn read_rows(drawing: Str, width: Size) -> List<List<Char>> {
  claim if succeeds {
    result == field.drawn_rows(drawing.lines()) and every marks in result { marks.size == width }
  }

  lines = drawing.lines()
  var rows = List<List<Char>>()
  for index, line in lines {
    invariant rows == field.drawn_rows(lines[..index])

    if line.trim().has('\r') { fail ZonesError.lone_cr(index + 1) }
    marks = field.read_marks(line)
    if marks.is_empty() { continue }
    if marks.first_where(each => each is not 'A'..='Z' | '.') is some(mark) {
      fail ZonesError.unknown_mark(index + 1, "{mark}")
    }

    if marks.size != width { fail ZonesError.wrong_width(index + 1, marks.size, width) }
    rows.push(marks)
  }

  rows
}

spec fn is_usable(ground: Field, at: Position) -> Bool {
  at.row < ground.rows.size
    and at.column < ground.rows[at.row].size
    and ground.rows[at.row][at.column] is :usable(_)
}

spec fn has_letter(drawn: [List<Char>], at: Position, letter: Char) -> Bool {
  at.row < drawn.size
    and at.column < drawn[at.row].size
    and drawn[at.row][at.column] == letter
    and letter != '.'
}

// Reads a drawing that has the field's shape, and a letter over each usable plot.
pub fn parse(drawing: Str, ground: Field) -> Zones {
  claim if succeeds {
    every at: Position {
      if result.letter_at(at) is some(letter) {
        is_usable(ground, at) and has_letter(field.drawn_rows(drawing.lines()), at, letter)
      }
    }
  }

  rows = read_rows(drawing, ground.width)
  if rows.size != ground.rows.size { fail ZonesError.wrong_height(rows.size, ground.rows.size) }

  var letters = Map<Position, Char>(), treatments = Map<Char, Treatment>()
  for row, marks in rows {
    for column, mark in marks {
      at = Position { row, column }
      :usable(treatment) = ground.ground(at) else continue
      if mark == '.' { fail ZonesError.no_letter(row + 1, column + 1) }
      if treatments.get_or_insert(mark, treatment) != treatment {
        fail ZonesError.both_treatments("{mark}")
      }

      letters[at] = mark
    }
  }

  all = treatments.map((letter, treatment) => Zone { letter, treatment })
  Zones { letters, all: all.sorted_by(zone => zone.letter) }
}
