// The field as the student drew it: its grid, irrigation zones and unusable spots.

pub type Treatment = watered | dry

pub table Treatment.other(self) -> Treatment {
  :watered => :dry
  :dry     => :watered
}

// What one cell of the grid is. An unusable spot still has a zone, since water that falls on it
// reaches its neighbors all the same.
pub type Ground = usable(Treatment) | unusable(Treatment) | outside

pub table Ground.zone(self) -> Treatment? {
  :usable(treatment) or :unusable(treatment) => treatment
  :outside                                   => none
}

// Both count from 0, at the top left. Whatever is printed counts from 1.
pub data Position { row: Size, column: Size }

pub type Field { pub readonly rows: List<List<Ground>>, pub readonly width: Size }
  claim every row in @rows { row.size == @width }

pub type FieldError =
  | empty
  | unknown_mark(line: Int, mark: Text)
  | uneven_row(line: Int, width: Int, expected: Int)

pub FieldError is Shown {
  fn text(self) -> LogLine {
    match self {
      :empty => "there are no rows of plots"
      :unknown_mark(line, mark) => "line {line}: expected W, D, w, d or a dot, but found {mark}"
      :uneven_row(line, width, expected) =>
        "line {line}: this row is {width} wide, but the first is {expected} wide"
    }
  }
}

table ground_of(mark: Char) -> Ground? {
  'W'  => :usable(:watered)
  'D'  => :usable(:dry)
  'w'  => :unusable(:watered)
  'd'  => :unusable(:dry)
  '.'  => :outside
  else => none
}

fn parse_row(marks: Str, line: Int) -> List<Ground> {
  var row = List<Ground>()
  for mark in marks.chars {
    if mark == ' ' { continue }
    row.push(ground_of(mark) else fail FieldError.unknown_mark(line, "{mark}"))
  }

  row
}

// Reads a drawing that has a line for each row of plots, and a mark for each plot.
pub fn parse(drawing: Str) -> Field {
  var rows = List<List<Ground>>(), width: Size = 0
  for index, line in drawing.trim_prefix("\u{feff}").lines() {
    (marks, _) = line.cut('#')
    row = parse_row(marks.trim(), index + 1)
    if row.is_empty() { continue }
    if rows.is_empty() { width = row.size }
    if row.size != width { fail FieldError.uneven_row(index + 1, row.size, width) }
    rows.push(row)
  }

  if rows.is_empty() { fail FieldError.empty }
  Field { rows, width }
}

pub fn Field.has(self, at: Position) -> Bool { at.row < @rows.size and at.column < @width }

pub fn Field.ground(self, at: Position) -> Ground {
  require @has(at)

  @rows[at.row][at.column]
}

// How many plots are kept clear between a trial plot and the other treatment's ground.
pub type Buffer = Int where 1 <= it <= 1 << 56

// Whether any of the treatment's ground is within this many plots, diagonals included.
fn Field.is_near(self, at: Position, treatment: Treatment, buffer: Buffer) -> Bool {
  for row in max(at.row - buffer, 0)..min(at.row + buffer + 1, @rows.size) {
    for column in max(at.column - buffer, 0)..min(at.column + buffer + 1, @width) {
      if @rows[row][column].zone() == treatment { return true }
    }
  }

  false
}

// Whether the trial can use this plot for this treatment.
pub spec fn Field.suits(self, at: Position, treatment: Treatment, buffer: Int) -> Bool {
  at.row < @rows.size
    and at.column < @rows[at.row].size
    and @rows[at.row][at.column] == :usable(treatment)
    and every row in 0..@rows.size {
      every column in 0..@rows[row].size {
        if (row - at.row).abs() <= buffer and (column - at.column).abs() <= buffer {
          match @rows[row][column] {
            :usable(zone) | :unusable(zone) => zone == treatment
            :outside => true
          }
        }
      }
    }
}

// Returns the treatment that the trial can use this plot for, or none if it's a buffer or unusable.
pub fn Field.trial_treatment(self, at: Position, buffer: Buffer) -> Treatment? {
  claim every treatment: Treatment { (result == treatment) == @suits(at, treatment, buffer) }

  if not @has(at) { return none }
  :usable(treatment) = @ground(at) else return none
  if @is_near(at, treatment.other(), buffer) { none } else { treatment }
}
