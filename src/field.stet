// The field as the student drew it: its grid, its watered and dry ground, and its unusable spots.

pub type Treatment = watered | dry

pub table Treatment.other(self) -> Treatment {
  :watered => :dry
  :dry     => :watered
}

// What one cell of the grid is. An unusable spot still has a treatment, since water that falls on
// it reaches its neighbors all the same.
pub type Ground = usable(Treatment) | unusable(Treatment) | outside

pub table Ground.treatment(self) -> Treatment? {
  :usable(treatment) or :unusable(treatment) => treatment
  :outside                                   => none
}

// Both count from 0, at the top left. Whatever is printed counts from 1.
pub data Position { row: Size, column: Size }

pub type Field { pub readonly rows: List<List<Ground>>, pub readonly width: Size }
  claim every row in @rows { row.size == @width }

pub type FieldError =
  | empty
  | lone_cr(line: Int)
  | unknown_mark(line: Int, mark: Text)
  | uneven_row(line: Int, width: Int, expected: Int)

pub FieldError is Shown {
  fn text(self) -> LogLine {
    match self {
      :empty => "there are no rows of plots"
      :lone_cr(line) => "line {line}: a line has to end in LF or CRLF, and not in CR alone"
      :unknown_mark(line, mark) => "line {line}: expected W, D, w, d or a dot, but found {mark}"
      :uneven_row(line, width, expected) =>
        "line {line}: this row is {width} wide, but the first is {expected} wide"
    }
  }
}

table ground_of(mark: Char) -> Ground? {
  'W'  => :usable(:watered)
  'D'  => :usable(:dry)
  'w'  => :unusable(:watered)
  'd'  => :unusable(:dry)
  '.'  => :outside
  else => none
}

// The key to the drawing, as the README gives it.
spec fn mark_for(ground: Ground) -> Char {
  match ground {
    :usable(treatment) => if treatment == :watered { 'W' } else { 'D' }
    :unusable(treatment) => if treatment == :watered { 'w' } else { 'd' }
    :outside => '.'
  }
}

spec fn is_drawn_as(row: [Ground], marks: [Char]) -> Bool {
  row.size == marks.size and every column, ground in row { mark_for(ground) == marks[column] }
}

spec fn are_known(marks: [Char]) -> Bool {
  every mark in marks { mark is 'W' | 'D' | 'w' | 'd' | '.' }
}

// What's on a line, without its comment and its spaces.
spec fn marks_on(line: Str) -> [Char] {
  line.cut('#').0.trim().chars.remaining().filter(mark => mark != ' ')
}

pub spec fn drawn_rows(lines: [Str]) -> [List<Char>] {
  lines.map(line => marks_on(line)).filter(marks => marks.size > 0)
}

spec fn is_grid(drawn: [List<Char>]) -> Bool {
  drawn.size > 0 and every marks in drawn { are_known(marks) and marks.size == drawn[0].size }
}

// An editor may show a lone CR as a line break, so what follows one could be meant as a row.
spec fn are_unbroken(lines: [Str]) -> Bool {
  every line in lines { not line.trim().has('\r') }
}

pub fn read_marks(line: Str) -> List<Char> {
  line.cut('#').0.trim().char_list().filter(mark => mark != ' ')
}

fn parse_row(marks: [Char], line: Int) -> List<Ground> {
  claim succeeds == are_known(marks)
  claim if succeeds { is_drawn_as(result, marks) }

  var row = List<Ground>()
  for mark in marks {
    row.push(ground_of(mark) else fail FieldError.unknown_mark(line, "{mark}"))
  }

  row
}

// Reads a drawing that has a line for each row of plots, and a mark for each plot.
pub fn parse(drawing: Str) -> Field {
  spec drawn = drawn_rows(drawing.lines())
  claim succeeds == (is_grid(drawn) and are_unbroken(drawing.lines()))
  claim if succeeds {
    result.rows.size == drawn.size and every at, row in result.rows { is_drawn_as(row, drawn[at]) }
  }

  lines = drawing.lines()
  var rows = List<List<Ground>>(), width: Size = 0
  for index, line in lines {
    spec done = drawn_rows(lines[..index])

    invariant rows.size == done.size and every at, each in rows { is_drawn_as(each, done[at]) }
    invariant rows.is_empty() or (drawn.size > 0 and width == drawn[0].size)
    invariant every each in done { are_known(each) and each.size == width }

    prove drawn == drawn_rows(lines[..index + 1]) + drawn_rows(lines[index + 1..])
    prove if marks_on(line).size > 0 {
      drawn.size > done.size and drawn[done.size] == marks_on(line)
    }

    if line.trim().has('\r') { fail FieldError.lone_cr(index + 1) }
    row = parse_row(read_marks(line), index + 1)
    if row.is_empty() { continue }
    if rows.is_empty() { width = row.size }
    if row.size != width { fail FieldError.uneven_row(index + 1, row.size, width) }
    rows.push(row)
  }

  if rows.is_empty() { fail FieldError.empty }
  Field { rows, width }
}

pub fn Field.has(self, at: Position) -> Bool { at.row < @rows.size and at.column < @width }

pub fn Field.ground(self, at: Position) -> Ground {
  require @has(at)

  @rows[at.row][at.column]
}

// How many plots are kept clear between a trial plot and the other treatment's ground.
pub type Buffer = Int where 1 <= it <= 1 << 56

// Whether any of the treatment's ground is within this many plots, diagonals included.
fn Field.is_near(self, at: Position, treatment: Treatment, buffer: Buffer) -> Bool {
  for row in max(at.row - buffer, 0)..min(at.row + buffer + 1, @rows.size) {
    for column in max(at.column - buffer, 0)..min(at.column + buffer + 1, @width) {
      if @rows[row][column].treatment() == treatment { return true }
    }
  }

  false
}

// Whether the trial can use this plot for this treatment.
pub spec fn Field.suits(self, at: Position, treatment: Treatment, buffer: Int) -> Bool {
  at.row < @rows.size
    and at.column < @rows[at.row].size
    and @rows[at.row][at.column] == :usable(treatment)
    and every row in 0..@rows.size {
      every column in 0..@rows[row].size {
        if (row - at.row).abs() <= buffer and (column - at.column).abs() <= buffer {
          match @rows[row][column] {
            :usable(nearby) | :unusable(nearby) => nearby == treatment
            :outside => true
          }
        }
      }
    }
}

// Returns the treatment that the trial can use this plot for, or none if it's a buffer or unusable.
pub fn Field.trial_treatment(self, at: Position, buffer: Buffer) -> Treatment? {
  claim every treatment: Treatment { (result == treatment) == @suits(at, treatment, buffer) }

  if not @has(at) { return none }
  :usable(treatment) = @ground(at) else return none
  if @is_near(at, treatment.other(), buffer) { none } else { treatment }
}
