import random
import ./examples { one_of }

test "each mark is read, and spaces, comments and blank lines aren't plots" {
  field = parse("\u{feff}# north\r\nW w .\r\n\r\nDdD  # the gate\r\n")
  expect field.width == 3 and field.rows.size == 2
  expect field.rows[0] == [:usable(:watered), :unusable(:watered), :outside]
  expect field.rows[1] == [:usable(:dry), :unusable(:dry), :usable(:dry)]
}

test "a mistake in the drawing is refused with its line" {
  expect parse("# nothing\n\n") fails :empty
  expect parse("WW\n\nWx") fails :unknown_mark(3, "x")
  expect parse("WW\nDDD") fails :uneven_row(2, 3, 2)
  expect parse("WW\nD") fails :uneven_row(2, 1, 2)
}

test "a row isn't lost in the comment before it when a lone CR ends that line" {
  expect parse("DD\nDD # by the pump\rww\n..\nWW\n") fails :lone_cr(2)
}

const key: List<(Ground, Text)> = [
  (:usable(:watered), "W"),
  (:usable(:dry), "D"),
  (:unusable(:watered), "w"),
  (:unusable(:dry), "d"),
  (:outside, "."),
]

test "any field reads back however it's typed, and a bad last row is found by its line" (
  seed: Int,
) {
  var rng = random.new(seed), rows = List<List<Ground>>()
  var drawing = one_of(["", "\u{feff}"], edit rng)
  (width, newline) = (rng.between(1, 30), one_of(["\n", "\r\n"], edit rng))
  for _ in 0..rng.between(1, 50) {
    if rng.chance(0.2) {
      drawing.add(one_of(["", " \t", "# WWDD", " #"], edit rng) + newline)
    }

    var row = List<Ground>()
    for _ in 0..width {
      (ground, mark) = key[rng.below(key.size)]
      row.push(ground)
      drawing.add(one_of(["", " ", "  "], edit rng) + mark)
    }

    rows.push(row)
    drawing.add(one_of(["", " ", "\t", "#W", " # D. # añil"], edit rng) + newline)
  }

  expect parse(drawing).rows == rows and parse(drawing.trim_end()).rows == rows

  line = drawing.count("\n") + 1
  expect parse(drawing + "W".repeat(width + 1)) fails FieldError.uneven_row(line, width + 1, width)
  expect parse(drawing + "W".repeat(width - 1) + "é") fails FieldError.unknown_mark(line, "é")
}

// Draws the plots that the trial can use, with a dash for each of the others.
fn trial_plots(drawing: Str, buffer: Buffer) -> Text {
  field = parse(drawing.replace("/", "\n"))
  var drawn = ""
  for row in 0..field.rows.size {
    if row > 0 { drawn.add("/") }
    for column in 0..field.width {
      drawn.add(match field.trial_treatment(Position { row, column }, buffer) {
        some(:watered) => "W"
        some(:dry) => "D"
        none => "-"
      })
    }
  }

  drawn
}

test trial_plots {
  "WW/WW/DD/DD", 1     => "WW/--/--/DD"
  "WWWDDD", 1          => "WW--DD"
  "WWWDDD", 2          => "W----D"
  "WWWDDD", 1 << 56    => "------"
  "WwW.DdD", 1         => "W-W-D-D"          // A track is buffer enough.
  "WWW/www/DDD/DDD", 1 => "WWW/---/---/DDD"  // Unusable ground is still wet.
  "DDD/DDD/DDW", 1     => "DDD/D--/D--"
}
