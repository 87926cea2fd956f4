import csv
import random
import ./examples { one_of }

const heading = "variety,seeds,reference\n"

test "a list is read as a spreadsheet saves it" {
  text =
    "\u{feff}Seeds;Origin; Variety ;Reference\r\n40;Peru;Añil, early;\r\n;;;\r\n 0 ;;B73;YES\r\n"
  expect parse(text) == [
    Variety { name: "Añil, early", seeds: 40 },
    Variety { name: "B73", seeds: 0, is_reference: true },
  ]
}

test "a mistake in the list is refused with its line" {
  expect parse("") fails ListError { line: 1, problem: :missing_column }
  expect parse("variety,seeds,check\n") fails ListError { line: 1, problem: :missing_column }
  expect parse(heading + " ,4,") fails ListError { line: 2, problem: :blank_name }
  expect parse(heading + "\"a\nb\",4,") fails ListError { line: 2, problem: :unprintable }
  expect parse(heading + "a\u{1b},4,") fails ListError { line: 2, problem: :unprintable }
  expect parse(heading + "Oro,4,\noro ,9,") fails ListError { line: 3, problem: :repeated_name }
  expect parse(heading + "a,4,maybe") fails ListError { line: 2, problem: :bad_reference }
  expect parse(heading + "a,4,\nb,1,200,") fails csv.ParseError { line: 3, kind: :wrong_cell_count }
}

test "a pasted name isn't a new variety for a character that can't be seen" {
  again = each("PI 1\u{200b}", "\u{feff}PI 1", "PI\u{a0}1")
  expect parse(heading + "PI 1,40,\n{again},40,") fails ListError {
    line: 3,
    problem: :repeated_name,
  }
}

test "a name that can't be seen is no name" {
  expect parse(heading + "\u{200b},40,") fails ListError { line: 2, problem: :blank_name }
}

test "no space or invisible character in Unicode makes a name, or tells two apart" {
  for code in 0..=0x10ffff {
    c = Char.of(u32(code)) else continue
    if not (c.is_space() or unicode.is_default_ignorable(c)) { continue }
    for name in [
      "{c}",
      "{c}PI 1",
      "PI 1{c}",
      "PI {c}1",
      if c.is_space() { "PI{c}1" } else { "P{c}I 1" },
    ] {
      expect parse(heading + "PI 1,40,\n\"{name}\",40,") fails ListError { line: 3, .. }
    }
  }
}

test "no kind of dash tells two names apart, and each name is kept as it was typed" {
  dashes = "-\u{2010}\u{2011}\u{2012}\u{2013}\u{2014}\u{2015}\u{2212}".char_list()
  (one, another) = (each(dashes), each(dashes))
  names: List<Text> = ["PI{one}1{another}b", "PI{one}{another}1-b", "PI 1 b", "PI_1_b", "PI1b"]
  text = heading + names.map(name => "{name},4,\n").join("")
  expect parse(text).map(variety => variety.name) == names

  again = each("PI{another}1{one}b", " pi{another}\u{200b}1-B")
  expect parse(text + "{again},4,") fails ListError { line: 7, problem: :repeated_name }
}

test "a seed count is never guessed" {
  seeds = each("", "-1", "2.5", "1 200", "lots", "9000000000000000000", "99999999999999999999")
  expect parse(heading + "a,{seeds},") fails ListError { line: 2, problem: :bad_seeds }
}

test "an empty row is ignored, however many cells it has" {
  expect parse(heading + " \na,4,\n,,,,\n") == [Variety { name: "a", seeds: 4 }]
}

test "an empty row above the heading is ignored too" {
  expect parse(",,\n" + heading + "a,4,") == [Variety { name: "a", seeds: 4 }]
}

test "another column may be repeated, but not one of the three" {
  expect parse("notes,variety,seeds,reference,notes\nx,a,4,,y") == [Variety { name: "a", seeds: 4 }]
  expect parse("variety,seeds,reference,Seeds\na,4,,9") fails csv.ParseError {
    line: 1,
    kind: :duplicate_column,
  }
}

test "the heading is found despite a no-break space, or commas in a list that has semicolons" {
  text = each(
    "variety\u{a0},seeds,reference\na,4,",
    "origin, year;notes;variety;seeds;grams;reference\nPeru, 2026;\"two\nlines\";a;4;1,5;",
  )
  expect parse(text) == [Variety { name: "a", seeds: 4 }]
}

test "rows that quote marks join are refused by their first line, before what follows from that" {
  with_notes = "variety,seeds,reference,\"origin, year\"\na,4,,\"two\nlines\"\n"
  rows = each(
    "b,4,,\"\nc,4,,\"",
    "b,4,,\"\n\nc,4,,\nd,4,,\"",
    "b,4,,\"\nc,4,,\"\nd,4,,\"",
    "b,4,\",\nc,4,,\"",
    "b,4,,\"from Niger\nearly, tall, red, sweet\"",
  )
  expect parse(with_notes + rows) fails ListError { line: 4, problem: :joined_rows }
  expect parse("\nvariety,seeds,reference,\"\na,4,,\"\nb,4,,") fails ListError {
    line: 2,
    problem: :joined_rows,
  }
}

test "a note is accepted if just one of its lines has as many separators as the heading" {
  text = each(
    "variety,seeds,reference,notes\na,4,,\"1,2,3,4\n1,2,3\n1;2;3;4\"",
    "notes;variety;seeds;reference\n\"1;2;3\n1,2,3,4\n\";a;4;",
  )
  expect parse(text) == [Variety { name: "a", seeds: 4 }]
}

fn draw_variety(number: Int, edit rng: random.Rng) -> Variety {
  stem = one_of(["", "PI-", "Añil, ", "a;b|", "\"Oro\" ", "越光", "#", "=", "yes "], edit rng)
  Variety {
    name: "{stem}{number}",
    seeds: rng.between(0, 1 << rng.between(0, 56)),
    is_reference: rng.chance(0.3),
  }
}

// The other columns hold what could pass for a seed count or a reference.
fn typed_cell(variety: Variety, column: Str, edit rng: random.Rng) -> Text {
  match column {
    "variety" => variety.name
    "seeds" => one_of(["", "0"], edit rng) + "{variety.seeds}"
    "reference" if variety.is_reference => one_of(["yes", "Yes", "YES"], edit rng)
    "reference" => one_of(["", "no", "NO"], edit rng)
    else => one_of(["", "77", "yes", "1,5", "dry; late", "two\nlines"], edit rng)
  }
}

fn typed_row(cells: [Text], separator: Str, edit rng: random.Rng) -> Text {
  var typed = List<Text>()
  for text in cells {
    padded = one_of(["", "", " "], edit rng) + text + one_of(["", "", " ", "\u{a0}"], edit rng)
    needs_quotes = text.contains(separator) or text.contains("\"") or text.contains("\n")
    quoted = "\"" + padded.replace("\"", "\"\"") + "\""
    typed.push(if needs_quotes or rng.chance(0.2) { quoted } else { padded })
  }

  typed.join(separator) + one_of(["\n", "\r\n"], edit rng)
}

// There are usually none.
fn empty_rows(separator: Str, edit rng: random.Rng) -> Text {
  var text = ""
  while rng.chance(0.2) {
    text.add(typed_row(List.filled(rng.below(8), ""), separator, edit rng))
  }

  text
}

test "any list reads back however it's saved, and a bad last row is found by its line" (seed: Int) {
  var rng = random.new(seed), columns: List<Text> = ["variety", "seeds", "reference"]
  for _ in 0..rng.below(4) {
    columns.push(one_of(["", "notes", "seeds 2026", "origin, year"], edit rng))
  }

  rng.shuffle(edit columns)
  separator = one_of([",", ";", "\t"], edit rng)
  titles = columns.map(column => one_of([column, column.upper_ascii()], edit rng))
  var text = one_of(["", "\u{feff}"], edit rng) + empty_rows(separator, edit rng)
  text.add(typed_row(titles, separator, edit rng))
  listed = List.filled_by(rng.below(1 << rng.between(0, 8)), index => draw_variety(index, edit rng))
  for variety in listed {
    text.add(empty_rows(separator, edit rng))
    cells = columns.map(column => typed_cell(variety, column, edit rng))
    text.add(typed_row(cells, separator, edit rng))
  }

  text.add(empty_rows(separator, edit rng))
  expect parse(text) == listed

  again = rng.choice(listed) else return
  cells = columns.map(column => typed_cell(again, column, edit rng).upper_ascii())
  expect parse(text + typed_row(cells, separator, edit rng)) fails ListError {
    line: text.count("\n") + 1,
    problem: :repeated_name,
  }
}

test "however quote marks stray into the rows, they're refused or no variety is lost" (seed: Int) {
  var rng = random.new(seed), columns: List<Text> = ["variety", "seeds", "reference", "notes"]
  if rng.chance(0.5) { columns.push("origin") }
  rng.shuffle(edit columns)
  separator = one_of([",", ";", "\t", "|"], edit rng)
  listed = List.filled_by(rng.between(1, 6), index => Variety { name: "v{index}", seeds: 4 })
  rows = listed.map(variety => columns.map(column => match column {
    "variety" => variety.name
    "seeds" => "{variety.seeds}"
    else => ""
  }))

  for _ in 0..50 {
    var typed = copy rows
    likeliest = rng.below(columns.size)
    for _ in 0..rng.between(1, 4) {
      column = if rng.chance(0.8) { likeliest } else { rng.below(columns.size) }
      edit cell = typed[rng.below(typed.size)][column]
      cell = one_of(["\"", "\"{cell}", "{cell}\""], edit rng)
    }

    lines = ([columns] + typed).map(cells => cells.join(separator))
    varieties = parse(lines.join(one_of(["\n", "\r\n"], edit rng))) catch _ { continue }
    for variety in listed {
      is_named = lines.any(line => line.contains(variety.name))
      expect varieties.any(each => each.name.contains(variety.name)) == is_named
    }
  }
}
