import csv

const heading = "variety,seeds,reference\n"

test "a list is read as a spreadsheet saves it" {
  text =
    "\u{feff}Seeds;Origin; Variety ;Reference\r\n40;Peru;Añil, early;\r\n;;;\r\n 0 ;;B73;YES\r\n"
  expect parse(text) == [
    Variety { name: "Añil, early", seeds: 40 },
    Variety { name: "B73", seeds: 0, is_reference: true },
  ]
}

test "a mistake in the list is refused with its line" {
  expect parse("") fails ListError { line: 1, problem: :missing_column }
  expect parse("variety,seeds,check\n") fails ListError { line: 1, problem: :missing_column }
  expect parse(heading + " ,4,") fails ListError { line: 2, problem: :blank_name }
  expect parse(heading + "\"a\nb\",4,") fails ListError { line: 2, problem: :unprintable }
  expect parse(heading + "a\u{1b},4,") fails ListError { line: 2, problem: :unprintable }
  expect parse(heading + "Oro,4,\noro ,9,") fails ListError { line: 3, problem: :repeated_name }
  expect parse(heading + "a,4,maybe") fails ListError { line: 2, problem: :bad_reference }
  expect parse(heading + "a,4,\nb,1,200,") fails csv.ParseError { line: 3, kind: :wrong_cell_count }
}

test "a seed count is never guessed" {
  seeds = each("", "-1", "2.5", "1 200", "lots", "9000000000000000000", "99999999999999999999")
  expect parse(heading + "a,{seeds},") fails ListError { line: 2, problem: :bad_seeds }
}
