test "each mark is read, and spaces, comments and blank lines aren't plots" {
  field = parse("\u{feff}# north\r\nW w .\r\n\r\nDdD  # the gate\r\n")
  expect field.width == 3 and field.rows.size == 2
  expect field.rows[0] == [:usable(:watered), :unusable(:watered), :outside]
  expect field.rows[1] == [:usable(:dry), :unusable(:dry), :usable(:dry)]
}

test "a mistake in the drawing is refused with its line" {
  expect parse("# nothing\n\n") fails :empty
  expect parse("WW\n\nWx") fails :unknown_mark(3, "x")
  expect parse("WW\nDDD") fails :uneven_row(2, 3, 2)
  expect parse("WW\nD") fails :uneven_row(2, 1, 2)
}
