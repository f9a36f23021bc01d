test "the usual ways to write a number are read" {
  for (text, number) in [
    ("12", 12.0), ("12.5", 12.5), ("12,5", 12.5), (".312", 0.312), ("0,125", 0.125),
    ("1,234", 1234.0), ("1,234.5", 1234.5), ("1.234,5", 1234.5), ("1 234", 1234.0),
    ("85%", 85.0), ("85.5 %", 85.5), ("+3", 3.0), ("-3", -3.0), ("−3", -3.0),
  ] {
    expect read(text, :point) == number
    expect is_ambiguous(text) == (text == "1,234")
  }
}

test "the mark settles a number that could be read either way, and no other" {
  for (text, with_points, with_commas) in [
    ("1.234", 1.234, 1234.0), ("1,250", 1250.0, 1.25), ("-100.500", -100.5, -100_500.0),
    ("1.234.567", 1_234_567.0, 1_234_567.0), ("1,234,567", 1_234_567.0, 1_234_567.0),
    ("0.125", 0.125, 0.125), ("1234,567", 1234.567, 1234.567),
  ] {
    expect (read(text, :point), read(text, :comma)) == (with_points, with_commas)
  }
}

test "other text isn't a number" {
  expect read(
    each("", ".", "-", "12x", "1e5", "inf", "NaN", "1.2.3", "24-113", "--3"),
    each(Mark.point, Mark.comma),
  ) is none
}

test "minutes are whole, and a point in them may separate thousands" {
  expect read_minutes(each("2,430", "2.430", "2430'", "2429.6")) == 2430
  expect read_minutes(each("-5", "ninety", "")) is none
}

test "any text can be tried" (cell: Text) {
  _ = read(cell, :point)
  _ = read(cell, :comma)
  _ = read_minutes(cell)
}

type Piece = one | twelve | zero | three_digits | point | comma | minus | percent

test "a cell is called ambiguous just when the mark changes it" (pieces: List<Piece>) {
  texts = ["1", "12", "0", "250", ".", ",", "-", "%"]
  cell = pieces.first_items(6).map(piece => Text(texts[Int(piece)])).join("")
  expect is_ambiguous(cell) == (read(cell, :point) != read(cell, :comma))
}
