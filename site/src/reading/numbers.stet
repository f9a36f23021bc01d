// Numbers as they're written in tables of statistics.
import unicode

// Whether a cell has nothing to read. Under a statistic, a dash may still stand for 0.
pub fn is_missing(cell: Str) -> Bool {
  is_dash(cell) or unicode.name_key(cell) is "" | "n/a" | "na" | "?"
}

pub fn is_dash(cell: Str) -> Bool { cell is "-" | "–" | "—" }

// What comes before a number's decimals. The other mark separates thousands.
pub table Mark | decimal: Ascii | thousands: Ascii {
  point        | '.'            | ','
  comma        | ','            | '.'
}

// Reads "1,234", "12.5", "12,5", ".312", "85%" and "-3". `mark` only matters to a cell that's
// ambiguous.
pub fn read(cell: Str, mark: Mark) -> F64? {
  (is_negative, digits) = sign_and_digits(cell)
  size = try unsigned(digits, mark)
  if is_negative { -size } else { size }
}

// No percentage runs to thousands, so here "71.429" and "71,429" are the same.
pub fn read_percentage(cell: Str) -> F64? {
  read(cell, if cell.has(',') { :comma } else { :point })
}

// Here "2.430" is a German 2,430, unless the column is known to have `decimals`.
pub fn read_minutes(cell: Str, decimals: Mark? = none) -> Int? {
  bare = bare_minutes(cell)
  minutes = try unsigned(bare, decimals else mark_of_minutes(bare) else :point)
  minutes.round().to_int()
}

// The mark before the decimals in a column of minutes, if it has them. No season has 245,333
// minutes, so cells such as "245.333" show it, provided that they outnumber those such as "2.430".
pub fn decimals_in_minutes(cells: [Str]) -> Mark? {
  Mark.all.first_where(mark => {
    marked = cells.filter(cell => cell.has(mark.decimal)).map(cell => bare_minutes(cell))
    marked.count(digits => digits.cut(mark.decimal).0.size >= 3)
      > marked.count(digits => digits.size == 5 and is_grouped(digits, mark.decimal))
  })
}

fn bare_minutes(cell: Str) -> Text { without_spaces(cell).replace("'", "") }

// Whether a cell such as "1.234" could be over a thousand, or just over one.
pub fn is_ambiguous(cell: Str) -> Bool {
  has_mark(cell) and own_mark(sign_and_digits(cell).1) is none and read(cell, :point) is not none
}

fn has_mark(cell: Str) -> Bool { cell.has('.') or cell.has(',') }

// How a table seems to be written: as most of its figures show, or else as its minutes do. The
// size of a figure is no guide, or going from 99 to 100 could change how the others are read.
pub fn guess_mark(figures: [Str], minutes: [Str]) -> Mark? {
  most_shown(figures.filter_map(cell => mark_of_figure(cell)))
    else decimals_in_minutes(minutes)
    else most_shown(minutes.filter_map(cell => mark_of_minutes(bare_minutes(cell))))
}

fn most_shown(marks: [Mark]) -> Mark? {
  if marks.is_empty() { return none }
  if 2 * marks.count(mark => mark == :comma) > marks.size { :comma } else { :point }
}

fn mark_of_figure(cell: Str) -> Mark? {
  if not has_mark(cell) or read(cell, :point) is none { return none }
  own_mark(sign_and_digits(cell).1)
}

fn mark_of_minutes(digits: Str) -> Mark? {
  if is_grouped(digits, '.') { return :comma }
  if is_grouped(digits, ',') { return :point }
  own_mark(digits)
}

// The mark that a number shows by itself, as "12,5" and "1.234.567" do, and "12" and "1.234" don't.
fn own_mark(digits: Str) -> Mark? {
  last = try digits.bytes.last_where(byte => byte is '.' | ',')
  (mark, other) = if last == '.' { (Mark.point, Mark.comma) } else { (Mark.comma, Mark.point) }
  if not is_grouped(digits, mark.decimal) { return mark }
  if digits.bytes.count(byte => byte == last) > 1 { other } else { none }
}

fn sign_and_digits(cell: Str) -> (Bool, Text) {
  bare = without_spaces(cell).replace("−", "-")
  signed = bare.strip_suffix("%") else bare[..]
  if signed.strip_prefix("-") is some(digits) { return (true, digits) }
  (false, signed.strip_prefix("+") else signed)
}

fn without_spaces(cell: Str) -> Text {
  cell.replace(" ", "").replace("\u{a0}", "").replace("\u{202f}", "")
}

fn unsigned(digits: Str, usual: Mark) -> F64? {
  mark = own_mark(digits) else usual
  (whole, decimals) = digits.cut(mark.decimal)
  ungrouped = if is_grouped(whole, mark.thousands) {
    whole.split(mark.thousands).list().join("")
  } else {
    Text(whole)
  }

  plain = "{ungrouped}.{decimals else ""}"
  if not plain.bytes.all(byte => byte is '0'..='9' | '.') { return none }
  plain.to_float()
}

// Whether `mark` separates thousands, as the commas do in 1,234,567 but not in 0,125 or 12,5.
fn is_grouped(text: Str, mark: Ascii) -> Bool {
  groups = text.split(mark).list()
  groups.size > 1
    and 1 <= groups[0].size <= 3
    and not groups[0].starts_with("0")
    and groups[1..].all(group => group.size == 3)
}
