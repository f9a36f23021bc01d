// Numbers as they're written in tables of statistics.
import unicode

// Whether a cell has nothing to read. Under a statistic, a dash may still stand for 0.
pub fn is_missing(cell: Str) -> Bool {
  is_dash(cell) or unicode.name_key(cell) is "" | "n/a" | "na" | "?"
}

pub fn is_dash(cell: Str) -> Bool { cell is "-" | "–" | "—" }

// Whether a column is written the continental way, in which 1.234 is over a thousand and 1,250 is
// not. One such cell can't say, so this looks for a "12,5", or for a "980" beside the "1.234".
pub fn has_decimal_commas(cells: [Str]) -> Bool {
  dotted = cells.filter(cell => cell.has('.'))
  cells.any(
    cell => cell.has(',') and read(cell) is not none and not is_grouped(cell.cut('.').0, ',')
  )
    or (dotted.all(cell => is_grouped(cell, '.'))
      and not cells.any(cell => cell.has(','))
      and cells.any(cell => cell.size == 3 and cell.parse_digits(10) is not none))
}

// Reads a cell of a column for which `has_decimal_commas` is true.
pub fn read_continental(cell: Str) -> F64? {
  ungrouped = if is_grouped(cell.cut(',').0, '.') { cell.replace(".", "") } else { Text(cell) }
  read(ungrouped.replace(",", "."))
}

// Reads "1,234", "12.5", "12,5", ".312", "85%" and "-3".
pub fn read(cell: Str) -> F64? {
  bare = without_spaces(cell).replace("−", "-")
  signed = bare.strip_suffix("%") else bare[..]
  if signed.strip_prefix("-") is some(digits) { return -(try unsigned(digits)) }
  unsigned(signed.strip_prefix("+") else signed)
}

// Nobody counts thousandths of a minute, so here "2.430" is a German 2,430.
pub fn read_minutes(cell: Str) -> Int? {
  bare = without_spaces(cell).replace("'", "")
  minutes = try unsigned(if is_grouped(bare, '.') { bare.replace(".", "") } else { copy bare })
  minutes.round().to_int()
}

fn without_spaces(cell: Str) -> Text {
  cell.replace(" ", "").replace("\u{a0}", "").replace("\u{202f}", "")
}

fn unsigned(text: Str) -> F64? {
  (whole, _) = text.cut('.')
  (before_comma, _) = text.cut_last(',')
  plain = if is_grouped(whole, ',') {
    text.replace(",", "")
  } else if text.has(',') and is_grouped(before_comma, '.') {
    text.replace(".", "").replace(",", ".")
  } else {
    text.replace(",", ".")
  }

  if not plain.bytes.all(byte => byte is '0'..='9' | '.') { return none }
  plain.to_float()
}

// Whether `mark` separates thousands, as the commas do in 1,234,567 but not in 0,125 or 12,5.
fn is_grouped(text: Str, mark: Ascii) -> Bool {
  groups = text.split(mark).list()
  groups.size > 1
    and 1 <= groups[0].size <= 3
    and not groups[0].starts_with("0")
    and groups[1..].all(group => group.size == 3)
}
