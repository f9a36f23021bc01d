// The ways in which a name or a birth can be written differently, and still be the same.
import unicode

// A name with one plain space for each run of spaces, of whatever kind.
pub fn tidy(name: Str) -> Text { unicode.words(name.replace("\u{200b}", " ")).join(" ") }

// The first four-digit number in a Born cell, or else the cell.
pub fn year_in(born: Str) -> Str {
  unicode.split_where(born, c => not c.is_digit()).first_where(part => part.size == 4) else born
}

// A Born cell that has more than its year.
pub fn date_in(born: Str) -> Text? {
  if year_in(born) == born { none } else { born }
}

expect ["1999", "3.5.1999", "12345 2001", "May 3, 1999 (2027)", "19990503", "'99"].map(
  born => Text(year_in(born))
) == ["1999", "1999", "2001", "1999", "19990503", "'99"]
