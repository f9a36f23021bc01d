// The name that a player is shown by, such as "Danilo (1991) (7)". That's his own name, then his
// birth, then his id, and he only has the brackets that it takes to tell him from a namesake.
//
// What counts as a namesake differs on purpose:
// - A player in the tables gets a bracket if two rows of his name differ in it (namesakes.stet).
// - A kept player has no rows, so he gets his birth if anyone has his name, this year or last. He
//   keeps the id that last year's list showed (absentees.stet).
// - A waiting override always shows its birth, since a namesake may be in the tables.
//
// A bracket can also be typed, as in "Bo (GK)", so one is only taken off if something confirms it.
import ./spelling { year_in }

pub fn put_together(name: Str, birth: Str? = none, id: Str? = none) -> Text {
  var shown = Text(name)
  if birth is some(tag) { shown.add(bracket(tag)) }
  if id is some(tag) { shown.add(bracket(tag)) }
  shown
}

fn bracket(tag: Str) -> Text { " ({tag})" }

// What's shown of a Born cell: its year, unless it takes dates to tell his name's players apart.
pub fn birth_shown(born: Str, is_by_date: Bool) -> Str {
  if is_by_date { born } else { year_in(born) }
}

// A name as it was once shown, which may have his date or his year already.
pub fn with_birth(shown: Str, year: Str, date: Text?) -> Text {
  born = date else year
  if shown.contains(bracket(born)) or shown.contains(bracket(year)) { return shown }
  put_together(shown, birth: born)
}

// Takes off the bracket that has this Born cell, or its year. Both are as written, or both keys.
pub fn without_birth(shown: Str, born: Str) -> Text {
  shown.replace(bracket(born), "").replace(bracket(year_in(born)), "")
}

// The first bracket, if it looks like a birth. An id may have four digits too.
pub fn birth_in(shown: Str) -> Text? {
  (tag, _) = (try shown.cut_text(" (").1).cut(')')
  if 1800 <= (try year_in(tag).to_int()) < 2100 { tag } else { none }
}

// The name before a bracket that ends it, and what's in that bracket, which may be his id.
pub fn cut_last_bracket(shown: Str) -> (Str, Str)? {
  (name, tag) = (try shown.strip_suffix(")")).cut_last('(')
  (try name.strip_suffix(" "), try tag)
}

test "a name that's put together comes apart again" {
  born = "1991-05-03"
  birth = birth_shown(born, each(false, true))
  shown = put_together("Danilo", birth: birth, id: "7")
  expect shown == "Danilo ({birth}) (7)" and birth_in(shown) == birth
  expect cut_last_bracket(without_birth(shown, born)) == ("Danilo", "7")
  expect with_birth(shown, "1991", born) == shown
}

test "a bracket that was typed stays" {
  expect birth_in(each("Bo (GK)", "Bo (1234)", "Bo(1991)")) is none
  expect without_birth("Bo (2001)", "1991") == "Bo (2001)"
  expect with_birth("Bo (GK)", "1991", none) == "Bo (GK) (1991)"
}
