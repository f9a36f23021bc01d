// Reads last year's ratings, from any table that has players and ratings. An export will do.
import csv
import unicode
import ../rules/curve { Rating }
import ./grid { Grid, Unreadable }

// The ratings go by the players' keys.
pub data LastYear { ratings: Map<Text, Rating> = Map(), notes: List<Text> = [] }

pub fn LastYear.read(text: Str) -> LastYear {
  table = Grid.read(text)
  (player_at, rating_at) = (table.required(:player), table.required(:rating))
  var found = LastYear { notes: table.notes }
  for line in table.lines {
    (name, cell) = (csv.unescape_formula(line.cell(player_at)), line.cell(rating_at))
    rating = rating_in(cell) else {
      found.notes.push("Line {line.number} is left out, because “{cell}” isn't a whole rating.")
      continue
    }

    key = unicode.name_key(name)
    if found.ratings.has(key) {
      found.notes.push("Line {line.number} is left out, because {name} is listed already.")
    } else {
      found.ratings[key] = rating
    }
  }

  if found.ratings.is_empty() {
    fail Unreadable { reason: "There are no ratings below the header." }
  }

  found
}

fn rating_in(cell: Str) -> Rating? { Rating.of(try cell.to_int()) }

test "ratings are found by name, and odd lines get a note" {
  found = LastYear.read("Name\tClub\tOVR\nAda ROE\tAsh\t71\nBo\tElm\t6.5\nada roe\tElm\t40")
  expect found.ratings.keys() == ["ada roe"] and found.ratings.get("ada roe") == 71
  expect found.notes == [
    "Line 3 is left out, because “6.5” isn't a whole rating.",
    "Line 4 is left out, because ada roe is listed already.",
  ]
}
