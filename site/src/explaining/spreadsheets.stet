// The ratings as CSV files.
import csv
import ../rules/ratings { Rated, Ratings }
import ../rules/recipe { Recipe }
import ./story { story }

const headings: List<Text> = [
  "Player", "Position", "Club", "League", "Minutes", "Rating", "Calculated", "Last year",
  "Change", "Explanation", "Born",
]

// A row for everyone, from the highest rating down.
pub fn of_ratings(ratings: Ratings, recipe: Recipe) -> Text {
  rows = ratings.players.map(rated => {
    explained(rated, ratings, recipe)
      + [rated.season.map(season => "{season.grade.rating}") else ""]
  })

  for_excel(headings + [Text("Season rating")], rows)
}

// A row for everyone who moved, with the largest change first.
pub fn of_changes(ratings: Ratings, recipe: Recipe) -> Text {
  for_excel(headings, ratings.movers().map(rated => explained(rated, ratings, recipe)))
}

fn explained(rated: Rated, ratings: Ratings, recipe: Recipe) -> List<Text> {
  player = rated.player
  [
    player.name,
    player.position.name,
    player.clubs(),
    player.leagues(),
    "{player.stints.minutes()}",
    "{rated.rating}",
    "{rated.calculated}",
    rated.last_year.map(rating => "{rating}") else "",
    rated.change().map(change => "{change}") else "",
    story(rated, ratings.groups, recipe).join(" "),
    player.identity.born() else "",
  ]
}

fn for_excel(header: [Text], rows: [List<Text>]) -> Text {
  var sheet = csv.Writer.for_people(',')
  sheet.write_row(header)
  for row in rows { sheet.write_row(row) }

  // Without this mark, Excel misreads accents.
  "\u{feff}{sheet.take_text()}"
}

// Just what next year needs to compare with these players, and to keep those who miss it.
pub fn bare(players: [Rated]) -> Text {
  var sheet = csv.Writer.for_people(',', line_ending: :lf)
  sheet.write_row(["Player", "Born", "ID", "Position", "Minutes", "Rating"])
  for rated in players {
    player = rated.player
    sheet.write_row([
      player.name,
      player.identity.born() else "",
      player.identity.id else "",
      player.position.name,
      "{player.stints.minutes()}",
      "{rated.rating}",
    ])
  }

  sheet.take_text()
}
