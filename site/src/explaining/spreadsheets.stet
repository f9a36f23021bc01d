// The ratings as CSV files.
import csv
import ../rules/ratings { Rated, Ratings }
import ../rules/recipe { Recipe }
import ./story { story }

// A row for each of `players`, in their order.
pub fn explained(players: [Rated], ratings: Ratings, recipe: Recipe) -> Text {
  var sheet = csv.Writer.for_people(',')
  sheet.write_row([
    "Player", "Position", "Club", "League", "Minutes", "Rating", "Calculated", "Last year",
    "Change", "Explanation", "Born",
  ])
  for rated in players {
    player = rated.player
    sheet.write_row([
      player.name,
      player.position.name,
      player.clubs(),
      player.leagues(),
      "{player.stints.minutes()}",
      "{rated.rating}",
      "{rated.calculated}",
      rated.last_year.map(rating => "{rating}") else "",
      rated.change().map(change => "{change}") else "",
      story(rated, ratings.groups[rated.group], recipe).join(" "),
      player.identity.born() else "",
    ])
  }

  // Without this mark, Excel misreads accents.
  "\u{feff}{sheet.take_text()}"
}

// Just the players and their ratings, to compare with next year.
pub fn bare(players: [Rated]) -> Text {
  var sheet = csv.Writer.for_people(',', line_ending: :lf)
  sheet.write_row(["Player", "Born", "Rating"])
  for rated in players {
    sheet.write_row([rated.player.name, rated.player.identity.born() else "", "{rated.rating}"])
  }

  sheet.take_text()
}
