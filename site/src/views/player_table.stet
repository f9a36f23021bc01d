// Every player's rating, in a table to search, filter and sort.
import fields
import icons { Icon }
import extra/data_table { DataTable, column }
import ../desk
import ../explaining/story { clubs_or_absence }
import ../rules/ratings { Rated }
import ./marks { ChangeMark, RatingBadge }
import ./player_sheet { PlayerLink }

data Line {
  key: Text,
  name: Text,
  clubs: Text,
  position: Text,
  leagues: List<Text>,
  minutes: Int,
  change: Int?,
  rating: Int,
  is_overridden: Bool,
}

Line is fields.Fields

fn line_of(rated: Rated) -> Line {
  player = rated.player
  Line {
    key: player.key,
    name: player.name,
    clubs: clubs_or_absence(rated),
    position: player.position.name,
    leagues: player.league_names(),
    minutes: player.stints.minutes(),
    change: rated.change(),
    rating: rated.rating,
    is_overridden: rated.override is not none,
  }
}

pub view PlayerTable() {
  live columns = [
    column("name", "Player", also_shows: ["clubs"]),
    column("rating", "Rating", cell_class: "card-top", searchable: false),
    column("change", "Change", searchable: false),
    column("position", "Position", filter: true),
    column("leagues", "League", filter: true),
    column("minutes", "Minutes", searchable: false),
  ]
  live lines = desk.ratings.players.map(line_of)
  live table = data_table.table(@lines, line => line.key, @columns, default_sort: "-rating")

  <DataTable table={@table} label="Ratings" class="players in-pane">
    view cell(line, field) {
      match field {
        "name" => {
          <PlayerLink class="row-link" player={line.key} name={line.name}/>
          <small class="clubs">{line.clubs}</small>
        }
        "rating" => {
          if line.is_overridden {
            <span class="pin" role="img" aria-label="Set by hand" data-tip="Set by hand">
              <Icon name={icons.pin}/>
            </span>
          }
          <RatingBadge rating={line.rating}/>
        }
        "change" => if line.change is some(change) {
          <ChangeMark change={change}/>
        } else {
          <span class="change">"new"</span>
        }
        "minutes" => <span class="minutes">{line.minutes.with_commas()}</span>
        else => "{@table.cell_text(line, field)}"
      }
    }
  </DataTable>
}
