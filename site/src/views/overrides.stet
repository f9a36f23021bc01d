// Ratings that are set by hand: the form for one player, and the list of them all.
import icons { Icon }
import ../desk
import ../rules/project { Override }
import ../rules/ratings { Rated }
import ./plain_table { PlainTable }
import ./player_sheet { PlayerLink }

fn remove(player: Str) { desk.change(project => project.remove_override(player)) }

// Give it the override as its key, so that its fields start over when that changes.
pub view OverrideForm(rated: Rated) {
  var typed = rated.override.map(override => "{override.rating}") else ""
  var reason = rated.override?.reason else ""
  var is_refused = false

  fn save() {
    rating = @typed.trim().to_int() else -1
    @is_refused = not desk.scale.has(rating)
    if @is_refused { return }

    (player, override) =
      (rated.player.key, Override { name: rated.player.name, rating, reason: @reason.trim() })
    desk.change(project => project.set_override(player, override))
  }

  <form class="override" on.submit={save()}>
    <label>
      "Set by hand"
      <input inputmode="numeric" placeholder="{rated.grade.rating}" value={edit @typed}/>
    </label>
    <label class="reason">
      "Reason" <input placeholder="Optional, and shown in the export" value={edit @reason}/>
    </label>
    <button class="primary"><Icon name={icons.pin}/>"Override"</button>
    if rated.override is not none {
      <button type="button" on.click={remove(rated.player.key)}>
        "Go back to {rated.grade.rating}"
      </button>
    }
    if @is_refused {
      <p class="problem" role="alert">
        "Give a whole number from {desk.scale.lowest} to {desk.scale.highest}."
      </p>
    }
  </form>
}

// `rated` is none while the player is in none of the tables.
data Line { player: Text, override: Override, rated: Rated? }

fn status(line: Line) -> Text {
  rated = line.rated else return "Waiting: not in the tables"
  if rated.rating == line.override.rating {
    "In use"
  } else {
    "Held at {rated.rating} by the scale"
  }
}

pub view OverrideList() {
  live lines = desk.project.overrides
    .map((player, override) => Line {
      player,
      override,
      rated: desk.ratings.players.first_where(rated => rated.player.key == player),
    })
    .sorted_by(line => line.player[..])

  <hgroup>
    <h2>"Ratings set by hand"</h2>
    <p>"An override stays through any change of steps, tables or season, and moves nobody else."</p>
  </hgroup>
  if @lines.is_empty() {
    <p class="empty">"There are none yet. Open a player under Ratings to set one."</p>
  } else {
    <PlainTable
      class="override-list"
      label="Overrides"
      headings={["Player", "Reason", "Status", "Calculated", "By hand", "Remove"]}
      row_count={@lines.size}
      first_number={3}
    >
      view cell(row, column) {
        if @lines.get(row) is some(line) { <OverrideCell line={line} column={column}/> }
      }
    </PlainTable>
  }
}

view OverrideCell(line: Line, column: Int) {
  name = line.override.name

  match column {
    0 if line.rated is none => "{name}"
    0 => <PlayerLink player={line.player} name={name}/>
    1 => "{line.override.reason}"
    2 => "{status(line)}"
    3 => if line.rated is some(rated) { "{rated.grade.rating}" } else { "–" }
    4 => <b>"{line.override.rating}"</b>
    else => <button
      class="ghost icon small"
      aria-label="Remove the override for {name}"
      on.click={remove(line.player)}
    >
      <Icon name={icons.trash_2}/>
    </button>
  }
}
