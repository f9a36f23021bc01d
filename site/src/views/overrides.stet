// Ratings that are set by hand: the form for one player, and the list of them all.
import icons { Icon }
import unicode
import ../desk
import ../reading/shown_name
import ../reading/spelling { tidy }
import ../rules/owners { Identity, Owner }
import ../rules/project { Override }
import ../rules/ratings { Rated }
import ./plain_table { PlainTable }
import ./player_sheet { PlayerLink }

fn remove(owner: Owner) { desk.change(project => project.remove_override(owner)) }
fn clear(player: Identity) { desk.change(project => project.clear_overrides(player)) }

// Give it the override as its key, so that its fields start over when that changes.
pub view OverrideForm(rated: Rated) {
  var typed = rated.override.map(override => "{override.rating}") else ""
  var reason = rated.override?.reason else ""
  var is_refused = false

  fn save() {
    rating = @typed.trim().to_int() else -1
    @is_refused = not desk.scale.has(rating)
    if @is_refused { return }

    (player, override) =
      (rated.player.identity, Override { name: rated.player.name, rating, reason: @reason.trim() })
    desk.change(project => project.set_override(player, override))
  }

  <form class="override" on.submit={save()}>
    <label>
      "Set by hand"
      <input inputmode="numeric" placeholder="{rated.calculated}" value={edit @typed}/>
    </label>
    <label class="reason">
      "Reason" <input placeholder="Optional, and shown in the export" value={edit @reason}/>
    </label>
    <button class="primary"><Icon name={icons.pin}/>"Override"</button>
    if rated.override is not none {
      <button type="button" on.click={clear(rated.player.identity)}>
        "Go back to {rated.calculated}"
      </button>
    }
    if @is_refused {
      <p class="problem" role="alert">
        "Give a whole number from {desk.scale.lowest} to {desk.scale.highest}."
      </p>
    }
  </form>
}

// `rated` is none while the override is waiting.
data Line { owner: Owner, override: Override, rated: Rated? }

fn Line.name(self) -> Text {
  if @rated is some(rated) { return rated.player.name }
  :born(birth) = @owner else return @override.name
  shown_name.with_birth(@override.name, birth.year, birth.date)
}

fn status(line: Line, everyone: [Rated]) -> Text {
  rated = line.rated else {
    owner = if line.owner is :shown(key) { Owner.shown(tidy(key)) } else { line.owner }
    is_rivaled = everyone.any(other => owner.fits(other.player.identity))
    return if is_rivaled {
      "Waiting: another override fits him too"
    } else {
      "Waiting: not in the tables"
    }
  }

  if rated.rating == line.override.rating {
    "In use"
  } else {
    "Held at {rated.rating} by the scale"
  }
}

pub view OverrideList() {
  live lines = desk.project.overrides
    .map((owner, override) => Line {
      owner,
      override,
      rated: desk.ratings.players.first_where(rated => rated.owner == owner),
    })
    .sorted_by(line => unicode.name_key(line.name()))

  <hgroup>
    <h2>"Ratings set by hand"</h2>
    <p>"An override stays through any change of steps, tables or season, and moves nobody else."</p>
  </hgroup>
  if @lines.is_empty() {
    <p class="empty">"There are none yet. Open a player under Ratings to set one."</p>
  } else {
    <PlainTable
      class="override-list"
      label="Overrides"
      headings={["Player", "Reason", "Status", "Calculated", "By hand", "Remove"]}
      row_count={@lines.size}
      first_number={3}
    >
      view cell(row, column) {
        if @lines.get(row) is some(line) { <OverrideCell line={line} column={column}/> }
      }
    </PlainTable>
  }
}

view OverrideCell(line: Line, column: Int) {
  name = line.name()

  match column {
    0 => if line.rated is some(rated) {
      <PlayerLink player={rated.player.key} name={name}/>
    } else {
      "{name}"
    }
    1 => "{line.override.reason}"
    2 => "{status(line, desk.ratings.players)}"
    3 => if line.rated is some(rated) { "{rated.calculated}" } else { "–" }
    4 => <b>"{line.override.rating}"</b>
    else => <button
      class="ghost icon small"
      aria-label="Remove the override for {name}"
      on.click={remove(line.owner)}
    >
      <Icon name={icons.trash_2}/>
    </button>
  }
}
