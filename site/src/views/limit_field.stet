// The most that a rating may move from last year's, and how many players that holds.
import ../desk
import ../explaining/project_notes { held_count_note }
import ../rules/holding { Limit }

pub view LimitField() {
  var typed = ""
  var is_refused = false

  live limit = desk.recipe.move_limit

  // Undo or another tab may change the limit.
  task follow_limit {
    restart on @limit

    (@typed, @is_refused) = (@limit.map(most => "{most}") else "", false)
  }

  fn save() {
    most = holding.read_limit(@typed)
    @is_refused = most is none and not @typed.is_blank()
    if not @is_refused { desk.change(project => project.recipe.move_limit = most) }
  }

  <div class="move-limit">
    <label class="inline">
      "Most a rating may move"
      <input inputmode="numeric" value={edit @typed} on.change={save()}/>
    </label>
    <p class="held-note" role="status">{held_count_note(desk.ratings, desk.recipe) else ""}</p>
    if @is_refused {
      <p class="problem" role="alert">
        "{still(@limit)} Give a whole number from 0 to 1,000, or leave it empty."
      </p>
    } else {
      <p class="hint">"It's measured from last year's rating. Leave it empty for no limit."</p>
    }
  </div>
}

fn still(limit: Limit?) -> Text {
  "The limit is still {(limit else return "There's still no limit.").with_commas()}."
}
