// The largest changes from last year.
import ../desk
import ../explaining/changes { Changes, scale_warning }
import ../explaining/story { did_not_play }
import ../rules/ratings { Rated }
import ./keep_list { KeepList }
import ./marks { ChangeMark, RatingBadge }
import ./paste_dialog { open_paste_dialog }
import ./player_sheet { PlayerLink }

pub view ChangesScreen() {
  live found = Changes.of(desk.ratings, desk.last_year)

  // Both lists draw their arrows on one axis, so that their lengths compare.
  live ends = (@found.largest_rises() + @found.largest_falls()).flat_map(
    rated => [rated.rating, rated.last_year else rated.rating].list()
  )
  live axis = (@ends.min() else 0, @ends.max() else 1)

  if desk.last_year.ratings.is_empty() {
    <div class="empty">
      <h2>"There's nothing to compare with yet"</h2>
      <p>"Add last year's ratings to see who has risen and fallen most."</p>
      <button class="primary" on.click={open_paste_dialog(:last_year)}>
        "Paste last year's ratings"
      </button>
    </div>
    return
  }

  if scale_warning(desk.last_year, desk.recipe) is some(warning) {
    <p class="alert warning">{warning}</p>
  }
  <dl class="stats">
    <div><dt>"Up"</dt><dd>"{@found.up.size}"</dd></div>
    <div><dt>"Down"</dt><dd>"{@found.down.size}"</dd></div>
    <div><dt>"Unchanged"</dt><dd>"{@found.unchanged}"</dd></div>
    <div><dt>"New"</dt><dd>"{@found.new}"</dd></div>
    <div><dt>"Gone"</dt><dd>"{@found.gone}"</dd></div>
  </dl>
  <div class="charts">
    <Movers class="card rises" title="Largest rises" movers={@found.largest_rises()} axis={@axis}/>
    <Movers class="card falls" title="Largest falls" movers={@found.largest_falls()} axis={@axis}/>
  </div>
  <KeepList/>
}

view Movers(title: Str, movers: [Rated], axis: (Int, Int), ...section) {
  fn percent(points: Int) -> F64 { 100.0 * F64(points) / F64(max(axis.1 - axis.0, 1)) }

  <section ...>
    <header><h2>{title}</h2></header>
    if movers.is_empty() { <p class="hint">"There are none."</p> }
    <ol class="movers">
      for rated in movers key rated.player.key {
        was = Int(rated.last_year else continue)
        change = rated.rating - was
        <li>
          <div>
            <PlayerLink player={rated.player.key} name={rated.player.name}/>
            <small>{about(rated)}</small>
          </div>
          <span class="arrow" aria-hidden="true">
            <i
              style.left="{percent(min(was, rated.rating) - axis.0)}%"
              style.width="{percent(change.abs())}%"
            ></i>
          </span>
          <span class="was">"{was} →"</span>
          <RatingBadge rating={rated.rating}/>
          <ChangeMark change={change}/>
        </li>
      }
    </ol>
  </section>
}

fn about(rated: Rated) -> Text {
  basis: Text = if rated.override is none {
    "{rated.player.stints.minutes().with_commas()} minutes"
  } else {
    "set by hand"
  }

  absence: Text = if rated.is_kept() { did_not_play } else { "" }
  [rated.player.position.name, absence, basis].filter(part => not part.is_empty()).join(" · ")
}
