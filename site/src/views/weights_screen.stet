// What each statistic is worth at each position, and who comes out on top.
import ../desk
import ../reading/sheet { Named }
import ../rules/columns { Weight }
import ../rules/steps { Sense }
import ./marks { RatingBadge }
import ./plain_table { PlainTable }
import ./player_sheet { PlayerLink }

// With fewer players than this, one place in the order is worth many points of rating.
const few_players = 8

pub view WeightsScreen() {
  live headings = [Text("Statistic")]
    + desk.roster.positions.map(position => position.name)
    + [Text("Less is better"), Text("Already a rate")]

  <hgroup>
    <h2>"What counts at each position"</h2>
    <p>"Each statistic is measured against the position's average, and weighted from 0 to 10."</p>
  </hgroup>
  <PlainTable
    class="weights"
    label="Weights"
    headings={@headings}
    row_count={desk.roster.stats.size}
    first_number={@headings.size}
  >
    view cell(row, column) {
      if desk.roster.stats.get(row) is some(stat) { <WeightCell stat={stat} column={column}/> }
    }
  </PlainTable>
  <div class="leaders">
    for position in desk.roster.positions { <Leaders position={position}/> }
  </div>
}

view WeightCell(stat: Named, column: Int) {
  live sense = desk.recipe.sense(stat.key)

  fn set_sense(changed: Sense) {
    key = stat.key
    desk.change(project => project.recipe.senses[key] = changed)
  }

  if column == 0 {
    <span class="name">{stat.name}</span>
  } else if desk.roster.positions.get(column - 1) is some(position) {
    <WeightSlider stat={stat} position={position}/>
  } else if column == desk.roster.positions.size + 1 {
    <input
      type="checkbox"
      aria-label="{stat.name}: less is better"
      checked={@sense.is_lower_better}
      on.change={set_sense(Sense { ..@sense, is_lower_better: checked })}
    />
  } else {
    <input
      type="checkbox"
      aria-label="{stat.name}: already a rate"
      checked={@sense.is_rate}
      on.change={set_sense(Sense { ..@sense, is_rate: checked })}
    />
  }
}

view WeightSlider(stat: Named, position: Named) {
  live weight = desk.recipe.weight(position.key, stat.key)

  fn set(chosen: Weight) {
    (at, key) = (position.key, stat.key)
    desk.change(project => project.recipe.set_weight(at, key, chosen), slider: "weight {at} {key}")
  }

  <span class="weight" class.unused={@weight == 0}>
    <input
      type="range"
      min="0"
      max="10"
      aria-label="{stat.name} at {position.name}"
      value={@weight}
      on.input={set(value)}
      on.change={desk.end_slide()}
    />
    <b>"{@weight}"</b>
  </span>
}

view Leaders(position: Named) {
  live members = desk.ratings.players.filter(
    rated => not rated.is_kept() and rated.player.position.key == position.key
  )

  <section class="card">
    <header>
      <h2>{position.name}</h2><p class="hint">{@members.size.with_noun("player", "players")}</p>
    </header>
    <ol>
      for rated in @members.first_items(3) key rated.player.key {
        <li>
          <PlayerLink player={rated.player.key} name={rated.player.name}/>
          <RatingBadge rating={rated.rating}/>
        </li>
      }
    </ol>
    if @members.size < few_players {
      <p class="hint">"With so few to compare, these ratings are rough."</p>
    }
  </section>
}
