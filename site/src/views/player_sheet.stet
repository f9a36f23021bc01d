// One player's rating, and everything that went into it.
import icons { Icon }
import widgets/dialog
import ../desk
import ../explaining/hold { Hold }
import ../explaining/shares { Shares }
import ../explaining/story { clubs_or_absence, story }
import ../explaining/workings { Workings }
import ../rules/ratings { Group, Rated, Season }
import ../rules/steps { Sense }
import ../rules/stints { Row }
import ../words
import ./marks { ChangeMark }
import ./overrides { OverrideForm }
import ./plain_table { TextTable }

var opened: Text? = none

pub fn open_player(key: Str) { @opened = key }

// A player's name, as a button that opens his sheet.
pub view PlayerLink(player: Str, name: Str, ...button) {
  <button type="button" class="plain name" on.click={open_player(player)} ...>{name}</button>
}

pub view PlayerSheet() {
  live found = desk.ratings.players.first_where(rated => rated.player.key == @opened)

  // If another tab removes his table, his sheet mustn't spring open again when he comes back.
  task close_when_gone {
    run while @opened is not none and @found is none

    @opened = none
  }

  if @found is some(rated) {
    <dialog.Sheet
      side={:right}
      class="player"
      aria-label={rated.player.name}
      on.close={@opened = none}
    >
      <Banner rated={rated}/>
      <div class="sheet-body">
        <section>
          <h3>"Why {rated.rating}?"</h3>
          <ul class="story">
            for i, sentence in story(rated, desk.ratings.groups, desk.recipe) key i {
              <li>{sentence}</li>
            }
          </ul>
          <OverrideForm rated={rated} key={rated.override}/>
        </section>
        if rated.season is some(season) {
          group = desk.ratings.groups[season.group]
          <Score rated={rated} season={season} group={group}/>
          <Leaning rated={rated}/>
          <Holding rated={rated}/>
          <Rows rated={rated} group={group}/>
        }
      </div>
    </dialog.Sheet>
  }
}

view Banner(rated: Rated) {
  player = rated.player

  <header class="banner">
    <div class="shield"><b>"{rated.rating}"</b><span>{player.position.name}</span></div>
    <div class="who">
      <h2>{player.name}</h2>
      <p>
        {[clubs_or_absence(rated), player.leagues()]
          .filter(part => not part.is_empty())
          .join(" · ")}
      </p>
      if rated.last_year is some(was) and not (rated.is_kept() and rated.rating == was) {
        <p class="since">"Last year {was} " <ChangeMark change={Int(rated.rating) - was}/></p>
      }
    </div>
    <button class="ghost icon" aria-label="Close" on.click={@opened = none}>
      <Icon name={icons.x}/>
    </button>
    <ol class="stops" aria-label="Rating after each step">
      if rated.season is some(season) {
        for stop, name in desk.stop_names key stop {
          <li><small>{name}</small><b>"{season.journey[stop]}"</b></li>
        }
      } else {
        <li><small>"Kept"</small><b>"{rated.calculated}"</b></li>
      }
      if rated.is_held() { <li><small>"Held"</small><b>"{rated.calculated}"</b></li> }
      if rated.override is not none { <li><small>"By hand"</small><b>"{rated.rating}"</b></li> }
    </ol>
  </header>
}

view Score(rated: Rated, season: Season, group: Group) {
  live found = Workings.of(rated.player, season, group)
  live longest = max(@found.lines.map(line => line.points.abs()).max() else 0.0, 10.0)

  <section>
    <h3>"A score of {@found.score.to_fixed(1)}"</h3>
    if @found.lines.is_empty() {
      <p class="hint">
        "No statistic has a weight at {group.position.name}, so everyone there is average."
      </p>
    } else {
      <dl class="edges">
        for line in @found.lines key line.stat {
          <dt>{line.stat}</dt>
          <dd class="track">
            <i
              class.down={line.points < 0.0}
              style.width="{50.0 * line.points.abs() / @longest}%"
            ></i>
          </dd>
          <dd class="number">{words.signed_tenths(line.points)}</dd>
        }
      </dl>
      <TextTable
        class="workings"
        label="Workings"
        headings={@found.headings}
        rows={@found.lines.map(line => line.cells)}
      />
      <p class="hint">{workings.key_to_marks}</p>
    }
  </section>
}

view Leaning(rated: Rated) {
  found = Shares.of(rated, desk.recipe) else return

  <section>
    <h3>"Leaning on last year gives {rated.unheld}"</h3>
    <TextTable class="shares" label="Shares" headings={shares.headings} rows={found.rows()}/>
  </section>
}

view Holding(rated: Rated) {
  found = Hold.of(rated, desk.recipe) else return

  <section>
    <h3>"The limit holds it at {found.held_at}"</h3>
    <TextTable class="hold" label="Limit on the move" headings={hold.headings} rows={found.rows()}/>
  </section>
}

fn figure(row: Row, stat: Str, sense: Sense) -> Text {
  amount = words.figure(row.amount(stat, sense) else return "–")
  minutes = row.minutes_for(stat, sense)
  if minutes == row.minutes { amount } else { "{amount} in {minutes.with_commas()} minutes" }
}

// What a total that's set aside still counts for.
fn use_of(total: Row, rated: Rated, group: Group) -> Text {
  var supplied = List<Text>()
  for i, stat in group.stats {
    if rated.player.stints.rows_for(stat.key, group.field.columns[i].sense).has(total) {
      supplied.push(stat.name)
    }
  }

  if supplied.is_empty() { "No, it's a total" } else { "Only for {supplied.join(", ")}" }
}

view Rows(rated: Rated, group: Group) {
  fn cells(row: Row, is_counted: Bool) -> List<Text> {
    about: List<Text> = [
      row.club,
      row.league,
      if is_counted { "Yes" } else { use_of(row, rated, group) },
      row.minutes.with_commas(),
    ]
    about + group.stats.map(stat => figure(row, stat.key, desk.recipe.sense(stat.key)))
  }

  stints = rated.player.stints
  headings: List<Text> = ["Club", "League", "Counted", "Minutes"]

  <section>
    <h3>"Rows in the tables"</h3>
    <TextTable
      class="rows"
      label="Rows in the tables"
      headings={headings + group.stats.map(stat => stat.name)}
      rows={
        stints.counted.map(row => cells(row, true)) + stints.set_aside.map(row => cells(row, false))
      }
      first_number={3}
    />
  </section>
}
