// The report: one HTML file that has the largest changes, the method and every player's workings.
import codec
import markup
import ../reading/doubts { Doubt }
import ../reading/last_year { LastYear }
import ../reading/roster { Roster }
import ../rules/curve { Scale }
import ../rules/project { Project }
import ../rules/ratings { Rated, Ratings }
import ../rules/recipe { Recipe, Stage, lean_title }
import ../words
import ./changes { Changes, scale_warning }
import ./hold { Hold }
import ./project_notes { doubt_note, held_count_note, kept_note, waiting_note }
import ./shares { Shares }
import ./story { clubs_or_absence, story }
import ./workings { Workings, key_to_marks }

const style: Html = embed "report_style.html"

pub fn report(
  ratings: Ratings,
  roster: Roster,
  project: Project,
  last_year: LastYear,
  doubts: [Doubt],
) -> Html {
  recipe = project.recipe
  """
    <!doctype html>
    <html lang="en">
    <meta charset="utf-8">
    <meta name="viewport" content="width=device-width, initial-scale=1">
    <title>Player ratings</title>
    {style}
    <h1>Ratings for {ratings.players.size.with_noun("player", "players")}</h1>
    {warning(kept_note(ratings, project))}
    {warning(waiting_note(ratings))}
    {warning(doubt_note(doubts))}
    <h2>Largest changes from last year</h2>
    {warning(held_count_note(ratings, recipe))}
    {changes_section(ratings, recipe, last_year)}
    <h2>Method</h2>
    {method(roster, recipe, project.last_year_scale)}
    <h2>Every player</h2>
    <p>{key_to_marks}</p>
    {ratings.players.map(rated => player_section(rated, ratings, recipe))}
    </html>
    """
}

fn warning(sentence: Text?) -> Html {
  note = sentence else return ""
  "<p><b>{note}</b></p>"
}

fn changes_section(ratings: Ratings, recipe: Recipe, last_year: LastYear) -> Html {
  if last_year.ratings.is_empty() { return "<p>Last year's ratings weren't given.</p>" }
  found = Changes.of(ratings, last_year)
  """
    <p>{found.up.size} up, {found.down.size} down, {found.unchanged} unchanged, {found.new} new and {found.gone} gone.
    {scale_warning(last_year, recipe) else ""}</p>
    <div class="changes">{movers("Rises", found.largest_rises())}{movers("Falls", found.largest_falls())}</div>
    """
}

fn movers(title: Str, players: [Rated]) -> Html {
  if players.is_empty() { return "<div><h3>{title}</h3><p>There are none.</p></div>" }
  rows = players.map(rated => {
    (was, change) = (rated.last_year else panic("a mover was rated"), rated.change() else 0)
    link: Html = "<a href=\"#{anchor(rated)}\">{rated.player.name}</a>"
    row: Html = "<tr><td>{link}<td>{was}<td>{rated.rating}<td>{words.signed(change)}</tr>"
    row
  })

  "<div><h3>{title}</h3><table><tr><th>Player<th>Last year<th>Now<th>Change</tr>{rows}</table></div>"
}

fn method(roster: Roster, recipe: Recipe, last_scale: Scale) -> Html {
  (scale, spread) = (recipe.scale, recipe.spread)
  var sentences = recipe.stages().map(stage => "{stage.title}: {setting(stage, roster, recipe)}.")
  sentences.push(
    "A score is 100 plus the points from each statistic, which are its distance from the position's average times its weight."
  )
  sentences.push(
    "Each position is ranked by score, and fitted to the “{spread.shape.label}” spread around {spread.middle_on(scale)} ± {spread.width_on(scale).to_fixed(1)}, on a scale from {scale.lowest} to {scale.highest}."
  )
  if recipe.leans {
    sentences.push(
      "{lean_title}: that season rating is averaged with last year's, by the player's minutes against {recipe.last_year_worth.with_commas()} for last year. {rescaling(last_scale)} Nothing is refitted afterwards."
    )
  }

  "<ol>{sentences.map(list_item)}</ol>{limit_paragraph(recipe, last_scale)}"
}

// It isn't a step, so it follows their list.
fn limit_paragraph(recipe: Recipe, last_scale: Scale) -> Html {
  limit = recipe.move_limit else return ""
  unless_said: Text = if recipe.leans { "" } else { " {rescaling(last_scale)}" }
  "<p>There's then a limit of {limit} on how far a rating may move from last year's.{unless_said} A player who would move further is held at that distance. Nothing is refitted, and an override still wins.</p>"
}

fn rescaling(last_scale: Scale) -> Text {
  "Last year's ratings are first moved in proportion from their own scale, {last_scale.lowest} to {last_scale.highest}."
}

fn setting(stage: Stage, roster: Roster, recipe: Recipe) -> Text {
  match stage {
    :rate if recipe.has_late_rates() => "per the average minutes played at each position"
    :rate => "per {recipe.rate_minutes} minutes"
    :league =>
      roster.leagues.map(league => "{league.name} {recipe.strength(league.key)}%").join(", ")
    :pull => "{recipe.pull_minutes} minutes of average play are added to each record"
    :cap => "nothing counts for more than {recipe.cap_percent}% of the average"
  }
}

fn anchor(rated: Rated) -> Text {
  season = rated.season else return "kept-{codec.hex(rated.player.key)}"
  "player-{season.group}-{season.place}"
}

fn player_section(rated: Rated, ratings: Ratings, recipe: Recipe) -> Html {
  player = rated.player
  about = [
    player.position.name,
    clubs_or_absence(rated),
    player.leagues(),
    "{player.stints.minutes().with_commas()} minutes",
  ]
  """
    <article id="{anchor(rated)}">
    <h3><b>{rated.rating}</b> {player.name} <small>{about.filter(part => not part.is_empty()).join(" · ")}</small></h3>
    <p>{story(rated, ratings.groups, recipe).join(" ")}</p>
    {workings_table(rated, ratings)}{shares_table(rated, recipe)}{hold_table(rated, recipe)}
    </article>
    """
}

fn workings_table(rated: Rated, ratings: Ratings) -> Html {
  season = rated.season else return ""
  found = Workings.of(rated.player, season, ratings.groups[season.group])
  table_of(found.headings, found.lines.map(line => line.cells))
}

fn shares_table(rated: Rated, recipe: Recipe) -> Html {
  found = Shares.of(rated, recipe) else return ""
  table_of(shares.headings, found.rows())
}

fn hold_table(rated: Rated, recipe: Recipe) -> Html {
  found = Hold.of(rated, recipe) else return ""
  table_of(hold.headings, found.rows())
}

fn table_of(headings: [Text], rows: [List<Text>]) -> Html {
  "<table><tr>{headings.map(heading_cell)}</tr>{rows.map(row => table_row(row))}</table>"
}

fn list_item(text: Text) -> Html { "<li>{text}</li>" }
fn heading_cell(text: Text) -> Html { "<th>{text}</th>" }
fn data_cell(text: Text) -> Html { "<td>{text}</td>" }
fn table_row(cells: [Text]) -> Html { "<tr>{cells.map(data_cell)}</tr>" }
