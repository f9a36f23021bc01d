// The tabs of the main area.
import widgets/tabs
import ../desk
import ../explaining/project_notes { doubt_note, kept_note, waiting_note }
import ../rules/columns { max_players }
import ../sample/sample
import ./changes_screen { ChangesScreen }
import ./journey_card { JourneyCard }
import ./limit_field { LimitField }
import ./overrides { OverrideList }
import ./paste_dialog { open_paste_dialog }
import ./player_table { PlayerTable }
import ./spread_card { SpreadCard }
import ./tables_screen { TablesScreen }
import ./weights_screen { WeightsScreen }

table Screen | title: Str {
  ratings    | "Ratings"
  changes    | "Changes"
  weights    | "Weights"
  overrides  | "Overrides"
  tables     | "Tables"
}

pub view Screens() {
  var shown = Screen.ratings

  <tabs.Tabs
    id="screens"
    aria-label="Screens"
    items={Screen.all}
    selected={@shown}
    on.select={@shown = value}
  >
    view label(screen) {
      {screen.title}
      if count(screen) > 0 {
        <span class="badge" aria-hidden="true">"{count(screen)}"</span>
      }
    }
  </tabs.Tabs>
  <tabs.Panel id="screens" class="screen">
    if desk.is_save_unreadable {
      <p class="alert danger">
        "Your saved project couldn't be read, so this is the invented season."
      </p>
    }
    if desk.roster.left_out.size > 0 {
      <p class="alert warning">
        "Only the first {max_players.with_commas()} rows are rated, which leaves out {desk.roster.left_out.size.with_commas()}."
      </p>
    }
    if @shown == :ratings and waiting_note(desk.ratings) is some(note) {
      <p class="alert warning waiting">"{note} See the Overrides screen."</p>
    }
    if @shown == :ratings and doubt_note(desk.doubts) is some(note) {
      <p class="alert warning in-doubt">"{note} See the Tables screen."</p>
    }
    // The limit outlasts the tables and last year's list, so its field is shown without them too.
    if @shown == :changes { <LimitField/> }
    match @shown {
      :ratings | :changes | :weights if desk.ratings.players.is_empty() => <NoPlayers/>
      :ratings => <RatingsScreen/>
      :changes => <ChangesScreen/>
      :weights => <WeightsScreen/>
      :overrides => <OverrideList/>
      :tables => <TablesScreen/>
    }
  </tabs.Panel>
}

fn count(screen: Screen) -> Int {
  match screen {
    :ratings => desk.ratings.players.size
    :overrides => desk.project.overrides.size
    :tables => desk.tables.size
    else => 0
  }
}

view NoPlayers() {
  <div class="empty">
    <h2>"There's nobody to rate yet"</h2>
    <p>"Copy a league's season table from a spreadsheet or a web page, with its header row."</p>
    <button class="primary" on.click={open_paste_dialog(:new_table)}>
      "Paste your first table"
    </button>
  </div>
}

view RatingsScreen() {
  if desk.tables.all(sample.is_invented) {
    <p class="welcome">
      "These players are invented. Try the steps, open a player to see the reasons for his number, or "
      <button class="link" on.click={open_paste_dialog(:new_table)}>"paste your own season"</button>
      "."
    </p>
  }
  if kept_note(desk.ratings, desk.project) is some(note) { <p class="kept-note muted">{note}</p> }
  <div class="charts"><JourneyCard/><SpreadCard/></div>
  <PlayerTable/>
}
