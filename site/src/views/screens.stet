// The tabs of the main area.
import widgets/tabs
import ../desk
import ./journey_card { JourneyCard }
import ./overrides { OverrideList }
import ./player_table { PlayerTable }
import ./spread_card { SpreadCard }

table Screen | title: Str {
  ratings    | "Ratings"
  overrides  | "Overrides"
}

pub view Screens() {
  var shown = Screen.ratings

  <tabs.Tabs
    id="screens"
    aria-label="Screens"
    items={Screen.all}
    selected={@shown}
    on.select={@shown = value}
  >
    view label(screen) {
      {screen.title}
      if count(screen) > 0 {
        <span class="badge" aria-hidden="true">"{count(screen)}"</span>
      }
    }
  </tabs.Tabs>
  <tabs.Panel id="screens" class="screen">
    match @shown {
      :ratings => <RatingsScreen/>
      :overrides => <OverrideList/>
    }
  </tabs.Panel>
}

fn count(screen: Screen) -> Int {
  match screen {
    :ratings => desk.ratings.players.size
    :overrides => desk.project.overrides.size
  }
}

view RatingsScreen() {
  <div class="charts"><JourneyCard/><SpreadCard/></div>
  <PlayerTable/>
}
