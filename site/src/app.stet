// Ratings Desk turns a season's statistics into a sports game's ratings.
import widgets/shortcuts { Command }
import widgets/tooltips
import ./desk
import ./views/journey_card { JourneyCard }
import ./views/pipeline { Pipeline }
import ./views/player_sheet { PlayerSheet }
import ./views/player_table { PlayerTable }
import ./views/spread_card { SpreadCard }
import ./views/top_bar { TopBar }

type Shortcut = undo | redo

const commands = [
  Command { id: Shortcut.undo, label: "Undo", keys: "mod+z" },
  Command { id: Shortcut.redo, label: "Redo", keys: "mod+shift+z" },
]

view Page() {
  var listener = shortcuts.Listener()

  <div
    class="desk"
    on.keydown={
      shortcut = @listener.press(event, commands) else return
      match shortcut {
        :undo => desk.undo_change()
        :redo => desk.redo_change()
      }
    }
  >
    <TopBar/>
    <Pipeline/>
    <main>
      <div class="charts"><JourneyCard/><SpreadCard/></div>
      <PlayerTable/>
    </main>
    <PlayerSheet/>
    <tooltips.Tooltips/>
  </div>
}
