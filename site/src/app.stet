// Ratings Desk turns a season's statistics into a sports game's ratings.
import site
import widgets/dialog
import widgets/shortcuts { Command }
import widgets/toasts
import widgets/tooltips
import ./desk
import ./views/paste_dialog { PasteDialog }
import ./views/pipeline { Pipeline }
import ./views/player_sheet { PlayerSheet }
import ./views/screens { Screens }
import ./views/top_bar { TopBar }

// The built site works in any folder.
const config = site.Config { base: "./" }

type Shortcut = undo | redo

const commands = [
  Command { id: Shortcut.undo, label: "Undo", keys: "mod+z" },
  Command { id: Shortcut.redo, label: "Redo", keys: "mod+shift+z" },
]

view Page() {
  var listener = shortcuts.Listener()

  <div
    class="desk"
    on.keydown={
      shortcut = @listener.press(event, commands) else return
      match shortcut {
        :undo => desk.undo_change()
        :redo => desk.redo_change()
      }
    }
  >
    <TopBar/>
    <Pipeline/>
    <main><Screens/></main>
    <PlayerSheet/>
    <PasteDialog/>
    <dialog.ConfirmDialog/>
    <toasts.ToastList/>
    <tooltips.Tooltips/>
  </div>
}
