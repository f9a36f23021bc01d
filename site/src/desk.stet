// The page's state: the project, which is saved in the browser, and all that follows from it.
import storage
import extra/undo
import ./reading/absentees
import ./reading/doubts { about_tables }
import ./reading/last_year { LastYear }
import ./reading/roster { Roster }
import ./reading/sheet { Sheet }
import ./rules/project { Project }
import ./rules/ratings { Ratings }
import ./sample/sample

// Undoing past another tab's change would erase it.
live store = storage.slot("project", sample.season(), on.outside_change: forget_history())

var history = undo.History<Project>.new(100)

// The slider that made the latest change, for as long as it's being moved.
var sliding: Text? = none

pub live project = @store.value
pub live is_save_unreadable = @store.is_unreadable
pub live recipe = @project.recipe
pub live scale = @recipe.scale
pub live stop_names = @recipe.stop_names()

// These stand between the project and its readers, so that moving a slider reads nothing again.
pub live tables = @project.tables
live last_year_text = @project.last_year
live can_keep = @project.can_keep()

// The page only saves a table that it can read, but an opened file may have any text.
pub live sheets = @tables.map(table => table.read() catch e {
  Sheet { stats: [], unused_headers: [], entries: [], notes: [e.reason] }
})

live table_doubts = about_tables(@tables, @sheets)
pub live last_year = LastYear.read(@last_year_text) catch _ { LastYear {} }
pub live roster = Roster.of(@sheets)
pub live doubts = @table_doubts + @roster.doubts
live last_ratings = @last_year.by_player(@roster.players.map(player => player.identity))
pub live absent = if @can_keep { absentees.find(@last_year, @roster) } else { [] }
pub live ratings = Ratings.of(@roster, @project, @last_ratings, absent: @absent)

pub live can_undo = @history.can_undo()
pub live can_redo = @history.can_redo()

// Every change to the project goes through here. One drag of a slider is one step to undo.
pub fn change(make_change: pure fn(edit Project), slider: Text? = none) {
  replaced = @store.change(saved => {
    before = copy saved
    make_change(edit saved)
    if saved == before { none } else { some(before) }
  })

  before = replaced else return
  if slider is none or slider != @sliding { @history.record(before) }
  @sliding = slider
}

pub fn end_slide() { @sliding = none }

pub fn undo_change() {
  var restored = copy @project
  if @history.undo(edit restored) { @store.set(restored) }
  end_slide()
}

pub fn redo_change() {
  var restored = copy @project
  if @history.redo(edit restored) { @store.set(restored) }
  end_slide()
}

fn forget_history() {
  @history.clear()
  end_slide()
}
