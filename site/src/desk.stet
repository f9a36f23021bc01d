// The page's state: the project, which is saved in the browser, and all that follows from it.
import storage
import ./reading/last_year { LastYear }
import ./reading/roster { Roster }
import ./reading/sheet { Sheet }
import ./rules/ratings { Ratings }
import ./sample/sample

live store = storage.slot("project", sample.season())

pub live project = @store.value
pub live recipe = @project.recipe
pub live scale = @recipe.scale

// These stand between the project and its readers, so that moving a slider reads nothing again.
pub live tables = @project.tables
live last_year_text = @project.last_year

// The page only saves a table that it can read, but an opened file may have any text.
pub live sheets = @tables.map(table => Sheet.read(table.title, table.text) catch e {
  Sheet { stats: [], unused_headers: [], entries: [], notes: [e.reason] }
})

pub live last_year = LastYear.read(@last_year_text) catch _ { LastYear {} }
pub live roster = Roster.of(@sheets)
pub live ratings = Ratings.of(@roster, @project, @last_year.ratings)
