import test_tabs { BrowserTab, css, open_tab, role }
import ../helpers {
  correct, listed, open_desk, paste_table, show, small_season, type_table, usual_list,
}
import ../rules/project { Project }
import ../sample/sample

with test_tabs

const keepers =
  "Name\tTeam\tPosition\tAge\tMin\tGls\nHal\tYew\tGK\t31\t900\t1\nIvo\tYew\tGK\t20\tsome\t0"

test "a table is previewed, and then rated with the others" {
  tab = open_desk()
  tab.click("Paste a table")
  expect tab.is_disabled("Save")
  tab.type("Table", keepers)
  expect tab.is_visible("1 row, with Goals. Not used: Age.")
  expect tab.texts(css(".notes li"))
    == ["Line 3 is left out, because “some” isn't a season's minutes."]
  tab.click("Save")
  expect listed(tab) == "Bo 74, Hal 65, Ada 62, Cy 50, Di 38, Gus 35, Ed 26"
  expect tab.value("Unnamed league") == "100"
}

test "a table that can't be read says why, and can't be saved" {
  tab = open_desk()
  tab.click("Paste a table")
  tab.type("Table", "Player,Goals\nHal,1")
  expect tab.is_visible("The header row needs a column called “Minutes”.")
    and tab.is_disabled("Save")
  tab.press_in("League", "enter")
  tab.click("Cancel")
  expect listed(tab) == usual_list and tab.is_disabled("Undo")
  tab.click("Paste a table")
  expect tab.value("Table") == ""
}

test "the keyboard can leave the table's field without losing what was pasted" {
  tab = open_desk()
  tab.click("Paste a table")
  tab.paste("Table", keepers)
  tab.press("escape")
  tab.press("tab")
  expect tab.value("Table") == keepers and not tab.is_focused("Table")
}

test "pasting a table twice counts it once" {
  tab = open_desk()
  paste_table(tab, "Top", small_season().tables[0].text)
  expect listed(tab) == usual_list
  expect tab.texts(css(".players .minutes")) == ["900", "2,700", "90", "2,700", "2,700", "2,700"]
}

test "the first real table takes the invented players' place, unless they're kept" {
  tab = open_tab("/")
  paste_table(tab, "Mine", keepers)
  expect listed(tab) == "Hal 68"
  tab.click("Undo")
  tab.click("Paste a table")
  tab.type("Table", keepers)
  tab.click("Remove the invented players")
  tab.click("Save")
  expect tab.texts(css("[role=tab] .badge"))[0] == "232"
}

test "a file can be dropped in, if it's text" {
  tab = open_desk()
  tab.add_file("keepers.tsv", "text/plain", keepers.bytes)
  tab.add_file("keepers.xlsx", "application/zip", [0xff, 0xfe, 0])
  tab.click("Paste a table")
  tab.drop_files("Table", ["keepers.tsv"])
  expect tab.value("Table") == keepers
  tab.drop_files("Table", ["keepers.xlsx"])
  expect tab.has_text(css(".toast"), "isn't UTF-8 text") and tab.value("Table") == keepers
}

fn forwards(cells: [Str]) -> Text {
  "Player;Min;Shots\nAda;900;{cells[0]}\nBo;900;{cells[1]}\nCy;900;{cells[2]}"
}

test "the designer can say that 1.234 is over a thousand, and that's kept" {
  set_time_limit(120s)
  tab = open_desk(Project())
  type_table(tab, "Top", forwards(["999", "980", "500"]))
  expect not tab.is_visible(css(".mark-choice"))
  tab.type("Table", forwards(["1.234", "980", "500"]))
  expect tab.has_text(css(".mark-choice"), "“1.234”")
    and tab.value(css(".mark-choice select")) == "point"
  expect tab.texts(css(".mark-choice option")) == ["decimals", "thousands"]
  tab.type(css(".mark-choice select"), "thousands")
  tab.click("Save")
  tab.reload()
  expect listed(tab) == "Ada 77, Bo 68, Cy 59"
  correct(tab, "Top", forwards(["1.234", "980", "1.300"]))
  expect listed(tab) == "Cy 77, Ada 68, Bo 59"
}

test "improving the one cell that showed the mark doesn't change how the others are read" {
  set_time_limit(120s)
  (text, is_old) = (forwards(["1,250", "1,125", "1,3"]), each(false, true))

  // A table from before marks were kept has none.
  var project = Project()
  if is_old { project.save_table(none, "Top", text) }
  tab = open_desk(project)
  if not is_old { paste_table(tab, "Top", text) }
  expect listed(tab) == "Cy 77, Ada 68, Bo 59"
  correct(tab, "Top", forwards(["1,250", "1,125", "2"]))
  expect listed(tab) == "Cy 77, Ada 68, Bo 59"
}

test "a table of whole numbers has no mark to keep, so its replacement's is guessed" {
  set_time_limit(120s)
  tab = open_desk(Project())
  paste_table(tab, "Top", forwards(["1", "2", "3"]))
  correct(tab, "Top", forwards(["1,250", "1,125", "1,3"]))
  expect listed(tab) == "Cy 77, Ada 68, Bo 59"
}

test "saving an edit doesn't replace a table that another tab has pasted meanwhile" {
  set_time_limit(120s)
  (tab, other) = (open_desk(), open_tab("/"))
  show(tab, "Tables")
  tab.click("Edit Low")
  show(other, "Tables")
  other.click("Remove Low")
  paste_table(other, "New", keepers)
  tab.click("Save")
  expect tab.texts(css(".sources h2")) == ["Top", "New", "Low", "Last year"]
}

test "Escape under League doesn't throw away a pasted table, and Cancel does" {
  tab = open_desk(Project())
  tab.click("Paste a table")
  tab.paste("Table", keepers)
  tab.type(role(:field, "League"), "Top")
  tab.press_in(role(:field, "League"), "escape")
  expect tab.is_visible(css("dialog.paste"))
  expect tab.value("Table") == keepers and tab.value(role(:field, "League")) == "Top"
  tab.click("Cancel")
  expect not tab.is_visible(css("dialog.paste")) and tab.is_disabled("Undo")
  tab.click("Paste a table")
  tab.press_in(role(:field, "League"), "escape")
  expect not tab.is_visible(css("dialog.paste"))
}

type Form = new_table | saved_table | last_year
type Edit = nothing | taken_back | text | title | choice

fn open_form(form: Form) -> BrowserTab {
  var project = sample.season()
  for table in project.tables[1..].list() { project.remove_table(table.id) }

  project.save_table(none, "Top", forwards(["1.234", "980", "500"]))
  tab = open_desk(project)
  show(tab, "Tables")
  tab.click(match form {
    :new_table => "Paste a table"
    :saved_table => "Edit Top"
    :last_year => "Edit last year's ratings"
  })

  tab
}

// A browser may close a dialog on a second Escape, whatever the page said to the first.
test "wherever Escape is pressed, and however often, it closes just a dialog with no changes" {
  set_time_limit(900s)
  (form, change) = (each(Form.all), each(Edit.all))
  if form == :last_year and change is :title | :choice { return }
  tab = open_form(form)
  text = tab.value("Table")
  match change {
    :nothing => {}
    :taken_back => for typed in [text + "x", text] { tab.type("Table", typed) }
    :text => tab.type("Table", text + "x")
    :title => tab.type(role(:field, "League"), "Low")
    :choice if form == :new_table => tab.click("Remove the invented players")
    :choice => tab.type(css(".mark-choice select"), "thousands")
  }

  typed = tab.value("Table")
  tab.focus("Cancel")
  for _ in 0..3 { tab.press("escape") }

  if change is not :nothing | :taken_back {
    expect tab.is_visible(css("dialog.paste"))
    tab.click(css("dialog.paste h2"))
    for _ in 0..3 { tab.press("escape") }

    expect tab.value("Table") == typed
    tab.click("Cancel")
  }

  expect not tab.is_visible(css("dialog.paste")) and tab.is_disabled("Undo")
}
