// A line whose minutes aren't known.
import test_tabs { BrowserTab, css }
import ./helpers {
  held_and_listed, listed, open_desk, open_tables, paste_last_year, set_limit, show, switch_leaning,
  the_four, type_table,
}
import ./rules/project { Project }

with test_tabs

// Pastes a table as "Top", and returns its notes, which the Tables screen has to give too.
fn noted(tab: BrowserTab, text: Str) -> List<Text> {
  type_table(tab, "Top", text)
  notes = tab.texts(css(".preview .notes li"))
  tab.click("Save")
  show(tab, "Tables")
  expect tab.texts(css(".sources .notes li")) == notes
  show(tab, "Ratings")
  notes
}

fn left_out(line: Int) -> Text {
  "Line {line} is left out, because its minutes aren't given. Write 0 for someone who didn't play."
}

test "goals with unknown minutes are left out, with a note" {
  set_time_limit(120s)
  tab = open_desk(Project())
  line = each("Cy,Oak,n/a,4", "Cy,Oak,,4", "Cy,Oak,?,4", "Source: league office")
  notes = noted(tab, "{the_four}\n{line}")
  expect listed(tab) == "Ada 78, Cy 71, Bo 65, Di 58" and notes == [left_out(6)]
}

test "a player whose only line has no minutes isn't rated" {
  tab = open_desk(Project())
  notes = noted(tab, the_four.replace("2700", ""))
  expect listed(tab) == "Bo 77, Cy 68, Di 59" and notes == [left_out(2)]
}

test "a 0 or a dash is 0 minutes" {
  set_time_limit(120s)
  tab = open_desk(Project())
  expect noted(tab, "{the_four}\n{each("Ed,Oak,0,0", "Ed,Oak,-,-")}").is_empty()
  expect listed(tab) == "Ada 79, Ed 73, Cy 68, Bo 63, Di 57"
}

test "a player whose only line has no minutes is kept from last year, and no limit holds her" {
  set_time_limit(120s)
  tab = open_tables([("Top", the_four.replace("2700", "n/a"))])
  paste_last_year(tab, "Player,Rating\nAda,70\nBo,60\nCy,88\nEve,81")
  switch_leaning(tab)
  expect listed(tab) == "Cy 86, Eve 81, Ada 70, Bo 69, Di 59"
  expect tab.texts(css(".players .clubs")) == ["Elm", "Did not play", "Did not play", "Ash", "Elm"]
  set_limit(tab, "1")
  expect held_and_listed(tab) == "2 players are held. Cy 87, Eve 81, Ada 70, Bo 61, Di 59"
}

test "the first fifty notes are shown, and the rest are counted" {
  set_time_limit(120s)
  notes = noted(open_desk(Project()), the_four + "\nEd,Oak,?,1".repeat(53))
  expect notes == List.filled_by(50, i => left_out(6 + i)) + [Text("And 3 more.")]
}
