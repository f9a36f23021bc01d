import test_tabs { css, open_tab }
import ../helpers { listed, open_desk, paste_table, usual_list }

with test_tabs

const keepers =
  "Name\tTeam\tPosition\tAge\tMin\tGls\nHal\tYew\tGK\t31\t900\t1\nIvo\tYew\tGK\t20\tsome\t0"

test "a table is previewed, and then rated with the others" {
  tab = open_desk()
  tab.click("Paste a table")
  expect tab.is_disabled("Save")
  tab.type("Table", keepers)
  expect tab.is_visible("1 row, with Goals. Not used: Age.")
  expect tab.texts(css(".notes li"))
    == ["Line 3 is left out, because “some” isn't a season's minutes."]
  tab.click("Save")
  expect listed(tab) == "Bo 74, Hal 65, Ada 62, Cy 50, Di 38, Gus 35, Ed 26"
  expect tab.value("Unnamed league") == "100"
}

test "a table that can't be read says why, and can't be saved" {
  tab = open_desk()
  tab.click("Paste a table")
  tab.type("Table", "Player,Goals\nHal,1")
  expect tab.is_visible("The header row needs a column called “Minutes”.")
    and tab.is_disabled("Save")
  tab.press_in("League", "enter")
  tab.click("Cancel")
  expect listed(tab) == usual_list and tab.is_disabled("Undo")
  tab.click("Paste a table")
  expect tab.value("Table") == ""
}

test "the keyboard can leave the table's field without losing what was pasted" {
  tab = open_desk()
  tab.click("Paste a table")
  tab.paste("Table", keepers)
  tab.press("escape")
  tab.press("tab")
  expect tab.value("Table") == keepers and not tab.is_focused("Table")
}

test "pasting a table twice counts it once" {
  tab = open_desk()
  paste_table(tab, "Top", helpers.small_season().tables[0].text)
  expect listed(tab) == usual_list
  expect tab.texts(css(".players .minutes")) == ["900", "2,700", "90", "2,700", "2,700", "2,700"]
}

test "the first real table takes the invented players' place, unless they're kept" {
  tab = open_tab("/")
  paste_table(tab, "Mine", keepers)
  expect listed(tab) == "Hal 68"
  tab.click("Undo")
  tab.click("Paste a table")
  tab.type("Table", keepers)
  tab.click("Remove the invented players")
  tab.click("Save")
  expect tab.texts(css("[role=tab] .badge"))[0] == "232"
}

test "a file can be dropped in, if it's text" {
  tab = open_desk()
  tab.add_file("keepers.tsv", "text/plain", keepers.bytes)
  tab.add_file("keepers.xlsx", "application/zip", [0xff, 0xfe, 0])
  tab.click("Paste a table")
  tab.drop_files("Table", ["keepers.tsv"])
  expect tab.value("Table") == keepers
  tab.drop_files("Table", ["keepers.xlsx"])
  expect tab.has_text(css(".toast"), "isn't UTF-8 text") and tab.value("Table") == keepers
}
