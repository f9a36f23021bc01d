import test_tabs { css }
import ../helpers {
  four_forwards, held_and_listed, limit_label, limited_season, open_desk, paste_last_year,
  paste_table, set_limit, show,
}
import ../rules/project { Project }

with test_tabs

const at_five = "2 players are held. Cy 83, Ada 75, Bo 65, Di 58"

test "the field starts empty, and a limit is kept after a reload" {
  set_time_limit(120s)
  tab = open_desk(Project())
  show(tab, "Changes")
  expect tab.value(limit_label) == ""
  paste_table(tab, "Top", four_forwards)
  paste_last_year(tab, limited_season().last_year)
  expect held_and_listed(tab) == "Ada 78, Cy 71, Bo 65, Di 58"
  set_limit(tab, "5")
  expect held_and_listed(tab) == at_five
  tab.reload()
  show(tab, "Changes")
  expect tab.value(limit_label) == "5" and held_and_listed(tab) == at_five
}

test "each limit holds just those who would move further, and an empty field holds nobody" {
  set_time_limit(120s)
  tab = open_desk(limited_season())
  for (typed, expected) in [
    ("8", "1 player is held. Cy 80, Ada 78, Bo 65, Di 58"),
    ("17", "No players are held. Ada 78, Cy 71, Bo 65, Di 58"),
    ("0", "3 players are held. Cy 88, Ada 70, Bo 60, Di 58"),
    ("", "Ada 78, Cy 71, Bo 65, Di 58"),
  ] {
    set_limit(tab, typed)
    expect held_and_listed(tab) == expected
  }
}

test "anything else is refused, and Undo brings a limit back to the field" {
  set_time_limit(120s)
  tab = open_desk(limited_season())
  for typed in ["2.5", "-1", "ten", "1001"] {
    set_limit(tab, typed)
    expect tab.texts(css(".problem"))
      == ["The limit is still 5. Give a whole number from 0 to 1,000, or leave it empty."]
    expect tab.is_disabled("Undo") and held_and_listed(tab) == at_five
  }

  set_limit(tab, "ten")
  set_limit(tab, "8")
  expect not tab.is_visible(css(".problem"))
  tab.click("Undo")
  expect tab.value(limit_label) == "5" and held_and_listed(tab) == at_five
}

test "the field follows another tab" {
  set_time_limit(120s)
  tab = open_desk(limited_season())
  show(tab, "Changes")
  set_limit(test_tabs.open_tab("/"), "8")
  expect tab.value(limit_label) == "8"
}

test "refusing a limit doesn't move the lists from under a click" {
  set_time_limit(120s)
  tab = open_desk(helpers.leaning_season())
  tab.resize(each(375, 600, 920, 1280), 760)
  show(tab, "Changes")
  before = tab.bounding_box(css(".rises")).y
  set_limit(tab, "ten")
  expect tab.has_text(css(".problem"), "There's still no limit.")
  expect tab.bounding_box(css(".rises")).y == before
}
