import test_tabs { BrowserTab, css, open_tab }
import ../helpers { open_desk, set_by_hand, show, small_season }

with test_tabs

fn movers(tab: BrowserTab, list: Str) -> Text {
  tab.texts(css(".{list} :is(.name, .was, .rating, .change)")).join(" ")
}

test "rises and falls are listed largest first, and everyone is counted once" {
  tab = open_desk()
  show(tab, "Changes")
  expect tab.texts(css(".stats div > *")).join(" ") == "Up 2 Down 2 Unchanged 1 New 1 Gone 1"
  expect movers(tab, "rises") == "Gus 41 → 50 +9 Ada 60 → 62 +2"
  expect movers(tab, "falls") == "Di 50 → 38 −12 Ed 31 → 26 −5"

  // The axis runs from 26 to 62, so Gus's 9 points are a quarter of it.
  expect (tab.attribute(css(".rises li:first-child i"), "style") else "").contains("width: 25%")
  expect not tab.is_visible(css(".screen > .alert"))
}

test "an override is compared with last year too" {
  tab = open_desk()
  set_by_hand(tab, "Ed", "90")
  show(tab, "Changes")
  expect movers(tab, "falls") == "Di 50 → 38 −12"
  expect tab.texts(css(".rises small"))[0] == "FW · set by hand"
}

test "only the ten largest each way are listed" {
  tab = open_tab("/")
  show(tab, "Changes")
  expect tab.count(css(".rises li")) == 10 and tab.count(css(".falls li")) == 10
}

test "with no ratings from last year it asks for them, and warns of another scale" {
  var project = small_season()
  project.last_year = ""
  tab = open_desk(project)
  show(tab, "Changes")
  tab.click("Paste last year's ratings")
  tab.type("Table", "Player,Rating\nBo,740")
  tab.click("Save")
  expect tab.has_text(css(".screen > .alert"), "outside 0 to 100")
  expect tab.has_text(css(".rises"), "There are none.")
}
