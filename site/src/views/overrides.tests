import test_tabs { css, role }
import ../helpers {
  called, listed, open_desk, open_player, override_cells, set_by_hand, set_end, show, small_season,
  usual_list,
}

with test_tabs

test "an override outlasts new steps, a new spread and a reload" {
  tab = open_desk()
  set_by_hand(tab, "Ed", "90", "Cover star")
  expect listed(tab) == "Ed 90, Bo 74, Ada 62, Cy 50, Gus 50, Di 38"
  tab.click(role(:switch, "Pull to average"))
  tab.type("Middle rating", "60")
  tab.reload()
  expect listed(tab) == "Ed 90, Cy 84, Bo 72, Ada 60, Gus 60, Di 48" and tab.count(css(".pin")) == 1
  expect override_cells(tab) == "Ed|Cover star|In use|36|90"
}

test "the override, and not the calculated rating, is shown everywhere" {
  tab = open_desk()
  set_by_hand(tab, "Ed", "90")
  expect tab.attribute(css(".spread rect:last-of-type"), "data-tip") == "1 player rated 90 to 92"
  show(tab, "Weights")
  expect tab.texts(css(".leaders li > *")).join(" ") == "Ed 90 Bo 74 Ada 62 Gus 50"
  tab.click("Ed")
  expect tab.texts(css(".shield b")) == ["90"] and tab.is_visible("Why 90?")
}

test "an override has to be a whole number on the scale" {
  tab = open_desk()
  open_player(tab, "Ed")
  for typed in ["", "101", "-1", "80.5", "high"] {
    tab.type("Set by hand", typed)
    tab.click("Override")
    expect tab.is_visible("Give a whole number from 0 to 100.")
  }

  tab.press("escape")
  expect listed(tab) == usual_list
}

test "a half-typed override isn't saved, or carried to the next player" {
  tab = open_desk()
  open_player(tab, "Ed")
  tab.type("Set by hand", "90")
  tab.press("escape")
  open_player(tab, "Bo")
  expect tab.value("Set by hand") == "" and listed(tab) == usual_list
}

test "a smaller scale holds an override at its end, and says so" {
  tab = open_desk()
  set_by_hand(tab, "Ed", "90")
  set_end(tab, "Highest", "20")
  expect listed(tab) == "Ed 20, Bo 15, Ada 12, Cy 10, Gus 10, Di 8"
  expect override_cells(tab) == "Ed|Held at 20 by the scale|5|90"
}

test "an override can be taken back from the sheet or from the list" {
  var project = small_season()
  project.set_override(called("zed"), Override { name: "Zed", rating: 70, reason: "" })
  tab = open_desk(project)
  set_by_hand(tab, "Ed", "90")
  open_player(tab, "Ed")
  expect tab.texts(css(".stops b")) == ["38", "26", "26", "26", "26", "90"]
  tab.click("Go back to 26")
  expect tab.value("Set by hand") == "" and listed(tab) == usual_list
  tab.click("Close")
  expect override_cells(tab) == "Zed|Waiting: not in the tables|–|70"
  tab.click("Remove the override for Zed")
  expect tab.is_visible("There are none yet. Open a player under Ratings to set one.")
}
