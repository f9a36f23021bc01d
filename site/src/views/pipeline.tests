import test_tabs { css, open_tab, role }
import ../helpers { listed, open_desk, usual_list }

with test_tabs

test "each step says whose rating it moves" {
  // The journeys are Ada 62 38 50 62, Bo 50 50 62 74, Cy 26 74 74 50, Di 74 62 38 38 and Ed 38 26
  // 26 26.
  expect open_desk().texts(css(".effect")) == [
    "Moves 4, led by Cy +48",
    "Moves 3, led by Di −24",
    "Moves 3, led by Cy −24",
    "Moves no ratings",
  ]
}

test "without the pull, a cameo is rated best" {
  tab = open_desk()
  expect tab.is_visible("A 90-minute record keeps 9% of its edge, and 2,700 minutes keep 75%.")
  tab.click(role(:switch, "Pull to average"))
  expect listed(tab) == "Cy 74, Bo 62, Ada 50, Gus 50, Di 38, Ed 26"
  tab.click(role(:switch, "Pull to average"))
  expect listed(tab) == usual_list
  tab.type("Average play added", "0")
  expect listed(tab) == "Cy 74, Bo 62, Ada 50, Gus 50, Di 38, Ed 26"
}

test "a stronger league lifts its player, and that's kept after a reload" {
  tab = open_desk()
  tab.type("Low", "100")
  tab.reload()

  // The average rises to 0.485, which leaves Ada at 102% and Cy at 110%.
  expect listed(tab) == "Di 74, Bo 62, Cy 50, Gus 50, Ada 38, Ed 26"
}

test "a low cap makes the best equal" {
  tab = open_desk()
  tab.type("Limit, against the average", "120")
  expect listed(tab) == "Ada 68, Bo 68, Cy 50, Gus 50, Di 38, Ed 26"
}

test "the minutes in a rate have to be a whole number" {
  tab = open_desk()
  for typed in ["36", "0", "lots"] {
    tab.type("Minutes in a rate", typed)
    tab.press("enter")
  }

  tab.reload()
  expect tab.value("Minutes in a rate") == "36" and listed(tab) == usual_list
}

test "steps can be reordered, and a harmful order gets a warning" {
  tab = open_desk()
  expect not tab.is_visible(css(".pipeline .alert"))
  tab.focus("Move Totals to rates")
  for key in ["space", "down", "down", "space"] { tab.press(key) }
  expect tab.texts(css(".step h3")) == [
    "League strength", "Pull to average", "Totals to rates", "Cap extremes", "Lean on last year",
  ]
  expect tab.is_visible(css(".pipeline .alert"))
  expect listed(tab) == "Cy 74, Bo 62, Ada 50, Gus 50, Di 38, Ed 26"
}

test "one drag of a slider is one step to undo, and to redo" {
  tab = open_desk()
  expect tab.is_disabled("Undo")
  slider = css("input[aria-label=Low]")
  width = tab.bounding_box(slider).width
  tab.point_at(slider, width * 0.3, 8.0)
  tab.pointer_down()
  for part in [0.5, 0.7, 1.0] { tab.point_at(slider, width * part - 1.0, 8.0) }
  tab.pointer_up()
  tab.type("Low", "120")
  tab.click("Undo")
  expect tab.value("Low") == "150"
  tab.press("ctrl+z")
  expect listed(tab) == usual_list and tab.is_disabled("Undo")
  tab.click("Redo")
  expect tab.value("Low") == "150"
}

test "two tabs keep each other's changes, and neither can undo past the other's" {
  first = open_desk()
  second = open_tab("/")
  first.type("Low", "100")
  second.type("Average play added", "300")
  expect first.value("Average play added") == "300" and second.value("Low") == "100"
  expect first.is_disabled("Undo")
}
