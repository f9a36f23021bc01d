import test_tabs { css }
import ../helpers { listed, open_desk, set_end, usual_list }

with test_tabs

test "the chart has a bar for each range of ratings, as tall as its count" {
  tab = open_desk()
  bars = List.filled_by(tab.count(css(".spread rect")), i => {
    bar = css(".spread rect:nth-of-type({i + 1})")
    "{tab.attribute(bar, "data-tip") else ""}: {tab.attribute(bar, "height") else ""}"
  })

  expect bars == [
    "1 player rated 24 to 26: 65",
    "1 player rated 36 to 38: 65",
    "2 players rated 48 to 50: 130",
    "1 player rated 60 to 62: 65",
    "1 player rated 72 to 74: 65",
  ]
}

test "the dotted line is the spread that was asked for" {
  // Six players spread evenly over 60 points are 0.3 to a bar, or 19.5 of the 130 that two take.
  points = (open_desk().attribute(css(".spread polyline"), "points") else "").split(' ')
    .list()
    .map(point => Text(point))
  expect points.count(point => point.ends_with(",118.5")) == 19
  expect points[0] == "5.9,138.0" and points[16] == "196.0,118.5"
}

test "the middle, the width and the shape each move the ratings" {
  tab = open_desk()
  tab.type("Middle rating", "60")
  expect listed(tab) == "Bo 84, Ada 72, Cy 60, Gus 60, Di 48, Ed 36"
  tab.type("Width", "10")
  expect listed(tab) == "Bo 72, Ada 66, Cy 60, Gus 60, Di 54, Ed 48"

  // On a bell, the 90th and 70th percentiles are 1.28 and 0.52 widths above the middle.
  tab.click("Bell")
  expect listed(tab) == "Bo 73, Ada 65, Cy 60, Gus 60, Di 55, Ed 47"
}

test "the spread keeps its look on another scale, and Undo brings the fields back" {
  tab = open_desk()
  set_end(tab, "Highest", "20")
  expect listed(tab) == "Bo 15, Ada 12, Cy 10, Gus 10, Di 8, Ed 5"
  expect tab.value("Middle rating") == "10"
  tab.click("Undo")
  expect tab.value("Highest rating") == "100" and tab.value("Middle rating") == "50"
}

test "a scale that makes no sense is refused, until its other end mends it" {
  tab = open_desk()
  for typed in ["", "1.5", "-1", "100", "200"] {
    set_end(tab, "Lowest", typed)
    expect tab.has_text(css(".problem"), "The scale is still 0 to 100.")
      and listed(tab) == usual_list
  }

  set_end(tab, "Highest", "300")
  expect not tab.is_visible(css(".problem"))
  expect listed(tab) == "Bo 274, Ada 262, Cy 250, Gus 250, Di 238, Ed 226"
}

test "refusing a scale doesn't move the table from under a click" {
  tab = open_desk()
  before = tab.bounding_box(css(".players table")).y
  set_end(tab, "Lowest", "-1")
  expect tab.is_visible(css(".problem")) and tab.bounding_box(css(".players table")).y == before
}
