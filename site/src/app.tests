import test_tabs { css, open_tab }
import ./helpers { listed, open_desk, usual_list }

with test_tabs

test "the first visit rates the invented season" {
  tab = open_tab("/")
  expect tab.count(css(".players .rating")) == 25
}

test "the table lists each player once, with his clubs, minutes and change" {
  tab = open_desk()
  expect listed(tab) == usual_list
  expect tab.texts(css(".players .clubs")) == ["Ash", "Ash, Elm", "Elm", "Ash", "Oak", "Elm"]
  expect tab.texts(css(".players .minutes")) == ["900", "2,700", "90", "2,700", "2,700", "2,700"]
  expect tab.texts(css(".players .change")) == ["0", "+2", "new", "+9", "−12", "−5"]
}

test "the table of ratings is as wide as the charts above it" {
  tab = open_tab("/")
  (table, charts) = (tab.bounding_box(css(".players table")), tab.bounding_box(css(".charts")))
  expect (table.x - charts.x).abs() < 1.0 and (table.width - charts.width).abs() < 1.0
}

test "every screen fits a phone, where the steps unfold" {
  tab = open_tab("/")
  tab.resize(375, 760)
  for screen in ["Ratings", "Changes", "Weights", "Overrides", "Tables"] {
    helpers.show(tab, screen)
    expect not tab.overflows_horizontally(css("html"))
  }

  expect not tab.is_visible("Pull to average")
  tab.click("Show the steps")
  expect tab.is_visible("Pull to average") and not tab.overflows_horizontally(css("html"))
}

test "nothing that's clicked or typed at random breaks the page" {
  set_time_limit(120s)
  tab = open_desk()
  tab.run_random_steps(150)
}
