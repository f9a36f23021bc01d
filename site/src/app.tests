import test_tabs { css, open_tab, role }
import ./helpers { leaning_season, limited_season, listed, open_desk, usual_list }

with test_tabs

test "the first visit rates the invented season" {
  tab = open_tab("/")
  expect tab.count(css(".players .rating")) == 25
  expect tab.is_visible(css(".welcome")) and not open_desk().is_visible(css(".welcome"))
}

test "the table lists each player once, with his clubs, minutes and change" {
  tab = open_desk()
  expect listed(tab) == usual_list
  expect tab.texts(css(".players .clubs")) == ["Ash", "Ash, Elm", "Elm", "Ash", "Oak", "Elm"]
  expect tab.texts(css(".players .minutes")) == ["900", "2,700", "90", "2,700", "2,700", "2,700"]
  expect tab.texts(css(".players .change")) == ["0", "+2", "new", "+9", "−12", "−5"]
  expect tab.texts(css(".players .up")) == ["+2", "+9"]
}

test "the table can be searched by club, and a player of two leagues is found under each" {
  tab = open_desk()
  tab.type("Search", "elm")
  expect listed(tab) == "Ada 62, Cy 50, Ed 26"
  tab.type("Search", "")
  helpers.paste_table(tab, "Low", "Player,Club,Min,Goals\nGus,Oak,90,0")
  tab.click("Filter by League")
  tab.click(role(:checkbox, "Low"))
  expect listed(tab) == "Gus 50, Di 38"
}

test "a saved project that can't be read is reported" {
  tab = open_desk()
  tab.store(:local, "project", "damaged")
  tab.reload()
  expect tab.is_visible("Your saved project couldn't be read, so this is the invented season.")
}

test "when the browser's storage is full, the designer is told" {
  tab = open_desk()
  tab.set_storage_full(true)
  helpers.set_by_hand(tab, "Ed", "90")
  expect tab.has_text(role(:alert), "couldn't be saved") and listed(tab).starts_with("Ed 90")
}

test "the table of ratings is as wide as the charts above it" {
  tab = open_tab("/")
  (table, charts) = (tab.bounding_box(css(".players table")), tab.bounding_box(css(".charts")))
  expect (table.x - charts.x).abs() < 1.0 and (table.width - charts.width).abs() < 1.0
}

test "every screen fits a phone, where the steps unfold" {
  tab = open_tab("/")
  tab.resize(375, 760)
  for screen in ["Ratings", "Changes", "Weights", "Overrides", "Tables"] {
    helpers.show(tab, screen)
    expect not tab.overflows_horizontally(css("html"))
  }

  expect not tab.is_visible("Pull to average")
  tab.click("Show the steps")
  expect tab.is_visible("Pull to average") and not tab.overflows_horizontally(css("html"))
}

test "a sheet with every stop, and the Keep boxes, fit a phone" {
  tab = open_desk(leaning_season())
  tab.resize(375, 760)
  helpers.set_by_hand(tab, "Ada", "90")
  helpers.open_player(tab, "Ada")
  expect tab.count(css(".stops li")) == 7 and not tab.overflows_horizontally(css("dialog.player"))
  tab.click("Close")
  helpers.show(tab, "Changes")
  expect tab.is_checked("Keep Eve") and not tab.overflows_horizontally(css("html"))
}

test "a held player's sheet, and the limit's field, fit a phone" {
  var project = limited_season()
  project.recipe.leans = true
  tab = open_desk(project)
  tab.resize(375, 760)
  helpers.open_player(tab, "Ada")
  expect tab.count(css(".stops li")) == 7 and not tab.overflows_horizontally(css("dialog.player"))
  tab.click("Close")
  helpers.show(tab, "Changes")
  expect tab.is_visible("1 player is held.") and not tab.overflows_horizontally(css("html"))
}

test "nothing that's clicked or typed at random breaks the page" {
  set_time_limit(120s)
  tab = open_desk()
  tab.run_random_steps(150)
}

test "nor does it while the page leans on last year, and keeps a player" {
  set_time_limit(120s)
  open_desk(leaning_season()).run_random_steps(150)
}

test "nor while a limit holds players" {
  set_time_limit(120s)
  tab = open_desk(limited_season())
  helpers.show(tab, "Changes")
  tab.run_random_steps(150)
}
