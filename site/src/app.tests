import test_tabs { css, open_tab, role }
import ./helpers {
  choose, export, held_and_listed, leaning_season, limited_season, listed, minutes_listed,
  open_desk, open_player, paste_last_year, paste_table, set_by_hand, set_limit, show,
  switch_leaning, usual_list,
}

with test_tabs

test "the first visit rates the invented season" {
  tab = open_tab("/")
  expect tab.count(css(".players .rating")) == 25
  expect tab.is_visible(css(".welcome")) and not open_desk().is_visible(css(".welcome"))
}

test "the example in README.md runs as shown" {
  set_time_limit(120s)
  tab = open_tab("/")
  choose(tab, "Start empty")
  tab.click("Replace")
  paste_table(
    tab,
    "Top",
    """
      Player,Club,Min,Goals
      Ada,Ash,1800,12
      Ada,Elm,900,6
      Ada,TOT,2700,18
      Bo,Ash,900,3
      Cy,Elm,90,0
      Di,Elm,1800,2
      """,
  )
  expect listed(tab) == "Ada 78, Cy 71, Bo 65, Di 58" and minutes_listed(tab).starts_with("2,700")
  tab.click(role(:switch, "Pull to average"))
  expect listed(tab) == "Ada 78, Bo 71, Di 65, Cy 58"
  tab.click(role(:switch, "Pull to average"))
  paste_last_year(tab, "Player,Rating\nAda,70\nBo,60\nCy,88\nEve,81")
  switch_leaning(tab)
  expect listed(tab) == "Cy 86, Eve 81, Ada 76, Bo 63, Di 58"
  set_limit(tab, "5")
  expect held_and_listed(tab) == "1 player is held. Cy 86, Eve 81, Ada 75, Bo 63, Di 58"
  set_by_hand(tab, "Di", "62")
  report = export(tab, "Report")
  for part in [
    "Ada</a><td>70<td>75<td>+5", "Bo</a><td>60<td>63<td>+3", "Cy</a><td>88<td>86<td>−2",
    "<b>62</b> Di",
  ] {
    expect report.contains(part)
  }
}

test "the table lists each player once, with his clubs, minutes and change" {
  tab = open_desk()
  expect listed(tab) == usual_list
  expect tab.texts(css(".players .clubs")) == ["Ash", "Ash, Elm", "Elm", "Ash", "Oak", "Elm"]
  expect tab.texts(css(".players .minutes")) == ["900", "2,700", "90", "2,700", "2,700", "2,700"]
  expect tab.texts(css(".players .change")) == ["0", "+2", "new", "+9", "−12", "−5"]
  expect tab.texts(css(".players .up")) == ["+2", "+9"]
}

test "the table can be searched by club, and a player of two leagues is found under each" {
  tab = open_desk()
  tab.type("Search", "elm")
  expect listed(tab) == "Ada 62, Cy 50, Ed 26"
  tab.type("Search", "")
  paste_table(tab, "Low", "Player,Club,Min,Goals\nGus,Oak,90,0")
  tab.click("Filter by League")
  tab.click(role(:checkbox, "Low"))
  expect listed(tab) == "Gus 50, Di 38"
}

test "a saved project that can't be read is reported" {
  tab = open_desk()
  tab.store(:local, "project", "damaged")
  tab.reload()
  expect tab.is_visible("Your saved project couldn't be read, so this is the invented season.")
}

test "when the browser's storage is full, the designer is told" {
  tab = open_desk()
  tab.set_storage_full(true)
  set_by_hand(tab, "Ed", "90")
  expect tab.has_text(role(:alert), "couldn't be saved") and listed(tab).starts_with("Ed 90")
}

test "the table of ratings is as wide as the charts above it" {
  tab = open_tab("/")
  (table, charts) = (tab.bounding_box(css(".players table")), tab.bounding_box(css(".charts")))
  expect (table.x - charts.x).abs() < 1.0 and (table.width - charts.width).abs() < 1.0
}

test "every screen fits a phone, where the steps unfold" {
  tab = open_tab("/")
  tab.resize(375, 760)
  for screen in ["Ratings", "Changes", "Weights", "Overrides", "Tables"] {
    show(tab, screen)
    expect not tab.overflows_horizontally(css("html"))
  }

  expect not tab.is_visible("Pull to average")
  tab.click("Show the steps")
  expect tab.is_visible("Pull to average") and not tab.overflows_horizontally(css("html"))
}

test "a sheet with every stop, and the Keep boxes, fit a phone" {
  tab = open_desk(leaning_season())
  tab.resize(375, 760)
  set_by_hand(tab, "Ada", "90")
  open_player(tab, "Ada")
  expect tab.count(css(".stops li")) == 7 and not tab.overflows_horizontally(css("dialog.player"))
  tab.click("Close")
  show(tab, "Changes")
  expect tab.is_checked("Keep Eve") and not tab.overflows_horizontally(css("html"))
}

test "a held player's sheet, and the limit's field, fit a phone" {
  var project = limited_season()
  project.recipe.leans = true
  tab = open_desk(project)
  tab.resize(375, 760)
  open_player(tab, "Ada")
  expect tab.count(css(".stops li")) == 7 and not tab.overflows_horizontally(css("dialog.player"))
  tab.click("Close")
  show(tab, "Changes")
  expect tab.is_visible("1 player is held.") and not tab.overflows_horizontally(css("html"))
}

test "nothing that's clicked or typed at random breaks the page" {
  set_time_limit(120s)
  tab = open_desk()
  tab.run_random_steps(150)
}

test "nor does it while the page leans on last year, and keeps a player" {
  set_time_limit(120s)
  open_desk(leaning_season()).run_random_steps(150)
}

test "nor while a limit holds players" {
  set_time_limit(120s)
  tab = open_desk(limited_season())
  show(tab, "Changes")
  tab.run_random_steps(150)
}
