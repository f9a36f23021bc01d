// The limit on how far a rating moves in one year.
import test_tabs { css }
import ./helpers {
  choose, edit_top, four_forwards, limit_label, limited_season, held_and_listed, open_desk,
  paste_table, set_by_hand, show, switch_leaning,
}
import ./rules/curve { Scale }

with test_tabs

test "a held player follows his figures, up to the limit" {
  set_time_limit(120s)
  tab = open_desk(limited_season())
  expect held_and_listed(tab) == "2 players are held. Cy 83, Ada 75, Bo 65, Di 58"
  edit_top(tab, four_forwards.replace("2700,18", "2700,1"))

  // Equal ratings are listed by season rating, and Bo's is now 78 to Ada's 58.
  expect held_and_listed(tab) == "3 players are held. Cy 83, Di 71, Bo 65, Ada 65"
}

test "the limit comes after leaning, which still says what it moves" {
  tab = open_desk(limited_season())
  switch_leaning(tab)
  expect held_and_listed(tab) == "1 player is held. Cy 86, Eve 81, Ada 75, Bo 63, Di 58"
  expect tab.texts(css(".step-lean .effect")) == ["Moves 3, led by Cy +15"]
}

test "the limit outlasts Start next season, which records the held ratings" {
  set_time_limit(120s)
  tab = open_desk(limited_season())
  choose(tab, "Start next season")
  tab.click("Start")
  show(tab, "Changes")
  expect tab.value(limit_label) == "5"
  paste_table(tab, "Top", four_forwards)
  expect held_and_listed(tab) == "1 player is held. Ada 78, Cy 78, Bo 65, Di 58"
  expect tab.texts(css(".players .change")) == ["+3", "−5", "0", "0"]
}

test "an override wins over the limit" {
  tab = open_desk(limited_season())
  set_by_hand(tab, "Ada", "90")
  expect held_and_listed(tab)
    == "1 player is held. 1 player moves further than the limit, by an override or to stay on the scale. Ada 90, Cy 83, Bo 65, Di 58"
}

test "nobody is held off the scale, and leaning brings last year's ratings onto it" {
  var project = limited_season()
  project.recipe.scale = Scale { lowest: 1, highest: 20 }
  tab = open_desk(project)
  expect held_and_listed(tab)
    == "3 players are held. 3 players move further than the limit, by an override or to stay on the scale. Ada 20, Cy 20, Bo 20, Di 12"
  switch_leaning(tab)
  expect held_and_listed(tab) == "No players are held. Cy 18, Eve 17, Ada 16, Bo 13, Di 12"
}
