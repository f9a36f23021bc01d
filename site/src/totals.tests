// Totals that only the League field or their minutes give away.
import test_tabs { css }
import ./helpers { listed, minutes_listed, open_tables, paste_table, show, the_four }

with test_tabs

const header = "Player,Club,Min,Goals"

test "a table whose League field says it's a total isn't added to the club rows" {
  set_time_limit(120s)
  tab = open_tables([("Top", the_four)])
  paste_table(tab, each("Total", "All competitions"), "{header}\nBo,Ash,2700,18")
  expect listed(tab) == "Ada 78, Cy 71, Bo 65, Di 58"
    and minutes_listed(tab) == "2,700 90 900 1,800"
  expect tab.has_text(css(".in-doubt"), "1 player is in doubt.")
  show(tab, "Tables")
  expect tab.has_text(css(".doubts"), "is set aside as a total, but isn't the sum of his club rows")
}

test "a season that's all under such a League is rated on all its rows" {
  tab = open_tables([("All competitions", "{the_four}\nBo,Oak,1800,15")])
  expect listed(tab) == "Ada 74, Bo 74, Cy 65, Di 58"
  expect minutes_listed(tab) == "2,700 2,700 90 1,800" and not tab.is_visible(css(".in-doubt"))
}

test "a club in another league isn't taken for the sum of two spells and their total" {
  tab = open_tables([
    ("South", "{header}\nAda,Ash,200,1\nAda,Elm,700,4\nAda,Whole year,900,5\nBo,Ash,2000,5"),
    ("East", "{header}\nAda,Oak,1800,2\nCy,Oak,2000,6"),
  ])
  expect listed(tab) == "Cy 77, Ada 68, Bo 59"
  show(tab, "Tables")
  expect tab.texts(css(".transfers td"))
    == ["Ada", "Ash 200 + Elm 700 + Oak 1,800", "Whole year 900", "2,700"]
}
