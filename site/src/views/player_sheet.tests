import test_tabs { css }
import ../helpers { open_desk }

with test_tabs

test "a transferred player's sheet shows his rating, its workings and the rows that count" {
  tab = open_desk()
  helpers.open_player(tab, "Ada")
  expect tab.texts(css(".shield b")) == ["62"]
  expect tab.texts(css(".who p")) == ["Ash, Elm · Top", "Last year 60 +2"]
  expect tab.texts(css(".stops b")) == ["62", "38", "50", "62", "62"]
  expect tab.is_visible("A score of 127.4") and tab.count(css(".story li")) == 4
  expect tab.texts(css(".workings td")).join("|")
    == "Goals|15|0.500|0.500|0.366|136%|127%|127%|100%|+27.4"
  expect tab.texts(css(".rows td")).join("|")
    == "Ash|Top|Yes|1,800|9|Elm|Top|Yes|900|6|TOT|Top|No, it's a total|2,700|15"
  tab.click("Close")
  expect not tab.is_visible("A score of 127.4")
}

test "a weakness is drawn to the left" {
  tab = open_desk()
  helpers.open_player(tab, "Ed")
  expect tab.texts(css(".edges .number")) == ["−54.5"] and tab.count(css(".edges i.down")) == 1
  tab.press("escape")
  helpers.open_player(tab, "Di")
  expect tab.texts(css(".edges .number")) == ["+6.9"] and tab.count(css(".edges i.down")) == 0

  // Half the track stands for ten points, unless a bar needs more.
  expect (tab.attribute(css(".edges i"), "style") else "").contains("width: 34.")
}

test "a click on a line of the chart opens its player" {
  tab = open_desk()
  tab.point_at(css(".journeys svg"), 40.0, 20.0)
  tab.pointer_down()
  tab.pointer_up()
  expect tab.texts(css(".who h2")) == ["Di"]
}
