import test_tabs { css, role }
import ../helpers { open_desk }

with test_tabs

test "the chart follows the player who moves most, through the steps that are on" {
  tab = open_desk()
  expect tab.count(css(".journeys svg > path")) == 6 and tab.count(css(".journeys path.thin")) == 1
  expect tab.has_text(css(".journeys .caption"), "Cy, FW, 90 minutes.")
  expect tab.texts(css(".journeys .stop")) == ["Totals", "Rates", "League", "Pull", "Cap"]
  expect tab.texts(css(".picked text")) == ["26", "74", "74", "50", "50"]
  for step in ["League strength", "Pull to average", "Cap extremes"] {
    tab.click(role(:switch, step))
  }

  expect tab.texts(css(".journeys .stop")) == ["Totals", "Rates"]

  // It runs from the bottom left corner to the top right one.
  expect tab.attribute(css(".journeys path.thin"), "d")
    == "M34.0,198.0h6C209.0,198.0 209.0,20.0 378.0,20.0h6"
}

test "pointing at a line picks its player" {
  tab = open_desk()
  chart = css(".journeys svg")
  tab.point_at(chart, 40.0, 20.0)
  expect tab.has_text(css(".journeys .caption"), "Di, FW, 2,700 minutes.")
  expect tab.texts(css(".picked text")) == ["74", "62", "38", "38", "38"]
}

test "with every step off, there's one stop" {
  tab = open_desk()
  for step in tab.texts(css(".step:not(.off) h3")) { tab.click(role(:switch, step)) }
  expect tab.texts(css(".journeys .stop")) == ["Totals"]
}
