import test_tabs { css, open_tab }
import ../helpers {
  choose, listed, open_desk, paste_table, set_by_hand, start_next_season, usual_list,
}

with test_tabs

test "next season keeps the overrides and the steps, and compares with this one" {
  tab = open_desk()
  set_by_hand(tab, "Ed", "90")
  start_next_season(tab)
  expect tab.is_visible("There's nobody to rate yet")
  paste_table(tab, "Low", "Player,Min,Goals\nBo,900,1\nEd,900,2\nDi,900,3")
  expect listed(tab) == "Ed 90, Di 70, Bo 30" and tab.value("Low") == "50"
  expect tab.texts(css(".players .change")) == ["0", "+32", "−44"]
}

test "starting over asks first, and can be undone" {
  tab = open_desk()
  choose(tab, "Start empty")
  tab.click("Cancel")
  expect listed(tab) == usual_list
  choose(tab, "Start empty")
  tab.click("Replace")
  expect listed(tab) == "" and tab.is_disabled("Export")
  tab.click("Undo")
  expect listed(tab) == usual_list
  choose(tab, "Load the invented season")
  tab.click("Replace")
  expect tab.value("Liga Costera") == "88"
}

test "a saved file opens in another browser, and a wrong one changes nothing" {
  set_time_limit(120s)
  tab = open_desk()
  set_by_hand(tab, "Ed", "90")
  choose(tab, "Save to a file")
  saved = tab.downloads()[0].text()

  other = open_tab("/", browser: "laptop")
  other.add_file("good.json", "application/json", saved.bytes)
  other.add_file(
    "bad.json",
    "application/json",
    saved.replace(`"highest":100`, `"highest":0`).bytes,
  )
  choose(other, "Open a file")
  other.drop_files(css(".drop-zone"), ["bad.json"])
  expect other.is_visible("That isn't a project that was saved from this page.")
    and other.is_disabled("Undo")
  other.drop_files(css(".drop-zone"), ["good.json"])
  expect listed(other) == "Ed 90, Bo 74, Ada 62, Cy 50, Gus 50, Di 38"
}
