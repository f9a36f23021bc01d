import test_tabs { BrowserTab, css, open_tab }
import ../helpers {
  correct, four_forwards, leaning_season, open_desk, open_player, paste_last_year, paste_table,
  ratings_listed, show, start_next_season, switch_leaning,
}

with test_tabs

// Goes to the Changes screen, and reads how many are gone.
fn gone(tab: BrowserTab) -> Text {
  show(tab, "Changes")
  tab.texts(css(".stats dd"))[4]
}

fn with_two_absent() -> BrowserTab {
  var project = leaning_season()
  project.last_year = "Player,Pos,Rating\nAda,FW,70\nEve,,81\nFay,GK,90"
  tab = open_desk(project)
  show(tab, "Changes")
  tab
}

test "someone whose box is cleared is gone, until he's in a table" {
  set_time_limit(120s)
  tab = open_desk(leaning_season())
  show(tab, "Changes")
  expect tab.is_checked("Keep Eve") and gone(tab) == "0"
  tab.click("Keep Eve")
  for _ in 0..2 {
    expect ratings_listed(tab) == "Cy 86, Ada 76, Bo 63, Di 58"
    expect gone(tab) == "1" and not tab.is_checked("Keep Eve")
    tab.reload()
  }

  correct(tab, "Top", "{four_forwards}\nEve,FW,Elm,0,0")
  open_player(tab, "Eve")
  expect tab.texts(css(".shares td")).join("|") == "Season rating|73|0|0%|Last year|81|900|100%"
  tab.click("Close")
  expect ratings_listed(tab) == "Cy 86, Eve 81, Ada 77, Bo 62, Di 57"
  expect gone(tab) == "0" and tab.count(css(".absent")) == 0
}

test "all the boxes are cleared or ticked at once, which is one step to undo" {
  set_time_limit(120s)
  tab = with_two_absent()
  expect tab.texts(css(".absent tbody td")).join("|") == "Fay|GK|90||Eve||81|"
  tab.click("Keep none")
  expect gone(tab) == "2"
  tab.click("Keep Fay")
  expect ratings_listed(tab) == "Fay 90, Ada 76, Cy 71, Bo 65, Di 58"
  show(tab, "Changes")
  tab.click("Keep all")
  expect gone(tab) == "0" and tab.is_checked("Keep Eve")
  for count in ["1", "2", "0"] {
    tab.click("Undo")
    expect gone(tab) == count
  }

  switch_leaning(tab)
  expect tab.count(css(".absent")) == 0 and gone(tab) == "2"
}

test "two tabs keep each other's boxes" {
  first = with_two_absent()
  second = open_tab("/")
  show(second, "Changes")
  first.click("Keep Eve")
  second.click("Keep Fay")
  expect gone(first) == "2" and gone(second) == "2"
}

test "the boxes outlast a correction to the list, and start afresh with a new season or list" {
  set_time_limit(120s)
  tab = with_two_absent()
  tab.click("Keep none")
  paste_last_year(tab, "Player,Rating\nFay,90\nAda,71\nEve,81")
  expect gone(tab) == "2"
  if each(true, false) {
    paste_last_year(tab, "Player,Rating\nEve,75")
  } else {
    correct(tab, "Top", "{four_forwards}\nEve,FW,Elm,90,0")
    start_next_season(tab)
    paste_table(tab, "Top", four_forwards)
  }

  show(tab, "Changes")
  expect tab.is_checked("Keep Eve") and gone(tab) == "0"
}
