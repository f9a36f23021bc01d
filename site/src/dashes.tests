// A dash in a pasted table, which is 0 or not recorded, depending on the statistic.
import test_tabs { BrowserTab, css }
import ./helpers {
  listed, open_desk, open_player, open_tables, paste_table, rate, show, type_table,
}
import ./rules/project { Project }
import ./rules/ratings { Ratings }
import ./sample/sample

with test_tabs

fn forwards(last_cell: Str) -> Text {
  "Player,Pos,Club,Min,Goals\nAda,FW,Ash,2700,12\nBo,FW,Ash,2700,1\nCy,FW,Elm,2700,{last_cell}"
}

// Pastes a table as "Top", and returns what its preview said.
fn previewed(tab: BrowserTab, text: Str) -> Text {
  type_table(tab, "Top", text)
  preview = tab.texts(css(".preview .alert")).join(" ")
  tab.click("Save")
  preview
}

// Cy's goals in his workings, and in his row.
fn shown_for_cy(tab: BrowserTab) -> (Text, Text) {
  open_player(tab, "Cy")
  shown = (tab.texts(css(".workings td"))[1], tab.texts(css(".rows td"))[4])
  tab.click("Close")
  shown
}

test "a forward with a dash for his goals is below one who scored" {
  tab = open_desk(Project())
  preview = previewed(tab, forwards("-"))
  expect listed(tab) == "Ada 77, Bo 68, Cy 59" and shown_for_cy(tab) == ("0", "0")
  expect preview
    == "3 rows, with Goals. A dash counts as 0 in Goals, so empty any that means “unknown”."
}

test "an empty cell, n/a and a question mark are not recorded" {
  set_time_limit(120s)
  tab = open_desk(Project())
  expect previewed(tab, forwards(each("", "n/a", "?"))) == "3 rows, with Goals."
  expect listed(tab) == "Ada 77, Cy 68, Bo 59"
}

test "a dash is not recorded for as long as its statistic is marked as a rate" {
  tab = open_desk(Project())
  paste_table(tab, "Top", forwards("-"))
  show(tab, "Weights")
  tab.click("Goals: already a rate")
  show(tab, "Ratings")
  expect listed(tab) == "Ada 77, Cy 68, Bo 59" and shown_for_cy(tab) == ("–", "–")
  expect previewed(tab, forwards("-"))
    == "3 rows, with Goals. Already a rate: Goals. Change that under Weights."
  show(tab, "Weights")
  tab.click("Goals: already a rate")
  show(tab, "Ratings")
  expect listed(tab) == "Ada 77, Bo 68, Cy 59"
}

test "a dash in a percentage is not recorded, and the preview names the columns of dashes" {
  set_time_limit(120s)
  tab = open_desk(Project())
  text = """
    Player,Pos,Club,Min,Pass %,Saves,Save %
    Ada,FW,Ash,2700,90,-,-
    Bo,FW,Ash,2700,70,-,
    Cy,FW,Elm,2700,-,-,-
    """
  expect previewed(tab, text)
    == [
      "3 rows, with Pass %, Saves, Save %. Already a rate: Pass %, Save %.",
      "Change that under Weights. Saves, Save % have only dashes.",
      "A dash counts as 0 in Saves, so empty any that means “unknown”.",
    ].join(" ")
  expect listed(tab) == "Ada 77, Cy 68, Bo 59"
  open_player(tab, "Ada")
  expect tab.texts(css(".rows td"))[4..] == ["90", "0", "–"]
  tab.click("Close")
  expect previewed(tab, low("-", "-")).contains("Goals has only dashes.")
}

test "the invented season is rated the same with its zeros written as dashes" {
  project = sample.season()
  var dashed = copy project
  for table in project.tables {
    lines = table.text.lines().map(line => {
      line.split(',').list().map(cell => Text(if cell == "0" { "-" } else { cell })).join(",")
    })

    dashed.save_table(table, table.title, lines.join("\n"))
  }

  expect rate(dashed).players.map(rated => (rated.player.key, rated.rating))
    == rate(project).players.map(rated => (rated.player.key, rated.rating))
}

fn low(di: Str, ed: Str) -> Text {
  "Player,Pos,Club,Min,Goals,Shots\nDi,FW,Oak,2700,{di},9\nEd,FW,Oak,2700,{ed},9"
}

fn open_top() -> BrowserTab {
  open_tables([("Top", forwards("2").replace("2700,1\n", "2700,8\n"))])
}

test "a league's first goal lifts its scorer above where a column of dashes had him" {
  set_time_limit(120s)
  for (text, ratings) in [
    (low("-", "-"), "Ada 79, Bo 73, Cy 68, Di 61, Ed 61"),
    (low("0", "0"), "Ada 79, Bo 73, Cy 68, Di 61, Ed 61"),
    (low("-", "-").replace(",Shots", "").replace(",9", ""), "Ada 79, Bo 73, Cy 68, Di 61, Ed 61"),
    (low("1", "-"), "Ada 79, Bo 73, Cy 68, Di 63, Ed 57"),
    (low("", ""), "Ada 79, Bo 73, Di 66, Ed 66, Cy 57"),
  ] {
    tab = open_top()
    paste_table(tab, "Low", text)
    expect listed(tab) == ratings
    tab.close()
  }
}
