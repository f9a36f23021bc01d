// Whether a statistic is a rate already, and whether less of it is better.
import test_tabs
import ./helpers { listed, open_desk, paste_table }
import ./rules/project { Project }

with test_tabs

test "a keeper who saves 80% is above one who saves 50% in fewer minutes" {
  set_time_limit(120s)
  (header, sign) = each(("Save percentage", ""), ("Stopped", "%"))
  tab = open_desk(Project())
  paste_table(
    tab,
    "Top",
    "Player,Min,{header}\nAda,2700,80{sign}\nBo,900,70{sign}\nCy,300,50{sign}",
  )
  expect listed(tab) == "Ada 77, Bo 68, Cy 59"
}

test "a goalkeeper's saves are a total, and drawing a foul is no fault" {
  set_time_limit(120s)
  tab = open_desk(Project())
  header = each("Goalkeeper saves", "Fouls drawn")
  paste_table(tab, "Top", "Player,Min,{header}\nAda,900,50\nBo,1800,55\nCy,2700,60")
  expect listed(tab) == "Ada 77, Bo 68, Cy 59"
}

test "percent signs make a rate, unless they're strays or the designer has said otherwise" {
  set_time_limit(120s)
  tab = open_desk(Project())
  text = "Player,Min,Stopped,Goals\nAda,900,80%,5%\nBo,900,0,3"
  paste_table(tab, "Top", text)
  helpers.show(tab, "Weights")
  expect tab.is_checked("Stopped: already a rate") and not tab.is_checked("Goals: already a rate")
  tab.click("Stopped: already a rate")
  paste_table(tab, "Low", text)
  expect not tab.is_checked("Stopped: already a rate")
}
