// Whether a statistic is a rate already, and whether less of it is better.
import test_tabs
import ./helpers { listed, open_desk, paste_table }
import ./rules/project { Project }

with test_tabs

test "a keeper who saves 80% is above one who saves 50% in fewer minutes" {
  set_time_limit(120s)
  (header, sign) = each(("Save percentage", ""), ("Stopped", "%"))
  tab = open_desk(Project())
  paste_table(
    tab,
    "Top",
    "Player,Min,{header}\nAda,2700,80{sign}\nBo,900,70{sign}\nCy,300,50{sign}",
  )
  expect listed(tab) == "Ada 77, Bo 68, Cy 59"
}

test "a goalkeeper's saves are a total, and drawing a foul is no fault" {
  set_time_limit(120s)
  tab = open_desk(Project())
  header = each("Goalkeeper saves", "Fouls drawn")
  paste_table(tab, "Top", "Player,Min,{header}\nAda,900,50\nBo,1800,55\nCy,2700,60")
  expect listed(tab) == "Ada 77, Bo 68, Cy 59"
}
