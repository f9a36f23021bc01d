import ../helpers { called, rate, rated_as, season_of, small_season }
import ../rules/project { Override, Project }

fn look_up(project: Project, name: Str) -> (Rated, List<Group>) {
  all = rate(project)
  (rated_as(all, name), all.groups)
}

fn story_of(project: Project, name: Str) -> List<Text> {
  (rated, groups) = look_up(project, name)
  story(rated, groups, project.recipe)
}

fn cells_of(project: Project, name: Str) -> List<Text> {
  (rated, groups) = look_up(project, name)
  found = Workings.of(rated.player, season_of(rated), groups[season_of(rated).group])
  [found.headings.join("|")] + found.lines.map(line => line.cells.join("|"))
}

test "the workings show a statistic after each step" {
  // The average is 37 goals in 9,090 minutes, once Di's 24 have been halved.
  expect cells_of(small_season(), "Di") == [
    "Statistic|Season|Per 90|League|Average|Of average|Pulled|Capped|Weight|Points",
    "Goals|24|0.800|0.400|0.366|109%|107%|107%|100%|+6.9",
  ]
}

test "the workings follow the steps' order, the weights and the gaps in the record" {
  var project = Project()
  project.save_table(none, "Top", "Player,Min,Goals,Errors,Saves\nA,900,3,3,\nB,900,1,1,8")
  project.recipe.order = [:cap, :rate, :league, :pull]
  project.recipe.skipped = [:league, :pull]
  project.recipe.set_weight("any", "goals", 3)
  expect cells_of(project, "A") == [
    "Statistic|Season|Average|Of average|Capped|Per 900|Weight|Points",
    "Goals|3|2|150%|150%|150%|60%|+30.0",
    "Errors ↓|3|2|150%|150%|150%|20%|−10.0",
    "Saves|–|8|100%|100%|100%|20%|0.0",
  ]
  expect story_of(project, "A")[..2] == [
    "A score of 120.0, where 100 is average, ranks 1st of 2 at Any, which the spread turns into 74.",
    "The score gains most from Goals (+30.0), and loses most from Errors (−10.0).",
  ]
}

test "a transferred player's story has his steps, his total and his override" {
  var project = small_season()
  project.set_override(called("ada"), Override { name: "Ada", rating: 120, reason: "Cover star" })
  expect story_of(project, "Ada") == [
    "A score of 127.4, where 100 is average, ranks 2nd of 5 at FW, which the spread turns into 62.",
    "The score gains most from Goals (+27.4).",
    "Raw totals would give 62, and the steps move that: totals to rates −24, league strength +12, pull to average +12.",
    "A season total of 2,700 minutes is set aside, and only the club rows count.",
    "It's set by hand to 120 (“Cover star”), which this scale holds at 100.",
  ]
}

test "a player with no rivals, and a total that the club rows don't reach, are explained" {
  var project = Project()
  project.save_table(none, "Top", "Player,Club,Min,Goals\nA,TOT,1500,3\nA,Ash,600,1")
  expect story_of(project, "A") == [
    "There's nobody else at Any to compare with, which gives the middle rating, 68.",
    "A season total of 1,500 minutes is set aside. The club rows have only 600, so one may be missing.",
  ]
}
