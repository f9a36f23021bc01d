// One player, whose name has odd spaces or whose birth is given as a date.
import json
import test_tabs { css }
import ./explaining/spreadsheets
import ./helpers {
  give_override, listed, open_desk, open_saved, override_cells, override_named, paste_table, rate,
  season_of, set_by_hand, start_next_season,
}
import ./rules/project { Project }
import ./rules/ratings { Rated }
import ./rules/steps { Sense }

const header = "Player,Born,Pos,Club,Min,Goals"
const top = "{header}\nAda Roe,1999,FW,Ash,1800,9\nBo,1995,FW,Ash,2700,8"
const low = "{header}\nAda Roe,1999-05-03,FW,Oak,900,3"
const twin = "\nAda Roe,1999-11-20,DF,Yew,900,0"

// These take the place of its tables. The first is "Top", and the second "Low".
fn repasted(take project: Project, texts: [Str]) -> Project {
  project.start_next_season(copy project.last_year)
  for at, text in texts { project.save_table(none, ["Top", "Low"][at], text) }

  project
}

fn summary(project: Project) -> Text {
  rate(project).players
    .map(rated => "{rated.player.name} {rated.player.stints.minutes()} {rated.rating}")
    .join(", ")
}

// A project as the page saved it while spaces and dates still made a difference.
fn saved_before(project: Project, overrides: [Text]) -> Text {
  after_version = json.encode(project).cut(',').1 else panic("it has several fields")
  `{"stet_version":2,`
    + after_version.replace(`"overrides":[]`, `"overrides":[` + overrides.join(",") + "]")
}

// One of its overrides. With no `born`, it goes by the name as shown.
fn override_before(name: Str, born: Str?, rating: Int, id: Str? = none) -> Text {
  key = name.lower_ascii()
  owner = match born {
    none => `{"shown":"` + key + `"}`
    some(year) => {
      id_field = id.map(given => `"id":"` + given + `",`) else ""
      `{"born":{"name":"` + key + `","year":"` + year + `",` + id_field + `"had_twin":false}}`
    }
  }

  "[" + owner + `,{"name":"` + name + `","rating":` + "{rating}" + `,"reason":""}]`
}

test "a date beside its year, or an odd space, doesn't make two players" {
  (name, born) = each(
    ("Ada Roe", "1999-05-03"),
    ("Ada Roe", "03/05/1999"),
    ("Ada Roe", "\"May 3, 1999 (27)\""),
    ("Ada\u{a0}Roe", "1999"),
    ("Ada  Roe", "1999-05-03"),
  )
  text = low.replace("Ada Roe,1999-05-03", "{name},{born}")
  expect summary(repasted(Project(), [top, text])) == "Ada Roe 2700 74, Bo 2700 62"
}

test "two dates in one year and one table are two players, and the bare year a third" {
  expect summary(repasted(Project(), [top, low + twin]))
    == "Ada Roe (1999) 1800 77, Ada Roe (1999-05-03) 900 68, Ada Roe (1999-11-20) 900 68, Bo 2700 59"
}

test "an override set on a year goes to next season's date" with test_tabs {
  set_time_limit(120s)
  tab = open_desk(repasted(Project(), [top]))
  set_by_hand(tab, "Ada Roe", "90")
  start_next_season(tab)
  expect tab.is_visible(css(".waiting"))
  paste_table(tab, "Low", low)
  expect listed(tab) == "Ada Roe 90" and not tab.is_visible(css(".waiting"))
  expect tab.texts(css(".players .change")) == ["0"]
}

test "an override that was saved with a date stays when her year is pasted too" with test_tabs {
  set_time_limit(120s)
  var project = Project()
  project.save_table(none, "Low", low)
  tab = open_saved(saved_before(project, [override_before("Ada Roe", "1999-05-03", 90)]))
  expect listed(tab) == "Ada Roe 90"
  paste_table(tab, "Top", top)
  expect listed(tab) == "Ada Roe 90, Bo 62"
  tab.reload()
  expect listed(tab) == "Ada Roe 90, Bo 62"
}

table Gap    | text: Str {
  plain      | " "
  double     | "  "
  no_break   | "\u{a0}"
  thin       | "\u{2009}"
  mixed      | " \u{202f}\u{3000}"
  zero_width | "\u{200b} "
}

table Birthday | cell: Str {
  year         | "1999"
  iso          | "1999-05-03"
  slashed      | "03/05/1999"
  worded       | "May\u{a0}3, 1999 (27)"
}

data Spelling { gap: Gap, birthday: Birthday }

const plainly = Spelling { gap: :plain, birthday: :year }

fn Spelling.of(self, name: Str) -> Text { name.replace(" ", @gap.text) }

// Every name in it has a space. Her namesake was born in another year.
fn Spelling.table(self, club: Str, has_namesake: Bool) -> Text {
  var lines: List<Text> = [
    @of("Player name;Born;Pos;Club;League;Minutes played;Key passes"),
    @of("Ada Roe;BORN;Left back;{club} Town;;900;9").replace("BORN", @birthday.cell),
    @of("Bo Lind;1995;Left back;{club} Town;Far Coast;900;4"),
  ]
  if has_namesake {
    lines.push(@of("Ada Roe;2004-01-02;Left back;Yew Town;;90;0"))
  }

  lines.join("\n")
}

fn season(spellings: [(Spelling, Bool)], has_namesake: Bool) -> Project {
  var project = Project()
  for (spelling, has_moved) in spellings {
    text = spelling.table(if has_moved { "Elm" } else { "Ash" }, has_namesake)
    project.save_table(none, spelling.of("Top League"), text)
  }

  project
}

type Spellings = List<(Spelling, Bool)> where 1 <= it.size <= 3

test "however spaces and births are written, the same players get the same ratings" (
  drawn: Spellings,
  has_namesake: Bool,
) {
  both = [drawn, drawn.map(((_, has_moved)) => (plainly, has_moved))].map(spellings => {
    ratings = rate(season(spellings, has_namesake))
    ratings.players.map(rated => {
      (player, stats) = (rated.player, ratings.groups[season_of(rated).group].stats)
      (player.name, player.position, player.stints, stats, season_of(rated).grade)
    })
  })

  expect both[0] == both[1]
}

// Hers is the older Ada's line.
fn ada(project: Project) -> Rated {
  rate(project).players.first_where(
    rated => rated.player.name.starts_with("Ada") and rated.player.stints.minutes() > 90
  ) else panic("she's listed")
}

test "her override and her last rating follow her from one spelling to any others" (
  first: Spelling,
  had_namesake: Bool,
  is_saved_before: Bool,
  later: Spellings,
  has_namesake: Bool,
) {
  var project = season([(first, false)], had_namesake)
  if is_saved_before {
    (name, born) = (first.of("Ada Roe"), first.birthday.cell)
    shown = if had_namesake { "{name} ({born})" } else { copy name }
    project.last_year = "Player;Born;Rating\n{shown};{born};90"
    project = json.decode<Project>(saved_before(project, [override_before(name, born, 90)]))
  } else {
    her = ada(project).player
    give_override(edit project, her, 90)
    project.last_year = spreadsheets.bare(rate(project).players)
  }

  project.start_next_season(copy project.last_year)
  for table in season(later, has_namesake).tables {
    project.save_table(none, table.title, table.text)
  }

  ratings = rate(json.decode<Project>(json.encode(project)))
  expect ratings.waiting == 0 and ratings.players.count(rated => rated.override is not none) == 1
  expect (ada(project).rating, ada(project).last_year) == (90, 90)
}

test "what was set for a league, a position or a column follows it, however it was spaced" (
  spelling: Spelling,
) {
  var project = season([(spelling, false)], false)
  project.recipe.strengths[spelling.of("far coast")] = 50
  project.recipe.senses[spelling.of("key passes")] = Sense { is_lower_better: true }
  project.recipe.set_weight(spelling.of("left back"), spelling.of("key passes"), 7)
  column = rate(json.decode<Project>(saved_before(project, []))).groups[0].field.columns[0]
  expect column.sense.is_lower_better and column.weight == 7
  expect column.samples.map(sample => sample?.played.strength) == [100, 50]
}

// Who has an override with these tables, and how many wait.
fn overridden(project: Project, texts: [Str]) -> Text {
  ratings = rate(repasted(project, texts))
  pinned = ratings.players.filter(rated => rated.override is not none)
  (pinned.map(rated => "{rated.player.name} {rated.rating}") + ["{ratings.waiting} waiting"]).join(
    ", "
  )
}

test "two saved overrides that now fit one player both wait, until she's given another" {
  (name, born) = each(("Ada Roe", "1999-05-03"), ("Ada\u{a0}Roe", "1999"))
  has_ids = each(false, true)
  var texts: List<Text> = [top, low.replace("Ada Roe,1999-05-03", "{name},{born}")]
  if has_ids { texts = texts.map(text => text.replace("Club", "ID")) }
  both = [
    override_before("Ada Roe", "1999", 90, id: if has_ids { "Ash" } else { none }),
    override_before(name, born, 80, id: if has_ids { "Oak" } else { none }),
  ]
  tables = texts.map(text => text[..])
  var project = json.decode<Project>(saved_before(repasted(Project(), tables), both))
  expect overridden(project, tables) == "2 waiting"

  var settled = copy project
  settled.remove_override(project.overrides.key_at(0))
  expect overridden(settled, tables) == "Ada Roe 80, 0 waiting"

  override_named(edit project, "Ada Roe", 85)
  for left in [tables, tables[..1].list(), tables[1..].list()] {
    expect overridden(project, left) == "Ada Roe 85, 2 waiting"
  }
}

test "the Overrides screen says why those saved under two spellings wait" with test_tabs {
  saved = [
    override_before("Ada Roe", "1999", 90),
    override_before("Ada Roe", "1999-05-03", 80),
    override_before("Bo Lind", none, 70),
    override_before("Bo  Lind", none, 60),
  ]
  tab = open_saved(saved_before(repasted(Project(), [top.replace("Bo,", "Bo Lind,"), low]), saved))
  expect listed(tab) == "Ada Roe 74, Bo Lind 70" and tab.has_text(css(".waiting"), "3 overrides")
  expect override_cells(tab)
    == [
      "Ada Roe (1999)|Waiting: another override fits him too|–|90",
      "Ada Roe (1999-05-03)|Waiting: another override fits him too|–|80",
      "Bo Lind|Waiting: another override fits him too|–|60",
      "Bo Lind|In use|62|70",
    ].join("|")
}

test "an override keeps to its date when a namesake of the same year comes or goes" {
  var project = repasted(Project(), [low])
  override_named(edit project, "Ada Roe", 90)
  expect overridden(project, [top, low + twin]) == "Ada Roe (1999-05-03) 90, 0 waiting"
  project = repasted(project, [top])
  override_named(edit project, "Ada Roe", 91)
  expect overridden(project, [low + twin]) == "Ada Roe (1999-05-03) 91, 0 waiting"

  project = repasted(Project(), [low + twin])
  override_named(edit project, "Ada Roe (1999-05-03)", 90)
  expect overridden(project, [header + twin]) == "1 waiting"
  expect overridden(project, [top]) == "Ada Roe 90, 0 waiting"
  project = repasted(project, [low])
  override_named(edit project, "Ada Roe", 91)
  expect overridden(project, [header + twin]) == "1 waiting"
}

test "a year and its date are one player in one table too, and a date in another year changes nothing" {
  expect summary(repasted(Project(), [top + "\nAda Roe,1999-05-03,FW,Oak,900,3"]))
    == "Ada Roe 2700 74, Bo 2700 62"
  expect summary(repasted(Project(), [top, low + twin.replace("1999", "2004")]))
    == "Ada Roe (1999) 2700 74, Ada Roe (2004) 900 68, Bo 2700 62"
}

test "saved overrides that go by the name as shown follow its spaces and its date" {
  namesakes = low + twin.replace("1999", "2004")
  cases: List<(List<Text>, Text, Text)> = [
    (["Ada\u{a0}Roe"], low, "Ada Roe 90, 0 waiting"),
    (["Ada\u{a0}Roe", "Ada Roe"], low, "Ada Roe 91, 1 waiting"),
    (["Ada Roe (1999-05-03)"], namesakes, "Ada Roe (1999) 90, 0 waiting"),
    (["Ada Roe (1999-05-03)"], low + twin, "Ada Roe (1999-05-03) 90, 0 waiting"),
    (
      ["Ada (1999-05-03)"],
      "Player,Min,Goals\nAda (1999-05-03),90,1",
      "Ada (1999-05-03) 90, 0 waiting",
    ),
    (
      ["Ada (2024-17)"],
      "Player,ID,Min,Goals\nAda,2024-17,90,1\nAda,8,90,1",
      "Ada (2024-17) 90, 0 waiting",
    ),
  ]
  for (names, text, expected) in cases {
    overrides = List.filled_by(names.size, at => override_before(names[at], none, 90 + at))
    project = json.decode<Project>(saved_before(repasted(Project(), [text]), overrides))
    expect overridden(project, [text]) == expected
  }
}

test "no saved override is lost, whichever spellings it stood beside" (
  drawn: List<(Spelling, Bool)>,
) {
  distinct = Set.of(drawn.map(((spelling, has_year)) => {
    (spelling.of("Ada Roe"), if has_year { some(Text(spelling.birthday.cell)) } else { none })
  })).keys()

  saved = List.filled_by(distinct.size, at => override_before(distinct[at].0, distinct[at].1, at))
  project = json.decode<Project>(saved_before(Project(), saved))
  expect project.overrides.values().map(override => Int(override.rating))
    == List.filled_by(saved.size, at => at)
}

test "namesakes of one year keep their own last ratings, together or alone" {
  var project = Project()
  project.last_year = each(
    "Player,Born,Rating\nAda Roe (1999-05-03),1999-05-03,80\nAda Roe (1999-11-20),1999-11-20,50",
    "Player,Rating\nAda Roe (1999-05-03),80\nAda Roe (1999-11-20),50",
  )
  for (text, ratings) in [
    (low + twin, [80, 50].list()),
    (header + twin, [50].list()),
    (copy top, [0, 0].list()),
  ] {
    expect rate(repasted(project, [text])).players.map(rated => Int(rated.last_year else 0))
      == ratings
  }
}
