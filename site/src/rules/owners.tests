import json
import ../helpers { give_override, override_named, rate, rated_as, season_of }
import ./project { Project }
import ./ratings { Rated }

table Person | called: Str | year: Int {
  older      | "Danilo"    | 1991
  younger    | "DANILO"    | 2001
  bo         | "Bo"        | 1991
}

type Slot = Int where 0 <= it <= 2

type Event =
  | paste(slot: Slot, first: Person, second: Person?, has_years: Bool)
  | remove(slot: Slot)
  | set(Person)
  | next_season
  | save_and_open

// A row that has a year also has its person for its club, which is how the test knows him.
fn table_of(people: [Person], has_years: Bool) -> Text {
  lines = people.map(person => {
    about: Text = if has_years { "{person.year},{person.name}" } else { ",unknown" }
    "{person.called},{about},900,1"
  })

  "Player,Born,Club,Min,Goals\n{lines.join("\n")}"
}

fn person_of(rated: Rated) -> Person? {
  rows = rated.player.stints.counted + rated.player.stints.set_aside
  Person.all.first_where(person => rows.any(row => row.club == person.name))
}

fn is_called(rated: Rated, person: Person) -> Bool {
  rated.player.key.starts_with(person.called.lower_ascii())
}

// What was set on him. With no year, he can only be known as the one player of his name.
fn expected(rated: Rated, everyone: [Rated], by_hand: Map<Person, Int>) -> Int? {
  if person_of(rated) is some(person) { return by_hand.get(person) }
  [person] = by_hand.keys().filter(person => is_called(rated, person)) else return none
  if everyone.count(other => is_called(other, person)) > 1 { return none }
  by_hand.get(person)
}

test "an override stays with the person that it was set on, whatever becomes of the tables" (
  events: List<Event>,
) {
  var project = Project(), by_hand = Map<Person, Int>()
  project.save_table(none, "0", table_of([:older, :bo], true))
  for at, event in events.first_items(30) {
    match event {
      :paste(slot, first, second, has_years) => {
        opened = project.tables.get(slot)
        project.save_table(opened, "{slot}", table_of([first, second else first], has_years))
      }
      :remove(slot) => if project.tables.get(slot)?.id is some(id) { project.remove_table(id) }
      :set(person) => if rate(project).players.first_where(rated => person_of(rated) == person)
          is some(rated) {
        give_override(edit project, rated.player, at + 1)
        by_hand[person] = at + 1
      }
      :next_season => project.start_next_season("")
      :save_and_open => project = json.decode<Project>(json.encode(project))
    }

    ratings = rate(project)
    everyone = ratings.players
    expect ratings.waiting == by_hand.values()
      .count(rating => not everyone.any(rated => expected(rated, everyone, by_hand) == rating))
    for rated in everyone {
      expect rated.rating == (expected(rated, everyone, by_hand) else season_of(rated).grade.rating)
    }
  }
}

// Makes the project's only table, from the year and the id of each Danilo, such as "1991,7".
fn list_danilos(edit project: Project, danilos: [Str]) {
  lines = danilos.map(about => "Danilo,{about},{about.replace(",", " ")},900,1")
  opened = project.tables.first()
  project.save_table(opened, "Top", "Player,Born,ID,Club,Min,Goals\n{lines.join("\n")}")
}

// Who has an override among these Danilos, as in "Danilo (7) 88".
fn overridden(take project: Project, danilos: [Str]) -> Text {
  list_danilos(edit project, danilos)
  pinned = rate(project).players.filter(rated => rated.override is not none)
  pinned.map(rated => "{rated.player.name} {rated.rating}").join(", ")
}

test "two who share a name and a year each keep their own override" {
  var project = Project()
  list_danilos(edit project, ["1991,7", "1991,8"])
  override_named(edit project, "Danilo (7)", 88)
  expect overridden(project, ["1991,7", "1991,8"]) == "Danilo (7) 88"
  expect overridden(project, ["1991,8"]) == ""
  override_named(edit project, "Danilo (8)", 50)
  expect overridden(project, ["1991,8", "1991,7"]) == "Danilo (7) 88, Danilo (8) 50"
  expect overridden(project, ["1991,7"]) == "Danilo 88"
  expect overridden(project, ["1991,8"]) == "Danilo 50"
  expect overridden(project, ["1991,"]) == ""
}

test "twins are told apart though a third namesake has another year" {
  var project = Project()
  list_danilos(edit project, ["1991,7", "1991,8"])
  override_named(edit project, "Danilo (8)", 88)
  expect overridden(project, ["1991,7", "1991,8", "2001,9"]) == "Danilo (1991) (8) 88"
}

test "a twin keeps his override when the other goes, though the other's was set before he came" {
  var project = Project()
  list_danilos(edit project, ["1991,7"])
  override_named(edit project, "Danilo", 88)
  list_danilos(edit project, ["1991,7", "1991,8"])
  override_named(edit project, "Danilo (8)", 50)
  expect overridden(project, ["1991,8"]) == "Danilo 50"
}

test "changing an override while his twin is away doesn't open it to that twin" {
  var project = Project()
  list_danilos(edit project, ["1991,7", "1991,8"])
  override_named(edit project, "Danilo (7)", 88)
  list_danilos(edit project, ["1991,7"])
  override_named(edit project, "Danilo", 90)
  expect overridden(project, ["1991,7"]) == "Danilo 90" and overridden(project, ["1991,8"]) == ""
}

test "two players who end up with one name, year and id don't share an override" {
  var project = Project()

  // The first row is joined to the second by its name, and gives it the third's id.
  text = "Player,Born,ID,Min,Goals\nDanilo (7),,8,90,1\nDanilo,1991,7,900,1\nDanilo,1991,8,900,2"
  project.save_table(none, "Top", text)
  override_named(edit project, "Danilo (8)", 88)
  ratings = rate(project)
  expect ratings.players.filter(rated => rated.rating == 88).map(rated => rated.player.name)
    == ["Danilo (8)"]
  expect ratings.waiting == 0
}

test "an id only matters once there's another player of his name and year" {
  var project = Project()
  list_danilos(edit project, ["1991,7"])
  override_named(edit project, "Danilo", 88)
  expect overridden(project, ["1991,55"]) == "Danilo 88"
  expect overridden(project, ["1991,55", ",56"]) == "Danilo (55) 88"
  expect overridden(project, ["1991,8", "1991,7"]) == "Danilo (7) 88"
  expect overridden(project, ["1991,55", "1991,56"]) == ""
  expect overridden(project, ["2001,7"]) == ""
  expect overridden(project, [",7", ",8"]) == ""
}

test "an override with a year comes before one without, and going back removes both" {
  var project = Project()
  list_danilos(edit project, [","])
  override_named(edit project, "Danilo", 70)
  list_danilos(edit project, ["1991,", "2001,"])
  override_named(edit project, "Danilo (1991)", 88)
  expect overridden(project, ["1991,"]) == "Danilo 88" and overridden(project, [","]) == "Danilo 88"
  expect overridden(project, ["2001,"]) == "Danilo 70"
  list_danilos(edit project, ["1991,"])
  danilo = rated_as(rate(project), "Danilo").player
  project.clear_overrides(danilo.identity)
  expect project.overrides.is_empty()
}

test "changing an override gives it the player's year, or keeps its own if he has none" {
  var project = Project()
  for at, danilo in [",", "1991,", ","] {
    list_danilos(edit project, [danilo])
    override_named(edit project, "Danilo", 80 + at)
    expect overridden(project, [danilo]) == "Danilo {80 + at}" and project.overrides.size == 1
  }

  expect overridden(project, ["1991,", "2001,"]) == "Danilo (1991) 82"
  expect overridden(project, ["2001,"]) == ""
}

test "two overrides with different years both wait for a player who has none" {
  var project = Project()
  list_danilos(edit project, ["1991,", "2001,"])
  override_named(edit project, "Danilo (1991)", 88)
  override_named(edit project, "Danilo (2001)", 50)
  expect overridden(project, [","]) == ""
  list_danilos(edit project, [","])
  override_named(edit project, "Danilo", 70)
  expect overridden(project, [","]) == "Danilo 70"
  expect overridden(project, ["1991,", "2001,"]) == "Danilo (1991) 88, Danilo (2001) 50"
}

type Year = Int where 1991 <= it <= 1992

test "whatever the years and ids, setting an override rates that player and nobody else" (
  seasons: List<(Year?, Slot?, List<(Year?, Slot?)>)>,
) {
  var project = Project()
  for at, (first_year, first_id, others) in seasons.first_items(10) {
    danilos = ([(first_year, first_id)] + others.first_items(3)).map(((year, id)) => {
      "{year.map(given => "{given}") else ""},{id.map(given => "{given}") else ""}"
    })

    list_danilos(edit project, danilos.map(about => about[..]))
    before = rate(project).players
    chosen = before[at % before.size].player
    give_override(edit project, chosen, at + 1)
    after = rate(project).players
    for was in before {
      rating = if was.player.key == chosen.key { at + 1 } else { Int(was.rating) }
      expect after.any(now => now.player.key == was.player.key and now.rating == rating)
    }
  }
}
