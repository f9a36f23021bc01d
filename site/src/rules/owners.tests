import json
import ../reading/roster { Player, Roster }
import ../reading/sheet { Sheet }
import ./project { Override, Project }
import ./ratings { Rated, Ratings }

fn rate(project: Project) -> Ratings {
  sheets = project.tables.map(table => Sheet.read(table.title, table.text))
  Ratings.of(Roster.of(sheets), project, Map())
}

fn set_by_hand(edit project: Project, player: Player, rating: Int) {
  project.set_override(player.key, Override { name: player.name, rating, reason: "" })
}

table Person | called: Str | year: Int {
  older      | "Danilo"    | 1991
  younger    | "DANILO"    | 2001
  bo         | "Bo"        | 1991
}

type Slot = Int where 0 <= it <= 2

type Event =
  | paste(slot: Slot, first: Person, second: Person?, has_years: Bool)
  | remove(slot: Slot)
  | set(Person)
  | next_season
  | save_and_open

// A row that has a year also has its person for its club, which is how the test knows him.
fn table_of(people: [Person], has_years: Bool) -> Text {
  lines = people.map(person => {
    about: Text = if has_years { "{person.year},{person.name}" } else { ",unknown" }
    "{person.called},{about},900,1"
  })

  "Player,Born,Club,Min,Goals\n{lines.join("\n")}"
}

fn person_of(rated: Rated) -> Person? {
  rows = rated.player.stints.counted + rated.player.stints.set_aside
  Person.all.first_where(person => rows.any(row => row.club == person.name))
}

fn is_called(rated: Rated, person: Person) -> Bool {
  rated.player.key.starts_with(person.called.lower_ascii())
}

// What was set on him. With no year, he can only be known as the one player of his name.
fn expected(rated: Rated, everyone: [Rated], by_hand: Map<Person, Int>) -> Int? {
  if person_of(rated) is some(person) { return by_hand.get(person) }
  [person] = by_hand.keys().filter(person => is_called(rated, person)) else return none
  if everyone.count(other => is_called(other, person)) > 1 { return none }
  by_hand.get(person)
}

test "an override stays with the person that it was set on, whatever becomes of the tables" (
  events: List<Event>,
) {
  var project = Project(), by_hand = Map<Person, Int>()
  project.save_table(none, "0", table_of([:older, :bo], true))
  for at, event in events.first_items(30) {
    match event {
      :paste(slot, first, second, has_years) => {
        id = project.tables.get(slot)?.id
        project.save_table(id, "{slot}", table_of([first, second else first], has_years))
      }
      :remove(slot) => if project.tables.get(slot)?.id is some(id) { project.remove_table(id) }
      :set(person) => if rate(project).players.first_where(rated => person_of(rated) == person)
          is some(rated) {
        set_by_hand(edit project, rated.player, at + 1)
        by_hand[person] = at + 1
      }
      :next_season => project.start_next_season("")
      :save_and_open => project = json.decode<Project>(json.encode(project))
    }

    everyone = rate(project).players
    for rated in everyone {
      expect rated.rating == (expected(rated, everyone, by_hand) else rated.grade.rating)
    }
  }
}
