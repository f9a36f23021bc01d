// Takes one season's ratings through an export into the next, among players who share a name.
import ../explaining/spreadsheets
import ../helpers { project_of, rate }
import ../rules/project { Project }
import ../rules/ratings { Rated }

table Person | called: Str | year: Int {
  older      | "Danilo"    | 1991
  younger    | "DANILO"    | 2001
  youngest   | "Danilo"    | 2005
  bo         | "Bo"        | 1991
}

// Where a season has no years, it has just the first player of each name.
type Born = year | date | not_given
data Season { others: List<Person>, first: Person, born: Born }

fn Season.people(self) -> List<Person> {
  var names = Set<Text>()
  Set.of([@first].list() + @others)
    .keys()
    .filter(person => names.add(person.called.lower_ascii()) or @born != :not_given)
}

// A player's club is his person, which is how the test knows him. No two are rated alike.
fn Season.project(self, last_year: Str) -> Project {
  lines = @people().map(person => {
    born: Text = match @born {
      :year => "{person.year}"
      :date => "{person.year}-05-03"
      :not_given => ""
    }

    "{person.called},{born},{person.name},900,{Int(person)}"
  })

  var project = project_of([("Top", "Player,Born,Club,Min,Goals\n{lines.join("\n")}")])
  project.last_year = last_year
  project
}

fn person_of(rated: Rated) -> Person {
  Person.from_name(rated.player.clubs()) else panic("his club is his person")
}

fn named_like(rated: Rated, players: [Rated]) -> List<Rated> {
  players.filter(other => other.player.identity.name == rated.player.identity.name)
}

test "a player is compared with his own last rating, or with no years, his name's only one" (
  was: Season,
  now: Season,
  is_exported: Bool,
) {
  before = rate(was.project(""))
  text = if is_exported {
    spreadsheets.of_ratings(before, Project().recipe)
  } else {
    spreadsheets.bare(before.players)
  }

  players = rate(now.project(text)).players
  for rated in players {
    namesakes = named_like(rated, before.players)
    own = if was.born != :not_given and now.born != :not_given {
      namesakes.first_where(other => person_of(other) == person_of(rated))
    } else if namesakes.size == 1 and named_like(rated, players).size == 1 {
      namesakes.first()
    } else {
      none
    }

    expect rated.last_year == own?.rating
  }
}
