// Overrides on drawn histories of tables that have IDs, where two players share a name and a year.
import json
import ../helpers { give_override, rate }
import ./project { Project }
import ./ratings { Rated, Ratings }

table Person | year: Int | id: Int {
  first      | 1991      | 7
  twin       | 1991      | 8
  younger    | 2001      | 9
}

type People = List<Person> where 1 <= it.size <= 3

// A league may have ids of its own.
type Ids = absent | common | own

data Pasted { people: People, has_years: Bool = true, ids: Ids = :common }

// A row's club says whose it is, and which table it's in.
fn paste(edit project: Project, slot: Int, pasted: Pasted) {
  lines = Set.of(pasted.people).keys().map(person => {
    year: Text = if pasted.has_years { "{person.year}" } else { "" }
    id: Text = match pasted.ids {
      :absent => ""
      :common => "{person.id}"
      :own => "{person.id}-{slot}"
    }

    "Danilo,{year},{id},{person.name} {slot},{900 + person.id + 100 * slot},1"
  })

  text = "Player,Born,ID,Club,Min,Goals\n{lines.join("\n")}"
  project.save_table(project.tables.first_where(table => table.title == "{slot}"), "{slot}", text)
}

fn find(ratings: Ratings, person: Person, slot: Int) -> Rated? {
  ratings.players.first_where(rated => {
    stints = rated.player.stints
    (stints.counted + stints.set_aside).any(row => row.club == "{person.name} {slot}")
  })
}

type Slot = Int where 0 <= it <= 2

type Event =
  | paste(Slot, Pasted)
  | remove(Slot)
  | set(Person, Slot)
  | go_back(Person, Slot)
  | save_and_open

// Each override has a rating of its own, by which the test knows it.
test "whatever the years and ids, no override has two players, and the rest are counted as waiting" (
  events: List<Event>,
) {
  var project = Project(), tables = Map<Int, Pasted>(), years = Map<Int, Text?>()
  for slot in 0..=1 {
    tables[slot] = Pasted { people: [:first, :twin] }
    paste(edit project, slot, tables[slot])
  }

  for at, event in events.first_items(30) {
    match event {
      :paste(slot, pasted) => {
        paste(edit project, slot, pasted)
        tables[slot] = pasted
      }
      :remove(slot) => if project.tables.first_where(table => table.title == "{slot}")?.id
          is some(id) {
        project.remove_table(id)
        tables.swap_remove(slot)
      }
      :set(person, slot) => if find(rate(project), person, slot) is some(rated) {
        give_override(edit project, rated.player, at + 1)
        years[at + 1] = rated.player.identity.year
        expect find(rate(project), person, slot)?.rating == at + 1
      }
      :go_back(person, slot) => if find(rate(project), person, slot) is some(rated) {
        project.clear_overrides(rated.player.identity)
      }
      :save_and_open => project = json.decode<Project>(json.encode(project))
    }

    ratings = rate(project)
    used = ratings.players.filter_map(rated => rated.override?.rating)
    expect Set.of(used).size == used.size
    expect ratings.waiting
      == project.overrides.count((_, override) => not used.has(override.rating))
    for slot, pasted in tables {
      people = Set.of(pasted.people).keys()
      listed = people.map(person => find(ratings, person, slot) else panic("he's listed"))
      if pasted.ids != :absent {
        expect Set.of(listed.map(rated => rated.player.key)).size == people.size
      }

      for i, rated in listed {
        if pasted.has_years
            and rated.override is some(override)
            and years[override.rating] is some(year) {
          expect year == "{people[i].year}"
        }
      }
    }
  }
}

type Step = list(People) | set(Person)

// `is_sure` says whether it has ever been set while his twin was listed too.
data Wish { rating: Int, is_sure: Bool }

// Whose wish he gets. With his twin away, he may be that twin under another league's id.
fn wisher(person: Person, people: [Person], wishes: Map<Person, Wish>) -> Person? {
  if wishes.has(person) { return person }
  Person.all.first_where(other => {
    other.year == person.year and not people.has(other) and wishes.get(other)?.is_sure == false
  })
}

test "where everyone has a year and an id, an override stays with the twin that it was set on" (
  steps: List<Step>,
) {
  var project = Project(), wishes = Map<Person, Wish>(), people: People = [:first]
  paste(edit project, 0, Pasted { people })
  for at, step in steps.first_items(30) {
    match step {
      :list(listed) => {
        people = listed
        paste(edit project, 0, Pasted { people })
      }
      :set(person) => if find(rate(project), person, 0) is some(rated) {
        give_override(edit project, rated.player, at + 1)
        is_sure = wishes.get(person)?.is_sure == true
          or people.any(other => other != person and other.year == person.year)
        if wisher(person, people, wishes) is some(replaced) { wishes.swap_remove(replaced) }
        wishes[person] = Wish { rating: at + 1, is_sure }
      }
    }

    ratings = rate(project)
    for person in people {
      wanted = wisher(person, people, wishes).map(whose => wishes[whose].rating)
      expect find(ratings, person, 0)?.override?.rating == wanted
    }
  }
}
