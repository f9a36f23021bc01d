// Several seasons of namesakes who come and go, against a plain model of leaning, keeping and
// holding.
import ./explaining/spreadsheets
import ./helpers { absent_from, give_override, rate }
import ./rules/curve { Scale }
import ./rules/holding { Limit }
import ./rules/leaning { Worth }
import ./rules/project { Project }
import ./rules/ratings { Rated, Ratings }

// Each has a position of his own, which is how the test knows him.
table Person | called: Str | year: Int | day: Int {
  older      | "Danilo"    | 1991      | 11
  twin       | "Danilo"    | 1991      | 22
  younger    | "DANILO"    | 2001      | 11
  bo         | "Bo"        | 1991      | 11
}

type Matches = Int where 0 <= it <= 3
type Born = year | date | not_given
type Percent = Int where 0 <= it <= 100

table Range | lowest: Int | highest: Int {
  usual     | 1           | 99
  short     | 1           | 20
  high      | 40          | 1000
}

data Year {
  playing: Map<Person, Matches>,
  first: Person,
  born: Born,
  range: Range,
  worth: Worth,
  limit: Limit?,
  retired: Set<Person>,
  by_hand: Map<Person, Percent>,
}

fn Year.people(self) -> List<Person> { Set.of([@first].list() + @playing.keys()).keys() }
fn Year.minutes(self, person: Person) -> Int { (@playing.get(person) else 1) * 450 }

fn Year.table(self) -> Text {
  lines = @people().map(person => {
    born: Text = match @born {
      :year => "{person.year}"
      :date => "{person.year}-05-{person.day}"
      :not_given => ""
    }

    "{person.called},{born},{Int(person)},{person.name},{@minutes(person)},1"
  })

  "Player,Born,ID,Pos,Min,Goals\n{lines.join("\n")}"
}

fn person_of(position: Str) -> Person { Person.from_name(position) else panic("it's his own") }
fn who(rated: Rated) -> Person { person_of(rated.player.position.name) }

fn clear_boxes(edit project: Project, retired: Set<Person>) {
  leaving = absent_from(project).filter(one => retired.has(person_of(one.player.position.name)))
  project.set_kept(leaving.map(one => one.past), false)
}

// The nudge is far smaller than any real distance from a half, and covers the floats' error.
fn rounded(number: F64) -> Int { (number + 0.5 + 1e-9).floor().to_int_clamped() }

fn moved(rating: Int, from: Range, to: Range) -> Int {
  part = F64(rating - from.lowest) / F64(from.highest - from.lowest)
  rounded(F64(to.lowest) + part * F64(to.highest - to.lowest))
}

// He walks from last year's rating toward the new one, for as many points as the limit allows.
fn walked(from: Int, to: Int, limit: Limit?) -> Int {
  var reached = from
  for _ in 0..(limit else return to) {
    if reached < to { reached += 1 } else if reached > to { reached -= 1 }
  }

  reached
}

fn is_kept(was: Rated, last: Year, now: Year) -> Bool {
  person = who(was)
  has_no_year = was.player.identity.year is none or now.born == :not_given
  could_be_playing = now.people().any(other => {
    other.called.equals_no_case_ascii(person.called) and (has_no_year or other.year == person.year)
  })

  last.people().has(person)
    and last.minutes(person) > 0
    and not could_be_playing
    and not now.retired.has(person)
}

fn expect_as_modeled(ratings: Ratings, now: Year, before: [Rated], last: Year) {
  kept = ratings.players.filter(rated => rated.is_kept())
  expected = before.filter(was => is_kept(was, last, now))
  expect kept.map(rated => (Int(who(rated)), Int(rated.calculated))).sorted()
    == expected.map(was => (Int(who(was)), moved(was.rating, last.range, now.range))).sorted()

  for rated in ratings.players {
    expect now.range.lowest <= rated.rating <= now.range.highest
    season = F64(rated.season?.grade.rating else continue)
    (minutes, worth) = (F64(now.minutes(who(rated))), F64(now.worth))
    unheld = match rated.last_year {
      some(was) => rounded((season * minutes + F64(was) * worth) / (minutes + worth))
      none => rounded(season)
    }

    expect rated.unheld == unheld
    expect rated.calculated == walked(Int(rated.last_year else rated.unheld), unheld, now.limit)
  }
}

test "those who are kept, and every calculated rating, agree with the model" (years: List<Year>) {
  var project = Project(), before = List<Rated>()
  project.recipe.leans = true
  for at, year in years.first_items(4) {
    project.recipe.scale = Scale { lowest: year.range.lowest, highest: year.range.highest }
    project.recipe.last_year_worth = year.worth
    project.recipe.move_limit = year.limit
    project.save_table(none, "Top", year.table())
    clear_boxes(edit project, year.retired)
    ratings = rate(project)
    expect_as_modeled(ratings, year, before, years[max(at - 1, 0)])

    // A kept player changes nobody else, and shares no name or override.
    expect ratings.players.filter(rated => not rated.is_kept())
      == rate(project, with_absent: false).players
    owners = ratings.players.filter_map(rated => rated.owner)
    expect Set.of(ratings.players.map(rated => rated.player.key)).size == ratings.players.size
    expect Set.of(owners).size == owners.size

    // An override that he had under his year of birth is still his.
    for rated in ratings.players.filter(rated => rated.is_kept()) {
      was = before.first_where(was => who(was) == who(rated)) else panic("he was listed")
      if was.owner is some(:born(_)) { expect rated.override == was.override }
    }

    for rated in ratings.players {
      rating = year.by_hand.get(who(rated)) else continue
      give_override(edit project, rated.player, rating)
    }

    before = rate(project).players
    project.start_next_season(spreadsheets.bare(before))
  }
}

test "a twin who was alone last year is kept with his own override, and never the other's" {
  var project = Project()
  project.recipe.leans = true
  has_his_own = each(true, false)
  for rows in ["Danilo,1991,7,older,900,1\nDanilo,1991,8,twin,900,2", "Danilo,1991,8,twin,900,2"] {
    project.save_table(none, "Top", "Player,Born,ID,Pos,Min,Goals\n{rows}")
    players = rate(project).players
    for rated in players.filter(rated => who(rated) == :older or has_his_own) {
      give_override(edit project, rated.player, 10 + Int(who(rated)))
    }

    project.start_next_season(spreadsheets.bare(rate(project).players))
  }

  project.save_table(none, "Top", "Player,Pos,Min,Goals\nBo,bo,900,1")
  expect rate(project).players.map(rated => "{rated.player.name} {rated.rating}")
    == ["Bo 68", if has_his_own { "Danilo 11" } else { "Danilo 68" }]
}
