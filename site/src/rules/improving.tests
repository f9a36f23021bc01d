// The proofs start from numbers. These tests cover the way there from figures as they're written,
// in several tables.
import ../helpers { rate, rated_as }
import ../reading/numbers { Mark }
import ./project { Project }
import ./recipe { Recipe, Stage }

// In rising order. They cross each point at which a number gains a digit or a separator, and many
// have three decimals, which look like thousands.
const thousandths = [
  0, 125, 1000, 1250, 1300, 2000, 9999, 10_000, 66_667, 71_429, 99_000, 99_500, 100_000, 100_125,
  980_000, 999_999, 1_000_000, 1_234_000, 1_234_500, 12_345_000, 999_999_000,
]

type Figure = Int where 0 <= it < thousandths.size

table Separator | text: Str {
  tab           | "\t"
  semicolon     | ";"
  comma         | ","
}

data Style { mark: Mark, is_grouped: Bool, separator: Separator }

fn written(amount: Int, style: Style) -> Text {
  var text = if style.is_grouped { (amount / 1000).with_commas() } else { "{amount / 1000}" }
  if style.mark == :comma { text = text.replace(",", ".") }
  if amount % 1000 > 0 {
    text.add(if style.mark == :comma { "," } else { "." })
    text.add(if amount % 100 == 0 { "{amount % 1000 / 100}" } else { (amount % 1000).zero_pad(3) })
  }

  if style.separator == :comma and text.has(',') { "\"{text}\"" } else { text }
}

table Stat | header: Str | key: Str   | is_lower_better: Bool {
  distance | "Distance"  | "distance" | false
  errors   | "Errors"    | "errors"   | true
  pace     | "Avg pace"  | "avg pace" | false
  passing  | "Pass %"    | "pass %"   | false
}

// A percentage stops short of a thousand.
fn amount_of(figure: Figure, stat: Stat) -> Int {
  if stat == :passing { min(thousandths[figure], 999_999) } else { thousandths[figure] }
}

type Name = ada | bo | cy | di
type Club = ash | elm | total | no_club
type Matches = Int where 0 <= it <= 38
data Drawn { name: Name, club: Club, matches: Matches, figure: Figure? }
type Rows = List<Drawn> where 1 <= it.size <= 5

// Tables that share a league repeat and update each other's rows.
data Pasted { is_low: Bool, style: Style, rows: Rows }
type Tables = List<Pasted> where 1 <= it.size <= 3

// Ed has a number, so that the column is a statistic.
fn text_of(pasted: Pasted, stat: Stat) -> Text {
  (style, between) = (pasted.style, pasted.style.separator.text)
  lines = pasted.rows.map(row => {
    club = if row.club == :no_club { "" } else { row.club.name }
    cell = row.figure.map(figure => written(amount_of(figure, stat), style)) else ""
    [row.name.name, club, written(row.matches * 90_000, style), cell].join(between)
  })

  header = ["Player", "Club", "Min", stat.header].join(between)
  "{header}\n{lines.join("\n")}\n{["Ed", "Ash", "900", "3"].join(between)}"
}

// The page keeps a table's mark while it's edited. One with decimal points needs none, so unless
// `is_kept`, it's guessed afresh.
fn paste(edit project: Project, at: Int, pasted: Pasted, stat: Stat, is_kept: Bool) {
  mark = if is_kept or pasted.style.mark == :comma { some(pasted.style.mark) } else { none }
  opened = project.tables.get(at)
  project.save_table(
    opened,
    if pasted.is_low { "Low" } else { "Top" },
    text_of(pasted, stat),
    mark: mark,
  )
}

test "every figure is read as it was meant, whatever else is in its column" (
  pasted: Pasted,
  stat: Stat,
  is_kept: Bool,
) {
  var project = Project()
  paste(edit project, 0, pasted, stat, is_kept)
  entries = project.tables[0].read().entries
  for at, row in pasted.rows {
    expect entries[at].row.minutes == row.matches * 90
    expect entries[at].row.cells.get(stat.key)
      == row.figure.map(figure => amount_of(figure, stat) * 1000)
  }
}

test "a guess that misreads a figure is put to the designer" (pasted: Pasted, stat: Stat) {
  var project = Project()
  project.save_table(none, "Top", text_of(pasted, stat))
  project.save_table(none, "Top", text_of(pasted, stat), mark: pasted.style.mark)
  (guessed, given) = (project.tables[0].read(), project.tables[1].read())
  expect guessed.entries == given.entries or guessed.ambiguous is not none
}

test "as one cell of several tables improves, its player's rating never falls" (
  drawn: Tables,
  stat: Stat,
  is_kept: Bool,
  chosen: u8,
  first: List<Stage>,
  skipped: List<Stage>,
) {
  set_time_limit(120s)
  var project = Project(), tables: List<Pasted> = drawn
  project.recipe = Recipe {
    order: Stage.all.sorted_by(stage => first.find(stage) else first.size),
    skipped,
  }

  project.recipe.strengths["low"] = 55
  for at, pasted in tables { paste(edit project, at, pasted, stat, is_kept) }

  at = chosen % tables.size
  var was = 0
  for step in 0..thousandths.size {
    tables[at].rows[0].figure = if stat.is_lower_better {
      thousandths.size - 1 - step
    } else {
      step
    }

    paste(edit project, at, tables[at], stat, is_kept)
    rated = rated_as(rate(project), tables[at].rows[0].name.name)
    expect rated.rating >= was
    was = rated.rating
  }
}

// In thousandths of a minute.
type Played = Int where 0 <= it < 6_000_000

// Most of a season's players have a hundred minutes, so each cameo here comes with two who do.
test "minutes are read as they were meant, with or without decimals" (
  drawn: List<Played>,
  style: Style,
  is_whole: Bool,
) {
  all = drawn.first_items(5).flat_map(played => [played, 100_333, 999_667].list())
    + [2_430_125, 245_333]
  amounts = all.map(played => if is_whole { played - played % 1000 } else { played })
  between = style.separator.text
  lines = amounts.map(played => ["Ada", written(played, style), "1"].join(between))
  var project = Project()
  project.save_table(none, "Top", "{["Player", "Min", "Goals"].join(between)}\n{lines.join("\n")}")
  sheet = project.tables[0].read()
  expect sheet.entries.map(entry => Int(entry.row.minutes))
    == amounts.map(played => (played + 500) / 1000)
  expect (sheet.mark else style.mark) == style.mark
}
