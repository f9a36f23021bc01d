// Reads one pasted table of season statistics.
import unicode
import ../rules/steps { Value, one }
import ../rules/stints { Row, RowMinutes }
import ./grid { Grid, Line, Unreadable }
import ./headers
import ./numbers { Mark }
import ./spelling { tidy }
import ./totals

const largest_cell = 1_000_000

// A statistic, a league or a position. Those with the same key are one, however they were typed.
pub data Named { key key: Text, name: Text }

pub fn Named.new(name: Str) -> Named { Named { key: unicode.name_key(name), name } }

// `born` and `id` tell namesakes apart, and are empty if the table doesn't have them.
pub data Entry { name: Text, born: Text, id: Text, row: Row }

// `mark` is what its numbers were read by, or none if nothing in it shows or needs one. `ambiguous`
// is the first cell that the other mark would change. `percentages` has the keys of the statistics
// whose figures end in %, and `only_dashes` the statistics that have nothing else.
pub data Sheet {
  stats: List<Named>,
  unused_headers: List<Text>,
  entries: List<Entry>,
  notes: List<Text>,
  mark: Mark? = none,
  ambiguous: Text? = none,
  percentages: List<Text> = [],
  only_dashes: List<Named> = [],
}

data StatColumn { at: Size, stat: Named, is_percentage: Bool, has_only_dashes: Bool }

// `title` is the league of any row that doesn't name its own. If no `mark` is given, it's guessed.
pub fn Sheet.read(title: Str, text: Str, mark: Mark? = none) -> Sheet {
  table = Grid.read(text)
  minutes_at = table.required(:minutes)
  found = stat_columns(table)
  known = if mark is none { guessed_mark(table, found, minutes_at) } else { mark }
  used = known else :point
  decimals = numbers.decimals_in_minutes(table.lines.map(line => line.cell(minutes_at)))
  var entries = List<Entry>(), notes = copy table.notes
  if headers.may_be_matches(table.headers[minutes_at]) {
    notes.push("“MP” is read as minutes. If it's matches played, add a column for Minutes.")
  }

  for line in table.lines {
    if minutes_in(line.cell(minutes_at), decimals) is some(minutes) {
      entries.push(read_entry(table, line, title, minutes, found, used, edit notes))
    } else if numbers.is_missing(line.cell(minutes_at)) {
      notes.push(
        "Line {line.number} is left out, because its minutes aren't given. Write 0 for someone who didn't play."
      )
    } else {
      notes.push(
        "Line {line.number} is left out, because “{line.cell(minutes_at)}” isn't a season's minutes."
      )
    }
  }

  if entries.is_empty() {
    fail Unreadable { reason: "There are no players with minutes below the header." }
  }

  if found.is_empty() {
    fail Unreadable { reason: "There's no column of statistics, such as goals." }
  }

  ambiguous = first_ambiguous(table, found)
  Sheet {
    stats: found.map(column => column.stat),
    unused_headers: unused(table, found),
    entries,
    notes,
    mark: if ambiguous is none { known } else { used },
    ambiguous,
    percentages: found
      .filter(column => has_percent_signs(table, column))
      .map(column => column.stat.key),
    only_dashes: found.filter(column => column.has_only_dashes).map(column => column.stat),
  }
}

// A 0 is often written without its sign.
fn has_percent_signs(table: Grid, column: StatColumn) -> Bool {
  cells = table.lines.map(line => line.cell(column.at))
  cells.any(cell => cell.ends_with("%"))
    and cells.all(cell => cell.ends_with("%") or (numbers.read(cell, :point) else 0.0) == 0.0)
}

pub fn Sheet.has_dash(self, stat: Str) -> Bool { @entries.any(entry => entry.row.dashes.has(stat)) }

fn minutes_in(cell: Str, decimals: Mark?) -> RowMinutes? {
  if numbers.is_dash(cell) { return 0 }
  RowMinutes.of(try numbers.read_minutes(cell, decimals: decimals))
}

// Every column that's mostly numbers or dashes, which may be zeros. If a header comes twice, the
// first is taken.
fn stat_columns(table: Grid) -> List<StatColumn> {
  var found = List<StatColumn>()
  for at, header in table.headers {
    stat = Named(headers.stat_name(header))
    if headers.is_about_the_player(header) or found.any(other => other.stat.key == stat.key) {
      continue
    }

    filled = table.lines.map(line => line.cell(at)).filter(cell => not numbers.is_missing(cell))
    readable = filled.count(cell => numbers.read(cell, :point) is not none)
    dashes = table.lines.count(line => numbers.is_dash(line.cell(at)))
    if readable + dashes > filled.size - readable {
      found.push(StatColumn {
        at,
        stat,
        is_percentage: headers.is_percentage(stat.key),
        has_only_dashes: filled.is_empty(),
      })
    }
  }

  found
}

fn guessed_mark(table: Grid, found: [StatColumn], minutes_at: Size) -> Mark? {
  figures = found.flat_map(column => table.lines.map(line => line.cell(column.at)))
  numbers.guess_mark(figures, table.lines.map(line => line.cell(minutes_at)))
}

fn first_ambiguous(table: Grid, found: [StatColumn]) -> Text? {
  for column in found.filter(column => not column.is_percentage) {
    for line in table.lines {
      if numbers.is_ambiguous(line.cell(column.at)) { return line.cell(column.at) }
    }
  }

  none
}

fn unused(table: Grid, found: [StatColumn]) -> List<Text> {
  roles = [headers.Role.player, :born, :id, :position, :club, :league, :minutes]
  used = roles.filter_map(role => table.column(role)) + found.map(column => column.at)
  var names = List<Text>()
  for at, header in table.headers {
    if not used.has(at) and not header.is_empty() { names.push(header) }
  }

  names
}

// It sees only one line, so no player's figures can change how another's are read.
fn read_cells(
  line: Line,
  found: [StatColumn],
  mark: Mark,
  edit notes: List<Text>,
) -> Map<Text, Value> {
  var cells = Map<Text, Value>()
  for column in found {
    cell = line.cell(column.at)
    if numbers.is_missing(cell) { continue }
    read = if column.is_percentage {
      numbers.read_percentage(cell)
    } else {
      numbers.read(cell, mark)
    }

    number = read else {
      notes.push(
        "Line {line.number}: {column.stat.name} is “{cell}”, so it counts as not recorded."
      )
      continue
    }

    // Leaving such a number out would make it average, and -5 would then beat 0.
    held = number.clamp(0.0, F64(largest_cell))
    if held != number {
      counted = held.to_int_clamped().with_commas()
      notes.push("Line {line.number}: {column.stat.name} is {cell}, which counts as {counted}.")
    }

    cells[column.stat.key] = (held * F64(one)).round().to_int_clamped(0, largest_cell * one)
  }

  cells
}

fn dashed_stats(line: Line, found: [StatColumn]) -> Set<Text> {
  var keys = Set<Text>()
  for column in found {
    if numbers.is_dash(line.cell(column.at)) { keys.add(column.stat.key) }
  }

  keys
}

fn read_entry(
  table: Grid,
  line: Line,
  title: Str,
  minutes: RowMinutes,
  found: [StatColumn],
  mark: Mark,
  edit notes: List<Text>,
) -> Entry {
  club = line.name(table.column(:club))
  league = line.name(table.column(:league))
  names_a_league = not numbers.is_missing(league) and not headers.is_total_label(league)
  home = Named(if names_a_league { league } else { tidy(title) })
  Entry {
    name: line.name(table.column(:player)),
    born: line.name(table.column(:born)),
    id: line.cell(table.column(:id)),
    row: Row {
      club: if numbers.is_missing(club) { "" } else { club },
      league: home.name,
      league_key: home.key,
      position: first_position(line.name(table.column(:position))),
      minutes,
      cells: read_cells(line, found, mark, edit notes),
      dashes: dashed_stats(line, found),
      is_total: totals.is_labeled(club, league),
    },
  }
}

// "FW,MF" and "SG-PG" list the main position first, but "Centre-Back" is one name.
pub fn first_position(cell: Str) -> Text {
  if numbers.is_missing(cell) { return "" }
  (first, _) = cell.replace("/", ",").cut(',')
  is_list = first.split('-').all(part => unicode.grapheme_count(unicode.trim(part)) <= 3)
  if is_list { first.cut('-').0.trim() } else { first.trim() }
}
