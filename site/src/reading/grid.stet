// Splits pasted text into a header and the lines below it.
import csv
import unicode
import ./headers { Role }
import ./numbers
import ./spelling { tidy }

// Why a table can't be used, in a sentence for the designer.
pub data Unreadable { reason: Text }

pub data Line { number: Int, cells: List<Text> }

// `notes` tells the designer of whatever was left out or changed on the way in.
pub data Grid {
  headers: List<Text>,
  columns: Map<Role, Size?>,
  lines: List<Line>,
  notes: List<Text>,
}

// A spreadsheet leaves off a row's last cells if they're empty.
pub fn Line.cell(self, column: Size?) -> Str { @cells.get(column else return "") else "" }

pub fn Line.name(self, column: Size?) -> Text { tidy(@cell(column)) }

pub fn Grid.column(self, role: Role) -> Size? { @columns[role] }

pub fn Grid.required(self, role: Role) -> Size { @column(role) else fail missing_column(role) }

fn missing_column(role: Role) -> Unreadable {
  Unreadable { reason: "The header row needs a column called “{role.label}”." }
}

// The header is the first line that has a column of players, since a title may come before it.
pub fn Grid.read(text: Str) -> Grid {
  all = split(text)
  top = all.find_where(line => headers.find(line.cells, :player) is not none)
    else fail missing_column(:player)

  columns = Map.of(Role.all, role => (role, headers.find(all[top].cells, role)))
  var grid = Grid {
    headers: all[top].cells.map(header => tidy(header)),
    columns,
    lines: [],
    notes: [],
  }

  player = grid.required(:player)
  var is_in_another_table = false
  for line in all[top + 1..] {
    // Long tables repeat their header every so often, and a page may have several tables.
    if line.cells == all[top].cells or is_a_header(line, player) {
      is_in_another_table = headers.meanings(line.cells) != headers.meanings(grid.headers)
      if is_in_another_table {
        grid.notes.push(
          "Line {line.number} starts a table with other columns, which is left out. Paste it by itself."
        )
      }

      continue
    }

    if is_in_another_table or line.cells.all(cell => cell.is_empty()) { continue }
    if flaw(line, grid.headers.size, player) is some(why) {
      grid.notes.push("Line {line.number} is left out, because {why}.")
    } else {
      grid.lines.push(line)
    }
  }

  grid
}

// An ordinary row may have "Player" in a cell too, as his role at the club.
fn is_a_header(line: Line, player: Size) -> Bool {
  if line.cells.any(cell => numbers.read(cell, :point) is not none) { return false }
  at = headers.find(line.cells, :player) else return false
  at == player or headers.find(line.cells, :minutes) is not none
}

fn flaw(line: Line, width: Size, player: Size) -> Str? {
  // An extra cell means that one was split in two, so the numbers may be in the wrong columns.
  if line.cells[min(width, line.cells.size)..].any(cell => not cell.is_empty()) {
    return "it has more cells than the header"
  }

  name = line.name(player)
  if name.is_empty() { return "it has no player's name" }
  if headers.is_footer_label(name) { return "it's a total, and not a player" }
  none
}

fn split(text: Str) -> List<Line> {
  separator = csv.guess_separator(text)
  leniency = csv.Leniency { quotes: :allow_stray, trim_around_quotes: separator != '\t' }
  repaired = csv.repair(text, separator, leniency)
  var reader = csv.reader(repaired, separator), lines = List<Line>()
  loop {
    has_row = reader.next() catch e {
      fail Unreadable { reason: "Line {e.line} can't be read. Look for a stray quotation mark." }
    }

    if not has_row { return lines }
    lines.push(Line {
      number: reader.line,
      cells: reader.row.map(cell => Text(unicode.trim(cell))),
    })
  }
}
