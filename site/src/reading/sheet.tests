import ../rules/steps { Sense }

fn stat_names(sheet: Sheet) -> List<Text> { sheet.stats.map(stat => stat.name) }

test "a table from the web is read, with its title, its repeated header and its footer" {
  sheet = Sheet.read(
    "Coast",
    """
      \t\t\tPlaying time\t\tPerformance\t
      Rk\tPlayer\tNation\tPos\tSquad\tMP\tMin\tGls\tPass %\tGls
      1\tAda Roe\tEN\tFW,MF\tAsh\t30\t2,430\t12\t81.5%\t0.44
      Rk\tPlayer\tNation\tPos\tSquad\tMP\tMin\tGls\tPass %\tGls
      2\tBo Lind\tSE\tDF\t2 Clubs\t9\t700\t0
      \tSquad Total\t\t\t\t38\t3,420\t50\t80\t1.3
      """,
  )

  expect stat_names(sheet) == ["Goals", "Pass %"]
  expect sheet.unused_headers == ["Rk", "Nation", "MP", "Gls"]
  expect sheet.notes == ["Line 6 is left out, because it's a total, and not a player."]
  [ada, bo] = sheet.entries else panic("there are two players")
  expect (ada.name, ada.row.position, ada.row.club, ada.row.league)
    == ("Ada Roe", "FW", "Ash", "Coast")
  expect ada.row.minutes == 2430 and not ada.row.is_total
  expect ada.row.cells.get("goals") == 12 * one and ada.row.cells.get("pass %") == 81_500_000
  expect bo.row.is_total and bo.row.cells.keys() == ["goals"]
}

test "commas and semicolons separate cells too, and a row can name its league" {
  text = each("Name,League,Min,xG\nAda,Isles,90,1.5", "Name;League;Min;xG\r\nAda;Isles;90;1,5\r\n")
  row = Sheet.read("Coast", text).entries[0].row
  expect row.league == "Isles" and row.cells.get("xg") == 1_500_000
}

test "a column's other cells decide whether 1.234 or 1,250 is over a thousand" {
  for (first, second, thousandths) in [
    ("1.234", "980", 1234), ("1.234", "0.98", 1234), ("1.234", "1", 1234),
    ("1.234", "12,5", 1_234_000), ("1,250", "980", 1_250_000), ("1,250", "1,3", 1250),
    ("1,250", "1,300.5", 1_250_000), ("12.5", "980", 12_500),
  ] {
    sheet = Sheet.read("Coast", "Player;Min;Passes\nAda;90;{first}\nBo;90;{second}")
    expect sheet.entries[0].row.cells.get("passes") == thousandths * 1000
  }
}

test "where the figures don't show the mark, the minutes do, and one that's given comes first" {
  for (minutes, second, mark, thousandths) in [
    ("90", "9", some(Mark.comma), 1_234_000),
    ("2.430", "12,5", some(Mark.point), 1234),
    ("2.430", "9", none, 1_234_000),
    ("2,430", "9", none, 1234),
    ("2.430", "0.98", none, 1234),
  ] {
    text = "Player;Min;Passes;Shots\nAda;{minutes};1.234;1\nBo;90;980;{second}"
    expect Sheet.read("Coast", text, mark: mark).entries[0].row.cells.get("passes")
      == thousandths * 1000
  }
}

test "one stray comma doesn't outvote a table's decimal points" {
  sheet = Sheet.read("Coast", "Player;Min;xG\nAda;90;1.234\nBo;90;0,5\nCy;90;0.7\nDi;90;2.1")
  expect sheet.entries.map(entry => entry.row.cells.get("xg"))
    == [1_234_000, 500_000, 700_000, 2_100_000]
}

test "a table has a mark to keep if it shows one or needs one, and asks only if it needs one" {
  for (stat, cell, mark, is_asked) in [
    ("xG", "1.234", "point", true), ("xG", "1,2", "comma", false), ("xG", "12", "", false),
    ("Pass %", "71.429", "", false),
  ] {
    sheet = Sheet.read("Coast", "Player;Min;{stat}\nAda;90;{cell}")
    expect sheet.mark == Mark.from_name(mark) and (sheet.ambiguous is not none) == is_asked
  }
}

test "a percentage is never in thousands" {
  text = "Player;Min;{each("Pass %", "FG Pct")}\nAda;90;{each("71.429", "71,429")}\nBo;90;100"
  sheet = Sheet.read("Coast", text, mark: each(Mark.point, Mark.comma))
  expect sheet.entries[0].row.cells.values() == [71_429_000]
}

test "whatever is left out or changed gets a note" {
  sheet = Sheet.read(
    "Coast",
    """
      Player,Min,Goals
      Ada,1,200,3
      ,90,1
      Cy,lots,1
      Di,90,x
      Ed,90,-2
      Flo,90,5000000
      Gus,,1
      Hal,-,1
      """,
  )

  expect sheet.notes == [
    "Line 2 is left out, because it has more cells than the header.",
    "Line 3 is left out, because it has no player's name.",
    "Line 4 is left out, because “lots” isn't a season's minutes.",
    "Line 5: Goals is “x”, so it counts as not recorded.",
    "Line 6: Goals is -2, which counts as 0.",
    "Line 7: Goals is 5000000, which counts as 1,000,000.",
    "Line 8 is left out, because its minutes aren't given. Write 0 for someone who didn't play.",
  ]
  expect sheet.entries.map(entry => entry.row.cells.get("goals")) == [none, 0, 1_000_000 * one, one]
}

test "a table that can't be used says why" {
  for (text, reason) in [
    ("", "The header row needs a column called “Player”."),
    ("Player,Goals\nAda,3", "The header row needs a column called “Minutes”."),
    ("Player,Min,Goals", "There are no players with minutes below the header."),
    ("Player,Min,Foot\nAda,90,left", "There's no column of statistics, such as goals."),
    ("Player,Min,Goals\n\"Ada,90,1", "Line 2 can't be read. Look for a stray quotation mark."),
  ] {
    found = {
      _ = Sheet.read("Coast", text)
      Text("")
    } catch e {
      copy e.reason
    }

    expect found == reason
  }
}

test "any cells can be tried" (rows: List<List<Text>>) {
  text = "Player\tClub\tMin\tPos\tGoals\n" + rows.map(cells => cells.join("\t")).join("\n")
  _ = Sheet.read("Coast", text) catch _ { return }
}

test "a hyphen parts positions only if every part is short" {
  for (cell, position) in [
    ("SG-PG", "SG"), ("F-C", "F"), ("FW,MF", "FW"), ("Fly-half", "Fly-half"),
    ("Left-Back / Left Winger", "Left-Back"), ("SG - PG", "SG"), ("SG-PG/Point Guard", "SG"),
    ("LWB-LB-LM", "LWB"), ("LB-RB-Wing", "LB-RB-Wing"), ("Wing-LB", "Wing-LB"), ("DÉF-MIL", "DÉF"),
    ("DE\u{301}F-MIL", "DE\u{301}F"), ("-", ""),
  ] {
    sheet = Sheet.read("Coast", "Player;Pos;Min;Goals\nAda;{cell};90;1")
    expect sheet.entries[0].row.position == position
  }
}

test "dashes help a column to be a statistic as zeros would" {
  sheet = Sheet.read(
    "Coast",
    "Player,Min,Goals,Saves,Shots,Note,Cups\nAda,90,3,-,-,-,\nBo,90,x,-,x,hurt,n/a\nCy,90,—,-,-,,",
  )
  expect stat_names(sheet) == ["Goals", "Saves", "Shots"]
    and sheet.unused_headers == ["Note", "Cups"]
  expect sheet.only_dashes == [Named("Saves")]
  expect sheet.entries.map(entry => entry.row.amount("goals", Sense {})) == [3 * one, none, 0]
  expect sheet.entries.all(entry => entry.row.amount("saves", Sense {}) == 0)
}

test "the keepers' table under the forwards' isn't read as more goals" {
  sheet = Sheet.read("Coast", "Player,Min,Goals\nAda,900,9\n\nPlayer,Min,Conceded\nGus,900,40")
  expect sheet.entries.map(entry => entry.name) == ["Ada"]
  expect sheet.notes
    == ["Line 4 starts a table with other columns, which is left out. Paste it by itself."]
}

table Column | header: Str | alias: Str | cell: Str {
  minutes    | "Min"       | "Minutes"  | "900"
  goals      | "Goals"     | "GLS"      | "1"
  assists    | "Assists"   | "Ast"      | "2"
  role       | "Role"      | "role"     | "Player"
  player     | "Player"    | "Name"     | ""
}

// The columns in `first` come first.
data Section { first: List<Column>, has_assists: Bool, has_aliases: Bool }
type Sections = List<Section> where 1 <= it.size <= 4

fn Section.columns(self) -> List<Column> {
  Column.all
    .filter(column => @has_assists or column != :assists)
    .sorted_by(column => @first.find(column) else @first.size)
}

test "of tables pasted together, just those with the first one's columns are read" (
  sections: Sections,
) {
  var lines = List<Text>(), names = List<Text>()
  for i, section in sections {
    columns = section.columns()
    lines.push(
      columns
        .map(column => Text(if section.has_aliases { column.alias } else { column.header }))
        .join(",")
    )
    lines.push(
      columns
        .map(column => "{column.cell}{if column == :player { "P{i}" } else { Text() }}")
        .join(",")
    )
    if columns == sections[0].columns() { names.push("P{i}") }
  }

  sheet = Sheet.read("Coast", lines.join("\n"))
  expect sheet.entries.map(entry => entry.name) == names
  expect sheet.notes.size == sections.size - names.size
  expect sheet.entries.all(
    entry => entry.row.minutes == 900 and entry.row.cells.get("goals") == one
  )
}

table MinutesCell | cell: Str | minutes: Int? {
  whole           | "900"     | 900
  zero            | "0"       | 0
  hyphen          | "-"       | 0
  long_dash       | "—"       | 0
  empty           | ""        | none
  spaces          | "\u{a0} " | none
  not_available   | "N/A"     | none
  no_slash        | "na"      | none
  question        | "?"       | none
  word            | "unknown" | none
  negative        | "-90"     | none
}

// Each line's goals are its number.
test "a line is read just if it says how long he played, and any other gets a note" (
  cells: List<MinutesCell>,
) {
  var text = "Player,Min,Goals\nBo,90,2", read: List<(Int, Int)> = [(2, 90)], noted = List<Text>()
  for i, drawn in cells {
    text.add("\nAda,{drawn.cell},{i + 3}")
    match drawn.minutes {
      some(minutes) => read.push((i + 3, minutes))
      none => noted.push("Line {i + 3} is left out")
    }
  }

  sheet = Sheet.read("Coast", text)
  expect sheet.entries.map(entry => {
    ((entry.row.cells.get("goals") else 0) / one, Int(entry.row.minutes))
  }) == read

  expect sheet.notes.map(note => Text(note.cut(',').0)) == noted
}

test "245.333 minutes aren't 245,333" {
  sheet = Sheet.read("Coast", "Player,Min,PTS\nAda,1834.517,900\nBo,245.333,200\nCy,2.667,1")
  expect sheet.entries.map(entry => entry.row.minutes) == [1835, 245, 3]
}

test "one stray decimal doesn't turn a German table's minutes into decimals" {
  sheet = Sheet.read("Coast", "Player;Min;Goals\nAda;2.430;9\nBo;245.5;2")
  expect sheet.entries.map(entry => entry.row.minutes) == [2430, 246]
}

test "matches played aren't a statistic, and aren't taken for the minutes beside them" {
  header = each("Matches played,Min", "MP,Min.")
  sheet = Sheet.read("Coast", "Player,{header},Goals\nAda,10,900,6")
  expect stat_names(sheet) == ["Goals"] and sheet.entries[0].row.minutes == 900
}

test "the designer is told if MP is taken for the minutes" {
  expect Sheet.read("Coast", "Player,MP,Goals\nAda,10,6").notes
    == ["“MP” is read as minutes. If it's matches played, add a column for Minutes."]
}
