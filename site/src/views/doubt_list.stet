// Whatever the tables leave in doubt, and what to do about it.
import ../desk
import ../reading/doubts { Doubt }
import ../reading/roster { Roster }
import ./paste_dialog { open_paste_dialog }
import ./plain_table { PlainTable }
import ./player_sheet { PlayerLink }

type Subject = table(at: Size) | player(key: Text, name: Text) | unclaimed(name: Text)
data Line { subject: Subject, doubt: Doubt }

fn lines_of(table_doubts: [List<Doubt>], roster: Roster) -> List<Line> {
  var lines = List<Line>()
  for at, found in table_doubts {
    for doubt in found { lines.push(Line { subject: :table(at), doubt }) }
  }

  for player in roster.players {
    for doubt in player.doubts {
      lines.push(Line { subject: :player(player.key, player.name), doubt })
    }
  }

  for one in roster.unclaimed {
    for total in one.totals {
      lines.push(Line { subject: :unclaimed(one.name), doubt: doubts.about_unclaimed(total) })
    }
  }

  lines
}

pub view DoubtList() {
  live lines = lines_of(desk.table_doubts, desk.roster)

  if @lines.is_empty() { return }
  <hgroup>
    <h2>"In doubt"</h2>
    <p>"The tables can't settle these, so some ratings may be wrong."</p>
  </hgroup>
  <PlainTable
    class="doubts"
    label="In doubt"
    headings={["Player or table", "Doubt", "Remedy"]}
    row_count={@lines.size}
    first_number={3}
  >
    view cell(row, column) {
      if @lines.get(row) is some(line) { <DoubtCell line={line} column={column}/> }
    }
  </PlainTable>
}

view DoubtCell(line: Line, column: Int) {
  match column {
    0 => match line.subject {
      :player(key, name) => <PlayerLink player={key} name={name}/>
      :unclaimed(name) => <span class="name">{name}</span>

      // Two tables may have one title, so this opens the one that's meant.
      :table(at) => if desk.tables.get(at) is some(table) {
        <button type="button" class="plain name" on.click={open_paste_dialog(:table(table))}>
          {table.title}
        </button>
      }
    }
    1 => "{line.doubt.sentence}"
    else => "{line.doubt.kind.remedy}"
  }
}
