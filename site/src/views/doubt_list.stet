// Whatever the tables leave in doubt, and what to do about it.
import ../desk
import ../reading/doubts { Doubt }
import ./plain_table { PlainTable }
import ./player_sheet { PlayerLink }

data Line { player: Text, name: Text, doubt: Doubt }

pub view DoubtList() {
  live lines = desk.roster.players.flat_map(player => {
    player.doubts.map(doubt => Line { player: player.key, name: player.name, doubt })
  })

  if @lines.is_empty() { return }
  <hgroup>
    <h2>"In doubt"</h2>
    <p>"The tables can't settle these, so they're rated as they stand, which may be wrong."</p>
  </hgroup>
  <PlainTable
    class="doubts"
    label="In doubt"
    headings={["Player", "Doubt", "Remedy"]}
    row_count={@lines.size}
    first_number={3}
  >
    view cell(row, column) {
      if @lines.get(row) is some(line) { <DoubtCell line={line} column={column}/> }
    }
  </PlainTable>
}

view DoubtCell(line: Line, column: Int) {
  match column {
    0 => <PlayerLink player={line.player} name={line.name}/>
    1 => "{line.doubt.sentence}"
    else => "{line.doubt.kind.remedy}"
  }
}
