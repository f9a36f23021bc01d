// A small table whose columns are only known as the page runs.
import fields
import extra/data_table { Query }
import ../rules/columns { max_players }

data Line { at: Int }

Line is fields.Fields

// `cell` is given a row's position and a column's. The columns from `first_number` on hold numbers.
pub view PlainTable(
  label: Str,
  headings: List<Text>,
  row_count: Size,
  cell: view(Int, Int),
  first_number: Int = 1,
  ...div,
) {
  live columns = List.filled_by(headings.size, at => {
    data_table.column("{at}", headings[at], numeric: at >= first_number, has_data: false)
  })

  live lines = List.filled_by(row_count, at => Line { at })
  live table =
    data_table.table(@lines, line => "{line.at}", @columns, Query { page_size: max_players })

  <div ...>
    <data_table.Table table={@table} label={label} cards={false} class="pin-first">
      view cell(line, field) {
        cell(line.at, field.to_int() else panic("a field is a position"))
      }
    </data_table.Table>
  </div>
}

pub view TextTable(
  label: Str,
  headings: List<Text>,
  rows: List<List<Text>>,
  first_number: Int = 1,
  ...div,
) {
  <PlainTable
    label={label}
    headings={headings}
    row_count={rows.size}
    first_number={first_number}
    ...
  >
    view cell(row, column) { "{rows.get(row)?.get(column) else ""}" }
  </PlainTable>
}
