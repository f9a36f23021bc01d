// Opens the form for a season table, or for last year's ratings, from anywhere on the page.
import ../rules/project { Table }
import ./last_year_form { LastYearForm }
import ./table_form { TableForm }

pub type Target = new_table | table(Table) | last_year

var target: Target? = none

pub fn open_paste_dialog(take what: Target) { @target = what }

pub view PasteDialog() {
  if @target is some(what) {
    match what {
      :new_table => <TableForm table={none} key={0} on.close={@target = none}/>
      :table(table) => <TableForm table={table} key={table.id} on.close={@target = none}/>
      :last_year => <LastYearForm on.close={@target = none}/>
    }
  }
}
