import browser
import icons { Icon }
import widgets/menus { Menu, MenuItem }
import ../desk
import ../explaining/report { report }
import ../explaining/spreadsheets
import ../rules/ratings { Rated }

pub view ExportMenu() {
  <Menu class="export" popup_class="choices" disabled={desk.ratings.players.is_empty()}>
    view label() { <Icon name={icons.download}/>"Export" }
    <MenuItem on.click={download_report()}>
      <b>"Report"</b>
      <small>"The largest changes and every player's workings, to read or print"</small>
    </MenuItem>
    <MenuItem on.click={download_sheet(desk.ratings.players, "ratings.csv")}>
      <b>"Ratings spreadsheet"</b>
      <small>"A row for each player, with the reasons for the rating"</small>
    </MenuItem>
    <MenuItem
      disabled={desk.last_year.ratings.is_empty()}
      on.click={download_sheet(desk.ratings.movers(), "changes.csv")}
    >
      <b>"Changes spreadsheet"</b><small>"Everyone who moved since last year, largest first"</small>
    </MenuItem>
  </Menu>
}

fn download_report() {
  html = report(desk.ratings, desk.roster, desk.recipe, desk.last_year, desk.table_doubts)
  Files.download(File([html.text()], "ratings-report.html"))
}

fn download_sheet(players: [Rated], name: Str) {
  Files.download(File([spreadsheets.explained(players, desk.ratings, desk.recipe)], name))
}
