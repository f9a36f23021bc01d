import browser
import icons { Icon }
import widgets/menus { Menu, MenuItem }
import ../desk
import ../explaining/report { report }
import ../explaining/spreadsheets

pub view ExportMenu() {
  <Menu class="export" popup_class="choices" disabled={desk.ratings.players.is_empty()}>
    view label() { <Icon name={icons.download}/>"Export" }
    <MenuItem on.click={download_report()}>
      <b>"Report"</b>
      <small>"The largest changes and every player's workings, to read or print"</small>
    </MenuItem>
    <MenuItem on.click={download_ratings()}>
      <b>"Ratings spreadsheet"</b>
      <small>"A row for each player, with the reasons for the rating"</small>
    </MenuItem>
    <MenuItem disabled={desk.last_year.ratings.is_empty()} on.click={download_changes()}>
      <b>"Changes spreadsheet"</b><small>"Everyone who moved since last year, largest first"</small>
    </MenuItem>
  </Menu>
}

fn download_report() {
  html = report(desk.ratings, desk.roster, desk.project, desk.last_year, desk.doubts)
  Files.download(File([html.text()], "ratings-report.html"))
}

fn download_ratings() {
  Files.download(File([spreadsheets.of_ratings(desk.ratings, desk.recipe)], "ratings.csv"))
}

fn download_changes() {
  Files.download(File([spreadsheets.of_changes(desk.ratings, desk.recipe)], "changes.csv"))
}
