// What can be done to the project as a whole. Each is one change, which Undo takes back.
import browser
import icons { Icon }
import json
import uploads
import widgets/dialog
import widgets/menus { Menu, MenuItem }
import widgets/toasts
import ../desk
import ../explaining/spreadsheets
import ../rules/project { Project }
import ../sample/sample

pub view ProjectMenu() {
  var is_opening = false

  <Menu class="ghost" aria-label="Project" popup_class="choices">
    view label() {
      <Icon name={icons.folder}/><span class="wide-only">"Project"</span>
    }
    <MenuItem on.click={save_file()}>
      <b>"Save to a file"</b><small>"The tables, steps and overrides, to keep or to pass on"</small>
    </MenuItem>
    <MenuItem on.click={@is_opening = true}><b>"Open a file"</b></MenuItem>
    <MenuItem disabled={desk.ratings.players.is_empty()} on.click={start_next_season()}>
      <b>"Start next season"</b><small>"These ratings become last year's"</small>
    </MenuItem>
    <MenuItem on.click={start_over(Project(), "Start an empty project?")}>
      <b>"Start empty"</b>
    </MenuItem>
    <MenuItem on.click={start_over(sample.season(), "Go back to the invented season?")}>
      <b>"Load the invented season"</b>
    </MenuItem>
  </Menu>
  if @is_opening { <OpenDialog on.close={@is_opening = false}/> }
}

const replaces_all = "This replaces your tables, steps and overrides."

fn save_file() {
  Files.download(File([json.encode(desk.project)], "ratings-project.json"))
}

action start_over(fresh: Project, question: Text) {
  skip if running

  if await dialog.confirm(question, detail: replaces_all, accept: "Replace", is_destructive: true) {
    desk.change(project => project = copy fresh)
  }
}

action start_next_season() {
  skip if running

  detail = "These ratings become last year's, and the tables are cleared. The steps, weights and overrides stay."
  if await dialog.confirm("Start next season?", detail: detail, accept: "Start") {
    ratings = spreadsheets.bare(desk.ratings.players)
    desk.change(project => project.start_next_season(ratings))
  }
}

view OpenDialog(on.close) {
  var is_refused = false

  action open(files: List<File>) {
    restart if running

    file = files.first() else return
    text = await Files.read_text(file) else ""
    opened = json.try_decode<Project>(text) else {
      @is_refused = true
      return
    }

    desk.change(project => project = copy opened)
    toasts.show("Opened the project.", kind: :success)
    await on.close()
  }

  <dialog.Dialog class="stack" aria-label="Open a project" on.close={on.close()}>
    <h2>"Open a project"</h2>
    <uploads.DropZone class="empty" on.files={open(value)}>
      <p>"Drop a saved project here. {replaces_all}"</p>
      <uploads.FileButton accept=".json" multiple={false} on.files={open(value)}>
        "Choose a file"
      </uploads.FileButton>
    </uploads.DropZone>
    if @is_refused {
      <p class="problem" role="alert">"That isn't a project that was saved from this page."</p>
    }
    <footer><button on.click={on.close()}>"Cancel"</button></footer>
  </dialog.Dialog>
}
