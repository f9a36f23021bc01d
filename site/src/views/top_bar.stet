import icons { Icon }
import ../desk
import ./export_menu { ExportMenu }
import ./paste_dialog { open_paste_dialog }
import ./project_menu { ProjectMenu }

pub view TopBar() {
  <header class="bar">
    <h1><Icon name={icons.shirt}/><span>"Ratings Desk"</span></h1>
    <p class="wide-only">"Season statistics in, game ratings out"</p>
    <div class="tools">
      <button
        class="ghost icon"
        aria-label="Undo"
        data-tip="Undo"
        disabled={not desk.can_undo}
        on.click={desk.undo_change()}
      >
        <Icon name={icons.undo_2}/>
      </button>
      <button
        class="ghost icon"
        aria-label="Redo"
        data-tip="Redo"
        disabled={not desk.can_redo}
        on.click={desk.redo_change()}
      >
        <Icon name={icons.redo_2}/>
      </button>
      <ProjectMenu/>
      <button class="ghost" aria-label="Paste a table" on.click={open_paste_dialog(:new_table)}>
        <Icon name={icons.clipboard_paste}/><span class="wide-only">"Paste a table"</span>
      </button>
      <ExportMenu/>
    </div>
  </header>
}
