// The menu of the shots that have been set aside.
import icons { Icon }
import locale
import widgets/dialog
import widgets/menus
import ./earlier { Entry }
import ./editor
import ./shelf
import ./wording { project_text }

pub view EarlierShots() {
  <menus.Menu class="ghost" disabled={editor.earlier_shots.is_empty()}>
    view label() { "Earlier shots" }
    for entry in editor.earlier_shots key entry.project { <Row entry={entry}/> }
  </menus.Menu>
}

view Row(entry: Entry) {
  <div class="entry" role="group">
    <menus.MenuItem class="earlier-shot" on.click={_ = editor.open(entry.project)}>
      if entry.set_aside_at is some(at) { <time>{time_text(at)}</time> }
      <span>{project_text(entry.project)}</span>
    </menus.MenuItem>
    <menus.MenuItem aria-label="Remove {entry_text(entry)}" on.click={ask_to_remove(entry)}>
      <Icon name={icons.trash_2}/>
    </menus.MenuItem>
  </div>
}

action ask_to_remove(entry: Entry) {
  skip if running

  is_confirmed = await dialog.confirm(
    "Remove this earlier shot?",
    detail: "{entry_text(entry)}. This can't be undone.",
    accept: "Remove",
    is_destructive: true,
  )
  if is_confirmed { shelf.remove(entry.project) }
}

fn entry_text(entry: Entry) -> Text {
  at = entry.set_aside_at else return project_text(entry.project)
  "{time_text(at)}, {project_text(entry.project)}"
}

fn time_text(at: Moment) -> Text { locale.date_time(at, time_style: :medium) }
