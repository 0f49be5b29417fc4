// The menu of the shots that have been set aside.
import locale
import widgets/menus
import ./earlier { Entry }
import ./editor
import ./wording { project_text }

pub view EarlierShots() {
  <menus.Menu class="ghost" disabled={editor.earlier_shots.is_empty()}>
    view label() { "Earlier shots" }
    for entry in editor.earlier_shots key entry.project { <Row entry={entry}/> }
  </menus.Menu>
}

view Row(entry: Entry) {
  <menus.MenuItem class="earlier-shot" on.click={_ = editor.open(entry.project)}>
    if entry.set_aside_at is some(at) { <time>{time_text(at)}</time> }
    <span>{project_text(entry.project)}</span>
  </menus.MenuItem>
}

fn time_text(at: Moment) -> Text { locale.date_time(at, time_style: :medium) }
