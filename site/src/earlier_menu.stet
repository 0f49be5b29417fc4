// The menu of the scenes that have been set aside.
import icons { Icon }
import locale
import widgets/dialog
import widgets/menus
import ./commands
import ./earlier { Entry }
import ./shelf
import ./store
import ./wording { scene_text, shot_text }

pub view EarlierScenes() {
  live entries = shelf.entries.filter(it => it.scene != store.plain_scene)

  <menus.Menu class="ghost" disabled={@entries.is_empty()}>
    view label() { "Earlier scenes" }
    for entry in @entries key entry.scene { <Row entry={entry}/> }
  </menus.Menu>
}

view Row(entry: Entry) {
  <div class="entry" role="group">
    <menus.MenuItem class="earlier-scene" on.click={_ = commands.switch_scene(entry.scene)}>
      if entry.set_aside_at is some(at) { <time>{time_text(at)}</time> }
      <span>{scene_text(entry.scene)}</span>
      <small class="muted">{shot_text(entry.scene.alone(0))}</small>
    </menus.MenuItem>
    <menus.MenuItem aria-label="Remove {entry_text(entry)}" on.click={ask_to_remove(entry)}>
      <Icon name={icons.trash_2}/>
    </menus.MenuItem>
    <menus.MenuItem
      class="add-shots"
      aria-label="Add its shots: {entry_text(entry)}"
      on.click={commands.merge_scene(entry.scene)}
    >
      <Icon name={icons.plus}/>"Add its shots"
    </menus.MenuItem>
  </div>
}

action ask_to_remove(entry: Entry) {
  skip if running

  is_confirmed = await dialog.confirm(
    "Remove this earlier scene?",
    detail: "{entry_text(entry)}. This can't be undone.",
    accept: "Remove",
    is_destructive: true,
  )
  if is_confirmed { commands.remove_earlier(entry.scene) }
}

fn entry_text(entry: Entry) -> Text {
  described = "{scene_text(entry.scene)}, {shot_text(entry.scene.alone(0))}"
  at = entry.set_aside_at else return described
  "{time_text(at)}, {described}"
}

fn time_text(at: Moment) -> Text { locale.date_time(at, time_style: :medium) }
