// The page's state. Every change to the scene comes through here, to be saved and to be undone.
import page
import storage
import extra/undo { History }
import widgets/toasts
import ./lineup { best_choice, choices_from, only_changed }
import ./project { Project }
import ./scene { Scene }
import ./version { Version }

live saved = storage.slot("scene", scene.sample, on.outside_change: follow_other_tab())

// The page once saved one shot here, which stands in until a scene is saved. A scene has another
// key, or a tab that still runs that page would write over it.
live saved_shot = storage.slot("project", project.sample)
live has_scene = @saved.found is not none or @saved.is_unreadable

var history = History<Scene>.new(max_steps: 200)

// The key that made the latest step of Undo, until it's let go. Its repeats are part of that step.
var held_key: Text? = none

// The open shot in the middle of a gesture. It's saved, as one step, when the gesture ends.
var draft: Project? = none

pub live scene = if @has_scene { @saved.value } else { Scene.of(@saved_shot.value) }
pub live plain_scene = @scene.plain()

// The open shot comes first, and then those that would take its place.
var choices = choices_from(@scene, 0)

pub live open_index = best_choice(@scene, @choices)
pub live open_id = @scene.clips[@open_index].id
pub live open_name = @scene.clips[@open_index].name
pub live project = @draft else @scene.project(@open_index)
pub live shot = @project.shot
pub live plans = @project.plans()
pub live can_undo = @history.can_undo()
pub live can_redo = @history.can_redo()
pub live is_unsaved = @saved.has_failed

task report_unreadable {
  run while if @has_scene { @saved.is_unreadable } else { @saved_shot.is_unreadable }

  toasts.show("The saved scene couldn't be read.", kind: :error, duration: 0s)
}

// This is called after every change too, since the list may have a new order.
pub fn open_shot(id: Str) {
  index = @scene.find(id) else return
  cancel()
  @choices = choices_from(@scene, index)
}

// Shows a change to the open shot without saving it, in place of any earlier preview. `commit` or
// `cancel` has to follow.
pub fn preview(make_change: fn(edit Project)) {
  var next = @scene.project(@open_index)
  make_change(edit next)
  @draft = next
}

pub fn commit(by: KeyEvent? = none) {
  changed = @draft.take() else return
  index = @open_index
  change_scene(it => it.put(index, changed), by: by)
}

pub fn cancel() { @draft = none }

pub fn change(make_change: fn(edit Project), by: KeyEvent? = none) {
  preview(make_change)
  commit(by: by)
}

// Makes one step of Undo, unless it's by a repeat of the key that made the last.
pub fn change_scene(make_change: fn(edit Scene), by: KeyEvent? = none) {
  cancel()
  var next = copy @scene
  make_change(edit next)
  if next == @scene { return }

  is_same_step = by is some(stroke) and stroke.repeat and stroke.key == @held_key
  if not is_same_step { @history.record(@scene) }
  @held_key = by?.key
  @saved.set(next)
  open_shot(@open_id)
}

pub fn release_key(key: Str) {
  if @held_key == key { @held_key = none }
}

// A claim in app.stet says when this may be called. The shots get new ids, so that no tab takes one
// for a shot of the scene that it had.
pub fn replace_scene(other: Scene) {
  prefix = page.uuid()
  change_scene(it => it = other.with_ids(prefix))
}

pub fn retry_saving() {
  if @is_unsaved { @saved.set(@scene) }
}

pub fn change_version(id: u8, make_change: fn(edit Version)) {
  change(it => it.change_version(id, make_change))
}

pub fn undo() {
  commit()
  var restored = copy @scene
  if @history.undo(edit restored) { restore(restored) }
}

pub fn redo() {
  commit()
  var restored = copy @scene
  if @history.redo(edit restored) { restore(restored) }
}

fn restore(restored: Scene) {
  changed = only_changed(restored, @scene)
  @held_key = none
  @saved.set(restored)
  open_shot(if changed is some(index) { restored.clips[index].id } else { @open_id })
}

// After another tab has saved, an undo here would erase its work.
fn follow_other_tab() {
  open_shot(@open_id)
  @history.clear()
  @held_key = none
}
