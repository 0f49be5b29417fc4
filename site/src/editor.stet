// Every change to the scene comes through here, to be saved and to be undone.
import extra/undo { History }
import ./lineup { only_changed }
import ./open_shot
import ./project { Project }
import ./scene { Scene }
import ./store
import ./version { Version }

var history = History<Scene>.new(max_steps: 200)

// The key that made the latest step of Undo, until it's let go. Its repeats are part of that step.
var held_key: Text? = none

pub live can_undo = @history.can_undo()
pub live can_redo = @history.can_redo()

pub fn change(make_change: fn(edit Project), by: KeyEvent? = none) {
  open_shot.preview(make_change)
  commit(by: by)
}

pub fn change_version(id: u8, make_change: fn(edit Version)) {
  change(it => it.change_version(id, make_change))
}

pub fn commit(by: KeyEvent? = none) {
  changed = open_shot.take_draft() else return
  index = open_shot.index
  change_scene(it => it.put(index, changed), by: by)
}

// Makes one step of Undo, unless it's by a repeat of the key that made the last.
pub fn change_scene(make_change: fn(edit Scene), by: KeyEvent? = none) {
  open_shot.drop_draft()
  var next = copy store.scene
  make_change(edit next)
  if next == store.scene { return }

  is_same_step = by is some(stroke) and stroke.repeat and stroke.key == @held_key
  if not is_same_step { @history.record(store.scene) }
  @held_key = by?.key
  store.save(next)
  open_shot.follow_scene()
}

pub fn release_key(key: Str) {
  if @held_key == key { @held_key = none }
}

pub fn undo() {
  commit()
  var restored = copy store.scene
  if @history.undo(edit restored) { restore(restored) }
}

pub fn redo() {
  commit()
  var restored = copy store.scene
  if @history.redo(edit restored) { restore(restored) }
}

fn restore(restored: Scene) {
  changed = only_changed(restored, store.scene)
  @held_key = none
  store.save(restored)
  open_shot.follow_scene()
  if changed is some(index) { open_shot.go_to(restored.clips[index].id) }
}

// After another tab has saved, an undo here would erase its work.
pub fn follow_other_tab() {
  open_shot.follow_scene()
  @history.clear()
  @held_key = none
}
