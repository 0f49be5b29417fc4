// Every change to the scene comes through here, to be saved and to be undone.
import extra/undo { History }
import ./lineup { only_changed }
import ./lone_shot { LoneShot }
import ./open_shot
import ./scene { Scene }
import ./store
import ./version { Version }

var history = History<Scene>.new(max_steps: 200)

// This goes up at each change to the scene, whether by a step, an Undo or another tab.
pub var revision = 0

pub live can_undo = @history.can_undo()
pub live can_redo = @history.can_redo()

// Changes the open shot, as one step.
pub fn change(make_change: fn(edit LoneShot)) {
  open_shot.preview(make_change)
  commit()
}

pub fn change_version(id: u8, make_change: fn(edit Version)) {
  change(it => it.change_version(id, make_change))
}

// Changes any part of the scene, as one step.
pub fn change_scene(make_change: fn(edit Scene)) {
  open_shot.drop_draft()
  if changed_scene(make_change) is some(next) { take_step(next) }
}

// Saves the open shot's draft, as one step.
pub fn commit() {
  if take_drafted_scene() is some(next) { take_step(next) }
}

// Saves the open shot's draft, as part of the latest step.
pub fn amend() {
  if take_drafted_scene() is some(next) { save(next) }
}

fn take_drafted_scene() -> Scene? {
  (draft, index) = (try open_shot.take_draft(), open_shot.index)
  changed_scene(it => it.put(index, draft))
}

// This is none if the scene would be as it is, since that's no step.
fn changed_scene(make_change: fn(edit Scene)) -> Scene? {
  var next = copy store.scene
  make_change(edit next)
  if next == store.scene { none } else { next }
}

fn take_step(next: Scene) {
  @history.record(store.scene)
  save(next)
}

pub fn undo() {
  commit()
  var restored = copy store.scene
  if @history.undo(edit restored) { restore(restored) }
}

pub fn redo() {
  commit()
  var restored = copy store.scene
  if @history.redo(edit restored) { restore(restored) }
}

fn restore(restored: Scene) {
  changed = only_changed(restored, store.scene)
  save(restored)
  if changed is some(index) { open_shot.go_to(restored.shots[index].id) }
}

// After another tab has saved, an undo here would erase its work.
pub fn follow_other_tab() {
  @history.clear()
  follow_change()
}

fn save(next: Scene) {
  store.save(next)
  follow_change()
}

fn follow_change() {
  @revision += 1
  open_shot.follow_scene()
}
