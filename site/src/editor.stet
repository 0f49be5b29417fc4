// The page's state. Every change to the project comes through here, to be saved and to be undone.
import storage
import extra/undo { History }
import widgets/toasts
import ./project { Project }
import ./shelf
import ./version { Version }

live saved = storage.slot("project", project.sample, on.outside_change: forget_history())
var history = History<Project>.new(max_steps: 200)

// What's shown in the middle of a gesture. It's saved, as one step, when the gesture ends.
var draft: Project? = none
var selected_id: u8 = version.vertical.id

pub live project = @draft else @saved.value
pub live shot = @project.shot
pub live plans = @project.plans()
pub live selected = @plans.first_where(plan => plan.version.id == @selected_id) else @plans[0]
pub live earlier_shots = shelf.entries.filter(it => it.project != @saved.value)
pub live can_undo = @history.can_undo()
pub live can_redo = @history.can_redo()

task report_unreadable {
  run while @saved.is_unreadable

  toasts.show("The saved shot couldn't be read.", kind: :error, duration: 0s)
}

pub fn is_selected(id: u8) -> Bool { @selected.version.id == id }

pub fn select(id: u8) { @selected_id = id }

// Shows a change without saving it, in place of any earlier preview. `commit` or `cancel` has to
// follow.
pub fn preview(make_change: fn(edit Project)) {
  var next = @saved.value
  make_change(edit next)
  @draft = next
}

pub fn commit() {
  next = @draft.take() else return
  if next == @saved.value { return }

  @history.record(@saved.value)
  @saved.set(next)
}

pub fn cancel() { @draft = none }

pub fn change(make_change: fn(edit Project)) {
  preview(make_change)
  commit()
}

// Puts a whole other project in place of this one. The undo history doesn't outlast the tab, or a
// change in another, so what she had is set aside first. Returns false if that can't be done.
pub fn open(other: Project) -> Bool {
  if not shelf.set_aside(copy @saved.value) {
    toasts.show(
      "The browser has no room to set your shot aside, so nothing was changed. Remove an earlier shot, and try again.",
      kind: :error,
    )
    return false
  }

  replace_project(other)
  true
}

// A claim in app.stet says when this may be called.
pub fn replace_project(other: Project) { change(it => it = other) }

pub fn change_version(id: u8, make_change: fn(edit Version)) {
  change(it => it.change_version(id, make_change))
}

pub fn undo() {
  commit()
  var restored = copy @saved.value
  if @history.undo(edit restored) { @saved.set(restored) }
}

pub fn redo() {
  commit()
  var restored = copy @saved.value
  if @history.redo(edit restored) { @saved.set(restored) }
}

// After another tab has saved, an undo here would erase its work.
fn forget_history() {
  cancel()
  @history.clear()
}
