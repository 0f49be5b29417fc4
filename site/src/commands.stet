// What can be done to the list of shots, or to the whole scene, with the notice that each gives. A
// control that just changes the open shot calls `editor.change` itself.
import page
import widgets/toasts
import ./editor
import ./lineup
import ./merging
import ./names { Name }
import ./open_shot
import ./scene { Scene, most_shots }
import ./shelf
import ./sliding { can_slide }
import ./store
import ./wording { added_text, refusal_text, sliding_text }

pub live slidable_crops = store.scene.plans().count(can_slide)

// This is "Add a shot".
pub fn duplicate_shot() {
  if store.scene.shots.size == most_shots { return }

  (index, id) = (open_shot.index, page.uuid())
  editor.change_scene(it => lineup.add_copy(edit it, index, id))
  open_shot.go_to(id)
}

pub fn rename_shot(name: Name) {
  index = open_shot.index
  var is_free = true
  editor.change_scene(it => is_free = lineup.rename(edit it, index, name))
  if not is_free {
    toasts.show("There's already a shot called {name}.", kind: :error)
  }
}

pub fn move_shot(from: Size, to: Size) { editor.change_scene(it => lineup.move(edit it, from, to)) }

pub fn remove_shot() {
  (index, name) = (open_shot.index, copy open_shot.name)
  editor.change_scene(it => lineup.remove(edit it, index))
  toasts.show("Removed {name}.")
}

pub fn slide_all() {
  slid = @slidable_crops
  editor.change_scene(sliding.slide_all)
  toasts.show(sliding_text(slid, store.scene.plans().count(it => it.cut() is not none)))
}

// This is "Add its shots". They get new ids, so they have no stills, and can be added again.
pub fn merge_scene(other: Scene) {
  first = store.scene.shots.size
  var merged = copy store.scene
  merging.add_shots(edit merged, other, page.uuid()) catch refusal {
    toasts.show(refusal_text(refusal), kind: :error, duration: 15s)
    return
  }

  editor.change_scene(it => it = copy merged)
  open_shot.go_to(merged.shots[first].id)
  toasts.show(added_text(other, merged))
}

pub fn start_over() {
  if not switch_scene(scene.sample) { return }

  toasts.show("This is the sample again. Your work is under Earlier scenes.")
}

// Puts a whole other scene in place of this one. The undo history doesn't outlast the tab, or a
// change in another, so what she had is set aside first. Returns false if that can't be done.
pub fn switch_scene(other: Scene) -> Bool {
  if not shelf.set_aside(copy store.plain_scene) {
    toasts.show(
      "The browser has no room to set your scene aside, so nothing was changed. Remove an earlier scene, and try again.",
      kind: :error,
    )
    return false
  }

  replace_scene(other)
  true
}

// A claim in app.stet says when this may be called. The shots get new ids, so that no tab takes one
// for a shot of the scene that it had.
pub fn replace_scene(other: Scene) {
  prefix = page.uuid()
  editor.change_scene(it => it = other.with_ids(prefix))
}

// The room that this makes may be what the open scene was waiting for.
pub fn remove_earlier(unwanted: Scene) {
  shelf.remove(unwanted)
  store.retry_saving()
}
