// The shot that this tab has open, as the page shows it.
import ./lineup { best_choice, choices_from }
import ./lone_shot { LoneShot }
import ./store

// The open shot comes first, and then those that would take its place.
var choices = List<Text>()

// The open shot in the middle of a gesture. It's saved, as one step, when the gesture ends.
var draft: LoneShot? = none

pub live index = best_choice(store.scene, @choices)
pub live id = store.scene.shots[@index].id
pub live name = store.scene.shots[@index].name
pub live alone = @draft else store.scene.alone(@index)
pub live shot = @alone.shot
pub live plans = @alone.plans()

// This can't be the first value of `choices`, since the store may start after this file. It imports
// the editor, which imports this.
task open_first_shot { settle_at(0) }

pub fn go_to(shot_id: Str) {
  if store.scene.find(shot_id) is some(position) { settle_at(position) }
}

// This has to follow each change to the scene. A draft would be of the shot as it was, and the
// shots that would take its place may have a new order.
pub fn follow_scene() { settle_at(@index) }

fn settle_at(position: Size) {
  drop_draft()
  @choices = choices_from(store.scene, position)
}

// Shows a change without saving it, in place of any earlier preview. `editor.commit` or
// `drop_draft` has to follow.
pub fn preview(make_change: fn(edit LoneShot)) {
  var next = store.scene.alone(@index)
  make_change(edit next)
  @draft = next
}

pub fn take_draft() -> LoneShot? { @draft.take() }

pub fn drop_draft() { @draft = none }
