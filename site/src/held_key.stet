// A key that's held is one step of Undo, from its press to its release.
import ./editor

// The last key to have changed the scene, and the revision that it left. Any other change makes a
// later revision, so a repeat never joins a step that isn't its own.
data Held { key: Text, revision: Int }

var held: Held? = none

// Saves the draft that this stroke has made of the open shot.
pub fn commit(stroke: KeyEvent) {
  before = Held { key: stroke.key, revision: editor.revision }
  if stroke.repeat and @held == before { editor.amend() } else { editor.commit() }
  if editor.revision != before.revision { @held = Held { ..before, revision: editor.revision } }
}

pub fn release(key: Str) {
  if @held?.key == key { @held = none }
}
