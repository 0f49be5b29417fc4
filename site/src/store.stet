// The open scene, as it's kept in the browser's storage. Only editor.stet should save another.
import storage
import widgets/toasts
import ./editor
import ./lone_shot
import ./scene { Scene }

live slot = storage.slot("scene", scene.sample, on.outside_change: editor.follow_other_tab())

// The page once saved one shot here, which stands in until a scene is saved. A scene has another
// key, or a tab that still runs that page would write over it.
live old_slot = storage.slot("project", lone_shot.sample)
live has_scene = @slot.found is not none or @slot.is_unreadable

// If the last save failed, this is still the scene that it tried to save.
pub live scene = if @has_scene { @slot.value } else { Scene.of(@old_slot.value) }
pub live plain_scene = @scene.plain()
pub live is_unsaved = @slot.has_failed

task report_unreadable {
  run while if @has_scene { @slot.is_unreadable } else { @old_slot.is_unreadable }

  toasts.show("The saved scene couldn't be read.", kind: :error, duration: 0s)
}

pub fn save(next: Scene) { @slot.set(next) }

pub fn retry_saving() {
  if @is_unsaved { save(@scene) }
}
