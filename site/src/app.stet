import widgets/dialog
import widgets/shortcuts { Command }
import widgets/toasts
import widgets/tooltips
// Files start in this order. The shelf is first, so that its notice is under the saved scene's.
import ./shelf
import ./click_from_field { watch_clicks_from_fields }
import ./commands
import ./editor
import ./grabbing
import ./held_key
import ./masthead { Masthead }
import ./open_shot
import ./picture_panel { PicturePanel }
import ./sheet_panel { SheetPanel }
import ./shot_list { ShotList }
import ./shot_panel { ShotPanel }
import ./version_cards { VersionCards }
import ./working { Working }
import ./zoom_panel { ZoomPanel }

// Her scene is only replaced once it's been set aside.
claim before commands.replace_scene(_) { shelf.set_aside returned true }

// An earlier scene is only removed once she has confirmed it.
claim before shelf.remove(_) { dialog.confirm returned true }

type Shortcut = undo | redo | abandon

live shortcut_keys: List<Command<Shortcut>> = if grabbing.is_holding {
  [Command { id: :abandon, label: "Put it back", keys: "escape" }]
} else {
  [
    Command { id: :undo, label: "Undo", keys: "mod+z" },
    Command { id: :redo, label: "Redo", keys: "mod+shift+z" },
  ]
}

view Page() {
  var listener = shortcuts.Listener()

  // A field keeps these keys to itself while it has typing to undo. The browser's own undo would
  // otherwise change its text, and leave the figures as they were.
  fn press(event: KeyEvent) {
    shortcut =
      @listener.press(KeyEvent { ..event, in_text_field: false }, @shortcut_keys) else return
    match shortcut {
      :undo => editor.undo()
      :redo => editor.redo()
      :abandon => grabbing.abandon()
    }
  }

  <div
    class="app dark"
    on.keydown={press(event)}
    on.keyup={held_key.release(event.key)}
    on.mount={watch_clicks_from_fields()}
  >
    <Masthead/>
    <main class="desk">
      <ShotList/>
      // The keys drop a half-typed entry if its shot goes, so that it can't land in another.
      <ShotPanel key={open_shot.id}/>
      <div class="viewer">
        <PicturePanel/>
        <ZoomPanel key={open_shot.id}/>
      </div>
      <VersionCards/>
      <Working/>
      <SheetPanel/>
    </main>
    <dialog.ConfirmDialog/>
    <toasts.ToastList/>
    <tooltips.Tooltips/>
  </div>
}
