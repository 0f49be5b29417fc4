import widgets/shortcuts { Command }
import widgets/toasts
import widgets/tooltips
import ./editor
import ./masthead { Masthead }
import ./shot_panel { ShotPanel }
import ./stage { Stage }
import ./version_cards { VersionCards }
import ./zoom_panel { ZoomPanel }

type Shortcut = undo | redo

const commands = [
  Command { id: Shortcut.undo, label: "Undo", keys: "mod+z" },
  Command { id: Shortcut.redo, label: "Redo", keys: "mod+shift+z" },
]

view Page() {
  var listener = shortcuts.Listener()

  fn press(event: KeyEvent) {
    shortcut = @listener.press(event, commands) else return
    match shortcut {
      :undo => editor.undo()
      :redo => editor.redo()
    }
  }

  <div class="app dark" on.keydown={press(event)}>
    <Masthead/>
    <main class="desk">
      <ShotPanel/>
      <div class="viewer">
        <section class="panel" aria-label="Picture"><Stage/></section>
        <ZoomPanel/>
      </div>
      <VersionCards/>
    </main>
    <toasts.ToastList/>
    <tooltips.Tooltips/>
  </div>
}
