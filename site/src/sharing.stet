// Copies and opens links. The project goes after the "#", so it's never sent to a server.
import browser
import router
import widgets/toasts
import ./editor
import ./link { pack, unpack }
import ./project { Project }

pub action copy_link() {
  skip if running

  link = "{window.origin}{window.location.pathname}#{pack(editor.project)}"
  if await Clipboard.write(link) {
    toasts.show("A link to these figures has been copied.", kind: :success)
  } else {
    toasts.show("This browser wouldn't copy the link.", kind: :error)
  }
}

// The link is taken out of the address, or a reload would open it again over any later work.
task open_link {
  restart on router.fragment()

  if router.fragment().is_empty() { return }

  match unpack(router.fragment()) {
    some(shared) => open(shared)
    none => toasts.show("That link is damaged, so nothing was changed.", kind: :error)
  }

  router.replace("/")
}

fn open(shared: Project) {
  if shared == editor.project or not editor.open(shared) { return }

  toasts.show("This is the shot from the link. Any work of yours is under Earlier shots.")
}
