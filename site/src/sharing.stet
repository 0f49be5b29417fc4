// Links that hold a whole project. It goes after the "#", so it's never sent to a server.
import browser
import codec
import json
import router
import widgets/toasts
import ./editor
import ./project { Project }

fn pack(shared: Project) -> Text { codec.base64_url(json.encode(shared)) }

fn unpack(text: Str) -> Project? {
  bytes = try codec.from_base64_exact(text, codec.base64_url_safe)
  json.try_decode<Project>(try bytes.utf8())
}

pub action copy_link() {
  skip if running

  link = "{window.origin}{window.location.pathname}#{pack(editor.project)}"
  if await Clipboard.write(link) {
    toasts.show("A link to these figures has been copied.", kind: :success)
  } else {
    toasts.show("This browser wouldn't copy the link.", kind: :error)
  }
}

// The link is taken out of the address, or a reload would open it again over any later work.
task open_link {
  restart on router.fragment()

  if router.fragment().is_empty() { return }

  match unpack(router.fragment()) {
    some(shared) => open(shared)
    none => toasts.show("That link is damaged, so nothing was changed.", kind: :error)
  }

  router.replace("/")
}

fn open(shared: Project) {
  if shared == editor.project { return }

  editor.change(it => it = shared)
  toasts.show("This is the shot from the link. Undo brings back what you had.")
}
