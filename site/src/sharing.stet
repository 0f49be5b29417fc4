// Copies and opens links. The scene goes after the "#", so it's never sent to a server.
import browser
import router
import widgets/toasts
import ./commands
import ./link { pack, unpack }
import ./open_shot
import ./scene { Scene }
import ./store

pub action copy_link() {
  skip if running

  link = "{window.origin}{window.location.pathname}#{pack(store.plain_scene)}"
  if await Clipboard.write(link) {
    toasts.show("A link to these figures has been copied.", kind: :success)
  } else {
    toasts.show("This browser wouldn't copy the link.", kind: :error)
  }
}

// The link is taken out of the address, or a reload would open it again over any later work.
task open_link {
  restart on router.fragment()

  if router.fragment().is_empty() { return }

  match unpack(router.fragment()) {
    some(shared) => follow_link(shared)
    none => toasts.show("That link is damaged, so nothing was changed.", kind: :error)
  }

  router.replace("/")
}

fn follow_link(shared: Scene) {
  if shared.plain() == store.plain_scene { return open_shot.go_to(store.scene.shots[0].id) }
  if not commands.switch_scene(shared) { return }

  toasts.show("This is the scene from the link. Any work of yours is under Earlier scenes.")
}
