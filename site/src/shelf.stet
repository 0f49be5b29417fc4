// Where the earlier scenes are saved. Each has a key of its own, so that two tabs can't write over
// each other's. They aren't `storage.records`, which only finds out later whether a save worked.
import json
import page
import storage
import widgets/toasts
import ./earlier { Entry, listed }
import ./lone_shot { LoneShot }
import ./scene { Scene }

const prefix = "earlier-scene/"

// These have the entries from before there were scenes. A tab that still runs that page would take
// a scene among them for damage.
const shot_prefix = "earlier/"
const undated_key = "earlier"

// Another tab may change any of those three kinds of key, so the watch is on what they all begin
// with.
const watched_prefix = "earlier"

expect [prefix, shot_prefix, undated_key].all(key => key.starts_with(watched_prefix))

// The page once kept them all in this one list, with no times. Nothing is added to it.
live undated = storage.slot(undated_key, List<LoneShot>())
var dated = read_dated()
live other_tabs = storage.watch(watched_prefix, on.outside_change: @dated = read_dated())

pub live entries = listed(
  @dated.values().filter_map(it => it)
    + @undated.value.map(alone => Entry { scene: Scene.of(alone), set_aside_at: none })
)

live unreadable_keys: List<Text> = @dated.keys().filter(key => @dated[key] is none)
  + if @undated.is_unreadable { [undated_key] } else { [] }

task report_unreadable {
  run while not @unreadable_keys.is_empty()

  toasts.show(
    "The list of earlier scenes couldn't be read in full, so some are missing from it.",
    kind: :error,
    duration: 0s,
  )
}

// An entry that can't be read is none.
fn read_dated() -> Map<Text, Entry?> {
  var found = Map<Text, Entry?>()
  for key in Storage.keys(:local) {
    is_entry = key.starts_with(prefix) or key.starts_with(shot_prefix)
    if is_entry and Storage.get(:local, key) is some(text) {
      found[key] = json.try_decode<Entry>(text)
    }
  }

  found
}

// Returns false if there's no room for it. The sample isn't kept, since starting over brings it
// back.
pub fn set_aside(replaced: Scene) -> Bool {
  if replaced == scene.sample { return true }

  key = "{prefix}{page.uuid()}"
  entry = Entry { scene: replaced, set_aside_at: next_time() }
  is_saved = Storage.set(:local, key, json.encode(entry))

  // Where the browser saves nothing at all, the list lasts as long as the page, as the scene does.
  if not is_saved and not Storage.keys(:local).is_empty() { return false }

  remove_dated(replaced)
  @dated[key] = entry
  move_unreadable_away()
  true
}

// A browser's clock may only tick ten times a second, and a tie would leave the order to chance.
fn next_time() -> Moment {
  now = Clock.now()
  latest = @entries.first()?.set_aside_at else return now
  if now <= latest < now + 100ms { latest + 1ms } else { now }
}

pub fn remove(unwanted: Scene) {
  remove_dated(unwanted)
  @undated.change(it => it.retain(kept => Scene.of(kept) != unwanted))
}

fn remove_dated(unwanted: Scene) {
  for key, entry in copy @dated {
    if entry?.scene == unwanted { erase(key) }
  }
}

// The text is kept under another key, as a slot does. Otherwise every later visit would report it.
fn move_unreadable_away() {
  @undated.read_again()
  for key in copy @unreadable_keys {
    text = Storage.get(:local, key) else continue
    if Storage.set(:local, "unread/{key}", text) { erase(key) }
  }
}

fn erase(key: Str) {
  _ = Storage.set(:local, key, none)
  _ = @dated.swap_remove(key)
}
