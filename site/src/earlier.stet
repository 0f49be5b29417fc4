// The order of the scenes that something else has taken the place of.
import json { Json }
import ./lone_shot { LoneShot }
import ./scene { Scene }
import ./shot { Shot, Zoom }

// It has no time if it was set aside before the page kept one.
pub data Entry { scene: Scene, set_aside_at: Moment? }

pub Entry is Json {
  is_saved = true
  version = 2
  fn upgrade(take old: ShotEntry) -> Entry {
    Entry { scene: Scene.of(old.project), set_aside_at: old.set_aside_at }
  }
}

// An entry from before there were scenes, when one shot was the whole project.
data ShotEntry { project: LoneShot, set_aside_at: Moment? }

pub ShotEntry is Json

spec fn is_later(entry: Entry, other: Entry) -> Bool {
  entry.set_aside_at is some(at)
    and (other.set_aside_at is none or other.set_aside_at is some(then) and at.ms() > then.ms())
}

spec fn stands_for(list: [Entry], entry: Entry) -> Bool {
  any shown in list { shown.scene == entry.scene and not is_later(entry, shown) }
}

spec fn is_in_order(list: [Entry]) -> Bool {
  every below in 0..list.size {
    every above in 0..below {
      list[above].scene != list[below].scene and not is_later(list[below], list[above])
    }
  }
}

// Each scene once, with the latest first. Those that have no time come last, in the order given.
pub fn listed(entries: [Entry]) -> List<Entry> {
  // No scene is left out, and each has the last time that it was set aside.
  claim every entry in entries { stands_for(result, entry) }
  claim every shown in result { entries.has(shown) }
  claim is_in_order(result)

  var shown = List<Entry>(), seen = Set<Scene>()
  sorted = entries.sorted_by(rank)
  for index, entry in sorted {
    invariant every scene: Scene {
      seen.has(scene) == any kept in shown { kept.scene == scene }
    }

    invariant every done in sorted[..index] { stands_for(shown, done) }
    invariant every kept in shown {
      every next in index..sorted.size { not is_later(sorted[next], kept) }
    }

    // Nothing still to come is later than what is shown, so adding to the end keeps the order.
    invariant is_in_order(shown)

    if seen.has(entry.scene) { continue }
    seen.add(entry.scene)
    shown.push(entry)
  }

  shown
}

fn rank(entry: Entry) -> (Int, Int) {
  if entry.set_aside_at is some(at) { (0, -at.ms()) } else { (1, 0) }
}

test "the latest is first, and entries with no time keep their order" {
  // Each is a zoom, which tells the scenes apart, and a time.
  given: List<(Zoom, Int?)> = [
    (150, none), (110, 5), (120, none), (130, 9), (140, none), (120, -7), (110, 12), (160, 9),
  ]
  entries = given.map(((zoom, ms)) => Entry {
    scene: Scene.of(LoneShot { ..copy lone_shot.sample, shot: Shot { ..shot.sample, zoom } }),
    set_aside_at: if ms is some(it) { Moment.checked_from_ms(it) } else { none },
  })

  expect listed(entries).map(it => it.scene.shots[0].zoom) == [110, 130, 160, 120, 150, 140]
}
