// A scene's list of shots: what it says, how it's changed, and which of them a tab has open.
import unicode
import ./lone_shot { LoneShot }
import ./names { Name, NameSet, is_same_name }
import ./plan { Plan }
import ./scene { Scene, SceneShot, most_shots }

// A shot in the list, with the names of the versions that have each flag.
pub data Listing { id: Text, name: Name, cutting: List<Name>, enlarged: List<Name> }

spec fn has_flags_of(listing: Listing, alone: LoneShot) -> Bool {
  (shot, versions) = (alone.shot, alone.versions)
  listing.cutting == versions.filter(it => Plan(shot, it).cut() is not none).map(it => it.name)
    and listing.enlarged == versions.filter(it => Plan(shot, it).is_enlarged()).map(it => it.name)
}

pub fn listing_of(alone: LoneShot, id: Str, name: Name) -> Listing {
  claim result.id == id and result.name == name and has_flags_of(result, alone)

  var cutting = List<Name>(), enlarged = List<Name>()
  for version in alone.versions {
    plan = Plan(alone.shot, version)
    if plan.cut() is not none { cutting.push(version.name) }
    if plan.is_enlarged() { enlarged.push(version.name) }
  }

  Listing { id, name, cutting, enlarged }
}

pub fn listings(scene: Scene) -> List<Listing> {
  claim result.size == scene.shots.size
  claim every i, shot in scene.shots {
    result[i].id == shot.id
      and result[i].name == shot.name
      and has_flags_of(result[i], scene.alone(i))
  }

  shots = scene.shots
  List.filled_by(shots.size, i => listing_of(scene.alone(i), shots[i].id, shots[i].name))
}

// The claims spell out what the same name is, so that a slip in names.stet can't change them too.
spec fn is_taken(name: Str, scene: Scene) -> Bool {
  any shot in scene.shots { unicode.name_key(shot.name) == unicode.name_key(name) }
}

// The shot at `now` in one scene is the one that was at `was` in the other, with all its figures.
pub spec fn is_same_shot(after: Scene, now: Int, before: Scene, was: Int) -> Bool {
  after.shots[now] == before.shots[was] and after.alone(now) == before.alone(was)
}

fn free_name(scene: Scene) -> Name {
  claim any number in 1..=most_shots {
    result == "Shot {number}"
      and not is_taken(result, scene)
      and every lower in 1..number { is_taken("Shot {lower}", scene) }
  }

  taken = NameSet.of(scene.shots.map(it => it.name))
  for number in 1..=most_shots {
    if not taken.has("Shot {number}") { return "Shot {number}" }
  }

  panic("a scene with room for a shot has a number that's free")
}

// Puts a copy of the shot right after it.
pub fn add_copy(edit scene: Scene, index: Size, id: Str) {
  require index < scene.shots.size < most_shots
  spec before = old scene
  claim scene.shots.size == before.shots.size + 1
  claim scene.alone(index + 1) == before.alone(index)
  claim scene.shots[index + 1].id == id and scene.shots[index + 1].name == free_name(before)
  claim every was in 0..before.shots.size {
    is_same_shot(scene, if was <= index { was } else { was + 1 }, before, was)
  }

  added = SceneShot { ..scene.shots[index], id, name: free_name(scene) }
  scene.shots.insert(index + 1, added)
}

// Returns false, and changes nothing, if another shot has the name.
pub fn rename(edit scene: Scene, index: Size, name: Name) -> Bool {
  require index < scene.shots.size and unicode.trim(name) == name
  spec before = old scene
  claim result == every i, shot in before.shots {
    i == index or unicode.name_key(shot.name) != unicode.name_key(name)
  }

  claim if result {
    scene.shots[index] == SceneShot { ..before.shots[index], name }
  } else {
    scene == before
  }

  claim scene.shots.size == before.shots.size and scene.alone(index) == before.alone(index)
  claim every i in 0..scene.shots.size { i == index or is_same_shot(scene, i, before, i) }

  for i, shot in scene.shots {
    if i != index and is_same_name(shot.name, name) { return false }
  }

  scene.shots[index].name = name
  true
}

// The other shots stay in their order.
pub fn move(edit scene: Scene, from: Size, to: Size) {
  require from < scene.shots.size and to < scene.shots.size
  spec before = old scene
  claim scene.shots.size == before.shots.size
  claim every was in 0..before.shots.size {
    now = if was == from {
      to
    } else if from < was <= to {
      was - 1
    } else if to <= was < from {
      was + 1
    } else {
      was
    }

    is_same_shot(scene, now, before, was)
  }

  var shots = copy scene.shots
  moved = shots.remove(from)
  shots.insert(to, moved)
  scene.shots = shots
}

// The only shot stays.
pub fn remove(edit scene: Scene, index: Size) {
  require index < scene.shots.size
  spec before = old scene
  claim if before.shots.size == 1 {
    scene == before
  } else {
    scene.shots.size == before.shots.size - 1
  }

  claim every was in 0..before.shots.size {
    was == index or is_same_shot(scene, if was < index { was } else { was - 1 }, before, was)
  }

  if scene.shots.size > 1 { _ = scene.shots.remove(index) }
}

// The ids of the shots that a tab would have open, from the best to the worst. That's the one at
// `index`, then those after it, and then those before it, from the nearest.
pub fn choices_from(scene: Scene, index: Size) -> List<Text> {
  require index < scene.shots.size

  ids = scene.shots.map(it => it.id)
  ids[index..].list() + ids[..index].reversed()
}

// Where the best of them is now. If they've all gone, it's another scene, whose first shot opens.
pub fn best_choice(scene: Scene, choices: [Text]) -> Size {
  claim result < scene.shots.size
  claim if choices.first_where(id => scene.find(id) is not none) is some(best) {
    scene.shots[result].id == best
  } else {
    result == 0
  }

  for id in choices {
    if scene.find(id) is some(index) { return index }
  }

  0
}

// However the list changes, the open shot stays open for as long as it's there.
pub proof fn stays_open(before: Scene, open: Size, after: Scene) {
  require open < before.shots.size

  spec id = before.shots[open].id
  claim if after.shots.any(it => it.id == id) {
    after.shots[best_choice(after, choices_from(before, open))].id == id
  }
}

// The shot is new to the scene, or its name or figures have changed. Its place doesn't count.
fn has_changed(after: Scene, index: Size, before: Scene) -> Bool {
  require index < after.shots.size

  was = before.find(after.shots[index].id) else return true
  after.shots[index].name != before.shots[was].name or after.alone(index) != before.alone(was)
}

// Where the one shot that has changed is, or none unless there's just one.
pub fn only_changed(after: Scene, before: Scene) -> Size? {
  claim every one in 0..after.shots.size {
    (result == one)
      == every i in 0..after.shots.size { has_changed(after, i, before) == (i == one) }
  }

  var found: Size? = none
  for index in 0..after.shots.size {
    invariant every i in 0..index { has_changed(after, i, before) == (found == i) }
    invariant if found is some(at) { at < index }

    if not has_changed(after, index, before) { continue }
    if found is not none { return none }
    found = index
  }

  found
}
