// A scene's list of shots: what it says, how it's changed, and which of them a tab has open.
import unicode
import ./plan { Plan }
import ./lone_shot { LoneShot }
import ./scene { Clip, Scene, most_shots }
import ./version { Name }

// A shot in the list, with the names of the versions that have each flag.
pub data Listing { id: Text, name: Name, cutting: List<Name>, enlarged: List<Name> }

spec fn has_flags_of(listing: Listing, alone: LoneShot) -> Bool {
  (shot, versions) = (alone.shot, alone.versions)
  listing.cutting == versions.filter(it => Plan(shot, it).cut() is not none).map(it => it.name)
    and listing.enlarged == versions.filter(it => Plan(shot, it).is_enlarged()).map(it => it.name)
}

pub fn listing_of(alone: LoneShot, id: Str, name: Name) -> Listing {
  claim result.id == id and result.name == name and has_flags_of(result, alone)

  var cutting = List<Name>(), enlarged = List<Name>()
  for version in alone.versions {
    plan = Plan(alone.shot, version)
    if plan.cut() is not none { cutting.push(version.name) }
    if plan.is_enlarged() { enlarged.push(version.name) }
  }

  Listing { id, name, cutting, enlarged }
}

pub fn listings(scene: Scene) -> List<Listing> {
  claim result.size == scene.clips.size
  claim every i, clip in scene.clips {
    result[i].id == clip.id
      and result[i].name == clip.name
      and has_flags_of(result[i], scene.alone(i))
  }

  clips = scene.clips
  List.filled_by(clips.size, i => listing_of(scene.alone(i), clips[i].id, clips[i].name))
}

// Names that differ only in case are the same, as versions' names are.
spec fn is_taken(name: Str, scene: Scene) -> Bool {
  any clip in scene.clips { unicode.name_key(clip.name) == unicode.name_key(name) }
}

// The shot at `now` in one scene is the one that was at `was` in the other, with all its figures.
pub spec fn is_same_shot(after: Scene, now: Int, before: Scene, was: Int) -> Bool {
  after.clips[now] == before.clips[was] and after.alone(now) == before.alone(was)
}

fn free_name(scene: Scene) -> Name {
  claim any number in 1..=most_shots {
    result == "Shot {number}"
      and not is_taken(result, scene)
      and every lower in 1..number { is_taken("Shot {lower}", scene) }
  }

  taken = Set.of(scene.clips.map(it => unicode.name_key(it.name)))
  for number in 1..=most_shots {
    if not taken.has(unicode.name_key("Shot {number}")) { return "Shot {number}" }
  }

  panic("a scene with room for a shot has a number that's free")
}

// Puts a copy of the shot right after it.
pub fn add_copy(edit scene: Scene, index: Size, id: Str) {
  require index < scene.clips.size < most_shots
  spec before = old scene
  claim scene.clips.size == before.clips.size + 1
  claim scene.alone(index + 1) == before.alone(index)
  claim scene.clips[index + 1].id == id and scene.clips[index + 1].name == free_name(before)
  claim every was in 0..before.clips.size {
    is_same_shot(scene, if was <= index { was } else { was + 1 }, before, was)
  }

  added = Clip { ..scene.clips[index], id, name: free_name(scene) }
  scene.clips.insert(index + 1, added)
}

// Returns false, and changes nothing, if another shot has the name.
pub fn rename(edit scene: Scene, index: Size, name: Name) -> Bool {
  require index < scene.clips.size and unicode.trim(name) == name
  spec before = old scene
  claim result == every i, clip in before.clips {
    i == index or unicode.name_key(clip.name) != unicode.name_key(name)
  }

  claim if result {
    scene.clips[index] == Clip { ..before.clips[index], name }
  } else {
    scene == before
  }

  claim scene.clips.size == before.clips.size and scene.alone(index) == before.alone(index)
  claim every i in 0..scene.clips.size { i == index or is_same_shot(scene, i, before, i) }

  for i, clip in scene.clips {
    if i != index and unicode.name_key(clip.name) == unicode.name_key(name) { return false }
  }

  scene.clips[index].name = name
  true
}

// The other shots stay in their order.
pub fn move(edit scene: Scene, from: Size, to: Size) {
  require from < scene.clips.size and to < scene.clips.size
  spec before = old scene
  claim scene.clips.size == before.clips.size
  claim every was in 0..before.clips.size {
    now = if was == from {
      to
    } else if from < was <= to {
      was - 1
    } else if to <= was < from {
      was + 1
    } else {
      was
    }

    is_same_shot(scene, now, before, was)
  }

  var clips = copy scene.clips
  moved = clips.remove(from)
  clips.insert(to, moved)
  scene.clips = clips
}

// The only shot stays.
pub fn remove(edit scene: Scene, index: Size) {
  require index < scene.clips.size
  spec before = old scene
  claim if before.clips.size == 1 {
    scene == before
  } else {
    scene.clips.size == before.clips.size - 1
  }

  claim every was in 0..before.clips.size {
    was == index or is_same_shot(scene, if was < index { was } else { was - 1 }, before, was)
  }

  if scene.clips.size > 1 { _ = scene.clips.remove(index) }
}

// The ids of the shots that a tab would have open, from the best to the worst. That's the one at
// `index`, then those after it, and then those before it, from the nearest.
pub fn choices_from(scene: Scene, index: Size) -> List<Text> {
  require index < scene.clips.size

  ids = scene.clips.map(it => it.id)
  ids[index..].list() + ids[..index].reversed()
}

// Where the best of them is now. If they've all gone, it's another scene, whose first shot opens.
pub fn best_choice(scene: Scene, choices: [Text]) -> Size {
  claim result < scene.clips.size
  claim if choices.first_where(id => scene.find(id) is not none) is some(best) {
    scene.clips[result].id == best
  } else {
    result == 0
  }

  for id in choices {
    if scene.find(id) is some(index) { return index }
  }

  0
}

// However the list changes, the open shot stays open for as long as it's there.
pub proof fn stays_open(before: Scene, open: Size, after: Scene) {
  require open < before.clips.size

  spec id = before.clips[open].id
  claim if after.clips.any(it => it.id == id) {
    after.clips[best_choice(after, choices_from(before, open))].id == id
  }
}

// The shot is new to the scene, or its name or figures have changed. Its place doesn't count.
fn has_changed(after: Scene, index: Size, before: Scene) -> Bool {
  require index < after.clips.size

  was = before.find(after.clips[index].id) else return true
  after.clips[index].name != before.clips[was].name or after.alone(index) != before.alone(was)
}

// Where the one shot that has changed is, or none unless there's just one.
pub fn only_changed(after: Scene, before: Scene) -> Size? {
  claim every one in 0..after.clips.size {
    (result == one)
      == every i in 0..after.clips.size { has_changed(after, i, before) == (i == one) }
  }

  var found: Size? = none
  for index in 0..after.clips.size {
    invariant every i in 0..index { has_changed(after, i, before) == (found == i) }
    invariant if found is some(at) { at < index }

    if not has_changed(after, index, before) { continue }
    if found is not none { return none }
    found = index
  }

  found
}
