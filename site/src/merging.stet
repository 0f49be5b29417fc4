// "Add its shots", which puts another scene's shots at the end of this one.
import unicode
import ./aspect { Aspect }
import ./lineup { is_same_shot }
import ./lone_shot { LoneShot }
import ./names { Name, NameSet, is_same_name, longest_name }
import ./placing { Pan }
import ./plan { Plan }
import ./scene { Framing, Scene, SceneShot, SharedVersion, most_shots }
import ./shot { Shot }

part lemmas/merging

// A scene has one ratio and one list of versions, so a shot can't bring its own. Where this scene's
// would change its figures, it's refused with the one that it needs.
pub type Refusal = too_many(total: Int) | needs_ratio(Aspect) | needs_version(SharedVersion)

spec fn have_same_figures(now: Plan, was: Plan) -> Bool {
  now.crop == was.crop
    and now.layout == was.layout
    and (now.scale_across(), now.scale_down()) == (was.scale_across(), was.scale_down())
    and (now.cut(), now.is_enlarged()) == (was.cut(), was.is_enlarged())
}

// The shot has all that was its own, and the same frame. Each of its versions is now the one at
// its place, with the same framing and figures. Any other is centered, and isn't opened up.
spec fn has_arrived(after: LoneShot, before: LoneShot, places: [Size]) -> Bool {
  after.shot == Shot { ..before.shot, frame_aspect: after.shot.frame_aspect }
    and after.shot.frame() == before.shot.frame()
    and every position, was in before.versions {
      now = after.versions[places[position]]
      (now.is_opened_up, now.pan) == (was.is_opened_up, was.pan)
        and have_same_figures(Plan(after.shot, now), Plan(before.shot, was))
    }
    and every place, now in after.versions {
      places.has(place) or (now.is_opened_up, now.pan) == (false, Pan {})
    }
}

spec fn have_same_deliveries(scene: Scene, other: Scene) -> Bool {
  scene.frame_aspect == other.frame_aspect and scene.versions == other.versions
}

// The added shots get ids that begin with `prefix`.
pub fn add_shots(edit scene: Scene, other: Scene, prefix: Str) {
  spec before = old scene
  spec first = before.shots.size
  claim if fails { scene == before } else { scene.shots.size == first + other.shots.size }
  claim if first + other.shots.size > most_shots {
    fails :too_many(_)
  } else if have_same_deliveries(before, other) {
    succeeds
  }

  // Her own shots and deliveries are never touched.
  claim have_same_deliveries(scene, before)
  claim every i in 0..first { is_same_shot(scene, i, before, i) }

  claim if succeeds {
    every i in 0..other.shots.size {
      has_arrived(scene.alone(first + i), other.alone(i), places_in(before, other))
    }
  }

  claim if succeeds {
    every i, was in other.shots {
      is_named_after(scene.shots[first + i].name, scene.shots[..first + i], was.name)
    }
  }

  total = scene.shots.size + other.shots.size
  if total > most_shots { fail Refusal.too_many(total) }

  places = places_in(scene, other)
  var shots = copy scene.shots
  for index, shot in other.shots {
    invariant shots.size == first + index and shots[..first] == before.shots
    invariant every i in 0..index {
      is_reframed(shots[first + i], other.shots[i], places, before.versions.size)
    }

    invariant every i in 0..index {
      is_named_after(shots[first + i].name, shots[..first + i], other.shots[i].name)
    }

    framings = List.filled_by(scene.versions.size, place => framing_at(place, places, shot))
    shots.push(SceneShot {
      ..shot,
      id: "{prefix}{index}",
      name: name_after(shots, shot.name),
      framings,
    })
  }

  scene.shots = shots
  prove every i in 0..other.shots.size {
    has_arrived(scene.alone(first + i), other.alone(i), places)
  } by {
    reframing_keeps_figures(scene, first + i, other, i, places)
  }
}

fn framing_at(place: Size, places: [Size], shot: SceneShot) -> Framing {
  position = places.find(place) else return Framing {}
  shot.framings[position]
}

// Where each of the other scene's versions is among this one's.
fn places_in(scene: Scene, other: Scene) -> List<Size> {
  claim if have_same_deliveries(scene, other) { succeeds }
  claim if succeeds { keeps_frames(scene.frame_aspect, other) }
  claim if succeeds {
    result.size == other.versions.size and are_fit(result, scene, other)
  }

  (ratio, needed) = (scene.frame_aspect, other.frame_aspect)
  for index in 0..other.shots.size {
    shot = other.alone(index).shot
    prove if ratio == needed { Shot { ..shot, frame_aspect: ratio } == shot }
    if Shot { ..shot, frame_aspect: ratio }.frame() != shot.frame() {
      fail Refusal.needs_ratio(needed)
    }
  }

  var places = List<Size>()
  for position, wanted in other.versions {
    invariant if have_same_deliveries(scene, other) { is_in_order(places) }

    place = free_place(scene, other, position, places) else {
      // A ratio that's too close to change a frame can still change a picture.
      if ratio.across * needed.down != ratio.down * needed.across {
        fail Refusal.needs_ratio(needed)
      }

      fail Refusal.needs_version(wanted)
    }

    places.push(place)
  }

  places
}

// A version is known by its name, unless neither scene has the other's name for it. Its id is only
// its color, which a different version may have taken.
fn free_place(scene: Scene, other: Scene, position: Size, taken: [Size]) -> Size? {
  require position < other.versions.size
  claim if result is some(place) {
    not taken.has(place) and is_fit(scene, place, other, position)
  }

  spec is_next =
    have_same_deliveries(scene, other) and is_in_order(taken) and taken.size == position
  claim if is_next { result == position }

  proof same_deliveries_suit(scene, other, position)
  wanted = other.versions[position]
  for place, ours in scene.versions {
    invariant if is_next { place <= position }

    prove if is_next and place < position { taken[place] == place }
    is_named_alike = is_same_name(ours.name, wanted.name)
    may_be_renamed = not has_version(scene, wanted.name) and not has_version(other, ours.name)
    if taken.has(place) or not (is_named_alike or may_be_renamed) { continue }
    if suits_every_shot(scene, place, other, position) { return place }
  }

  none
}

fn has_version(scene: Scene, name: Str) -> Bool {
  scene.versions.any(it => is_same_name(it.name, name))
}

// The figures are compared, and not the settings, since 2:1 is 4:2, and a multiple may not matter.
fn keeps_figures(
  frame_aspect: Aspect,
  ours: SharedVersion,
  alone: LoneShot,
  position: Size,
) -> Bool {
  require position < alone.versions.size

  was = alone.versions[position]
  before = Plan(alone.shot, was)
  after = Plan(Shot { ..alone.shot, frame_aspect }, ours.framed(Framing.of(was)))
  after.crop == before.crop and after.layout == before.layout
}

fn suits_every_shot(scene: Scene, place: Size, other: Scene, position: Size) -> Bool {
  require place < scene.versions.size and position < other.versions.size
  claim result == every index in 0..other.shots.size {
    keeps_figures(scene.frame_aspect, scene.versions[place], other.alone(index), position)
  }

  ours = scene.versions[place]
  for index in 0..other.shots.size {
    if not keeps_figures(scene.frame_aspect, ours, other.alone(index), position) { return false }
  }

  true
}

fn numbered(name: Name, number: Int) -> Name {
  suffix = " ({number})"
  "{name.first_chars(longest_name - suffix.size)}{suffix}"
}

spec fn is_free(name: Str, shots: [SceneShot]) -> Bool {
  every shot in shots { unicode.name_key(shot.name) != unicode.name_key(name) }
}

spec fn is_named_after(name: Name, shots: [SceneShot], wanted: Name) -> Bool {
  is_free(name, shots)
    and if is_free(wanted, shots) {
      name == wanted
    } else {
      any number in 2..=most_shots + 1 {
        name == numbered(wanted, number)
          and every lower in 2..number { not is_free(numbered(wanted, lower), shots) }
      }
    }
}

// The name that a shot gets when it comes after these.
fn name_after(shots: [SceneShot], wanted: Name) -> Name {
  claim is_named_after(result, shots, wanted)

  taken = NameSet.of(shots.map(it => it.name))
  if not taken.has(wanted) { return wanted }

  // A long name can be one of its own numbered forms, so the other 99 can have every number to 100.
  for number in 2..=most_shots + 1 {
    name = numbered(wanted, number)
    if not taken.has(name) { return name }
  }

  panic("a scene with room for a shot has a number that's free")
}
