// "Add its shots", which puts another scene's shots at the end of this one.
import unicode
import ./aspect { Aspect }
import ./lineup { is_same_shot }
import ./placing { Pan }
import ./plan { Plan }
import ./lone_shot { LoneShot }
import ./scene { Clip, Deliverable, Framing, Scene, framed, most_shots }
import ./shot { Shot }
import ./version { Name, longest_name }

part lemmas/merging

// A scene has one ratio and one list of versions, so a shot can't bring its own. Where this scene's
// would change its figures, it's refused with the one that it needs.
pub type Refusal = too_many(total: Int) | needs_ratio(Aspect) | needs_version(Deliverable)

spec fn have_same_figures(now: Plan, was: Plan) -> Bool {
  now.crop == was.crop
    and now.layout == was.layout
    and (now.scale_across(), now.scale_down()) == (was.scale_across(), was.scale_down())
    and (now.cut(), now.is_enlarged()) == (was.cut(), was.is_enlarged())
}

// The shot has all that was its own, and the same frame. Each of its versions is now the one at
// its place, with the same framing and figures. Any other is centered, and isn't opened up.
spec fn has_arrived(after: LoneShot, before: LoneShot, places: [Size]) -> Bool {
  after.shot == Shot { ..before.shot, frame_aspect: after.shot.frame_aspect }
    and after.shot.frame() == before.shot.frame()
    and every position, was in before.versions {
      now = after.versions[places[position]]
      (now.is_opened_up, now.pan) == (was.is_opened_up, was.pan)
        and have_same_figures(Plan(after.shot, now), Plan(before.shot, was))
    }
    and every place, now in after.versions {
      places.has(place) or (now.is_opened_up, now.pan) == (false, Pan {})
    }
}

spec fn have_same_deliveries(scene: Scene, other: Scene) -> Bool {
  scene.frame_aspect == other.frame_aspect and scene.deliverables == other.deliverables
}

// The added shots get ids that begin with `prefix`.
pub fn add_shots(edit scene: Scene, other: Scene, prefix: Str) {
  spec before = old scene
  spec first = before.clips.size
  claim if fails { scene == before } else { scene.clips.size == first + other.clips.size }
  claim if first + other.clips.size > most_shots {
    fails :too_many(_)
  } else if have_same_deliveries(before, other) {
    succeeds
  }

  // Her own shots and deliveries are never touched.
  claim have_same_deliveries(scene, before)
  claim every i in 0..first { is_same_shot(scene, i, before, i) }

  claim if succeeds {
    every i in 0..other.clips.size {
      has_arrived(scene.alone(first + i), other.alone(i), places_in(before, other))
    }
  }

  claim if succeeds {
    every i, was in other.clips {
      is_named_after(scene.clips[first + i].name, scene.clips[..first + i], was.name)
    }
  }

  total = scene.clips.size + other.clips.size
  if total > most_shots { fail Refusal.too_many(total) }

  places = places_in(scene, other)
  var clips = copy scene.clips
  for index, clip in other.clips {
    invariant clips.size == first + index and clips[..first] == before.clips
    invariant every i in 0..index {
      is_reframed(clips[first + i], other.clips[i], places, before.deliverables.size)
    }

    invariant every i in 0..index {
      is_named_after(clips[first + i].name, clips[..first + i], other.clips[i].name)
    }

    framings = List.filled_by(scene.deliverables.size, place => framing_at(place, places, clip))
    clips.push(Clip { ..clip, id: "{prefix}{index}", name: name_after(clips, clip.name), framings })
  }

  scene.clips = clips
  prove every i in 0..other.clips.size {
    has_arrived(scene.alone(first + i), other.alone(i), places)
  } by {
    reframing_keeps_figures(scene, first + i, other, i, places)
  }
}

fn framing_at(place: Size, places: [Size], clip: Clip) -> Framing {
  position = places.find(place) else return Framing {}
  clip.framings[position]
}

// Where each of the other scene's versions is among this one's.
fn places_in(scene: Scene, other: Scene) -> List<Size> {
  claim if have_same_deliveries(scene, other) { succeeds }
  claim if succeeds { keeps_frames(scene.frame_aspect, other) }
  claim if succeeds {
    result.size == other.deliverables.size and are_fit(result, scene, other)
  }

  (ratio, needed) = (scene.frame_aspect, other.frame_aspect)
  for index in 0..other.clips.size {
    shot = other.alone(index).shot
    prove if ratio == needed { Shot { ..shot, frame_aspect: ratio } == shot }
    if Shot { ..shot, frame_aspect: ratio }.frame() != shot.frame() {
      fail Refusal.needs_ratio(needed)
    }
  }

  var places = List<Size>()
  for position, wanted in other.deliverables {
    invariant if have_same_deliveries(scene, other) { is_in_order(places) }

    place = free_place(scene, other, position, places) else {
      // A ratio that's too close to change a frame can still change a picture.
      if ratio.across * needed.down != ratio.down * needed.across {
        fail Refusal.needs_ratio(needed)
      }

      fail Refusal.needs_version(wanted)
    }

    places.push(place)
  }

  places
}

// A version is known by its name, unless neither scene has the other's name for it. Its id is only
// its color, which a different version may have taken.
fn free_place(scene: Scene, other: Scene, position: Size, taken: [Size]) -> Size? {
  require position < other.deliverables.size
  claim if result is some(place) {
    not taken.has(place) and is_fit(scene, place, other, position)
  }

  spec is_next =
    have_same_deliveries(scene, other) and is_in_order(taken) and taken.size == position
  claim if is_next { result == position }

  proof same_deliveries_suit(scene, other, position)
  wanted = other.deliverables[position]
  for place, ours in scene.deliverables {
    invariant if is_next { place <= position }

    prove if is_next and place < position { taken[place] == place }
    is_named_alike = unicode.name_key(ours.name) == unicode.name_key(wanted.name)
    may_be_renamed = not has_version(scene, wanted.name) and not has_version(other, ours.name)
    if taken.has(place) or not (is_named_alike or may_be_renamed) { continue }
    if suits_every_shot(scene, place, other, position) { return place }
  }

  none
}

fn has_version(scene: Scene, name: Str) -> Bool {
  scene.deliverables.any(it => unicode.name_key(it.name) == unicode.name_key(name))
}

// The figures are compared, and not the settings, since 2:1 is 4:2, and a multiple may not matter.
fn keeps_figures(frame_aspect: Aspect, ours: Deliverable, alone: LoneShot, position: Size) -> Bool {
  require position < alone.versions.size

  was = alone.versions[position]
  framing = Framing { is_opened_up: was.is_opened_up, pan: was.pan }
  before = Plan(alone.shot, was)
  after = Plan(Shot { ..alone.shot, frame_aspect }, framed(ours, framing))
  after.crop == before.crop and after.layout == before.layout
}

fn suits_every_shot(scene: Scene, place: Size, other: Scene, position: Size) -> Bool {
  require place < scene.deliverables.size and position < other.deliverables.size
  claim result == every index in 0..other.clips.size {
    keeps_figures(scene.frame_aspect, scene.deliverables[place], other.alone(index), position)
  }

  ours = scene.deliverables[place]
  for index in 0..other.clips.size {
    if not keeps_figures(scene.frame_aspect, ours, other.alone(index), position) { return false }
  }

  true
}

fn numbered(name: Name, number: Int) -> Name {
  suffix = " ({number})"
  "{name.first_chars(longest_name - suffix.size)}{suffix}"
}

spec fn is_free(name: Str, clips: [Clip]) -> Bool {
  every clip in clips { unicode.name_key(clip.name) != unicode.name_key(name) }
}

spec fn is_named_after(name: Name, clips: [Clip], wanted: Name) -> Bool {
  is_free(name, clips)
    and if is_free(wanted, clips) {
      name == wanted
    } else {
      any number in 2..=most_shots + 1 {
        name == numbered(wanted, number)
          and every lower in 2..number { not is_free(numbered(wanted, lower), clips) }
      }
    }
}

// The name that a shot gets when it comes after these.
fn name_after(clips: [Clip], wanted: Name) -> Name {
  claim is_named_after(result, clips, wanted)

  taken = Set.of(clips.map(it => unicode.name_key(it.name)))
  if not taken.has(unicode.name_key(wanted)) { return wanted }

  // A long name can be one of its own numbered forms, so the other 99 can have every number to 100.
  for number in 2..=most_shots + 1 {
    name = numbered(wanted, number)
    if not taken.has(unicode.name_key(name)) { return name }
  }

  panic("a scene with room for a shot has a number that's free")
}
