// "Add its shots", which puts another scene's shots at the end of this one.
import unicode
import ./aspect { Aspect }
import ./plan { Plan }
import ./scene { Clip, Deliverable, Framing, Scene, framed, most_shots }
import ./shot { Shot }
import ./version { Name, longest_name }

// A scene has one ratio and one list of versions, so a shot can't bring its own. Where this scene's
// would change its figures, it's refused with the one that it needs.
pub type Refusal = too_many(total: Int) | needs_ratio(Aspect) | needs_version(Deliverable)

// The added shots get ids that begin with `prefix`.
pub fn add_shots(edit scene: Scene, other: Scene, prefix: Str) {
  total = scene.clips.size + other.clips.size
  if total > most_shots { fail Refusal.too_many(total) }

  places = places_in(scene, other)
  var clips = copy scene.clips
  for index, clip in other.clips {
    framings = List.filled_by(scene.deliverables.size, place => framing_at(place, places, clip))
    clips.push(Clip { ..clip, id: "{prefix}{index}", name: name_after(clips, clip.name), framings })
  }

  scene.clips = clips
}

fn framing_at(place: Size, places: [Size], clip: Clip) -> Framing {
  position = places.find(place) else return Framing {}
  clip.framings[position]
}

// Where each of the other scene's versions is among this one's.
fn places_in(scene: Scene, other: Scene) -> List<Size> {
  (ratio, needed) = (scene.frame_aspect, other.frame_aspect)
  for index in 0..other.clips.size {
    shot = other.project(index).shot
    if Shot { ..shot, frame_aspect: ratio }.frame() != shot.frame() {
      fail Refusal.needs_ratio(needed)
    }
  }

  var places = List<Size>()
  for position, wanted in other.deliverables {
    place = free_place(scene, other, position, places) else {
      // A ratio that's too close to change a frame can still change a picture.
      if ratio.across * needed.down != ratio.down * needed.across {
        fail Refusal.needs_ratio(needed)
      }

      fail Refusal.needs_version(wanted)
    }

    places.push(place)
  }

  places
}

// A version is known by its name, unless neither scene has the other's name for it. Its id is only
// its color, which a different version may have taken.
fn free_place(scene: Scene, other: Scene, position: Size, taken: [Size]) -> Size? {
  wanted = other.deliverables[position]
  for place, ours in scene.deliverables {
    is_named_alike = unicode.name_key(ours.name) == unicode.name_key(wanted.name)
    may_be_renamed = not has_version(scene, wanted.name) and not has_version(other, ours.name)
    if taken.has(place) or not (is_named_alike or may_be_renamed) { continue }
    if gives_same_figures(scene.frame_aspect, ours, other, position) { return place }
  }

  none
}

fn has_version(scene: Scene, name: Str) -> Bool {
  scene.deliverables.any(it => unicode.name_key(it.name) == unicode.name_key(name))
}

// The figures are compared, and not the settings, since 2:1 is 4:2, and a multiple may not matter.
fn gives_same_figures(
  frame_aspect: Aspect,
  ours: Deliverable,
  other: Scene,
  position: Size,
) -> Bool {
  for index, clip in other.clips {
    alone = other.project(index)
    before = Plan(alone.shot, alone.versions[position])
    after = Plan(Shot { ..alone.shot, frame_aspect }, framed(ours, clip.framings[position]))
    if after.crop != before.crop or after.layout != before.layout { return false }
  }

  true
}

fn numbered(name: Name, number: Int) -> Name {
  suffix = " ({number})"
  "{name.first_chars(longest_name - suffix.size)}{suffix}"
}

// The name that a shot gets when it comes after these.
fn name_after(clips: [Clip], wanted: Name) -> Name {
  taken = Set.of(clips.map(it => unicode.name_key(it.name)))
  if not taken.has(unicode.name_key(wanted)) { return wanted }

  // A long name can be one of its own numbered forms, so the other 99 can have every number to 100.
  for number in 2..=most_shots + 1 {
    name = numbered(wanted, number)
    if not taken.has(unicode.name_key(name)) { return name }
  }

  panic("a scene with room for a shot has a number that's free")
}
