// Why a shot keeps its figures once each of its versions has a place.
part of merging

spec fn keeps_frames(frame_aspect: Aspect, other: Scene) -> Bool {
  every index in 0..other.shots.size {
    shot = other.alone(index).shot
    Shot { ..shot, frame_aspect }.frame() == shot.frame()
  }
}

// Her version at `place` gives every shot the figures of the one at `position`. It has that one's
// name too, unless none of hers does.
spec fn is_fit(scene: Scene, place: Size, other: Scene, position: Size) -> Bool {
  key = unicode.name_key(other.versions[position].name)
  place < scene.versions.size
    and suits_every_shot(scene, place, other, position)
    and (unicode.name_key(scene.versions[place].name) == key
      or every ours in scene.versions { unicode.name_key(ours.name) != key })
}

// No two versions share a place.
spec fn are_fit(places: [Size], scene: Scene, other: Scene) -> Bool {
  every position, place in places {
    is_fit(scene, place, other, position)
      and every earlier in 0..position { places[earlier] != place }
  }
}

spec fn is_in_order(places: [Size]) -> Bool {
  every position, place in places { place == position }
}

proof fn same_deliveries_suit(scene: Scene, other: Scene, position: Size) {
  require position < other.versions.size
  claim if have_same_deliveries(scene, other) { suits_every_shot(scene, position, other, position) }

  if not have_same_deliveries(scene, other) { return }

  prove every index in 0..other.shots.size {
    keeps_figures(scene.frame_aspect, scene.versions[position], other.alone(index), position)
  } by {
    alone = other.alone(index)
    was = alone.versions[position]
    prove scene.versions[position].framed(Framing.of(was)) == was
  }
}

spec fn is_reframed(now: SceneShot, was: SceneShot, places: [Size], size: Int) -> Bool {
  now == SceneShot { ..was, id: now.id, name: now.name, framings: now.framings }
    and now.framings.size == size
    and every place in 0..size { now.framings[place] == framing_at(place, places, was) }
}

proof fn reframing_keeps_figures(scene: Scene, now: Size, other: Scene, was: Size, places: [Size]) {
  require now < scene.shots.size and was < other.shots.size
  require places.size == other.versions.size and are_fit(places, scene, other)
  require keeps_frames(scene.frame_aspect, other)
  require is_reframed(scene.shots[now], other.shots[was], places, scene.versions.size)
  claim has_arrived(scene.alone(now), other.alone(was), places)

  spec (after, before) = (scene.alone(now), other.alone(was))
  prove after.shot == Shot { ..before.shot, frame_aspect: scene.frame_aspect }
  prove every position, version in before.versions {
    arrived = after.versions[places[position]]
    (arrived.is_opened_up, arrived.pan) == (version.is_opened_up, version.pan)
      and have_same_figures(Plan(after.shot, arrived), Plan(before.shot, version))
  } by {
    place = places[position]
    framing = Framing.of(version)
    prove scene.shots[now].framings[place] == framing
    prove after.versions[place] == scene.versions[place].framed(framing)
    prove keeps_figures(scene.frame_aspect, scene.versions[place], before, position)
  }
}
