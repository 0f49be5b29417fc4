import ./cases { LoneShotCase, usual_scene }
import ./dragging { drag }

test "a shot comes back the same from a scene of it alone" (case: LoneShotCase) {
  expect Scene.of(case.alone()).alone(0) == case.alone()
}

// There are few ids, so that one that's been removed is often used again.
type VersionId = u8 where it < 4

type OwnChange =
  | zoom(Zoom)
  | squeeze(Squeeze)
  | recorded(Raster)
  | pan(VersionId, i16, i16)
  | open_up(VersionId)

type SharedChange =
  | ratio(Aspect)
  | picture(VersionId, Picture)
  | add_version
  | remove_version(VersionId)

type Step = own(OwnChange) | shared(SharedChange)

fn OwnChange.make(self, edit alone: LoneShot) {
  match self {
    :zoom(zoom) => alone.shot.zoom = zoom
    :squeeze(squeeze) => alone.shot.squeeze = squeeze
    :recorded(size) => alone.set_recorded(size)
    :pan(id, across, down) => drag(edit alone, :crop(id), across, down)
    :open_up(id) => alone.change_version(id, it => it.is_opened_up = not it.is_opened_up)
  }
}

fn SharedChange.make(self, edit alone: LoneShot) {
  match self {
    :ratio(ratio) => alone.shot.frame_aspect = ratio
    :picture(id, picture) => alone.change_version(id, it => it.picture = picture)
    :add_version => if alone.new_version() is some(version) { alone.put(version) }
    :remove_version(id) => alone.remove(id)
  }
}

fn shots_of(scene: Scene) -> List<LoneShot> {
  List.filled_by(scene.shots.size, i => scene.alone(i))
}

// The model is what she did before there were scenes. She kept each shot by itself, and made a
// shared change again in every one.
test "a scene agrees with its shots kept apart" (seed: u32, steps: List<(u8, Step)>) {
  var scene = usual_scene(seed, 3)
  var model = shots_of(scene)
  for (choice, step) in steps {
    index = Int(choice) % model.size
    var changed = scene.alone(index)
    match step {
      :own(change) => {
        change.make(edit changed)
        change.make(edit model[index])
      }
      :shared(change) => {
        change.make(edit changed)
        for edit alone in model { change.make(edit alone) }
      }
    }

    scene.put(index, changed)
    expect shots_of(scene) == model
    layouts = model.map(alone => alone.plans().map(it => it.layout))
    expect layouts.all(it => it == layouts[0])
  }
}

test "a version that takes a removed one's color doesn't take its framing" {
  var scene = usual_scene(1, 3)
  scene.put(0, lone_shot.sample)
  scene.put(1, lone_shot.sample)
  var changed = scene.alone(0)
  changed.remove(1)
  scene.put(0, changed)
  changed.put(changed.new_version() else panic("there's room"))
  scene.put(0, changed)
  expect scene.alone(1).versions.map(it => (it.id, it.is_opened_up, it.pan.across))
    == [(0, false, 0), (2, true, 0), (1, false, 0)]
}
