// Shots that go to the same deliveries.
//
// A shot and a version each have two shapes, and only this file converts between them.
// - A Scene keeps the ratio and each SharedVersion once, so that its shots can't disagree on them.
//   All the rest is in each SceneShot, with a Framing for each version. Links and saves have this.
// - A LoneShot is one of those shots with the shared parts filled in, as a Shot and its Versions.
//   The calculation and the controls take this, so they need know nothing of scenes. It's also the
//   form of the links and saves from before there were scenes, which still have to open.
import json { Json }
import unicode
import ./aspect { Aspect }
import ./geometry { Multiple, Raster, Rect }
import ./lone_shot { LoneShot }
import ./names { Name }
import ./placing { Pan }
import ./plan { Plan }
import ./shot { Coverage, Shot, Squeeze, Zoom }
import ./version { Picture, Version, have_distinct_colors }

part lemmas/scene

pub const most_shots = 100

// The part of a Version that every shot shares.
pub data SharedVersion is Json {
  id: u8,
  name: Name,
  delivery: Raster,
  multiple: Multiple,
  picture: Picture,
} where delivery.divides_by(multiple)

// The part of a Version that's a shot's own.
pub data Framing is Json { is_opened_up: Bool = false, pan: Pan = Pan {} }

// All that's a shot's own. It has a framing for each of the scene's versions, in their order.
pub data SceneShot is Json {
  // A tab knows its open shot and its stills by this, through any move or new name.
  key id: Text,
  name: Name,
  recorded: Raster,
  squeeze: Squeeze,
  frame_coverage: Coverage,
  crop_multiple: Multiple,
  region: Rect,
  is_protecting: Bool,
  zoom: Zoom,
  framings: List<Framing>,
} where region.is_inside(recorded) and unicode.trim(name) == name

// Names are compared exactly here, and not by `is_same_name`. The page never gives two shots the
// same name, but links and saves with both "Wide" and "WIDE" have always opened, and still have to.
pub data Scene { frame_aspect: Aspect, versions: List<SharedVersion>, shots: List<SceneShot> }
  where not versions.is_empty()
    and have_distinct_colors(versions.map(it => it.id))
    and 1 <= shots.size <= most_shots
    and shots.all(it => it.framings.size == versions.size)
    and are_distinct(shots.map(it => it.id))
    and are_distinct(shots.map(it => Text(it.name)))

// Links and saves keep the names that these fields had when they were first written.
Scene is Json {
  versions as "deliverables"
  shots as "clips"
}

fn are_distinct(texts: [Text]) -> Bool { Set.of(texts).size == texts.size }

pub fn SharedVersion.framed(self, framing: Framing) -> Version {
  SharedVersion { id, name, delivery, multiple, picture } = self
  Version {
    id,
    name,
    delivery,
    multiple,
    picture,
    is_opened_up: framing.is_opened_up,
    pan: framing.pan,
  }
}

fn SharedVersion.of(version: Version) -> SharedVersion {
  Version { id, name, delivery, multiple, picture, .. } = version
  SharedVersion { id, name, delivery, multiple, picture }
}

pub fn Framing.of(version: Version) -> Framing {
  Framing { is_opened_up: version.is_opened_up, pan: version.pan }
}

fn SceneShot.of(alone: LoneShot, id: Str, name: Name) -> SceneShot {
  Shot { recorded, squeeze, frame_coverage, crop_multiple, region, is_protecting, zoom, .. } =
    alone.shot
  framings = alone.versions.map(Framing.of)
  SceneShot {
    id,
    name,
    recorded,
    squeeze,
    frame_coverage,
    crop_multiple,
    region,
    is_protecting,
    zoom,
    framings,
  }
}

pub const sample = Scene.of(lone_shot.sample)

pub fn Scene.of(alone: LoneShot) -> Scene {
  claim never panics
  claim result.shots.size == 1 and result.shots[0].name == "Shot 1" and result.alone(0) == alone

  Scene {
    frame_aspect: alone.shot.frame_aspect,
    versions: alone.versions.map(SharedVersion.of),
    shots: [SceneShot.of(alone, "0", "Shot 1")],
  }
}

pub fn Scene.find(self, id: Str) -> Size? { @shots.find_where(it => it.id == id) }

// One shot, as it would be by itself.
pub fn Scene.alone(self, index: Size) -> LoneShot {
  require index < @shots.size
  claim never panics

  shot = @shots[index]
  SceneShot { recorded, squeeze, frame_coverage, crop_multiple, region, is_protecting, zoom, .. } =
    shot
  versions = List.filled_by(@versions.size, i => @versions[i].framed(shot.framings[i]))
  prove versions.map(it => it.id) == @versions.map(it => it.id)
  LoneShot {
    shot: Shot {
      recorded,
      squeeze,
      frame_aspect: @frame_aspect,
      frame_coverage,
      crop_multiple,
      region,
      is_protecting,
      zoom,
    },
    versions,
  }
}

// Every version of every shot.
pub fn Scene.plans(self) -> List<Plan> {
  List.filled_by(@shots.size, i => @alone(i).plans()).flat_map(it => it)
}

// A version has the same picture and bars in every shot, so its bars never jump at a cut.
pub proof fn bars_never_jump(scene: Scene, one: Size, other: Size) {
  require one < scene.shots.size and other < scene.shots.size

  spec (first, second) = (scene.alone(one), scene.alone(other))
  claim first.versions.size == second.versions.size
  claim every i, version in first.versions {
    version.id == second.versions[i].id
      and Plan(first.shot, version).layout == Plan(second.shot, second.versions[i]).layout
  }
}

// They have the same ratio and versions, apart from how each version is framed.
spec fn share_all(one: LoneShot, other: LoneShot) -> Bool {
  one.shot.frame_aspect == other.shot.frame_aspect
    and one.versions.size == other.versions.size
    and every i, version in one.versions {
      Version { ..other.versions[i], is_opened_up: version.is_opened_up, pan: version.pan }
        == version
    }
}

// The shot has lost nothing of its own. A version that's new to it is centered, and isn't opened
// up.
spec fn keeps_its_own(after: LoneShot, before: LoneShot) -> Bool {
  after.shot == Shot { ..before.shot, frame_aspect: after.shot.frame_aspect }
    and every version in after.versions {
      own = (version.is_opened_up, version.pan)
      every was in before.versions { was.id != version.id or own == (was.is_opened_up, was.pan) }
        and (before.versions.any(it => it.id == version.id) or own == (false, Pan {}))
    }
}

// Takes a change to one shot. Its ratio and its versions become every shot's.
pub fn Scene.put(edit self, index: Size, changed: LoneShot) {
  require index < @shots.size
  spec before = old self
  claim @shots.size == before.shots.size and @alone(index) == changed
  claim every i, was in before.shots { @shots[i].id == was.id and @shots[i].name == was.name }
  claim every i in 0..@shots.size {
    i == index or share_all(@alone(i), changed) and keeps_its_own(@alone(i), before.alone(i))
  }

  // Changing what's a shot's own never changes another shot.
  claim if share_all(changed, before.alone(index)) {
    every i in 0..@shots.size { i == index or @alone(i) == before.alone(i) }
  }

  proof ids_differ(@versions)
  shared = changed.versions.map(SharedVersion.of)
  prove if share_all(changed, @alone(index)) { shared == @versions }
  var shots = copy @shots
  if shared != @versions {
    shots =
      @shots.map(shot => SceneShot { ..shot, framings: shared.map(it => @framing(shot, it.id)) })
  }

  shots[index] = SceneShot.of(changed, @shots[index].id, @shots[index].name)

  // allow(slow-guard): it's one pass over at most 100 shots, when a change is saved.
  self = Scene { frame_aspect: changed.shot.frame_aspect, versions: shared, shots }
  prove every i in 0..@shots.size { i == index or keeps_its_own(@alone(i), before.alone(i)) } by {
    if i != index { framings_follow_ids(self, before, i) }
  }
}

fn Scene.framing(self, shot: SceneShot, id: u8) -> Framing {
  position = @versions.find_where(it => it.id == id) else return Framing {}
  shot.framings[position]
}

// The same shots, under ids that begin with `prefix`.
pub fn Scene.with_ids(self, prefix: Str) -> Scene {
  claim result.shots.size == @shots.size
  claim every i, was in @shots {
    result.shots[i].name == was.name and result.alone(i) == @alone(i)
  }

  // allow(slow-guard): it's one pass over at most 100 shots.
  Scene {
    ..self,
    shots: List.filled_by(@shots.size, i => SceneShot { ..@shots[i], id: "{prefix}{i}" }),
  }
}

// Scenes with the same names and figures are equal in this form, however their shots came about.
pub fn Scene.plain(self) -> Scene { @with_ids("") }
