// One shot and its versions, as it would be with no scene around it. See scene.stet for why.
import json { Json }
import ./geometry { Raster }
import ./placing { Pan, is_same_move }
import ./plan { Plan, can_be_whole, zooming_out_loses_nothing }
import ./region { is_rescaled, rescaled }
import ./shot { Shot, Zoom }
import ./version { Version, have_distinct_colors, most_versions, square, vertical, widescreen }
import ./zoom_limit { is_closest_to_keep, sharp_limit, zoom_to_keep_region }

pub data LoneShot is Json { shot: Shot, versions: List<Version> }
  where not versions.is_empty() and have_distinct_colors(versions.map(it => it.id))

// The vertical version is left cutting the faces, so that there's something to mend.
pub const sample = LoneShot {
  shot: shot.sample,
  versions: [widescreen, Version { ..square, pan: Pan { across: 320 } }, vertical],
}

pub fn LoneShot.plans(self) -> List<Plan> {
  claim result.size == @versions.size
  claim every i, plan in result { plan.shot == @shot and plan.version == @versions[i] }

  @versions.map(version => Plan(@shot, version))
}

// The region and the crops stay on the same parts of the picture.
pub fn LoneShot.set_recorded(edit self, recorded: Raster) {
  spec from = old @shot.recorded
  claim never panics
  claim @shot == Shot { ..old @shot, recorded, region: @shot.region }
  claim is_rescaled(@shot.region.across, old @shot.region.across, from.width, recorded.width)
  claim is_rescaled(@shot.region.down, old @shot.region.down, from.height, recorded.height)
  claim @versions.size == old @versions.size
  claim every i, was in old @versions {
    pan = @versions[i].pan
    @versions[i] == Version { ..was, pan }
      and is_same_move(pan.across, was.pan.across, from.width, recorded.width)
      and is_same_move(pan.down, was.pan.down, from.height, recorded.height)
  }

  before = @shot.recorded
  @shot = Shot { ..@shot, recorded, region: rescaled(@shot.region, before, recorded) }
  for edit version in @versions { version.pan = version.pan.rescaled(before, recorded) }
}

pub fn LoneShot.version(self, id: u8) -> Version? { @versions.first_where(it => it.id == id) }

pub fn LoneShot.change_version(edit self, id: u8, make_change: fn(edit Version)) {
  index = @versions.find_where(it => it.id == id) else return
  make_change(edit @versions[index])
}

// All that can differ is the pan of the version with this id.
pub spec fn differ_by_a_pan(after: [Version], before: [Version], id: u8) -> Bool {
  after.size == before.size and every i, was in before {
    after[i] == if was.id == id { Version { ..was, pan: after[i].pan } } else { was }
  }
}

pub fn LoneShot.set_pan(edit self, id: u8, pan: Pan) {
  claim never panics
  claim @shot == old @shot and differ_by_a_pan(@versions, old @versions, id)
  claim if old @version(id) is some(was) { @version(id) == Version { ..was, pan } }

  @change_version(id, it => it.pan = pan)
}

// A version to begin from, with a color that's free, or none if they're all taken.
pub fn LoneShot.new_version(self) -> Version? {
  for id in 0..most_versions {
    if @version(u8(id)) is none {
      return Version {
        id: u8(id),
        name: "Portrait",
        delivery: Raster { width: 1080, height: 1350 },
      }
    }
  }

  none
}

// Replaces the version that has the same id, or else adds it.
pub fn LoneShot.put(edit self, version: Version) {
  match @versions.find_where(it => it.id == version.id) {
    some(index) => @versions[index] = version
    none => @versions.push(version)
  }
}

// The last version stays, since there would be nothing to work out without it.
pub fn LoneShot.remove(edit self, id: u8) {
  if @versions.size > 1 { @versions.retain(it => it.id != id) }
}

spec fn is_no_worse(after: Plan, before: Plan) -> Bool {
  (after.cut() is none or before.cut() is not none)
    and (not after.is_enlarged() or before.is_enlarged())
}

proof fn zooming_out_spoils_nothing(shot: Shot, version: Version, zoom: Zoom) {
  require zoom <= shot.zoom
  claim is_no_worse(Plan(Shot { ..shot, zoom }, version), Plan(shot, version))

  zooming_out_loses_nothing(shot, version, zoom)
  prove Plan(Shot { ..shot, zoom }, version).is_enlarged() == (zoom > sharp_limit(shot, version))
}

// Slides a version to keep the protected region, and zooms out first if it has to.
pub fn LoneShot.rescue(edit self, id: u8) {
  spec shot = old @shot
  spec is_possible = old @version(id) is some(version)
    and any zoom: Zoom { can_be_whole(Shot { ..shot, zoom }, version) }
  claim never panics

  // The flag is cleared whenever that can be done, and with as little zooming out as will do.
  claim if is_possible {
    @version(id) is some(version) and Plan(@shot, version).cut() is none
  } else {
    self == old self
  }

  claim if is_possible and old @version(id) is some(version) {
    is_closest_to_keep(@shot.zoom, shot, version)
  }

  // The move is the one that `rescuing_pan` proves to be the smallest.
  claim if is_possible and @shot.is_protecting and old @version(id) is some(version) {
    @version(id)?.pan == Plan(@shot, version).rescuing_pan()
  }

  // Nothing changes but the zoom and that version's pan.
  claim @shot == Shot { ..shot, zoom: @shot.zoom } and differ_by_a_pan(@versions, old @versions, id)

  // Mending one version never spoils another.
  claim every other in old @versions { is_no_worse(Plan(@shot, other), Plan(shot, other)) } by {
    zooming_out_spoils_nothing(shot, other, @shot.zoom)
  }

  version = @version(id) else return
  @shot.zoom = zoom_to_keep_region(@shot, version) else return
  pan = Plan(@shot, version).rescuing_pan() else return
  @set_pan(id, pan)
}

test "a pan is scaled with the recording" {
  var alone = sample
  alone.set_recorded(Raster { width: 2304, height: 3164 })
  expect alone.versions[1].pan == Pan { across: 160, down: 0 }
}
