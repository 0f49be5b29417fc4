// Everything that the editor has entered: a shot, and the versions to deliver.
import json { Json }
import ./geometry { Raster }
import ./placing { Pan }
import ./plan { Plan }
import ./region { rescaled }
import ./shot { Shot }
import ./version { Version, square, vertical, widescreen }
import ./zoom_limit { zoom_to_keep_region }

// Each version has a color, and more than this can't be told apart on the picture.
pub const most_versions = 6

pub data Project is Json { shot: Shot, versions: List<Version> }
  where not versions.is_empty() and have_distinct_colors(versions)

// A version's id picks its color.
fn have_distinct_colors(versions: [Version]) -> Bool {
  versions.all(
    version => version.id < most_versions and versions.count(it => it.id == version.id) == 1
  )
}

// The vertical version is left cutting the faces, so that there's something to mend.
pub const sample = Project {
  shot: shot.sample,
  versions: [widescreen, Version { ..square, pan: Pan { across: 320 } }, vertical],
}

pub fn Project.plans(self) -> List<Plan> { @versions.map(version => Plan(@shot, version)) }

// The region and the crops stay on the same parts of the picture.
pub fn Project.set_recorded(edit self, recorded: Raster) {
  before = @shot.recorded
  @shot = Shot { ..@shot, recorded, region: rescaled(@shot.region, before, recorded) }
  for edit version in @versions { version.pan = version.pan.rescaled(before, recorded) }
}

pub fn Project.version(self, id: u8) -> Version? { @versions.first_where(it => it.id == id) }

pub fn Project.change_version(edit self, id: u8, make_change: fn(edit Version)) {
  index = @versions.find_where(it => it.id == id) else return
  make_change(edit @versions[index])
}

// A version to begin from, with a color that's free, or none if they're all taken.
pub fn Project.new_version(self) -> Version? {
  for id in 0..most_versions {
    if @version(u8(id)) is none {
      return Version {
        id: u8(id),
        name: "Portrait",
        delivery: Raster { width: 1080, height: 1350 },
      }
    }
  }

  none
}

// Replaces the version that has the same id, or else adds it.
pub fn Project.put(edit self, version: Version) {
  match @versions.find_where(it => it.id == version.id) {
    some(index) => @versions[index] = version
    none => @versions.push(version)
  }
}

// The last version stays, since there would be nothing to work out without it.
pub fn Project.remove(edit self, id: u8) {
  if @versions.size > 1 { @versions.retain(it => it.id != id) }
}

// Slides a version to keep the protected region, and zooms out first if it has to.
pub fn Project.rescue(edit self, id: u8) {
  version = @version(id) else return
  @shot.zoom = zoom_to_keep_region(@shot, version) else return
  pan = Plan(@shot, version).rescuing_pan() else return
  @change_version(id, it => it.pan = pan)
}

test "a pan is scaled with the recording" {
  var project = sample
  project.set_recorded(Raster { width: 2304, height: 3164 })
  expect project.versions[1].pan == Pan { across: 160, down: 0 }
}
