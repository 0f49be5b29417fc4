// Everything that the editor has entered: a shot, and the versions to deliver.
import ./placing { Pan }
import ./plan { Plan }
import ./shot { Shot }
import ./version { Version, square, vertical, widescreen }

// Each version has a color, and more than this can't be told apart on the picture.
pub const most_versions = 6

pub data Project { shot: Shot, versions: List<Version> }

// The vertical version is left cutting the faces, so that there's something to mend.
pub const sample = Project {
  shot: shot.sample,
  versions: [widescreen, Version { ..square, pan: Pan { across: 320 } }, vertical],
}

pub fn Project.plans(self) -> List<Plan> { @versions.map(version => Plan(@shot, version)) }
