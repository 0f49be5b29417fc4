// One of the shapes that the shot has to be delivered in.
import json { Json }
import ./geometry { Extent, Multiple, Raster }
import ./names { Name }
import ./placing { Pan }
import ./shot { Shot }

// Each version has a color, and more than this can't be told apart on the picture.
pub const most_versions = 6

// The shape of the picture inside a delivery. Whatever it leaves over is black.
pub table Picture | label: Str {
  full            | "Fills the screen"
  intended        | "Whole frame, with bars"
  wide            | "16:9, with bars"
  classic         | "4:3, with bars"
  square          | "1:1, with bars"
  portrait        | "4:5, with bars"
}

pub data Version is Json {
  key id: u8,
  name: Name,
  delivery: Raster,
  multiple: Multiple = 2,
  picture: Picture = :full,
  // Whether the crop is taken from the whole recording, and not from the intended frame.
  is_opened_up: Bool = false,
  pan: Pan = Pan {},
} where delivery.divides_by(multiple)

// A version's id picks its color.
pub fn have_distinct_colors(ids: [u8]) -> Bool {
  ids.all(id => id < most_versions and ids.count(it => it == id) == 1)
}

// The picture's width to its height, as it's seen on a screen.
pub fn Version.proportions(self, shot: Shot) -> Extent {
  match @picture {
    :full => @delivery.extent()
    :intended => Extent { width: shot.frame_aspect.across, height: shot.frame_aspect.down }
    :wide => Extent { width: 16, height: 9 }
    :classic => Extent { width: 4, height: 3 }
    :square => Extent { width: 1, height: 1 }
    :portrait => Extent { width: 4, height: 5 }
  }
}

pub const widescreen = Version {
  id: 0,
  name: "Widescreen",
  delivery: Raster { width: 1920, height: 1080 },
  picture: :intended,
}

pub const square = Version { id: 1, name: "Square", delivery: Raster { width: 1080, height: 1080 } }

pub const vertical = Version {
  id: 2,
  name: "Vertical",
  delivery: Raster { width: 1080, height: 1920 },
  is_opened_up: true,
}
