// All the working for one version of a shot. Whatever the page says of a version comes from here.
import ./bars { Layout, fills_exactly, lay_out }
import ./exact { Shape }
import ./geometry { Rect }
import ./placing { place }
import ./scaling { Factor, Stretch, scale_factor, states_stretch, stretch_of }
import ./shot { Shot }
import ./version { Version }
import ./window { Window }

pub type Plan {
  pub readonly shot: Shot,
  pub readonly version: Version,
  pub readonly crop: Rect,
  pub readonly layout: Layout,
  pub readonly stretch: Stretch,
}
  // Picture and bars add up exactly to the delivery size, in the multiples that it requires.
  claim fills_exactly(@layout.across, @version.delivery.width, @version.multiple)
  claim fills_exactly(@layout.down, @version.delivery.height, @version.multiple)
  // The crop stays inside the recorded image, with its edges on the shot's multiple.
  claim @crop.across.start + @crop.across.length <= @shot.recorded.width
  claim @crop.down.start + @crop.down.length <= @shot.recorded.height
  claim @crop.across.start % @shot.crop_multiple == 0
    and @crop.across.length % @shot.crop_multiple == 0
  claim @crop.down.start % @shot.crop_multiple == 0 and @crop.down.length % @shot.crop_multiple == 0
  // Any stretch is stated.
  claim states_stretch(@stretch, @crop.extent(), @shot.squeeze, @layout.picture())

pub fn Plan.new(shot: Shot, version: Version) -> Plan {
  claim result.shot == shot and result.version == version

  size = Window(shot, version).at(shot.zoom)
  crop = place(size, shot.recorded, shot.crop_multiple, version.pan)
  layout = layout_of(shot, version)
  Plan { shot, version, crop, layout, stretch: stretch_of(size, shot.squeeze, layout.picture()) }
}

pub fn layout_of(shot: Shot, version: Version) -> Layout {
  lay_out(Shape.of(version.proportions(shot)), version.delivery, version.multiple)
}

// This includes the unsqueezing.
pub fn Plan.scale_across(self) -> Factor {
  scale_factor(@crop.across.length, @layout.across.picture)
}

pub fn Plan.scale_down(self) -> Factor { scale_factor(@crop.down.length, @layout.down.picture) }

// Whether the picture has more pixels than were recorded for it, in either direction.
pub fn Plan.is_enlarged(self) -> Bool {
  claim result == (@scale_across() > 1 or @scale_down() > 1)

  not @crop.extent().covers(@layout.picture())
}
