// How far a shot can be zoomed before something is lost.
import ./exact { rounds_up_to }
import ./geometry { Extent, Length }
import ./plan { Plan, can_be_whole, is_long_enough, layout_of, whole_when_long_enough }
import ./protection { length_to_keep }
import ./shot { Percentage, Shot, Zoom, closest_zoom, whole_percentage }
import ./version { Version }
import ./window { Window, WindowSide }

// The last zoom at which all is well. It may be outside the range that a shot can be zoomed to.
pub type Limit = Percentage where it >= 0

// No zoom would do, or any would.
pub const unreachable: Limit = 0
pub const unlimited: Limit = 10_000_000

// The last zoom at which this side of the crop is at least `needed` long.
fn side_limit(side: WindowSide, needed: Length) -> Limit {
  claim every zoom: Zoom { (side.at(zoom) >= needed) == (zoom <= result) }

  if needed > side.longest { return unreachable }
  if needed <= side.multiple { return unlimited }

  // A length rounds up to the multiple that's needed from half a multiple below it.
  steps = needed.ceil_div(side.multiple)
  over = 2 * whole_percentage * side.unzoomed.over
  under = side.unzoomed.under * (2 * steps - 1) * side.multiple
  prove every zoom: Zoom { (side.at(zoom) >= needed) == (zoom.units <= over / under) } by {
    rounds_up_to(
      side.unzoomed.times(whole_percentage, zoom.units),
      side.multiple,
      side.longest,
      steps,
    )
    prove (side.at(zoom) >= needed) == (side.at(zoom) >= steps * side.multiple)
  }

  Percentage.units(over / under)
}

fn window_limit(window: Window, needed: Extent) -> Limit {
  claim every zoom: Zoom { window.at(zoom).covers(needed) == (zoom <= result) }

  min(side_limit(window.width, needed.width), side_limit(window.height, needed.height))
}

// The last zoom at which this version doesn't have to invent pixels.
pub fn sharp_limit(shot: Shot, version: Version) -> Limit {
  claim every zoom: Zoom {
    Plan(Shot { ..shot, zoom }, version).is_enlarged() == (zoom > result)
  }

  window_limit(Window(shot, version), layout_of(shot, version).picture())
}

// The last zoom at which no version has to.
pub fn shared_sharp_limit(shot: Shot, versions: [Version]) -> Limit {
  claim never panics
  claim every zoom: Zoom {
    versions.any(version => Plan(Shot { ..shot, zoom }, version).is_enlarged()) == (zoom > result)
  }

  versions.map(version => sharp_limit(shot, version)).min() else unlimited
}

// The last zoom at which this version can be moved to keep the protected region.
pub fn region_limit(shot: Shot, version: Version) -> Limit {
  claim every zoom: Zoom {
    can_be_whole(Shot { ..shot, zoom }, version) == (zoom <= result)
  }

  prove every zoom: Zoom {
    can_be_whole(Shot { ..shot, zoom }, version)
      == (not shot.is_protecting or is_long_enough(Window(shot, version).at(zoom), shot))
  } by {
    whole_when_long_enough(Plan(Shot { ..shot, zoom }, version))
    prove Window(Shot { ..shot, zoom }, version) == Window(shot, version)
  }

  region = shot.protected() else return unlimited
  (recorded, multiple) = (shot.recorded, shot.crop_multiple)
  width = length_to_keep(region.across, recorded.width, multiple) else return unreachable
  height = length_to_keep(region.down, recorded.height, multiple) else return unreachable
  window_limit(Window(shot, version), Extent { width, height })
}

// The version can keep the region at this zoom, and at none between it and the shot's own.
pub spec fn is_closest_to_keep(zoom: Zoom, shot: Shot, version: Version) -> Bool {
  zoom <= shot.zoom and can_be_whole(Shot { ..shot, zoom }, version) and every closer: Zoom {
    if zoom < closer <= shot.zoom { not can_be_whole(Shot { ..shot, zoom: closer }, version) }
  }
}

// The shot's own zoom if this version can keep the region there, or else the closest one that would
// let it.
pub fn zoom_to_keep_region(shot: Shot, version: Version) -> Zoom? {
  claim (result is none) == every zoom: Zoom { not can_be_whole(Shot { ..shot, zoom }, version) }
  claim if result is some(zoom) { is_closest_to_keep(zoom, shot, version) }

  zoom_within(min(region_limit(shot, version), shot.zoom))
}

// The closest zoom that's within the limit, if there is one.
pub fn zoom_within(limit: Limit) -> Zoom? {
  claim every zoom: Zoom {
    (zoom <= limit) == (result is some(closest) and zoom <= closest)
  }

  Zoom.of(min(limit, closest_zoom))
}
