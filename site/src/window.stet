// How large a version's crop is, at any zoom.
import ./exact { Shape, Unscaled }
import ./geometry { Extent, Length, Multiple }
import ./shot { Shot, Zoom, whole_percentage }
import ./version { Version }

// One side of a crop. It's `unzoomed` at 100%, and zooming out stops at `longest`, where the crop
// has met the edges of the recording.
pub data WindowSide { unzoomed: Unscaled, longest: Length, multiple: Multiple }
  where multiple <= longest and longest % multiple == 0

pub data Window { width: WindowSide, height: WindowSide }

pub fn WindowSide.at(self, zoom: Zoom) -> Length {
  claim never panics

  @unzoomed.times(whole_percentage, zoom.units).rounded(@multiple, @longest)
}

pub fn Window.at(self, zoom: Zoom) -> Extent {
  Extent { width: @width.at(zoom), height: @height.at(zoom) }
}

pub fn Window.largest(self) -> Extent { Extent { width: @width.longest, height: @height.longest } }

pub fn Window.new(shot: Shot, version: Version) -> Window {
  claim shot.recorded.extent().covers(result.largest())
  claim result.width.multiple == shot.crop_multiple
  claim result.height.multiple == shot.crop_multiple

  (whole, frame, multiple) = (shot.recorded.extent(), shot.frame().extent(), shot.crop_multiple)
  shape = crop_shape(shot, version)
  unzoomed = shape.largest_in(if version.is_opened_up { whole } else { frame })
  largest = shape.largest_in(whole).rounded(multiple, whole)
  Window {
    width: WindowSide { unzoomed: unzoomed.width, longest: largest.width, multiple },
    height: WindowSide { unzoomed: unzoomed.height, longest: largest.height, multiple },
  }
}

// The frame has already been rounded, and a version of the whole frame takes it as it is.
// Going by its ratio again could shave a line off it.
fn crop_shape(shot: Shot, version: Version) -> Shape {
  if version.picture == :intended { return Shape.of(shot.frame().extent()) }

  shot.squeezed(version.proportions(shot))
}
