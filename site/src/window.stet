// How large a version's crop is, at any zoom.
import ./asked {
  Ratio, are_equal, is_asked_size, is_nearest, reaches_least, scaled, shape_to_crop, tallest,
  widest, zoomed,
}
import ./exact { Shape, Unscaled, rounds_to_nearest, rounds_up_to }
import ./geometry { Extent, Length, Multiple }
import ./shot { Shot, Zoom, whole_percentage }
import ./version { Version }

part lemmas/window

// One side of a crop. It's `unzoomed` at 100%, and zooming out stops at `longest`, where the crop
// has met the edges of the recording.
pub data WindowSide { unzoomed: Unscaled, longest: Length, multiple: Multiple }
  where multiple <= longest and longest % multiple == 0

pub data Window { width: WindowSide, height: WindowSide }

pub fn WindowSide.at(self, zoom: Zoom) -> Length {
  claim never panics

  @unzoomed.times(whole_percentage, zoom.units).rounded(@multiple, @longest)
}

pub fn Window.at(self, zoom: Zoom) -> Extent {
  Extent { width: @width.at(zoom), height: @height.at(zoom) }
}

pub fn Window.largest(self) -> Extent { Extent { width: @width.longest, height: @height.longest } }

pub fn Window.new(shot: Shot, version: Version) -> Window {
  claim shot.recorded.extent().covers(result.largest())
  claim result.width.multiple == shot.crop_multiple
  claim result.height.multiple == shot.crop_multiple

  (whole, frame, multiple) = (shot.recorded.extent(), shot.frame().extent(), shot.crop_multiple)
  shape = crop_shape(shot, version)
  unzoomed = shape.largest_in(if version.is_opened_up { whole } else { frame })
  largest = shape.largest_in(whole).rounded(multiple, whole)
  Window {
    width: WindowSide { unzoomed: unzoomed.width, longest: largest.width, multiple },
    height: WindowSide { unzoomed: unzoomed.height, longest: largest.height, multiple },
  }
}

// The size of the version's crop, at the shot's own zoom.
pub fn crop_size(shot: Shot, version: Version) -> Extent {
  claim is_asked_size(result, shot.frame().extent(), shot, version)

  window = Window(shot, version)
  spec whole = shot.recorded.extent()
  spec source = if version.is_opened_up { whole } else { shot.frame().extent() }
  spec shape = shape_to_crop(shot.frame().extent(), shot, version)
  proof zooms_to_nearest(
    window.width,
    shot.zoom,
    widest(shape, source.width, source.height),
    widest(shape, whole.width, whole.height),
    whole.width,
  )
  proof zooms_to_nearest(
    window.height,
    shot.zoom,
    tallest(shape, source.width, source.height),
    tallest(shape, whole.width, whole.height),
    whole.height,
  )
  window.at(shot.zoom)
}

// The frame has already been rounded, and a version of the whole frame takes it as it is.
// Going by its ratio again could shave a line off it. One that's opened up isn't cut from the
// frame, and would only magnify its rounding.
fn crop_shape(shot: Shot, version: Version) -> Shape {
  if version.picture == :intended and not version.is_opened_up {
    return Shape.of(shot.frame().extent())
  }

  shot.squeezed(version.proportions(shot))
}
