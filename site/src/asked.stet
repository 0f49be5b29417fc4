// What the editor's entries ask for, as the claims state it. None of this runs, and it calls none
// of the code that it judges, so that one slip can't change both.
import ./geometry { Extent, Multiple, Rect, Span }
import ./shot { Shot, Zoom }
import ./version { Version }

// `over / under`, with no limit on either.
pub spec data Ratio { over: Int, under: Int }

pub spec fn inverse(ratio: Ratio) -> Ratio { Ratio { over: ratio.under, under: ratio.over } }

pub spec fn scaled(ratio: Ratio, over: Int, under: Int) -> Ratio {
  Ratio { over: ratio.over * over, under: ratio.under * under }
}

pub spec fn least(a: Ratio, b: Ratio) -> Ratio {
  if a.over * b.under <= b.over * a.under { a } else { b }
}

pub spec fn are_equal(a: Ratio, b: Ratio) -> Bool {
  a.under > 0 and b.under > 0 and a.over * b.under == b.over * a.under
}

// The lesser of two lengths reaches a number of half pixels just when both do.
pub proof fn reaches_least(a: Ratio, b: Ratio, halves: Int) {
  require a.under > 0 and b.under > 0
  claim (halves * least(a, b).under <= 2 * least(a, b).over)
    == (halves * a.under <= 2 * a.over and halves * b.under <= 2 * b.over)

  scaling_keeps_order(halves * a.under, 2 * a.over, b.under)
}

// The width of the largest rectangle of this shape, as its width to its height, that fits in a box.
pub spec fn widest(shape: Ratio, width: Int, height: Int) -> Ratio {
  least(Ratio { over: width, under: 1 }, scaled(shape, height, 1))
}

pub spec fn tallest(shape: Ratio, width: Int, height: Int) -> Ratio {
  widest(inverse(shape), height, width)
}

// Of the multiples from the first up to `side`, this is the nearest to `exact`. A tie goes up.
pub spec fn is_nearest(length: Int, exact: Ratio, multiple: Multiple, side: Int) -> Bool {
  length % multiple == 0
    and multiple <= length <= side
    and (2 * (length * exact.under - exact.over) <= multiple * exact.under or length == multiple)
    and (2 * (exact.over - length * exact.under) < multiple * exact.under
      or length + multiple > side)
}

// The picture's shape, as it's seen on a screen.
pub spec fn seen_shape(shot: Shot, version: Version) -> Ratio {
  match version.picture {
    :full => Ratio { over: version.delivery.width, under: version.delivery.height }
    :intended => Ratio { over: shot.frame_aspect.across, under: shot.frame_aspect.down }
    :wide => Ratio { over: 16, under: 9 }
    :classic => Ratio { over: 4, under: 3 }
    :square => Ratio { over: 1, under: 1 }
    :portrait => Ratio { over: 4, under: 5 }
  }
}

// The picture is the largest of its shape that fits the delivery.
pub spec fn is_asked_picture(width: Int, height: Int, shot: Shot, version: Version) -> Bool {
  (shape, screen) = (seen_shape(shot, version), version.delivery)
  is_nearest(width, widest(shape, screen.width, screen.height), version.multiple, screen.width)
    and is_nearest(
      height,
      tallest(shape, screen.width, screen.height),
      version.multiple,
      screen.height,
    )
}

// A squeezed lens records a shape narrower than it's seen.
pub spec fn as_recorded(seen: Ratio, shot: Shot) -> Ratio { scaled(seen, 100, shot.squeeze.units) }

// The start that centers a span. If that isn't a multiple, it's the multiple before.
pub spec fn centered(length: Int, side: Int, multiple: Multiple) -> Int {
  (side - length) / (2 * multiple) * multiple
}

// The span starts on the last multiple that isn't past `wanted`, or else at the edge that stopped
// it.
pub spec fn is_as_near(span: Span, wanted: Int, side: Int, multiple: Multiple) -> Bool {
  span.start % multiple == 0
    and span.start + span.length <= side
    and (span.start <= wanted or span.start == 0)
    and (wanted < span.start + multiple or span.start + span.length + multiple > side)
}

pub spec fn is_placed(span: Span, shift: Int, side: Int, multiple: Multiple) -> Bool {
  is_as_near(span, centered(span.length, side, multiple) + shift, side, multiple)
}

// The intended frame is its share of the largest of its shape that fits the recording, and is
// centered.
pub spec fn is_asked_frame(frame: Rect, shot: Shot) -> Bool {
  shape = as_recorded(Ratio { over: shot.frame_aspect.across, under: shot.frame_aspect.down }, shot)
  (whole, share, multiple) = (shot.recorded, shot.frame_coverage.units, shot.crop_multiple)
  width = scaled(widest(shape, whole.width, whole.height), share, 1000)
  height = scaled(tallest(shape, whole.width, whole.height), share, 1000)
  is_nearest(frame.across.length, width, multiple, whole.width)
    and is_nearest(frame.down.length, height, multiple, whole.height)
    and is_placed(frame.across, 0, whole.width, multiple)
    and is_placed(frame.down, 0, whole.height, multiple)
}

// The crop's shape, in recorded pixels. To cut out the whole frame, it has the frame's own shape,
// as that was rounded.
pub spec fn shape_to_crop(frame: Extent, shot: Shot, version: Version) -> Ratio {
  if version.picture == :intended and not version.is_opened_up {
    return Ratio { over: frame.width, under: frame.height }
  }

  as_recorded(seen_shape(shot, version), shot)
}

// One side of a crop is `unzoomed` over the zoom, until that's the `longest` that the recording has
// room for.
pub spec fn zoomed(unzoomed: Ratio, zoom: Zoom, longest: Ratio) -> Ratio {
  least(scaled(unzoomed, 1000, zoom.units), longest)
}

// At 100%, the crop is the largest of its shape in the frame, or in the recording if it's opened
// up.
pub spec fn is_asked_size(crop: Extent, frame: Extent, shot: Shot, version: Version) -> Bool {
  (shape, whole) = (shape_to_crop(frame, shot, version), shot.recorded)
  (across, down) = if version.is_opened_up {
    (whole.width, whole.height)
  } else {
    (frame.width, frame.height)
  }

  width = zoomed(widest(shape, across, down), shot.zoom, widest(shape, whole.width, whole.height))
  height =
    zoomed(tallest(shape, across, down), shot.zoom, tallest(shape, whole.width, whole.height))
  is_nearest(crop.width, width, shot.crop_multiple, whole.width)
    and is_nearest(crop.height, height, shot.crop_multiple, whole.height)
}
