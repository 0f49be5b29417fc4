// Changes to the protected region. None of them lets it leave the recording.
import ./geometry { Raster, Rect, Side, Span }

pub table Corner | label: Str     | is_left: Bool | is_top: Bool {
  top_left       | "top left"     | true          | true
  top_right      | "top right"    | false         | true
  bottom_left    | "bottom left"  | true          | false
  bottom_right   | "bottom right" | false         | false
}

// It's at `wanted`, or else at the edge that's in the way.
spec fn is_held_at(edge: Int, wanted: Int, most: Int) -> Bool {
  if wanted < 0 { edge == 0 } else if wanted > most { edge == most } else { edge == wanted }
}

pub fn moved(region: Rect, across: i32, down: i32, image: Raster) -> Rect {
  require region.is_inside(image)
  claim result.is_inside(image) and result.extent() == region.extent()
  claim is_held_at(
    result.across.start,
    region.across.start + across,
    image.width - region.across.length,
  )
  claim is_held_at(result.down.start, region.down.start + down, image.height - region.down.length)

  Rect {
    across: slide(region.across, across, image.width),
    down: slide(region.down, down, image.height),
  }
}

fn slide(span: Span, distance: Int, side: Side) -> Span {
  Span { ..span, start: (span.start + distance).clamp(0, side - span.length) }
}

// One end is still at `fixed`. The other has followed the pointer, unless that would leave nothing.
spec fn is_pulled(span: Span, fixed: Int, wanted: Int, side: Int) -> Bool {
  other = if span.start == fixed { span.start + span.length } else { span.start }
  (span.start == fixed or span.start + span.length == fixed)
    and if is_held_at(fixed, wanted, side) {
      span.length == 1
    } else {
      is_held_at(other, wanted, side)
    }
}

// Moves one corner, and leaves the opposite one where it is. A corner can be pulled past its
// opposite.
pub fn resized(region: Rect, corner: Corner, across: i32, down: i32, image: Raster) -> Rect {
  require region.is_inside(image)
  spec left = region.across.start
  spec right = left + region.across.length
  spec top = region.down.start
  spec bottom = top + region.down.length
  claim result.is_inside(image)
  claim if corner is :top_left | :bottom_left {
    is_pulled(result.across, right, left + across, image.width)
  } else {
    is_pulled(result.across, left, right + across, image.width)
  }

  claim if corner is :top_left | :top_right {
    is_pulled(result.down, bottom, top + down, image.height)
  } else {
    is_pulled(result.down, top, bottom + down, image.height)
  }

  Rect {
    across: pull(region.across, corner.is_left, across, image.width),
    down: pull(region.down, corner.is_top, down, image.height),
  }
}

fn pull(span: Span, is_start: Bool, distance: Int, side: Side) -> Span {
  (held, fixed) = if is_start { (span.start, span.end()) } else { (span.end(), span.start) }
  pulled = (held + distance).clamp(0, side)
  if pulled == fixed {
    return Span { start: if is_start { fixed - 1 } else { fixed }, length: 1 }
  }

  Span { start: min(pulled, fixed), length: (pulled - fixed).abs() }
}

// Keeps the corner that was asked for where it can, and cuts off what hangs over the edge.
pub fn trimmed(region: Rect, image: Raster) -> Rect {
  claim result.is_inside(image)
  claim if region.is_inside(image) { result == region }

  Rect { across: trim(region.across, image.width), down: trim(region.down, image.height) }
}

fn trim(span: Span, side: Side) -> Span {
  start = min(span.start, side - 1)
  Span { start, length: min(span.length, side - start) }
}

// Each end is on the same part of the picture, or less than a pixel outside it.
pub spec fn is_rescaled(after: Span, before: Span, from: Int, to: Int) -> Bool {
  0 <= before.start * to - after.start * from < from
    and 0 <= (after.start + after.length) * from - (before.start + before.length) * to < from
}

// The same part of the picture, in a recording of another size. It's rounded outward, so that
// nothing that was protected is let go.
pub fn rescaled(region: Rect, from: Raster, to: Raster) -> Rect {
  require region.is_inside(from)
  claim result.is_inside(to)

  Rect {
    across: rescale(region.across, from.width, to.width),
    down: rescale(region.down, from.height, to.height),
  }
}

fn rescale(span: Span, from: Side, to: Side) -> Span {
  require span.end() <= from
  claim result.end() <= to
  claim is_rescaled(result, span, from, to)

  start = span.start * to / from
  Span { start, length: (span.end() * to).ceil_div(from) - start }
}

const hd = Raster { width: 1920, height: 1080 }

test "a corner stops at the edge, and can cross over" {
  region = Rect(100, 100, 200, 200)
  expect resized(region, :top_right, 50, -500, hd) == Rect(100, 0, 250, 300)
  expect resized(region, :bottom_left, 250, -200, hd) == Rect(300, 100, 50, 1)
}

expect moved(Rect(100, 100, 200, 200), -500, 5000, hd) == Rect(0, 880, 200, 200)
expect trimmed(Rect(1800, 5000, 400, 50), hd) == Rect(1800, 1079, 120, 1)

expect rescaled(Rect(101, 300, 2, 60), hd, Raster { width: 960, height: 360 })
  == Rect(50, 100, 2, 20)
