// Where a crop sits in the recorded image, in one direction at a time.
import json { Json }
import ./asked { is_as_near, is_placed }
import ./geometry {
  Extent, Length, Multiple, Offset, Raster, Rect, Side, Span, most_pixels, round_down,
}

pub type Shift = Int where -most_pixels <= it <= most_pixels

// How far a crop has been moved from the center, in recorded pixels, to the right and down.
pub data Pan is Json { across: Shift = 0, down: Shift = 0 }

// It's the same share of the side, to within a pixel. A move that's longer than the side has gone
// as far as it can, and still has.
pub spec fn is_same_move(after: Int, before: Int, from: Int, to: Int) -> Bool {
  if before > from { return after == to }
  if before < -from { return after == -to }
  (after * from - before * to).abs() < from
}

// The same move, in a recording of another size.
pub fn Pan.rescaled(self, from: Raster, to: Raster) -> Pan {
  Pan {
    across: (@across * to.width / from.width).clamp(-to.width, to.width),
    down: (@down * to.height / from.height).clamp(-to.height, to.height),
  }
}

fn centered_start(length: Length, side: Side, multiple: Multiple) -> Offset {
  require length <= side

  round_down((side - length) / 2, multiple)
}

// Moves a span from the center by `shift`, or as far as the image allows.
fn place_span(length: Length, side: Side, multiple: Multiple, shift: Shift) -> Span {
  require length <= side
  claim result.length == length and result.end() <= side and result.start % multiple == 0
  claim is_placed(result, shift, side, multiple)

  wanted = centered_start(length, side, multiple) + shift
  Span { start: round_down(wanted.clamp(0, side - length), multiple), length }
}

// With the same move, a span that grows covers all that it did.
pub proof fn longer_holds_shorter(
  short: Span,
  long: Span,
  shift: Shift,
  side: Side,
  multiple: Multiple,
) {
  require is_placed(short, shift, side, multiple) and is_placed(long, shift, side, multiple)
  require short.length <= long.length
    and short.length % multiple == 0
    and long.length % multiple == 0

  // For any one multiple, the sums are linear.
  claim long.contains(short) by { cases multiple }
}

pub fn place(size: Extent, image: Raster, multiple: Multiple, pan: Pan) -> Rect {
  require image.extent().covers(size)
  claim result.extent() == size and result.is_inside(image)
  claim result.across.start % multiple == 0 and result.down.start % multiple == 0

  Rect {
    across: place_span(size.width, image.width, multiple, pan.across),
    down: place_span(size.height, image.height, multiple, pan.down),
  }
}

// The pan that puts a crop of this size at x and y, or as near as the image allows.
pub fn pan_to(x: Int, y: Int, size: Extent, image: Raster, multiple: Multiple) -> Pan {
  require image.extent().covers(size)
  spec placed = place(size, image, multiple, result)
  claim is_as_near(placed.across, x, image.width, multiple)
  claim is_as_near(placed.down, y, image.height, multiple)

  Pan {
    across: shift_to(x, size.width, image.width, multiple),
    down: shift_to(y, size.height, image.height, multiple),
  }
}

fn shift_to(start: Int, length: Length, side: Side, multiple: Multiple) -> Shift {
  require length <= side
  claim is_as_near(place_span(length, side, multiple, result), start, side, multiple)
  claim if 0 <= start <= side - length and start % multiple == 0 {
    place_span(length, side, multiple, result).start == start
  }

  round_down(start.clamp(0, side - length), multiple) - centered_start(length, side, multiple)
}

test "a span starts in the center, on a multiple" {
  expect place_span(100, 1000, 1, 0).start == 450
  expect place_span(100, 1000, 4, 0).start == 448
}

test "a pan stops at the edges of the image" {
  expect place_span(100, 1001, 2, -60).start == 390
  expect place_span(100, 1001, 2, -9000).start == 0
  expect place_span(100, 1001, 2, 9000).start == 900
}
