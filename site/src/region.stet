// Changes to the protected region. None of them lets it leave the recording.
import ./geometry { Raster, Rect, Side, Span }

// Keeps the corner that was asked for where it can, and cuts off what hangs over the edge.
pub fn trimmed(region: Rect, image: Raster) -> Rect {
  claim result.is_inside(image)
  claim if region.is_inside(image) { result == region }

  Rect { across: trim(region.across, image.width), down: trim(region.down, image.height) }
}

fn trim(span: Span, side: Side) -> Span {
  start = min(span.start, side - 1)
  Span { start, length: min(span.length, side - start) }
}

// The same part of the picture, in a recording of another size. It's rounded outward, so that
// nothing that was protected is let go.
pub fn rescaled(region: Rect, from: Raster, to: Raster) -> Rect {
  require region.is_inside(from)
  claim result.is_inside(to)

  Rect {
    across: rescale(region.across, from.width, to.width),
    down: rescale(region.down, from.height, to.height),
  }
}

fn rescale(span: Span, from: Side, to: Side) -> Span {
  require span.end() <= from
  claim result.end() <= to
  claim result.start * from <= span.start * to and span.end() * to <= result.end() * from

  start = span.start * to / from
  Span { start, length: (span.end() * to).ceil_div(from) - start }
}

const hd = Raster { width: 1920, height: 1080 }

expect trimmed(Rect(1800, 5000, 400, 50), hd) == Rect(1800, 1079, 120, 1)

expect rescaled(Rect(101, 300, 2, 60), hd, Raster { width: 960, height: 360 })
  == Rect(50, 100, 2, 20)
