// Shots and versions for generated tests. A random Shot or Version would seldom meet its `where`,
// so these are drawn as loose parts and then made to fit.
import ./aspect { Aspect }
import ./geometry { Multiple, Raster, Rect, Side, Span }
import ./placing { Pan }
import ./shot { Coverage, Shot, Squeeze, Zoom }
import ./version { Picture, Version }

pub data Case {
  recorded: Raster,
  squeeze: Squeeze,
  frame_thousandths: Int where 200 <= it <= 5000,
  frame_coverage: Coverage,
  crop_multiple: Multiple,
  region: Rect,
  zoom: Zoom,
  delivery: Raster,
  multiple: Multiple,
  picture: Picture,
  is_opened_up: Bool,
  pan: Pan,
}

pub fn Case.shot(self) -> Shot {
  Shot {
    recorded: @recorded,
    squeeze: @squeeze,
    frame_aspect: Aspect { across: @frame_thousandths, down: 1000 },
    frame_coverage: @frame_coverage,
    crop_multiple: @crop_multiple,
    region: Rect {
      across: wrapped(@region.across, @recorded.width),
      down: wrapped(@region.down, @recorded.height),
    },
    is_protecting: true,
    zoom: @zoom,
  }
}

pub fn Case.version(self) -> Version {
  Version {
    id: 0,
    name: "Generated",
    delivery: Raster {
      width: dividing(@delivery.width, @multiple),
      height: dividing(@delivery.height, @multiple),
    },
    multiple: @multiple,
    picture: @picture,
    is_opened_up: @is_opened_up,
    pan: @pan,
  }
}

fn wrapped(span: Span, side: Side) -> Span {
  start = span.start % side
  Span { start, length: (span.length - 1) % (side - start) + 1 }
}

fn dividing(side: Side, multiple: Multiple) -> Side {
  below = side - side % multiple
  Side.of(below) else (below + multiple)
}
