// How a picture and its black bars share a delivery.
import ./exact { Shape }
import ./geometry { Extent, Length, Multiple, Offset, Raster, Rect, Side, round_down }

// One direction of a delivery: a bar, the picture, and another bar.
pub data Strip { before: Offset, picture: Length, after: Offset }

pub data Layout { across: Strip, down: Strip }

pub fn Strip.has_bars(self) -> Bool { @before + @after > 0 }

pub fn Strip.has_odd_part(self) -> Bool { [@before, @picture, @after].any(it => it % 2 == 1) }

pub fn Layout.picture(self) -> Extent { Extent { width: @across.picture, height: @down.picture } }

// Where the picture is in the delivery.
pub fn Layout.place(self) -> Rect {
  Rect(@across.before, @down.before, @across.picture, @down.picture)
}

// The parts add up to the side, each is a multiple, and the bars are as even as that allows.
pub spec fn fills_exactly(strip: Strip, side: Int, multiple: Multiple) -> Bool {
  strip.before + strip.picture + strip.after == side
    and strip.before % multiple == 0
    and strip.picture % multiple == 0
    and strip.after % multiple == 0
    and 0 <= strip.after - strip.before <= multiple
}

// Makes the picture as large as its shape allows, and centers it.
pub fn lay_out(shape: Shape, delivery: Raster, multiple: Multiple) -> Layout {
  require delivery.divides_by(multiple)
  claim fills_exactly(result.across, delivery.width, multiple)
  claim fills_exactly(result.down, delivery.height, multiple)

  // Bars on all four sides would waste the screen.
  claim result.across.picture == delivery.width or result.down.picture == delivery.height

  picture = shape.largest_in(delivery.extent()).rounded(multiple, delivery.extent())
  Layout {
    across: center(picture.width, delivery.width, multiple),
    down: center(picture.height, delivery.height, multiple),
  }
}

fn center(picture: Length, side: Side, multiple: Multiple) -> Strip {
  require picture <= side and picture % multiple == 0 and side % multiple == 0
  claim fills_exactly(result, side, multiple) and result.picture == picture

  spare = side - picture
  before = round_down(spare / 2, multiple)
  Strip { before, picture, after: spare - before }
}

const scope = Shape { across: 239, down: 100 }

test "a wide picture gets bars above and below" {
  layout = lay_out(scope, Raster { width: 1920, height: 1080 }, 2)
  expect layout.across == Strip { before: 0, picture: 1920, after: 0 }
  expect layout.down == Strip { before: 138, picture: 804, after: 138 }
}

test "a narrow picture gets bars at the sides" {
  layout = lay_out(Shape { across: 4, down: 3 }, Raster { width: 1920, height: 1080 }, 8)
  expect layout.across == Strip { before: 240, picture: 1440, after: 240 }
  expect not layout.down.has_bars()
}

test "bars that can't be equal differ by one multiple" {
  layout = lay_out(scope, Raster { width: 3840, height: 2160 }, 2)
  expect layout.down == Strip { before: 276, picture: 1606, after: 278 }
}
