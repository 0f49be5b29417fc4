// The footage, and what the editor wants from it. Every place is in recorded pixels.
import json { Json }
import ./asked { is_asked_frame, scaled, tallest, widest }
import ./aspect { Aspect }
import ./exact { Shape, rounds_to_nearest }
import ./geometry { Extent, Multiple, Raster, Rect }
import ./placing { Pan, place }

pub type Hundredths = Decimal(2)
pub type Squeeze = Hundredths where 0.5 <= it <= 3
pub type Percentage = Decimal(1)
pub type Coverage = Percentage where 25 <= it <= 100
pub type Zoom = Percentage where widest_zoom <= it <= closest_zoom

pub const widest_zoom: Percentage = 50
pub const closest_zoom: Percentage = 400

// A percentage is counted in tenths, and a squeeze in hundredths.
pub const whole_percentage = 1000
pub const no_squeeze = 100

pub data Shot is Json {
  recorded: Raster,
  // How much wider than tall a recorded pixel is meant to look.
  squeeze: Squeeze,
  frame_aspect: Aspect,
  // The intended frame's size, out of the largest that fits. The rest is room to reframe.
  frame_coverage: Coverage,
  crop_multiple: Multiple,
  // The region is kept while it's switched off, so that it can be switched on again.
  region: Rect,
  is_protecting: Bool,
  zoom: Zoom,
} where region.is_inside(recorded)

pub fn Shot.protected(self) -> Rect? {
  if @is_protecting { @region } else { none }
}

// The shape that something has in recorded pixels, given how it looks on a screen.
pub fn Shot.squeezed(self, seen: Extent) -> Shape {
  Shape { across: seen.width * no_squeeze, down: seen.height * @squeeze.units }
}

pub fn Shot.unsqueezed_ratio(self) -> F64 {
  @recorded.ratio() * F64(@squeeze.units) / F64(no_squeeze)
}

// Whether a picture of this size could be the whole recording, squeezed or not, to within 1%.
pub fn Shot.has_shape_of(self, size: Raster) -> Bool {
  [@recorded.ratio(), @unsqueezed_ratio()].any(ratio => (size.ratio() / ratio - 1.0).abs() <= 0.01)
}

// The intended frame, which is centered in the recorded image.
pub fn Shot.frame(self) -> Rect {
  claim never panics
  claim result.is_inside(@recorded)
  claim is_asked_frame(result, self)

  whole = @recorded.extent()
  shape = @squeezed(Extent { width: @frame_aspect.across, height: @frame_aspect.down })
  size = shape.largest_in(whole).times(@frame_coverage.units, whole_percentage)
  spec width = scaled(widest(shape.ratio(), whole.width, whole.height), @frame_coverage.units, 1000)
  spec height =
    scaled(tallest(shape.ratio(), whole.width, whole.height), @frame_coverage.units, 1000)
  proof rounds_to_nearest(size.width, width, @crop_multiple, whole.width)
  proof rounds_to_nearest(size.height, height, @crop_multiple, whole.height)
  place(size.rounded(@crop_multiple, whole), @recorded, @crop_multiple, Pan {})
}

// What the page opens with: an ALEXA 35 in open gate behind a 1.33× lens, and two faces to keep.
pub const sample = Shot {
  recorded: Raster { width: 4608, height: 3164 },
  squeeze: 1.33,
  frame_aspect: aspect.scope,
  frame_coverage: 90,
  crop_multiple: 2,
  region: Rect(2340, 1130, 880, 620),
  is_protecting: true,
  zoom: 100,
}

test "the intended frame allows for the squeeze" {
  // 90% of 4608 is 4147.2, which unsqueezes to 5515.8, and that over 2.39 is 2307.9.
  expect sample.frame() == Rect(230, 428, 4148, 2308)
}

test "a frame that's narrower than the image is limited by its height" {
  // 3164 × 2.39 ÷ 2 is 3781.0.
  shot = Shot { ..sample, squeeze: 2, frame_coverage: 100 }
  expect shot.frame() == Rect(414, 0, 3780, 3164)
}

test "a smaller copy of the recording has its shape, whether or not it's been unsqueezed" {
  expect sample.has_shape_of(Raster { width: 1152, height: 791 })
  expect sample.has_shape_of(Raster { width: 1920, height: 991 })
  expect not sample.has_shape_of(Raster { width: 1920, height: 1080 })
}
