// Sizes and places, in whole pixels.
import json { Json }

// The widest cinema sensors have about 18,000 pixels.
pub const most_pixels = 20_000

pub type Length = Int where 1 <= it <= most_pixels
pub type Offset = Int where 0 <= it <= most_pixels

// One side of a recording or a delivery. It always has room for the largest multiple.
pub type Side = Int where 16 <= it <= most_pixels

// What lengths have to divide by. Video with subsampled color needs 2, and some encoders need 16.
pub type Multiple = Int where 1 <= it <= 16

// The size of a whole image.
pub data Raster is Json { width: Side, height: Side }

// The size of a part of an image.
pub data Extent { width: Length, height: Length }

// A run of pixels in one direction, counted from the left or the top.
pub data Span is Json { start: Offset, length: Length }

pub data Rect is Json { across: Span, down: Span }

pub fn Span.end(self) -> Int { @start + @length }

pub fn Span.contains(self, other: Span) -> Bool {
  spec last = other.start + other.length - 1
  claim result == (@start <= other.start and last < @start + @length)

  @start <= other.start and other.end() <= @end()
}

pub fn Span.overlaps(self, other: Span) -> Bool { @start < other.end() and other.start < @end() }

pub fn Rect.new(x: Offset, y: Offset, width: Length, height: Length) -> Rect {
  Rect { across: Span { start: x, length: width }, down: Span { start: y, length: height } }
}

pub fn Rect.extent(self) -> Extent {
  claim result.width == @across.length and result.height == @down.length

  Extent { width: @across.length, height: @down.length }
}

pub fn Rect.area(self) -> Int { @across.length * @down.length }

pub fn Rect.is_inside(self, image: Raster) -> Bool {
  @across.end() <= image.width and @down.end() <= image.height
}

pub fn Raster.extent(self) -> Extent { Extent { width: @width, height: @height } }

// This is only for drawing. No figure is worked out in floating point.
pub fn Raster.ratio(self) -> F64 { F64(@width) / F64(@height) }

pub fn Raster.divides_by(self, multiple: Multiple) -> Bool {
  @width % multiple == 0 and @height % multiple == 0
}

pub fn Extent.covers(self, other: Extent) -> Bool {
  @width >= other.width and @height >= other.height
}

pub fn round_down(pixels: Offset, multiple: Multiple) -> Offset {
  claim result % multiple == 0 and pixels - multiple < result <= pixels

  pixels / multiple * multiple
}

expect round_down(1080, 16) == 1072 and round_down(1088, 16) == 1088
