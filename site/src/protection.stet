// Whether a crop keeps the protected region, and how far it can move.
import ./geometry { Length, Multiple, Offset, Rect, Side, Span, round_down }

// A number of recorded pixels on each side of a rectangle.
pub data Margins { left: Int, right: Int, top: Int, bottom: Int }

pub fn Margins.is_zero(self) -> Bool { @left == 0 and @right == 0 and @top == 0 and @bottom == 0 }

// How far the region sticks out of the crop.
pub fn overhang(region: Rect, crop: Rect) -> Margins {
  Margins {
    left: max(crop.across.start - region.across.start, 0),
    right: max(region.across.end() - crop.across.end(), 0),
    top: max(crop.down.start - region.down.start, 0),
    bottom: max(region.down.end() - crop.down.end(), 0),
  }
}

// The places where a crop can start, in one direction. They're the multiples from first to last.
pub data Travel { first: Offset, last: Offset }

// Everywhere that a crop of this length can go in the recording.
pub fn free_travel(crop: Span, side: Side, multiple: Multiple) -> Travel {
  require crop.length <= side

  Travel { first: 0, last: round_down(side - crop.length, multiple) }
}

// Whether a crop that starts here is inside the recording, and holds the region.
pub spec fn keeps(start: Int, length: Int, region: Span, side: Int) -> Bool {
  0 <= start <= region.start and region.start + region.length <= start + length <= side
}

// Everywhere that it can go and still keep the region, or none if there's no such place.
pub fn safe_travel(crop: Span, region: Span, side: Side, multiple: Multiple) -> Travel? {
  require crop.length <= side
  claim every start in 0..=side {
    if start % multiple == 0 {
      keeps(start, crop.length, region, side)
        == (result is some(travel) and travel.first <= start <= travel.last)
    }
  }

  claim if result is some(travel) {
    travel.first <= travel.last
      and travel.first % multiple == 0
      and travel.last % multiple == 0
      and keeps(travel.first, crop.length, region, side)
      and keeps(travel.last, crop.length, region, side)
  }

  first = max(region.end() - crop.length, 0).ceil_div(multiple) * multiple
  last = round_down(min(region.start, side - crop.length), multiple)
  if first > last { return none }
  Travel { first, last }
}

// The shortest crop that holds the region, or none if the region goes past the last multiple.
pub fn length_to_keep(region: Span, side: Side, multiple: Multiple) -> Length? {
  end = region.end().ceil_div(multiple) * multiple
  if end > side { none } else { end - round_down(region.start, multiple) }
}

// Whether a crop of this length is at least that long.
pub spec fn can_hold(length: Length, region: Span, side: Side, multiple: Multiple) -> Bool {
  length_to_keep(region, side, multiple) is some(needed) and length >= needed
}

pub proof fn travels_when_long_enough(crop: Span, region: Span, side: Side, multiple: Multiple) {
  require crop.length <= side and crop.length % multiple == 0
  claim (safe_travel(crop, region, side, multiple) is not none)
    == can_hold(crop.length, region, side, multiple)
}

// How far a crop can move each way, within these limits.
pub fn room_within(crop: Rect, across: Travel, down: Travel) -> Margins {
  Margins {
    left: crop.across.start - across.first,
    right: across.last - crop.across.start,
    top: crop.down.start - down.first,
    bottom: down.last - crop.down.start,
  }
}

test "a crop that's just long enough may have no multiple to start on" {
  crop = Span { start: 0, length: 100 }
  expect safe_travel(crop, Span { start: 40, length: 100 }, 1000, 4)
    == Travel { first: 40, last: 40 }
  expect safe_travel(crop, Span { start: 41, length: 100 }, 1000, 4) is none
}
