import ./cases { Case }
import ./geometry { Raster, Rect }
import ./shot { sample }
import ./version { square, vertical, widescreen }

test "each version has its own limit, and the lowest is the shot's" {
  // A crop rounds to 1920 from 1919, and 4148 ÷ 1919 is 2.1615.
  expect sharp_limit(sample, widescreen) == 216.1

  // 1735.3 ÷ 1079 is 1.6083, and 1338.2 ÷ 1079 is 1.2402.
  expect sharp_limit(sample, square) == 160.8
  expect shared_sharp_limit(sample, [widescreen, vertical, square]) == 124
  expect shared_sharp_limit(sample, []) == unlimited
}

test "a version that enlarges at 100% may be sharp further out" {
  // The frame is 4148 wide and the recording 4608, so 4400 fits at 4148 ÷ 4399.
  wide = Version { ..widescreen, delivery: Raster { width: 4400, height: 2400 } }
  expect sharp_limit(sample, wide) == 94.2
}

test "no zoom helps a delivery that's larger than the recording" {
  eight_k = Version { ..widescreen, delivery: Raster { width: 7680, height: 4320 } }
  expect sharp_limit(sample, eight_k) == unreachable
  expect zoom_within(unreachable) is none
}

test "the height sets the limit where the squeeze is below 1" {
  // The square's crop is 3164 × 1582, and 1582 ÷ 1079 is 1.4662.
  shot = Shot {
    ..sample,
    recorded: Raster { width: 3164, height: 3164 },
    squeeze: 0.5,
    region: Rect(0, 0, 9, 9),
  }

  expect sharp_limit(shot, Version { ..square, is_opened_up: true }) == 146.6
}

test "a limit can be past the furthest zoom" {
  thumbnail = Version { ..square, delivery: Raster { width: 200, height: 200 } }
  expect sharp_limit(sample, thumbnail) == 872
  expect zoom_within(872) == 400
}

test "a region can be kept up to its limit, and no further" (case: Case) {
  (shot, version) = (case.shot(), case.version())
  limit = region_limit(shot, version)
  for zoom in [shot.zoom, Zoom.of(limit) else 50, Zoom.of(limit + 0.1) else 400] {
    expect (Plan(Shot { ..shot, zoom }, version).rescuing_pan() is not none) == (zoom <= limit)
  }
}
