import ./bars { Strip }
import ./cases { Case }
import ./geometry { Extent, Raster }
import ./placing { Pan }
import ./shot { sample }
import ./version { square, vertical, widescreen }

test "the widescreen version keeps the whole frame, between bars" {
  plan = Plan(sample, widescreen)
  expect plan.crop == Rect(230, 428, 4148, 2308)
  expect plan.layout.down == Strip { before: 138, picture: 804, after: 138 }
  expect (plan.scale_across(), plan.scale_down()) == (0.4629, 0.3484)

  // The crop is 2.39031:1 once it's unsqueezed, and the picture is 2.38806:1.
  expect plan.stretch == :taller(0.095)
}

test "the square version is cut from the frame, and the vertical one from the whole recording" {
  // 2308 ÷ 1.33 is 1735.3, and 3164 × 9 ÷ 16 ÷ 1.33 is 1338.2.
  expect Plan(sample, square).crop == Rect(1436, 428, 1736, 2308)
  expect Plan(sample, vertical).crop == Rect(1634, 0, 1338, 3164)
}

test "zooming in shrinks a crop round its center" {
  plan =
    Plan(Shot { ..sample, zoom: 200 }, Version { ..square, pan: Pan { across: 100, down: -50 } })
  expect plan.crop == Rect(1970, 954, 868, 1154)
  expect plan.is_enlarged()
}

test "zooming out stops at the edges of the recording, and keeps the shape" {
  expect Plan(Shot { ..sample, zoom: 50 }, widescreen).crop == Rect(0, 300, 4608, 2564)
}

test "a small frame's rounding isn't magnified when the whole frame is opened up" {
  shot = Shot {
    ..sample,
    recorded: Raster { width: 2048, height: 1080 },
    squeeze: 1,
    frame_coverage: 27,
    crop_multiple: 16,
    region: Rect(0, 0, 9, 9),
  }

  // The frame rounds to 560 × 224, which is 2.5:1, but 2048 ÷ 2.39 is 856.9.
  expect shot.frame().extent() == Extent { width: 560, height: 224 }
  expect Plan(shot, Version { ..widescreen, is_opened_up: true }).crop == Rect(0, 96, 2048, 864)
}

test "at 100% a centered crop is inside the frame, and the whole frame is just that" (case: Case) {
  shot = Shot { ..case.shot(), zoom: 100 }
  version = Version { ..case.version(), pan: Pan {}, is_opened_up: false }
  (crop, frame) = (Plan(shot, version).crop, shot.frame())
  expect frame.across.contains(crop.across) and frame.down.contains(crop.down)
  if version.picture == :intended { expect crop == frame }
}

test "a crop is the size that floating point gives, to within rounding" (case: Case) {
  (shot, version) = (case.shot(), case.version())
  (frame, whole) = (shot.frame().extent(), shot.recorded.extent())
  seen = version.proportions(shot)
  ratio = if version.picture == :intended and not version.is_opened_up {
    F64(frame.width) / F64(frame.height)
  } else {
    F64(seen.width) / F64(seen.height) / (F64(shot.squeeze.units) / 100.0)
  }

  unzoomed = widest_in(if version.is_opened_up { whole } else { frame }, ratio)
  width = min(unzoomed / (F64(shot.zoom.units) / 1000.0), widest_in(whole, ratio))
  crop = Plan(shot, version).crop
  expect (F64(crop.across.length) - width).abs() < F64(shot.crop_multiple)
  expect (F64(crop.down.length) - width / ratio).abs() < F64(shot.crop_multiple)
}

fn widest_in(box: Extent, ratio: F64) -> F64 { min(F64(box.width), F64(box.height) * ratio) }

test "a version is flagged for one pixel, but not for touching the region" {
  // The square crop ends at 3172.
  touching = Shot { ..sample, region: Rect(2340, 1130, 832, 620) }
  expect Plan(touching, square).cut() is none
  one_over = Shot { ..sample, region: Rect(2340, 1130, 833, 620) }
  expect Plan(one_over, square).cut() == Margins { left: 0, right: 1, top: 0, bottom: 0 }
  expect Plan(Shot { ..one_over, is_protecting: false }, square).cut() is none
}

test "a cut is measured on each side" {
  plan = Plan(Shot { ..sample, region: Rect(1400, 400, 1800, 2400) }, square)
  expect plan.cut() == Margins { left: 36, right: 28, top: 28, bottom: 64 }
  expect plan.rescuing_pan() is none and plan.safe_room() is none
}

test "there's less room while the region is kept" {
  plan = Plan(sample, Version { ..square, pan: Pan { across: 200, down: 100 } })
  expect plan.room() == Margins { left: 1636, right: 1236, top: 528, bottom: 328 }
  expect plan.safe_room() == Margins { left: 152, right: 704, top: 528, bottom: 328 }
}

test "a rescue moves no further than it has to" {
  expect Plan(sample, vertical).rescuing_pan() == Pan { across: 248, down: 0 }
}

test "a rescued version is no longer flagged" (case: Case) {
  (shot, version) = (case.shot(), case.version())
  pan = Plan(shot, version).rescuing_pan() else return
  expect Plan(shot, Version { ..version, pan }).cut() is none
}
