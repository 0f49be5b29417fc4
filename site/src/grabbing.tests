import random
import test_tabs { BrowserTab, css, open_blank_tab, open_tab }
import ./acting { Pointer, enter, open_desk, open_phone }
import ./dragging { Grip, drag }
import ./fixtures { first_crops }
import ./geometry { Rect }
import ./lone_shot
import ./reading { checks, drawn, sheet_crops }

with test_tabs

const vertical_at_first = Rect(1634, 0, 1338, 3164)
const region_at_first = Rect(2340, 1130, 880, 620)

// Points at a place in the recording.
fn point(tab: BrowserTab, x: Int, y: Int) {
  stage = tab.bounding_box(css(".stage"))
  tab.point_at(css(".stage"), F64(x) * stage.width / 4608.0, F64(y) * stage.height / 3164.0)
}

fn start_drag(tab: BrowserTab, from: (Int, Int), to: (Int, Int)) {
  point(tab, from.0, from.1)
  tab.pointer_down()
  point(tab, to.0, to.1)
}

// A start is rounded down to the crop's multiple of 2, and the pointer's place is rounded too.
fn is_near(found: Rect, wanted: Rect) -> Bool {
  [
    found.across.start - wanted.across.start,
    found.down.start - wanted.down.start,
    found.across.length - wanted.across.length,
    found.down.length - wanted.down.length,
  ].all(error => error.abs() <= 2)
}

test "a crop follows the pointer, and the whole drag is one step to undo" {
  tab = open_tab("/")
  start_drag(tab, (2000, 2400), (2200, 2400))
  point(tab, 2500, 2000)
  expect checks(tab, 2)[0] == "Keeps the region"
  tab.pointer_up()
  point(tab, 100, 100)
  expect is_near(drawn(tab, ".outline.version-2"), Rect(2134, 0, 1338, 3164))
  tab.click("Undo")
  expect drawn(tab, ".outline.version-2") == vertical_at_first and tab.is_disabled("Undo")
}

test "a press takes the smallest outline under it, which stops at the edges" {
  tab = open_tab("/")
  start_drag(tab, (3300, 2400), (4600, 100))
  tab.pointer_up()
  expect tab.texts(css(".ruler[aria-pressed=true]")) == ["Square"]
  expect drawn(tab, ".outline.version-1") == Rect(2872, 0, 1736, 2308)
}

test "the region is moved by its middle, and resized by a corner" {
  tab = open_tab("/")
  start_drag(tab, (2700, 1400), (2300, 1700))
  tab.pointer_up()
  expect is_near(drawn(tab, ".region"), Rect(1940, 1430, 880, 620))
  start_drag(tab, (1940, 2050), (1740, 2450))
  tab.pointer_up()
  expect is_near(drawn(tab, ".region"), Rect(1740, 1430, 1080, 1020))
}

test "Escape puts back what's being dragged" {
  tab = open_tab("/")
  start_drag(tab, (2000, 2400), (2500, 2400))
  tab.press("escape")
  point(tab, 2800, 2400)
  tab.pointer_up()
  expect drawn(tab, ".outline.version-2") == vertical_at_first and tab.is_disabled("Undo")
}

test "a touch that's interrupted changes nothing, and a second finger is ignored" {
  tab = open_blank_tab()
  tab.add_touch_screen()
  tab.visit("/")
  tab.finger_down("Vertical crop", 10.0, 10.0)
  tab.finger_down("Widescreen crop", 10.0, 10.0, finger: 2)
  tab.finger_move("Widescreen crop", 30.0, 30.0, finger: 2)
  expect drawn(tab, ".outline.version-0") == Rect(230, 428, 4148, 2308)
  expect drawn(tab, ".outline.version-2") == vertical_at_first
  tab.finger_move("Vertical crop", 60.0, 10.0)
  expect drawn(tab, ".outline.version-2").across.start > 1634
  tab.cancel_touch()
  expect drawn(tab, ".outline.version-2") == vertical_at_first and tab.is_disabled("Undo")
}

// How far it goes before a press is a drag, in screen pixels.
table drag_from(pointer: Pointer) -> Int {
  :mouse  => 4
  :finger => 8
}

// Presses a handle, goes to each of these distances from the press, in screen pixels, and lets go.
fn trace_path(tab: BrowserTab, pointer: Pointer, handle: Str, path: [(Int, Int)]) {
  (stage, place) = (tab.bounding_box(css(".stage")), tab.bounding_box(handle))
  (x, y) = ((place.width / 2.0).round(), (place.height * 0.75).round())
  match pointer {
    :finger => tab.finger_down(handle, x, y)
    :mouse => {
      tab.point_at(handle, x, y)
      tab.pointer_down()
    }
  }

  for (right, down) in path {
    (to_x, to_y) = (place.x - stage.x + x + F64(right), place.y - stage.y + y + F64(down))
    match pointer {
      :finger => tab.finger_move(css(".stage"), to_x, to_y)
      :mouse => tab.point_at(css(".stage"), to_x, to_y)
    }
  }

  if pointer == :finger { tab.finger_up() } else { tab.pointer_up() }
}

fn selected(tab: BrowserTab) -> Text { tab.texts(css(".ruler[aria-pressed=true]")).join("") }

test "a click that slips selects a version, and moves neither its crop nor the region" {
  tab = open_desk()
  trace_path(tab, :mouse, "Square crop", [each((1, 1), (3, 0))])
  expect selected(tab) == "Square" and sheet_crops(tab) == first_crops
  for handle in ["Move the region", "Region's bottom right corner"] {
    trace_path(tab, :mouse, handle, [(1, 1)])
  }

  expect drawn(tab, ".region") == region_at_first and tab.is_disabled("Undo")
}

test "from four pixels on it's a drag, which is measured from the press even if it comes back" {
  tab = open_desk()
  expect tab.bounding_box(css(".stage")).width.round() == 699.0
  trace_path(tab, :mouse, "Square crop", [(4, 0)])
  expect sheet_crops(tab)[1] == "1736 × 2308 at 1782, 428"
  tab.click("Undo")
  trace_path(tab, :mouse, "Square crop", [(20, 0), (1, 0)])
  expect sheet_crops(tab)[1] == "1736 × 2308 at 1762, 428"
}

test "an arrow key does nothing during a press, and Escape ends one that isn't yet a drag" {
  tab = open_desk()
  tab.point_at("Square crop", 20.0, 10.0)
  tab.pointer_down()
  tab.point_at("Square crop", 22.0, 10.0)
  for key in ["right", "escape"] { tab.press(key) }
  tab.point_at("Square crop", 70.0, 10.0)
  tab.pointer_up()
  expect selected(tab) == "Square" and sheet_crops(tab) == first_crops and tab.is_disabled("Undo")
}

test "a tap that slips doesn't make a version cut the region" {
  tab = open_phone()
  tab.tap("Slide to keep it")
  for slip in [-2, -7] {
    trace_path(tab, :finger, "Vertical crop", [(slip, 0)])
    expect sheet_crops(tab)[2] == "1338 × 3164 at 1882, 0"
    expect checks(tab, 2)[0] == "Keeps the region"
  }
}

const handles: List<(Text, Grip)> = [
  ("Inside the Vertical crop", :crop(2)),
  ("Square crop", :crop(1)),
  ("Move the region", :region),
  ("Region's top left corner", :corner(:top_left)),
  ("Region's bottom right corner", :corner(:bottom_right)),
]

test "whatever its path, a press moves nothing unless it gets far enough to be a drag" {
  set_time_limit(3m)
  (tab, pointer) = (open_desk(), each(Pointer.all))
  (stage, far) = (tab.bounding_box(css(".stage")), drag_from(pointer))
  var rng = random.new(each(1, 2))
  for (handle, grip) in handles {
    var paths: List<List<(Int, Int)>> = [[(1 - far, 0), (0, far - 1)], [(0, -far), (1, 1)]]
    for points in 1..=2 {
      paths.push(
        List.filled_by(points, _ => (rng.below(2 * far + 1) - far, rng.below(2 * far + 1) - far))
      )
    }

    for path in paths {
      var wanted = lone_shot.sample
      if path.any(((x, y)) => x * x + y * y >= far * far) {
        (x, y) = path[path.size - 1]
        drag(edit wanted, grip, scaled(x, 4608.0 / stage.width), scaled(y, 3164.0 / stage.height))
      }

      trace_path(tab, pointer, handle, path)
      outlines = List.filled_by(3, id => drawn(tab, ".outline.version-{id}"))
      expect (handle, path, outlines, drawn(tab, ".region"))
        == (handle, path, wanted.plans().map(it => it.crop), wanted.shot.region)
      if wanted != lone_shot.sample { tab.press("ctrl+z") }
      expect tab.is_disabled("Undo")
    }
  }
}

fn scaled(distance: Int, scale: F64) -> i32 {
  i32((F64(distance) * scale).round().to_int() else panic("it's finite"))
}

test "the arrow keys move by one multiple, or by twenty with Shift" {
  tab = open_tab("/")
  tab.press_in("Square crop", "left")
  tab.press("shift+down")
  expect drawn(tab, ".outline.version-1") == Rect(1754, 468, 1736, 2308)
  tab.press_in("Move the region", "up")
  tab.press_in("Region's bottom right corner", "shift+right")
  expect drawn(tab, ".region") == Rect(2340, 1128, 920, 620)
}

test "sliding a crop sideways, while it's zoomed out, doesn't forget that it was raised" {
  tab = open_tab("/")
  enter(tab, "Zoom", "120")
  tab.press_in("Vertical crop", "shift+up")
  expect drawn(tab, ".outline.version-2").down.start == 224

  // At 100% it's as tall as the recording.
  enter(tab, "Zoom", "100")
  if each(true, false) {
    tab.click("Slide to keep it")
  } else {
    tab.press_in("Vertical crop", "left")
  }

  enter(tab, "Zoom", "120")
  expect drawn(tab, ".outline.version-2").down.start == 224
}
