import random
import test_tabs { BrowserTab, open_tab }
import ./acting { open_desk }
import ./geometry { Rect }
import ./reading { drawn, sheet_crops, shot_names }

with test_tabs

fn hold(tab: BrowserTab, control: Str, key: Str, repeats: Int) {
  tab.focus(control)
  tab.key_down(key)
  for _ in 0..repeats { tab.key_repeat(key) }
  tab.key_up(key)
}

test "a key that's held on a crop is one step, however long, so what came before can be undone" {
  set_time_limit(2m)
  tab = open_tab("/")
  for button in ["Add a shot", "Remove the shot"] { tab.click(button) }
  hold(tab, "Vertical crop", "right", 210)
  expect sheet_crops(tab)[2] == "1338 × 3164 at 2056, 0"
  tab.click("Undo")
  expect sheet_crops(tab)[2] == "1338 × 3164 at 1634, 0" and shot_names(tab) == ["Shot 1"]
  tab.click("Undo")
  expect shot_names(tab) == ["Shot 1", "Shot 2"]
  for _ in 0..2 { tab.click("Redo") }
  expect sheet_crops(tab)[2] == "1338 × 3164 at 2056, 0"
}

test "a key that's held on the zoom's slider is one step, but separate presses are separate steps" {
  tab = open_tab("/")
  hold(tab, "Zoom slider", "right", 20)
  expect tab.value("Zoom") == "121"
  tab.click("Undo")
  expect tab.value("Zoom") == "100"
  for _ in 0..3 { tab.press_in("Vertical crop", "right") }
  expect sheet_crops(tab)[2] == "1338 × 3164 at 1640, 0"
  tab.click("Undo")
  expect sheet_crops(tab)[2] == "1338 × 3164 at 1638, 0"
}

test "a held key stops at the edge as one step, and a press that moves nothing is no step" {
  set_time_limit(2m)
  tab = open_desk()
  tab.key_down("shift")
  hold(tab, "Vertical crop", "right", 60)
  tab.key_up("shift")
  expect sheet_crops(tab)[2] == "1338 × 3164 at 3270, 0"
  tab.press("right")
  tab.click("Undo")
  expect sheet_crops(tab)[2] == "1338 × 3164 at 1634, 0" and tab.is_disabled("Undo")
}

const keyed_controls = [
  "Square crop",
  "Inside the Widescreen crop",
  "Move the region",
  "Region's top left corner",
  "Zoom slider",
]

fn framing(tab: BrowserTab) -> (List<Text>, Rect, Text) {
  (sheet_crops(tab), drawn(tab, ".region"), tab.value("Zoom"))
}

test "Undo goes back through just the figures that there were between one press and the next" {
  set_time_limit(3m)
  tab = open_tab("/")
  var rng = random.new(each(1, 2)), between = List.filled(1, framing(tab))
  for control in keyed_controls {
    for _ in 0..3 {
      key = ["left", "right", "up", "down"][rng.below(4)]
      tab.focus(control)
      tab.key_down(key)
      for _ in 0..rng.below(4) {
        if rng.below(3) == 0 { tab.press("shift") }
        tab.key_repeat(key)
      }

      tab.key_up(key)
      expect framing(tab) != between.last()
      between.push(framing(tab))
    }
  }

  for shown in reverse between[..between.size - 1] {
    tab.press("ctrl+z")
    expect framing(tab) == shown
  }

  expect tab.is_disabled("Undo")
}

test "a held key's figures follow and are saved, and it never joins a step that isn't its own" {
  set_time_limit(2m)
  (tab, other) = (open_tab("/"), open_tab("/"))
  (control, interruption) = (each("Square crop", "Zoom slider"), each("Undo", "4:3", "other tab"))
  tab.click("2×")
  tab.focus(control)
  tab.key_down("right")
  pressed = sheet_crops(tab)
  tab.key_repeat("right")
  expect sheet_crops(tab) != pressed and sheet_crops(other) == sheet_crops(tab)

  if interruption == "other tab" { other.click("4:3") } else { tab.click(interruption) }
  interrupted = sheet_crops(tab)
  tab.focus(control)
  for _ in 0..2 { tab.key_repeat("right") }
  tab.key_up("right")
  expect sheet_crops(tab) != interrupted and tab.is_disabled("Redo")
  tab.click("Undo")
  expect sheet_crops(tab) == interrupted
}

test "a key that was pressed elsewhere doesn't join the step of its last press" {
  tab = open_tab("/")
  hold(tab, "Vertical crop", "right", 1)
  tab.focus("Copy link")
  tab.key_down("right")
  tab.focus("Vertical crop")
  tab.key_repeat("right")
  tab.key_up("right")
  tab.click("Undo")
  expect sheet_crops(tab)[2] == "1338 × 3164 at 1638, 0"
}
