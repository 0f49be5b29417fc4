import codec
import random
import test_tabs { BrowserTab, css, open_blank_tab, open_tab, wait }
import ./acting { enter, open_desk, open_entry }
import ./cases { page_shots }
import ./fixtures { as_once_saved, as_once_set_aside, entry_for_each_field }
import ./geometry { Rect }
import ./link { pack }
import ./reading { checks, drawn, sheet_crops, shot_names }

with test_tabs

test "changes are undone and redone one at a time" {
  tab = open_tab("/")
  expect tab.is_disabled("Undo") and tab.is_disabled("Redo")
  tab.click("2×")
  tab.click("2×")
  tab.click("16:9")
  tab.click("Undo")
  expect (tab.value("Squeeze"), tab.value("Ratio")) == ("2", "2.39:1")
  tab.press("ctrl+z")
  expect tab.value("Squeeze") == "1.33" and tab.is_disabled("Undo")
  tab.press("ctrl+shift+z")
  tab.click("Redo")
  expect (tab.value("Squeeze"), tab.value("Ratio")) == ("2", "16:9")
}

fn hold(tab: BrowserTab, control: Str, key: Str, repeats: Int) {
  tab.focus(control)
  tab.key_down(key)
  for _ in 0..repeats { tab.key_repeat(key) }
  tab.key_up(key)
}

test "a key that's held on a crop is one step, however long, so what came before can be undone" {
  set_time_limit(2m)
  tab = open_tab("/")
  for button in ["Add a shot", "Remove the shot"] { tab.click(button) }
  hold(tab, "Vertical crop", "right", 210)
  expect sheet_crops(tab)[2] == "1338 × 3164 at 2056, 0"
  tab.click("Undo")
  expect sheet_crops(tab)[2] == "1338 × 3164 at 1634, 0" and shot_names(tab) == ["Shot 1"]
  tab.click("Undo")
  expect shot_names(tab) == ["Shot 1", "Shot 2"]
  for _ in 0..2 { tab.click("Redo") }
  expect sheet_crops(tab)[2] == "1338 × 3164 at 2056, 0"
}

test "so is one that's held on the zoom's slider, but separate presses are separate steps" {
  tab = open_tab("/")
  hold(tab, "Zoom slider", "right", 20)
  expect tab.value("Zoom") == "121"
  tab.click("Undo")
  expect tab.value("Zoom") == "100"
  for _ in 0..3 { tab.press_in("Vertical crop", "right") }
  expect sheet_crops(tab)[2] == "1338 × 3164 at 1640, 0"
  tab.click("Undo")
  expect sheet_crops(tab)[2] == "1338 × 3164 at 1638, 0"
}

test "a held key stops at the edge as one step, and a press that moves nothing is no step" {
  set_time_limit(2m)
  tab = open_desk()
  tab.key_down("shift")
  hold(tab, "Vertical crop", "right", 60)
  tab.key_up("shift")
  expect sheet_crops(tab)[2] == "1338 × 3164 at 3270, 0"
  tab.press("right")
  tab.click("Undo")
  expect sheet_crops(tab)[2] == "1338 × 3164 at 1634, 0" and tab.is_disabled("Undo")
}

const keyed_controls = [
  "Square crop",
  "Inside the Widescreen crop",
  "Move the region",
  "Region's top left corner",
  "Zoom slider",
]

fn framing(tab: BrowserTab) -> (List<Text>, Rect, Text) {
  (sheet_crops(tab), drawn(tab, ".region"), tab.value("Zoom"))
}

test "Undo goes back through just the figures that there were between one press and the next" {
  set_time_limit(3m)
  tab = open_tab("/")
  var rng = random.new(each(1, 2)), between = List.filled(1, framing(tab))
  for control in keyed_controls {
    for _ in 0..3 {
      key = ["left", "right", "up", "down"][rng.below(4)]
      tab.focus(control)
      tab.key_down(key)
      for _ in 0..rng.below(4) {
        if rng.below(3) == 0 { tab.press("shift") }
        tab.key_repeat(key)
      }

      tab.key_up(key)
      expect framing(tab) != between.last()
      between.push(framing(tab))
    }
  }

  for shown in reverse between[..between.size - 1] {
    tab.press("ctrl+z")
    expect framing(tab) == shown
  }

  expect tab.is_disabled("Undo")
}

test "a held key's figures follow and are saved, and it never joins a step that isn't its own" {
  set_time_limit(2m)
  (tab, other) = (open_tab("/"), open_tab("/"))
  (control, interruption) = (each("Square crop", "Zoom slider"), each("Undo", "4:3", "other tab"))
  tab.click("2×")
  tab.focus(control)
  tab.key_down("right")
  pressed = sheet_crops(tab)
  tab.key_repeat("right")
  expect sheet_crops(tab) != pressed and sheet_crops(other) == sheet_crops(tab)

  if interruption == "other tab" { other.click("4:3") } else { tab.click(interruption) }
  interrupted = sheet_crops(tab)
  tab.focus(control)
  for _ in 0..2 { tab.key_repeat("right") }
  tab.key_up("right")
  expect sheet_crops(tab) != interrupted and tab.is_disabled("Redo")
  tab.click("Undo")
  expect sheet_crops(tab) == interrupted
}

test "a key that was pressed elsewhere doesn't join the step of its last press" {
  tab = open_tab("/")
  hold(tab, "Vertical crop", "right", 1)
  tab.focus("Copy link")
  tab.key_down("right")
  tab.focus("Vertical crop")
  tab.key_repeat("right")
  tab.key_up("right")
  tab.click("Undo")
  expect sheet_crops(tab)[2] == "1338 × 3164 at 1638, 0"
}

test "Undo keeps 200 steps" {
  set_time_limit(3m)
  tab = open_tab("/")
  tab.focus("Vertical crop")
  for _ in 0..201 { tab.press("right") }
  for _ in 0..200 { tab.press("ctrl+z") }
  expect sheet_crops(tab)[2] == "1338 × 3164 at 1636, 0" and tab.is_disabled("Undo")
}

test "Ctrl+Z undoes an entry while the caret is still in its field" {
  tab = open_tab("/")
  enter(tab, "Zoom", "200")
  tab.press("ctrl+z")
  expect (tab.value("Zoom"), tab.value("Zoom slider")) == ("100", "100")
}

test "from any field, the keys undo what's half typed, and then undo and redo the whole page" {
  set_time_limit(2m)
  tab = open_tab("/")
  expect tab.count(css("input:not([type])")) == entry_for_each_field.size
  for (field, entry) in entry_for_each_field {
    before = figures(tab)
    enter(tab, field, entry)
    after = figures(tab)
    expect after != before
    tab.type(field, "7")
    for (keys, shown) in [("ctrl+z", after), ("ctrl+z", before), ("ctrl+shift+z", after)] {
      tab.press(keys)
      expect figures(tab) == shown
    }
  }
}

// All that the page shows below its masthead, with what's in the fields.
fn figures(tab: BrowserTab) -> Text {
  tab.screen().cut_text("[Copy link]").1 else panic("the masthead ends with that button")
}

test "the scene outlasts a reload, and starting over can be undone" {
  tab = open_tab("/")
  tab.click("Slide to keep it")
  enter(tab, "Frame size", "95.5")
  tab.reload()
  expect tab.value("Frame size") == "95.5" and checks(tab, 2)[0] == "Keeps the region"
  tab.click("Start over")
  expect tab.value("Frame size") == "90"
  tab.click("Undo")
  expect tab.value("Frame size") == "95.5"
}

test "typing that runs on from an entry is undone back to that entry, and no further" {
  tab = open_tab("/")
  tab.focus("Region left")
  for key in ["ctrl+a", "2", "0", "0", "enter", "5"] { tab.press(key) }
  expect tab.value("Region left") == "2005"
  tab.press("ctrl+z")
  expect tab.value("Region left") == "200"
  tab.press("ctrl+z")
  tab.press("tab")
  expect tab.value("Region left") == "2340" and tab.is_disabled("Undo")
}

type Replacement = link_here | link_in_a_new_tab | starting_over

test "however her work is replaced, all of it can be brought back in a later visit" {
  set_time_limit(3m)
  tab = open_tab("/")
  for index, way in [each(Replacement.all), each(Replacement.all)] {
    enter(tab, "Zoom", "{201 + index}")
    address = "/#{pack(Scene.of(page_shots[index]))}"
    match way {
      :link_here => tab.visit(address)
      :link_in_a_new_tab => open_tab(address).close()
      :starting_over => tab.click("Start over")
    }

    expect tab.value("Zoom") != "{201 + index}"
  }

  // Bringing one back replaces her work too.
  enter(tab, "Zoom", "203")
  for zoom in ["201", "202", "203", "201"] {
    tab.reload()
    open_entry(tab, " at {zoom}%")
    expect tab.value("Zoom") == zoom
  }
}

test "two tabs build on each other's changes, and can't undo them" {
  (first, second) = (open_tab("/"), open_tab("/"))
  first.click("2×")
  second.click("4:3")
  expect (first.value("Squeeze"), first.value("Ratio")) == ("2", "4:3")
  expect first.is_disabled("Undo") and second.is_enabled("Undo")
}

test "a saved scene that breaks a rule gives way to the sample" {
  (right, wrong) = each(
    (`"start":2340`, `"start":4600`),
    (`"width":1920`, `"width":1921`),
    (`"id":1`, `"id":0`),
    (`"id":1`, `"id":6`),
  )
  tab = open_tab("/")
  tab.click("2×")
  text = tab.stored(:local, "scene") else ""
  expect text.contains(right)
  tab.store(:local, "scene", text.replace(right, wrong))
  tab.reload()
  expect tab.value("Squeeze") == "1.33" and tab.is_visible(unreadable_notice)
}

const unreadable_notice = "The saved scene couldn't be read."

test "a saved scene that can't be read has a notice, which stays until it's dismissed" {
  tab = open_tab("/")
  expect tab.count(css(".toast")) == 0
  enter(tab, "Zoom", "110")
  tab.store(:local, "scene", (tab.stored(:local, "scene") else "").first_bytes(40))
  tab.reload()
  wait(1m)
  expect tab.value("Zoom") == "100" and tab.is_visible(unreadable_notice)
  expect tab.count(css(".toast")) == 1

  // Neither a new save nor other notices take it away.
  for step in ["2×", "Copy link", "Start over", "4:3", "Copy link", "Start over"] {
    tab.click(step)
  }

  wait(1m)
  expect tab.is_visible(unreadable_notice)
  tab.click("Dismiss")
  wait(1s)
  expect not tab.is_visible(unreadable_notice)
}

test "the notice shows even if a link replaces that scene at once" {
  tab = open_blank_tab()
  tab.store(:local, each("scene", "project"), "damaged")
  tab.visit("/#{pack(Scene.of(page_shots[1]))}")
  expect tab.value("Zoom") == "137.2" and tab.is_visible(unreadable_notice)
}

test "the page still calculates when nothing can be saved" {
  tab = open_tab("/")
  tab.set_storage_full(true)
  tab.click("2×")
  tab.click("4:3")
  expect (tab.value("Squeeze"), tab.value("Ratio")) == ("2", "4:3")
}

type OldForm = save | link | entry | undated_entry

test "a save, a link or an entry from before there were scenes opens with its figures" {
  (tab, written) = (open_blank_tab(), as_once_saved("110.0"))
  form = each(OldForm.all)
  match form {
    :save => tab.store(:local, "project", written)
    :link => {}
    :entry => tab.store(:local, "earlier/1", as_once_set_aside("110.0"))
    :undated_entry => tab.store(:local, "earlier", "[{written}]")
  }

  tab.visit(if form == :link { "/#{codec.base64_url(written)}" } else { "/" })
  if form is :entry | :undated_entry { open_entry(tab, " at 110%") }
  expect sheet_crops(tab)[2] == "1216 × 2876 at 1696, 144" and tab.value("Zoom") == "110"
  expect shot_names(tab) == ["Shot 1"]
}

test "a tab that still runs the one-shot page can't write over a scene" {
  tab = open_blank_tab()
  tab.store(:local, "project", as_once_saved("110.0"))
  tab.visit("/")
  tab.click("2×")
  tab.store(:local, "project", as_once_saved("120.0"))
  expect tab.is_enabled("Undo")
  tab.reload()
  expect (tab.value("Zoom"), tab.value("Squeeze")) == ("110", "2")

  // That old shot isn't her latest work, so it doesn't stand in for a damaged scene.
  tab.store(:local, "scene", "damaged")
  tab.reload()
  expect tab.value("Zoom") == "100" and tab.is_visible(unreadable_notice)
}
