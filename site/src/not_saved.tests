// What the page says and does while the open scene can't be saved.
import json
import random
import test_tabs { BrowserTab, css, open_tab, wait }
import ./acting { begin_removing, enter, open_desk, set_aside_with }
import ./reading { open_name, sheet_crops, shot_names, shot_row }
import ./scene { Scene }
import ./wording { short }

with test_tabs

test "the page still calculates when nothing can be saved" {
  tab = open_tab("/")
  tab.set_storage_full(true)
  tab.click("2×")
  tab.click("4:3")
  expect (tab.value("Squeeze"), tab.value("Ratio")) == ("2", "4:3")
}

test "Not saved shows by Undo at any width, and moves nothing" {
  tab = open_tab("/")
  tab.resize(each(360, 768, 1100, 1440), 900)
  places = tab.bounding_boxes(css(".masthead, .masthead button"))
  tab.set_storage_full(true)
  tab.press_in("Vertical crop", "right")
  expect tab.bounding_boxes(css(".masthead, .masthead button")) == places
  expect tab.bounding_box(css(".badge", text: "Not saved")).overlaps(tab.bounding_box("Undo"))
}

test "the page says Not saved until she makes room, which saves the scene and isn't a step" {
  set_time_limit(2m)
  tab = open_desk()
  enter(tab, "Zoom", "110")
  tab.click("Start over")
  wait(10s)
  expect not tab.is_visible("Not saved")
  tab.set_storage_full(true)
  tab.click("Add a shot")
  tab.click("Dismiss")
  tab.click("Add a shot")
  enter(tab, "Zoom", "120")
  tab.click("2×")
  tab.click("Undo")
  wait(1m)
  expect tab.is_visible("Not saved")

  begin_removing(tab, 1)
  tab.set_storage_full(false)
  tab.click("Remove")
  expect not tab.is_visible("Not saved") and tab.is_enabled("Undo")
  if each(true, false) {
    tab.click("Redo")
    expect tab.value("Squeeze") == "2"
    for _ in 0..2 { tab.click("Undo") }
    expect (tab.value("Squeeze"), tab.value("Zoom")) == ("1.33", "100")
    tab.click("Redo")
  }

  tab.reload()
  tab.click(shot_row("Shot 3"))
  expect shot_names(tab).size == 3 and sheet_crops(tab)[2] == "1116 × 2636 at 1746, 264"
}

test "the last scene to be saved wins, even from a tab that said Not saved" {
  (first, second) = (open_desk(), open_desk())
  first.set_storage_full(true)
  enter(first, "Zoom", "120")
  expect first.is_visible("Not saved")
  first.set_storage_full(false)
  enter(second, "Zoom", "150")
  expect first.value("Zoom") == "120" and first.is_visible("Not saved")
  first.click("2×")
  expect not first.is_visible("Not saved") and second.is_disabled("Undo")
  for tab in [first, second] { expect sheet_crops(tab)[2] == "742 × 2636 at 1932, 264" }
}

type Doing = add_shot | zoom | undo | redo | start_over | remove_entry | other_tab | fill_or_free

// Whether a reload would bring back the shots that the page lists, and the open one's zoom.
fn is_stored(tab: BrowserTab) -> Bool {
  stored = json.try_decode<Scene>(tab.stored(:local, "scene") else "") else return false
  stored.shots.map(it => Text(it.name)) == shot_names(tab)
    and stored.shots.any(it => it.name == open_name(tab) and short(it.zoom) == tab.value("Zoom"))
}

test "whatever she does as the storage fills and empties, the scene is saved or said not to be" {
  set_time_limit(3m)
  (tab, other) = (open_desk(), open_tab("/"))
  for squeeze in ["1.5", "1.6", "1.7", "1.8"] { set_aside_with(tab, squeeze) }
  var rng = random.new(each(1, 2, 3)), is_full = false, done = List<Doing>()
  for step in 0..40 {
    doing = Doing.all[rng.below(Doing.all.size)]
    done.push(doing)
    has_tried_saving = match doing {
      :add_shot => click_if_enabled(tab, "Add a shot")
      :undo => click_if_enabled(tab, "Undo")
      :redo => click_if_enabled(tab, "Redo")
      :start_over => click_if_enabled(tab, "Start over")
      :zoom => {
        enter(tab, "Zoom", "{101 + step}")
        true
      }
      :remove_entry => {
        if tab.is_disabled("Earlier scenes") { continue }
        begin_removing(tab, 1)
        tab.click("Remove")
        true
      }
      :other_tab => {
        if not is_full { enter(other, "Zoom", "{201 + step}") }
        false
      }
      :fill_or_free => {
        is_full = not is_full
        tab.set_storage_full(is_full)
        false
      }
    }

    wait(10s)
    expect (done, is_stored(tab) or tab.is_visible("Not saved")) == (done, true)
    if has_tried_saving and not is_full { expect not tab.is_visible("Not saved") }
  }
}

fn click_if_enabled(tab: BrowserTab, button: Str) -> Bool {
  is_enabled = tab.is_enabled(button)
  if is_enabled { tab.click(button) }
  is_enabled
}
