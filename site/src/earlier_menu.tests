import json
import random
import test_tabs { BrowserTab, css, open_blank_tab, open_tab, wait }
import ./acting { copy_link, drop_still, enter, open_desk, open_entry, open_pair }
import ./cases { page_shots, usual_scene }
import ./fixtures { as_once_saved, as_once_set_aside, first_crops, second_crops }
import ./link { pack }
import ./reading { has_still, open_name, sheet_crops, shot_names, shot_row }
import ./scene { SceneShot, Scene }
import ./sheet { check_download }
import ./wording { short }

with test_tabs

fn set_aside_with(tab: BrowserTab, squeeze: Str) {
  enter(tab, "Squeeze", squeeze)
  tab.click("Start over")
}

fn lines(tab: BrowserTab) -> List<Text> {
  if tab.is_disabled("Earlier scenes") { return [] }

  tab.click("Earlier scenes")
  found = tab.texts(css(".earlier-scene")).map(it => it.replace("\u{202f}", " "))
  tab.press("escape")
  found
}

fn described(zoom: Int) -> Text {
  "Shot 1 · 1 shot 4608 × 3164 at {zoom}%: Widescreen, Square, Vertical"
}

fn open_with_two_old_shots() -> BrowserTab {
  tab = open_blank_tab()
  tab.store(:local, "earlier", "[{as_once_saved("130.0")},{as_once_saved("120.0")}]")
  tab.visit("/")
  tab
}

test "each entry has its local time, and one that's set aside again moves to the top" {
  tab = open_blank_tab()
  tab.set_time_zone("Pacific/Honolulu")
  tab.visit("/")
  set_aside_with(tab, "1.5")
  wait(5s)
  set_aside_with(tab, "1.8")
  line = described(100)
  expect lines(tab) == ["Feb 28, 2027, 11:00:05 PM {line}", "Feb 28, 2027, 11:00:00 PM {line}"]
  open_entry(tab, "11:00:00")
  expect tab.value("Squeeze") == "1.5"
  wait(1h)
  tab.click("Start over")
  tab.reload()
  expect lines(tab) == ["Mar 1, 2027, 12:00:05 AM {line}", "Feb 28, 2027, 11:00:05 PM {line}"]
  expect tab.stored_keys(:local).count(it => it.starts_with("earlier-scene/")) == 2
  open_entry(tab, "12:00:05")
  expect tab.value("Squeeze") == "1.5"

  // That took the place of the sample, which isn't kept.
  expect lines(tab) == ["Feb 28, 2027, 11:00:05 PM {line}"]
}

test "scenes that are set aside within one tick of the clock are still in order" {
  tab = open_tab("/")
  for zoom in 101..=105 {
    enter(tab, "Zoom", "{zoom}")
    tab.click("Start over")
  }

  tab.reload()
  expect lines(tab)
    == [105, 104, 103, 102, 101].map(it => "Mar 1, 2027, 9:00:00 AM {described(it)}")
}

test "entries from before there were times come last, in their old order, and still open" {
  tab = open_with_two_old_shots()
  enter(tab, "Zoom", "110")
  tab.click("Start over")
  expect lines(tab) == ["Mar 1, 2027, 9:00:00 AM {described(110)}", described(130), described(120)]
  for zoom in ["120", "130", "110"] {
    wait(1s)
    open_entry(tab, "at {zoom}%")
    expect tab.value("Zoom") == zoom
  }

  expect lines(tab)
    == ["Mar 1, 2027, 9:00:03 AM {described(130)}", "Mar 1, 2027, 9:00:02 AM {described(120)}"]
}

type Replacement = link_here | link_in_a_new_tab | starting_over

test "however her work is replaced, all of it can be brought back in a later visit" {
  set_time_limit(3m)
  tab = open_tab("/")
  for index, way in [each(Replacement.all), each(Replacement.all)] {
    enter(tab, "Zoom", "{201 + index}")
    address = "/#{pack(Scene.of(page_shots[index]))}"
    match way {
      :link_here => tab.visit(address)
      :link_in_a_new_tab => open_tab(address).close()
      :starting_over => tab.click("Start over")
    }

    expect tab.value("Zoom") != "{201 + index}"
  }

  // Bringing one back replaces her work too.
  enter(tab, "Zoom", "203")
  for zoom in ["201", "202", "203", "201"] {
    tab.reload()
    open_entry(tab, " at {zoom}%")
    expect tab.value("Zoom") == zoom
  }
}

test "a tab loses nothing that another set aside at the same moment" {
  (other, tab) = (open_tab("/", browser: "other"), open_tab("/"))
  set_aside_with(other, "1.5")
  wait(1s)
  for key in other.stored_keys(:local).filter(it => it.starts_with("earlier")) {
    tab.store(:local, key, other.stored(:local, key), is_heard: false)
  }

  set_aside_with(tab, "1.8")
  tab.reload()
  for (time, squeeze) in [("9:00:01", "1.8"), ("9:00:00", "1.5")] {
    open_entry(tab, time)
    expect tab.value("Squeeze") == squeeze
  }
}

test "a saved scene isn't replaced while there's no room to set it aside" {
  tab = open_tab("/")
  tab.click("2×")
  tab.set_storage_full(true)
  if each(true, false) {
    tab.click("Start over")
  } else {
    tab.visit("/#{pack(Scene.of(page_shots[1]))}")
  }

  expect tab.count(css(".toast")) == 1 and tab.has_text(css(".toast"), "no room to set your scene")
  tab.reload()
  expect (tab.value("Squeeze"), tab.value("Zoom")) == ("2", "100")
}

test "in a browser that saves nothing, the list lasts as long as the page" {
  tab = open_tab("/")
  tab.set_storage_full(true)
  set_aside_with(tab, "2")
  expect tab.value("Squeeze") == "1.33"
  open_entry(tab, "at 100%")
  expect tab.value("Squeeze") == "2"
}

fn begin_removing(tab: BrowserTab, position: Int) {
  tab.click("Earlier scenes")
  tab.click(css(".entry:nth-child({position}) [aria-label^=Remove]"))
}

test "an entry is removed once that's confirmed, for good and in every tab" {
  (tab, other) = (open_tab("/"), open_tab("/"))
  set_aside_with(tab, "1.5")
  wait(5s)
  set_aside_with(tab, "1.8")
  both = ["9:00:05", "9:00:00"].map(time => "Mar 1, 2027, {time} AM {described(100)}")
  begin_removing(tab, 1)
  expect tab.has_text(css("dialog"), "9:00:05")
  tab.click("Cancel")
  expect lines(tab) == both and lines(other) == both
  begin_removing(tab, 1)
  tab.click("Remove")
  tab.reload()
  expect lines(tab) == both[1..] and lines(other) == both[1..]
  open_entry(other, "9:00:00")
  expect other.value("Squeeze") == "1.5"
}

test "the page says Not saved until she makes room, which saves the scene and isn't a step" {
  set_time_limit(2m)
  tab = open_desk()
  enter(tab, "Zoom", "110")
  tab.click("Start over")
  wait(10s)
  expect not tab.is_visible("Not saved")
  tab.set_storage_full(true)
  tab.click("Add a shot")
  tab.click("Dismiss")
  tab.click("Add a shot")
  enter(tab, "Zoom", "120")
  tab.click("2×")
  tab.click("Undo")
  wait(1m)
  expect tab.is_visible("Not saved")

  begin_removing(tab, 1)
  tab.set_storage_full(false)
  tab.click("Remove")
  expect not tab.is_visible("Not saved") and tab.is_enabled("Undo")
  if each(true, false) {
    tab.click("Redo")
    expect tab.value("Squeeze") == "2"
    for _ in 0..2 { tab.click("Undo") }
    expect (tab.value("Squeeze"), tab.value("Zoom")) == ("1.33", "100")
    tab.click("Redo")
  }

  tab.reload()
  tab.click(shot_row("Shot 3"))
  expect shot_names(tab).size == 3 and sheet_crops(tab)[2] == "1116 × 2636 at 1746, 264"
}

test "the last scene to be saved wins, even from a tab that said Not saved" {
  (first, second) = (open_desk(), open_desk())
  first.set_storage_full(true)
  enter(first, "Zoom", "120")
  expect first.is_visible("Not saved")
  first.set_storage_full(false)
  enter(second, "Zoom", "150")
  expect first.value("Zoom") == "120" and first.is_visible("Not saved")
  first.click("2×")
  expect not first.is_visible("Not saved") and second.is_disabled("Undo")
  for tab in [first, second] { expect sheet_crops(tab)[2] == "742 × 2636 at 1932, 264" }
}

type Doing = add_shot | zoom | undo | redo | start_over | remove_entry | other_tab | fill_or_free

// Whether a reload would bring back the shots that the page lists, and the open one's zoom.
fn is_stored(tab: BrowserTab) -> Bool {
  stored = json.try_decode<Scene>(tab.stored(:local, "scene") else "") else return false
  stored.shots.map(it => Text(it.name)) == shot_names(tab)
    and stored.shots.any(it => it.name == open_name(tab) and short(it.zoom) == tab.value("Zoom"))
}

test "whatever she does as the storage fills and empties, the scene is saved or said not to be" {
  set_time_limit(3m)
  (tab, other) = (open_desk(), open_tab("/"))
  for squeeze in ["1.5", "1.6", "1.7", "1.8"] { set_aside_with(tab, squeeze) }
  var rng = random.new(each(1, 2, 3)), is_full = false, done = List<Doing>()
  for step in 0..40 {
    doing = Doing.all[rng.below(Doing.all.size)]
    done.push(doing)
    has_tried_saving = match doing {
      :add_shot => click_if_enabled(tab, "Add a shot")
      :undo => click_if_enabled(tab, "Undo")
      :redo => click_if_enabled(tab, "Redo")
      :start_over => click_if_enabled(tab, "Start over")
      :zoom => {
        enter(tab, "Zoom", "{101 + step}")
        true
      }
      :remove_entry => {
        if tab.is_disabled("Earlier scenes") { continue }
        begin_removing(tab, 1)
        tab.click("Remove")
        true
      }
      :other_tab => {
        if not is_full { enter(other, "Zoom", "{201 + step}") }
        false
      }
      :fill_or_free => {
        is_full = not is_full
        tab.set_storage_full(is_full)
        false
      }
    }

    wait(10s)
    expect (done, is_stored(tab) or tab.is_visible("Not saved")) == (done, true)
    if has_tried_saving and not is_full { expect not tab.is_visible("Not saved") }
  }
}

fn click_if_enabled(tab: BrowserTab, button: Str) -> Bool {
  is_enabled = tab.is_enabled(button)
  if is_enabled { tab.click(button) }
  is_enabled
}

test "an old entry can be removed, and doesn't come back if it was set aside again first" {
  tab = open_with_two_old_shots()
  if each(true, false) {
    open_entry(tab, "at 130%")
    tab.click("Start over")
  }

  begin_removing(tab, 1)
  tab.click("Remove")
  tab.reload()
  expect lines(tab) == [described(120)]
}

test "a removal takes just the entry that she was asked about, whatever another tab has added" {
  (tab, other) = (open_with_two_old_shots(), open_tab("/"))
  tab.press_in("Earlier scenes", "enter")
  for key in ["down", "enter"] { tab.press(key) }
  set_aside_with(other, "1.5")
  tab.click("Remove")
  left: List<Text> = ["Mar 1, 2027, 9:00:00 AM {described(100)}", described(120)]
  expect lines(tab) == left and lines(other) == left
}

test "damage to the list has a notice that stays, and costs no other entry" {
  notice = "The list of earlier scenes couldn't be read in full, so some are missing from it."
  tab = open_with_two_old_shots()
  set_aside_with(tab, "1.5")
  dated = tab.stored_keys(:local).filter(it => it.starts_with("earlier-scene/"))[0]
  (key, left): (Text, Int) = if each(true, false) { ("earlier", 1) } else { (dated, 2) }
  damaged = Text((tab.stored(:local, key) else "").first_bytes(40))
  tab.store(:local, key, damaged)
  tab.reload()
  wait(1m)
  expect tab.is_visible(notice) and tab.count(css(".toast")) == 1 and lines(tab).size == left

  set_aside_with(tab, "1.8")
  expect tab.is_visible(notice)
  tab.reload()
  expect not tab.is_visible(notice) and lines(tab).size == left + 1
  expect tab.stored(:local, "unread/{key}") == damaged
}

test "a dated entry from before there were scenes keeps its time, and is listed and removed as one" {
  tab = open_blank_tab()
  tab.store(:local, "earlier/1", as_once_set_aside("110.0"))
  tab.visit("/")
  expect lines(tab) == ["Jan 8, 2027, 10:00:00 AM {described(110)}"]
  if each(true, false) {
    enter(tab, "Zoom", "110")
    tab.click("Start over")
    expect lines(tab) == ["Mar 1, 2027, 9:00:00 AM {described(110)}"]
  }

  begin_removing(tab, 1)
  tab.click("Remove")
  tab.reload()
  expect lines(tab) == []
}

// This is of the latest entry.
fn add_its_shots(tab: BrowserTab) {
  tab.click("Earlier scenes")
  tab.click(css(".entry:first-child .add-shots", text: "Add its shots"))
}

const vertical_at_110 = "1216 × 2876 at 1696, 144"

test "an entry's shots go at the end as they were left, and the entry stays" {
  set_time_limit(2m)
  tab = open_pair()
  tab.click("Start over")
  enter(tab, "Zoom", "110")
  entries = lines(tab)
  wait(1m)
  add_its_shots(tab)
  expect tab.is_visible("Added 2 shots.")
  expect shot_names(tab) == ["Shot 1", "Shot 1 (2)", "Shot 2"] and open_name(tab) == "Shot 1 (2)"
  expect sheet_crops(tab) == first_crops
  tab.click(shot_row("Shot 2"))
  expect sheet_crops(tab) == second_crops
  tab.click(shot_row("Shot 1"))
  expect sheet_crops(tab)[2] == vertical_at_110
  wait(1m)
  tab.click("Download CSV")
  expect tab.downloads()[0].text().lines().size == 1 + 9
  expect entries.size == 1 and lines(tab) == entries
}

test "each addition is one step of Undo, and is saved" {
  set_time_limit(2m)
  tab = open_pair()
  tab.click("Start over")
  enter(tab, "Zoom", "110")
  for _ in 0..2 { add_its_shots(tab) }
  all: List<Text> = ["Shot 1", "Shot 1 (2)", "Shot 2", "Shot 1 (3)", "Shot 2 (2)"]
  expect shot_names(tab) == all and open_name(tab) == "Shot 1 (3)"
  tab.click("Undo")
  expect shot_names(tab) == all[..3]
  tab.click("Undo")
  expect shot_names(tab) == ["Shot 1"] and tab.value("Zoom") == "110"
  for _ in 0..2 { tab.click("Redo") }
  tab.reload()
  expect shot_names(tab) == all
}

test "a colleague's half comes by a link, with the crops where they were slid" {
  set_time_limit(2m)
  theirs = open_tab("/", browser: "colleague")
  enter(theirs, "Shot name", "14B")
  enter(theirs, "Region left", "3600")
  theirs.click("Slide all")
  address = "/#{copy_link(theirs)}"
  tab = open_pair()
  tab.visit(address)
  open_entry(tab, "2 shots")
  add_its_shots(tab)
  expect tab.is_visible("Added 1 shot.") and shot_names(tab) == ["Shot 1", "Shot 2", "14B"]
  expect sheet_crops(tab)
    == ["4148 × 2308 at 332, 428", "1736 × 2308 at 2744, 428", "1338 × 3164 at 3142, 0"]
  expect tab.texts(css(".opener"))[2] == "14B Nothing cut or enlarged"
}

test "the keys add a shot with all that's its own, and with no still" {
  set_time_limit(2m)
  tab = open_tab("/")
  drop_still(tab)
  for (field, text) in [("Shot name", "Close"), ("Zoom", "130"), ("Frame size", "100")] {
    enter(tab, field, text)
  }

  tab.type("Crop in multiples of", "8 px")
  for button in ["Protect a region", "Open up to the whole recording", "Start over"] {
    tab.click(button)
  }

  drop_still(tab)
  tab.press_in("Earlier scenes", "enter")
  for key in ["down", "down", "enter"] { tab.press(key) }
  expect sheet_crops(tab)
    == ["3544 × 1976 at 528, 592", "1488 × 1976 at 1880, 592", "832 × 1976 at 1888, 592"]
  expect tab.texts(css(".opener"))[1] == "Close Enlarged: Vertical"
  expect not has_still(tab) and tab.is_focused("Earlier scenes")
  tab.click(shot_row("Shot 1"))
  expect has_still(tab)
}

test "a name that's taken, in any case, gets a number and is cut to fit" {
  tab = open_tab("/")
  enter(tab, "Shot name", "SHOT 1")
  for is_hers in [false, true] {
    tab.click("Add a shot")
    enter(tab, "Shot name", "Kitchen wide, take three")
    if not is_hers { tab.click("Start over") }
  }

  add_its_shots(tab)
  expect shot_names(tab)
    == ["Shot 1", "Kitchen wide, take three", "SHOT 1 (2)", "Kitchen wide, take t (2)"]
}

test "shots that would make more than a hundred are refused, which isn't a step" {
  set_time_limit(5m)
  tab = open_pair()
  tab.click("Start over")
  for _ in 1..99 { tab.click("Add a shot") }
  hers = List.filled_by(99, i => "Shot {i + 1}")
  add_its_shots(tab)
  expect tab.is_visible("Nothing was added. That would make 101 shots, and a scene can have 100.")
  expect shot_names(tab) == hers and open_name(tab) == "Shot 99"
  tab.click("Undo")
  expect shot_names(tab) == hers[..98]
  add_its_shots(tab)
  expect shot_names(tab) == hers[..98].list() + ["Shot 1 (2)", "Shot 2 (2)"]
}

test "an entry from before there were scenes is added in every tab, and opened in just the one" {
  first = open_blank_tab()
  first.store(:local, "earlier", "[{as_once_saved("110.0")}]")
  first.visit("/")
  second = open_tab("/")
  add_its_shots(first)
  expect shot_names(first) == ["Shot 1", "Shot 1 (2)"] and shot_names(second) == shot_names(first)
  expect (open_name(first), open_name(second)) == ("Shot 1 (2)", "Shot 1")
  second.click(shot_row("Shot 1 (2)"))
  expect sheet_crops(first)[2] == vertical_at_110 and sheet_crops(second)[2] == vertical_at_110
}

test "shots that need another ratio or version are refused with what they need, until she has it" {
  set_time_limit(2m)
  (change, need) = each(
    ("2:1", "a ratio of 2.39:1"),
    ("Remove Square", "Square as it was: 1080 × 1080, “Fills the screen”, in multiples of 2"),
  )
  tab = open_pair()
  for button in ["Start over", change] { tab.click(button) }
  crops = sheet_crops(tab)
  add_its_shots(tab)
  expect tab.is_visible("Nothing was added. To keep their figures, those shots need {need}.")
  expect shot_names(tab) == ["Shot 1"] and sheet_crops(tab) == crops
  tab.click("Undo")
  add_its_shots(tab)
  expect shot_names(tab).size == 3 and sheet_crops(tab) == first_crops
}

test "each version's framing follows it to its place among hers, and her other versions are centered" {
  set_time_limit(2m)
  tab = open_pair()
  for button in ["Start over", "Remove Square", "Add a version", "Save", "Add a version"] {
    tab.click(button)
  }

  tab.type("Usual sizes", "Square, 1080 × 1080")
  tab.click("Save")
  add_its_shots(tab)
  expect tab.is_visible(
    "Added 2 shots. Any version that the earlier scene didn't have starts centered."
  )
  expect sheet_crops(tab)
    == [first_crops[0], first_crops[2], "1388 × 2308 at 1610, 428", first_crops[1]]
}

test "the largest entry that fits is added whole, and handed on with its figures" {
  set_time_limit(3m)
  (hers, theirs) = (usual_scene(0, 1), usual_scene(0, 99))
  expect theirs.versions.size == 6
  tab = open_tab("/#{pack(theirs)}")
  tab.visit("/#{pack(hers)}")
  add_its_shots(tab)
  expect tab.is_visible("Added 99 shots.")

  first = SceneShot { ..theirs.shots[0], id: "added", name: "Scope, 2K 0 (2)" }
  whole = Scene { ..hers, shots: hers.shots + [first] + theirs.shots[1..] }
  tab.reload()
  tab.click("Download CSV")
  check_download(tab.downloads()[0].text(), whole)
}
