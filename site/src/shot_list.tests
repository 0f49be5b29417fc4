import test_tabs { BrowserTab, css, open_tab, wait }
import ./acting { copy_link, enter, open_desk, open_pair, open_phone }
import ./cases { usual_scene }
import ./fixtures { first_crops, second_crops }
import ./link { pack }
import ./names { Name }
import ./reading { open_name, sheet_crops, sheet_rows, shot_names, shot_row }
import ./scene { Scene, SceneShot }

with test_tabs

fn rows(tab: BrowserTab) -> List<Text> { tab.texts(css(".opener")) }

test "a shot is added as a copy, and then has its own figures" {
  tab = open_tab("/")
  tab.click("Add a shot")
  expect shot_names(tab) == ["Shot 1", "Shot 2"] and open_name(tab) == "Shot 2"
  expect sheet_crops(tab) == first_crops
  tab.type("Camera", "UHD")
  tab.click("None")
  expect sheet_crops(tab) == second_crops and tab.is_visible("Go to 112.5%")
  tab.click(shot_row("Shot 1"))
  expect sheet_crops(tab) == first_crops and tab.is_visible("Go to 124.0%")
  expect rows(tab) == ["Shot 1 Cuts the region: Vertical", "Shot 2 Cuts the region: Vertical"]
}

test "the ratio and a version's size are every shot's" {
  tab = open_pair()
  tab.click("2:1")
  for (name, crop) in [
    ("Shot 1", "4148 × 2758 at 230, 202"),
    ("Shot 2", "3456 × 1728 at 192, 216"),
  ] {
    tab.click(shot_row(name))
    expect sheet_crops(tab)[0] == crop
    row = sheet_rows(tab)[0]
    expect (row.picture, row.side_bars, row.end_bars) == ("1920 × 960", "0, 0", "60, 60")
  }

  tab.click("Undo")
  tab.click(shot_row("Shot 1"))
  tab.click("Edit Square")
  for side in ["Delivery width", "Delivery height"] { tab.type(side, "1600") }
  tab.click("Save")
  expect rows(tab)
    == ["Shot 1 Cuts the region: Vertical", "Shot 2 Cuts the region: Vertical Enlarged: Square"]
}

test "opening up is a shot's own, and a new version is centered in every shot" {
  tab = open_pair()
  tab.click("Open up to the whole recording")
  expect sheet_crops(tab)[2] == "814 × 1446 at 1512, 356"
  expect rows(tab)
    == ["Shot 1 Cuts the region: Vertical", "Shot 2 Cuts the region: Vertical Enlarged: Vertical"]
  tab.click("Remove Square")
  tab.click("Add a version")
  tab.click("Save")
  expect sheet_crops(tab)[2] == "1156 × 1446 at 1342, 356"
  tab.click(shot_row("Shot 1"))
  expect sheet_crops(tab) == [first_crops[0], first_crops[2], "1388 × 2308 at 1610, 428"]
  for _ in 0..2 { tab.click("Undo") }
  expect sheet_crops(tab) == first_crops
  tab.click(shot_row("Shot 2"))
  expect sheet_crops(tab)[1] == second_crops[1]
}

test "the keys open a shot, and Tab gets past the list in two stops" {
  tab = open_tab("/")
  for _ in 0..3 { tab.click("Add a shot") }
  tab.focus(css(".opener[aria-current=true]"))
  for (key, name) in [("up", "Shot 3"), ("home", "Shot 1"), ("up", "Shot 1"), ("down", "Shot 2")] {
    tab.press(key)
    expect open_name(tab) == name and tab.is_focused(css(".opener[aria-current=true]"))
  }

  tab.press("tab")
  expect tab.count(css("#shots :focus")) == 0
  tab.press_in(css(".opener", showing: "Shot 4"), "enter")
  expect open_name(tab) == "Shot 4"
}

test "the list flags just what each shot's own sheet does" {
  set_time_limit(2m)
  sent = usual_scene(each(0, 4), 6)
  tab = open_tab("/#{pack(sent)}")
  listed = rows(tab)
  for index, shot in sent.shots {
    tab.click(shot_row(shot.name))
    lines = sheet_rows(tab)
    var said = List<Text>()
    for flag in ["Cuts the region", "Enlarged"] {
      names = lines.filter(it => it.flags.contains(flag)).map(it => it.name)
      if not names.is_empty() { said.push("{flag}: {names.join(", ")}") }
    }

    wanted = if said.is_empty() { "Nothing cut or enlarged" } else { said.join(" ") }
    expect listed[index] == "{shot.name} {wanted}" and rows(tab) == listed
  }
}

test "the open shot's row follows a drag" {
  tab = open_pair()
  tab.point_at("Vertical crop", 10.0, 10.0)
  tab.pointer_down()
  tab.point_at("Vertical crop", 60.0, 10.0)
  expect rows(tab) == ["Shot 1 Cuts the region: Vertical", "Shot 2 Nothing cut or enlarged"]
  tab.press("escape")
  expect rows(tab)[1] == "Shot 2 Cuts the region: Vertical"
}

test "a name is trimmed, and one that's empty, too long or in use is refused with the reason" {
  tab = open_pair()
  enter(tab, "Shot name", "\u{a0} 007 ")
  tab.click(shot_row("Shot 1"))
  long = "é".repeat(25)
  for (name, reason) in [
    (Text(" 007 "), Text("There's already a shot called 007.")),
    (Text(""), Text("Shot name can't be “”. Enter a name of 1 to 24 characters.")),
    (long, "Shot name can't be “{long}”. Enter a name of 1 to 24 characters."),
  ] {
    enter(tab, "Shot name", name)
    expect tab.is_visible(reason) and tab.value("Shot name") == "Shot 1"
    expect shot_names(tab) == ["Shot 1", "007"]
  }

  tab.click("Add a shot")
  expect shot_names(tab) == ["Shot 1", "Shot 2", "007"]
  enter(tab, "Shot name", "é".repeat(24))
  expect open_name(tab) == "é".repeat(24)
}

test "a shot or a version can take its own name in capitals, which is still the same name" {
  tab = open_desk()
  enter(tab, "Shot name", "SHOT 1")
  tab.click("Add a shot")
  expect shot_names(tab) == ["SHOT 1", "Shot 2"]
  tab.click("Edit Square")
  tab.type("Name", " SQUARE ")
  tab.click("Save")
  expect tab.texts(css(".versions h2")) == ["Widescreen", "SQUARE", "Vertical"]
}

test "a link whose shots' names differ only in case opens, is saved and can be worked on" {
  names: List<Name> = ["Wide", "WIDE"]
  shots = names.map(name => SceneShot { ..scene.sample.shots[0], id: name, name })
  tab = open_desk()
  tab.visit("/#{pack(Scene { ..scene.sample, shots })}")
  tab.reload()
  expect shot_names(tab) == ["Wide", "WIDE"]
  enter(tab, "Zoom", "120")
  expect sheet_crops(tab)[2] == "1116 × 2636 at 1746, 264"
  enter(tab, "Shot name", "wide")
  expect tab.is_visible("There's already a shot called wide.")
  expect shot_names(tab) == ["Wide", "WIDE"]
}

test "a shot stays open as it's moved, by the buttons, a drag or the keys" {
  tab = open_pair()
  tab.click("Add a shot")
  expect tab.is_disabled("Move the shot later")
  for _ in 0..2 { tab.click("Move the shot earlier") }
  expect shot_names(tab) == ["Shot 3", "Shot 1", "Shot 2"]
    and tab.is_disabled("Move the shot earlier")
  tab.click("Move the shot later")
  expect shot_names(tab) == ["Shot 1", "Shot 3", "Shot 2"]
  tab.hover(shot_row("Shot 2"))
  tab.drag("Move Shot 2", shot_row("Shot 1"))
  expect shot_names(tab) == ["Shot 2", "Shot 1", "Shot 3"]
  tab.focus("Move Shot 3")
  for key in ["space", "up", "space"] { tab.press(key) }
  expect shot_names(tab) == ["Shot 2", "Shot 3", "Shot 1"]
  expect open_name(tab) == "Shot 3" and sheet_crops(tab) == second_crops
  tab.click("Undo")
  expect shot_names(tab) == ["Shot 2", "Shot 1", "Shot 3"] and open_name(tab) == "Shot 3"
}

test "a click that slips a few pixels still opens the shot, and isn't taken for a drag" {
  tab = open_pair()
  tab.point_at(shot_row("Shot 1"), 5.0, 5.0)
  tab.pointer_down()
  tab.point_at(shot_row("Shot 1"), 15.0, 7.0)
  tab.pointer_up()
  expect open_name(tab) == "Shot 1"
}

test "removing the open shot opens the next, or the one before if it was last" {
  tab = open_tab("/")
  for _ in 0..3 { tab.click("Add a shot") }
  tab.click(shot_row("Shot 2"))
  tab.click("Move the shot later")
  for name in ["Shot 4", "Shot 3", "Shot 1"] {
    tab.click("Remove the shot")
    expect open_name(tab) == name
  }

  expect shot_names(tab) == ["Shot 1"] and tab.is_disabled("Remove the shot")
}

fn numbered(numbers: [Int]) -> List<Text> { numbers.map(it => "Shot {it}") }

test "a double click on the bin removes one shot and names it, and a later click removes the next" {
  tab = open_desk()
  for _ in 1..6 { tab.click("Add a shot") }
  tab.click(shot_row("Shot 3"))
  tab.double_click("Remove the shot")
  expect shot_names(tab) == numbered([1, 2, 4, 5, 6]) and open_name(tab) == "Shot 4"
  expect tab.is_visible("Removed Shot 3.")
  wait(1s)
  tab.click("Remove the shot")
  expect shot_names(tab) == numbered([1, 2, 5, 6]) and tab.is_visible("Removed Shot 4.")
  for _ in 0..2 { tab.click("Undo") }
  expect shot_names(tab) == numbered([1, 2, 3, 4, 5, 6])
}

test "the bin keeps the focus, so each press of Enter removes a shot" {
  tab = open_tab("/")
  for _ in 0..3 { tab.click("Add a shot") }
  tab.focus("Remove the shot")
  for _ in 0..2 { tab.press("enter") }
  expect shot_names(tab) == numbered([1, 2]) and tab.is_focused("Remove the shot")
  expect tab.is_visible("Removed Shot 4.") and tab.is_visible("Removed Shot 3.")
}

// Both taps come down in one place, whatever is there by the second.
fn double_tap(tab: BrowserTab, target: Str) {
  tab.hover(target)
  (place, whole) = (tab.bounding_box(target), tab.bounding_box(css("html")))
  (x, y) = (place.x + place.width / 2.0 - whole.x, place.y + place.height / 2.0 - whole.y)
  for _ in 0..2 {
    tab.finger_down(css("html"), x, y)
    tab.finger_up()
    wait(150ms)
  }
}

test "a double click or tap on any bin is one removal and no more, in a scene of any length" {
  set_time_limit(3m)
  is_phone = each(false, true)
  tab = if is_phone { open_phone() } else { open_desk() }
  for _ in 1..12 { tab.click("Add a shot") }
  tab.click(shot_row("Shot 7"))
  for bin in List.filled(11, Text("Remove the shot")) + ["Remove Widescreen", "Remove Square"] {
    var shots = shot_names(tab), crops = sheet_crops(tab)
    name = open_name(tab)
    if is_phone { double_tap(tab, bin) } else { tab.double_click(bin) }
    if bin == "Remove the shot" { shots.retain(it => it != name) } else { crops.remove(0) }
    expect shot_names(tab) == shots and sheet_crops(tab) == crops
    if bin == "Remove the shot" { expect tab.is_visible("Removed {name}.") }
    wait(10s)
  }
}

test "an entry goes to the shot that it was typed in, which Undo opens" {
  tab = open_pair()
  tab.click(shot_row("Shot 1"))
  tab.type("Zoom", "110")
  tab.click(shot_row("Shot 2"))
  expect open_name(tab) == "Shot 2" and tab.value("Zoom") == "100"
  tab.click(shot_row("Shot 1"))
  expect sheet_crops(tab)[2] == "1216 × 2876 at 1696, 144"
  tab.click(shot_row("Shot 2"))
  tab.click("Undo")
  expect open_name(tab) == "Shot 1" and tab.value("Zoom") == "100"
  tab.click("Remove the shot")
  expect open_name(tab) == "Shot 2" and tab.is_disabled("Remove the shot")
  tab.click("Undo")
  expect shot_names(tab) == ["Shot 1", "Shot 2"] and open_name(tab) == "Shot 1"
  expect sheet_crops(tab) == first_crops
}

test "Undo and Redo open a shot just when it's the only one that they change or restore" {
  set_time_limit(2m)
  tab = open_tab("/")
  for _ in 0..2 { tab.click("Add a shot") }
  enter(tab, "Shot name", "Last")
  for step in ["Move the shot earlier", "4:3"] { tab.click(step) }

  // The ratio, the move, the name, and the shot's being added, and then the other way.
  for (button, opened) in [
    ("Undo", "Shot 1"), ("Undo", "Shot 1"), ("Undo", "Shot 3"), ("Undo", "Shot 1"),
    ("Redo", "Shot 3"), ("Redo", "Last"), ("Redo", "Shot 1"), ("Redo", "Shot 1"),
  ] {
    tab.click(shot_row("Shot 1"))
    tab.click(button)
    expect open_name(tab) == opened
  }

  expect shot_names(tab) == ["Shot 1", "Last", "Shot 2"] and tab.is_disabled("Redo")
}

test "each tab follows its own open shot through another's changes" {
  set_time_limit(2m)
  first = open_pair()
  second = open_tab("/")
  expect open_name(second) == "Shot 1"
  first.click("Move the shot earlier")
  first.click(shot_row("Shot 1"))
  enter(first, "Shot name", "Wide")
  first.click("Add a shot")
  expect shot_names(second) == ["Shot 2", "Wide", "Shot 1"] and open_name(second) == "Wide"

  // Opening a shot changes nothing for the other tab, which can still undo.
  first.click(shot_row("Wide"))
  second.click(shot_row("Shot 2"))
  expect open_name(first) == "Wide" and first.is_enabled("Undo")
  second.click(shot_row("Wide"))
  first.click("Remove the shot")
  expect open_name(second) == "Shot 1"
  first.click("Undo")
  expect (open_name(first), open_name(second)) == ("Wide", "Shot 1")
}

test "a link, a reload and an earlier scene each bring every shot, and open the first" {
  set_time_limit(2m)
  mine = open_pair()
  address = "/#{copy_link(mine)}"
  check_pair(open_tab(address, browser: "colleague"))

  // The link is to the scene that she has, so nothing is replaced.
  mine.visit(address)
  expect mine.is_disabled("Earlier scenes")
  check_pair(mine)
  mine.reload()
  check_pair(mine)
  mine.click("Start over")
  expect shot_names(mine) == ["Shot 1"] and mine.is_disabled("Start over")
  mine.click("Earlier scenes")
  mine.click(css(".earlier-scene span", text: "Shot 1 · 2 shots"))
  check_pair(mine)
  expect mine.is_disabled("Earlier scenes")
}

// This leaves Shot 2 open.
fn check_pair(tab: BrowserTab) {
  expect shot_names(tab) == ["Shot 1", "Shot 2"] and open_name(tab) == "Shot 1"
  expect sheet_crops(tab) == first_crops
  tab.click(shot_row("Shot 2"))
  expect sheet_crops(tab) == second_crops
}

test "a scene is known by its names and figures, however it came about" {
  tab = open_tab("/")
  for _ in 0..2 {
    tab.click("Add a shot")
    tab.click("Start over")
  }

  tab.click("Add a shot")
  tab.click(shot_row("Shot 1"))
  tab.click("Remove the shot")
  enter(tab, "Shot name", "Shot 1")
  expect tab.is_disabled("Start over")
  tab.click("Earlier scenes")
  expect tab.texts(css(".earlier-scene span")) == ["Shot 1 · 2 shots"]
}

test "what's half typed in a shot that another tab removes never reaches the next one" {
  set_time_limit(2m)
  (field, entry) = each(("Zoom", "150"), ("Frame size", "50"), ("Shot name", "Wide"))
  (first, second) = (open_tab("/"), open_tab("/"))
  first.click("Add a shot")
  first.click(shot_row("Shot 1"))
  second.type(field, entry)
  first.click("Remove the shot")
  second.press("enter")
  expect shot_names(first) == ["Shot 2"] and sheet_crops(first) == first_crops
  expect second.value(field) == first.value(field)
}

test "a drag in a shot that another tab removes never reaches the next one" {
  (first, second) = (open_tab("/"), open_tab("/"))
  first.click("Add a shot")
  first.click(shot_row("Shot 1"))
  handle = each("Vertical crop", "Zoom slider")
  second.point_at(handle, 10.0, 10.0)
  second.pointer_down()
  second.point_at(handle, 30.0, 10.0)
  expect sheet_crops(second) != first_crops
  first.click("Remove the shot")
  second.point_at(handle, 60.0, 10.0)
  second.pointer_up()
  expect sheet_crops(first) == first_crops and sheet_crops(second) == first_crops
}

test "the page says what applies to every shot" {
  tab = open_tab("/")
  expect tab.has_text(css(".shot"), "The ratio applies to every shot.")
  expect tab.has_text(css(".versions"), "sizes, multiples and picture shapes, apply to every shot.")
  tab.click(each("Edit Square", "Add a version"))
  expect tab.has_text(css("dialog"), "This applies to every shot.")
}

test "a hundred shots are the most, and all are shown, handed on, saved and followed" {
  set_time_limit(5m)
  tab = open_desk()
  for _ in 1..100 { tab.click("Add a shot") }
  all = List.filled_by(100, i => "Shot {i + 1}")
  expect shot_names(tab) == all and tab.is_disabled("Add a shot")

  // The list has scrolled to the open shot, and the page hasn't moved.
  (list, row) = (tab.bounding_box(css("#shots")), tab.bounding_box(shot_row("Shot 100")))
  expect list.y <= row.y and row.y + row.height <= list.y + list.height
  picture = tab.bounding_box(css(".stage-well"))
  expect picture.y >= 0.0 and picture.y + picture.height <= 900.0
  expect picture.x >= 0.0 and picture.x + picture.width <= 1440.0

  tab.click("Download CSV")
  expect tab.downloads()[0].text().lines().size == 301
  address = "/#{copy_link(tab)}"
  expect shot_names(open_tab(address, browser: "colleague")) == all
  tab.reload()
  expect shot_names(tab) == all and open_name(tab) == "Shot 1"

  second = open_tab("/")
  second.click(shot_row("Shot 50"))
  tab.click("Remove the shot")
  expect shot_names(second) == all[1..] and open_name(second) == "Shot 50"
}
