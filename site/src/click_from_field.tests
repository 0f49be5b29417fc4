import test_tabs { BrowserTab, css, open_tab, role, wait }
import ./acting { Pointer, open_desk }
import ./fixtures { entry_for_each_field }
import ./reading { copied_fragment, shot_row }

with test_tabs

// Clicks as a person does, so that the page has time to move under the pointer.
fn click_slowly(tab: BrowserTab, target: Str) {
  tab.hover(target)
  tab.pointer_down()
  wait(100ms)
  tab.pointer_up()
}

test "a click on Copy, straight from Zoom, copies the new filter" {
  tab = open_desk(screen: :wide)
  tab.click("Copy code")
  tab.type("Zoom", "110")
  click_slowly(tab, "Copy code")
  expect tab.copied()
    == "crop=1216:2876:1696:144:exact=1,scale=1080:1920,setsar=1,pad=1080:1920:0:0"
  tab.click("Undo")
  expect tab.value("Zoom") == "100" and tab.is_disabled("Undo")
}

test "a click on Download CSV, straight from Squeeze, gives one file with the new figures" {
  tab = open_desk(screen: :wide)
  tab.type("Squeeze", "2")
  click_slowly(tab, "Download CSV")
  expect tab.downloads().size == 1
  file = tab.downloads()[0].text()
  vertical = file.lines()[3].trim()
  expect vertical.starts_with("Shot 1,Vertical,4608,3164,2.00,100.0,1858,0,890,3164,")
  expect vertical.ends_with(`,"Cuts the region, Enlarged"`)
}

test "a click straight from an entry that's refused goes by the figures as they were" {
  tab = open_desk(screen: :wide)
  tab.type("Zoom", "999")
  click_slowly(tab, "Download CSV")
  expect tab.screen().contains("Zoom can't be “999”.") and tab.value("Zoom") == "100"
  expect tab.downloads().size == 1
  expect tab.downloads()[0].text().contains("Vertical,4608,3164,1.33,100.0,1634,0,1338,3164,")
}

// Two browsers that take the same steps, except that only one has Enter pressed after an entry.
data Twins { hasty: BrowserTab, careful: BrowserTab, pointer: Pointer }

fn Twins.new(width: Int, pointer: Pointer) -> Twins {
  (hasty, careful) = (open_tab("/"), open_tab("/", browser: "careful"))
  for tab in [hasty, careful] { tab.resize(width, 1080) }
  Twins { hasty, careful, pointer }
}

fn Twins.check_click(self, field: Str, entry: Str, control: Str) {
  for tab in [@hasty, @careful] {
    tab.type(field, entry)
    if tab == @careful { tab.press("enter") }
    match @pointer {
      :mouse => click_slowly(tab, control)
      :finger => tab.tap(control)
    }
  }

  expect (field, control, outcome(@hasty)) == (field, control, outcome(@careful))
}

fn outcome(tab: BrowserTab) -> (Text?, List<Text>, Text) {
  copied = copied_fragment(tab) else tab.copied()
  (copied, tab.downloads().map(it => it.text()), tab.screen())
}

test "from any field, at any width, she hands on what she would have after Enter" {
  set_time_limit(5m)
  (width, pointer) = each((360, Pointer.finger), (900, Pointer.mouse), (1920, Pointer.mouse))
  twins = Twins(width, pointer)
  for (field, entry) in entry_for_each_field {
    before = twins.hasty.value(field)
    twins.check_click(field, entry, "Copy code")
    twins.check_click(field, before, "Download CSV")
  }
}

// One of each kind on the page, in an order that leaves each with something to do.
const clickable: List<Text> = [
  css(".version-2 .checks button"), "Center", "Slide all", "Add a shot", css(".zoom button"),
  css(".framing label"), "Zoom slider", "Square crop", "Select Widescreen", role(:tab, "Vertical"),
  "Edit Square", "Remove Square", "Undo", "Add a version", "1.5×", "16:9", "Protect a region",
  "Copy code", "Download CSV", "Copy link", "Move the shot earlier", shot_row("Shot 1"),
  "Remove the shot", "Start over", "Earlier scenes", "As recorded",
]

test "any control does straight from a field what it does after Enter" {
  set_time_limit(5m)
  (width, pointer) = each((1920, Pointer.mouse), (390, Pointer.finger))
  twins = Twins(width, pointer)
  for index, control in clickable {
    // The picture's height follows the squeeze, and moves all that's below it.
    twins.check_click("Squeeze", if index % 2 == 0 { "1.6" } else { "1" }, control)
    for tab in [twins.hasty, twins.careful] { tab.press("escape") }
  }
}

test "a button that an entry enables takes the click that comes straight from its field" {
  set_time_limit(2m)
  twins = Twins(1920, :mouse)
  twins.check_click("Squeeze", "2", "Undo")
  twins.check_click("Squeeze", "2", "Start over")

  // Once the zoom is at its limit, this button is disabled until that changes.
  for squeeze in ["1.6", "1"] { twins.check_click("Squeeze", squeeze, css(".zoom button")) }
}

// `tap` refuses a control that's disabled, or that moves.
fn tap_place_of(tab: BrowserTab, target: Str) {
  place = tab.bounding_box(target)
  tab.finger_down(css("html"), place.x + place.width / 2.0, place.y + place.height / 2.0)
  tab.finger_up()
}

test "a tap reaches the slider, or a button that was disabled, though the entry moves it" {
  (control, zoom) = each(("Zoom slider", "225"), ("Go to 124.0%", "103"))
  tab = open_desk(screen: :wide)
  tab.click("Go to 124.0%")
  tab.type("Squeeze", "1.6")
  tap_place_of(tab, control)
  expect (tab.value("Squeeze"), tab.value("Zoom")) == ("1.6", zoom)
  tab.click("Undo")
  expect (tab.value("Squeeze"), tab.value("Zoom")) == ("1.6", "124")
}

test "a button that the entry disables or removes does nothing, and nor does any other" {
  tab = open_desk(screen: :wide)
  tab.click("2×")
  tab.type("Squeeze", "1.33")
  click_slowly(tab, "Start over")
  expect tab.is_disabled("Start over") and tab.is_disabled("Earlier scenes")
  expect tab.count(css(".toast")) == 0
  tab.click("Select Square")
  tab.type("Region left", "2000")
  click_slowly(tab, "Slide to keep it")
  expect tab.texts(css(".ruler[aria-pressed=true]")) == ["Square"]
  tab.click("Undo")
  expect tab.value("Region left") == "2340"
}

test "an entry waits while she types, and a press that slides off a button only takes the entry" {
  tab = open_desk(screen: :wide)
  tab.type("Zoom", "110")
  wait(2s)
  expect tab.value("Zoom slider") == "100"
  button = each("2×", "Start over")
  tab.hover(button)
  tab.pointer_down()
  tab.point_at(button, 0.0, 200.0)
  tab.pointer_up()
  expect (tab.value("Zoom slider"), tab.value("Squeeze")) == ("110", "1.33")
}
