// Helpers that read the page back, for the page tests.
import codec
import test_tabs { BrowserTab, becomes_true, css, open_blank_tab, open_tab }
import ./geometry { Rect }

pub const odd_warning = "FFmpeg may round an odd picture or bar. A multiple of 2 avoids that."

pub const entry_for_each_field = [
  ("Shot name", "12A"),
  ("Recorded width", "4000"),
  ("Recorded height", "3000"),
  ("Squeeze", "1,5x"),
  ("Ratio", "1.66"),
  ("Frame size", "80"),
  ("Region left", "2000"),
  ("Region top", "1000"),
  ("Region width", "500"),
  ("Region height", "400"),
  ("Zoom", "150"),
]

pub fn open_desk() -> BrowserTab {
  tab = open_tab("/")
  tab.resize(1440, 900)
  tab
}

pub fn open_phone() -> BrowserTab {
  tab = open_blank_tab()
  tab.add_touch_screen()
  tab.resize(390, 800)
  tab.visit("/")
  tab
}

pub fn enter(tab: BrowserTab, field: Str, text: Str) {
  tab.type(field, text)
  tab.press("enter")
}

// What a version's card says of it.
pub fn checks(tab: BrowserTab, id: Int) -> List<Text> {
  tab.texts(css(".version-{id} .checks p")).map(text => text.replace("\u{a0}", " "))
}

// Where an Overlay is drawn, in the pixels of an image of this size.
pub fn drawn(tab: BrowserTab, selector: Str, width: Int = 4608, height: Int = 3164) -> Rect {
  style = tab.attribute(css(selector), "style") else panic("it should have a style")
  Rect(
    pixels(style, "left", width),
    pixels(style, "top", height),
    pixels(style, "width", width),
    pixels(style, "height", height),
  )
}

fn pixels(style: Str, property: Str, whole: Int) -> Int {
  (percentage(style, property) * F64(whole) / 100.0).round().to_int() else panic("it's finite")
}

pub fn percentage(style: Str, property: Str) -> F64 {
  for declaration in style.split(';') {
    number = declaration.trim().strip_prefix("{property}:") else continue
    return number.trim().strip_suffix("%")?.to_float() else panic("{property} isn't a percentage")
  }

  panic("there's no {property} in {style}")
}

// Each version's crop in the open shot: its size, and then its left and top.
pub fn sheet_crops(tab: BrowserTab) -> List<Text> {
  tab.texts(css(".sheet tbody td")).chunks(10).map(row => "{row[1]} at {row[2]}")
}

// The sample at another zoom, as the page saved it before there were scenes.
pub fn as_once_saved(zoom: Str) -> Text {
  [
    `{"shot":{"recorded":{"width":4608,"height":3164},"squeeze":1.33,`,
    `"frame_aspect":{"across":2390,"down":1000},"frame_coverage":90.0,"crop_multiple":2,`,
    `"region":{"across":{"start":2340,"length":880},"down":{"start":1130,"length":620}},`,
    `"is_protecting":true,"zoom":ZOOM},"versions":[`,
    `{"id":0,"name":"Widescreen","delivery":{"width":1920,"height":1080},"multiple":2,`,
    `"picture":"intended","is_opened_up":false,"pan":{"across":0,"down":0}},`,
    `{"id":1,"name":"Square","delivery":{"width":1080,"height":1080},"multiple":2,`,
    `"picture":"full","is_opened_up":false,"pan":{"across":320,"down":0}},`,
    `{"id":2,"name":"Vertical","delivery":{"width":1080,"height":1920},"multiple":2,`,
    `"picture":"full","is_opened_up":true,"pan":{"across":0,"down":0}}]}`,
  ].join("").replace("ZOOM", zoom)
}

pub fn shot_names(tab: BrowserTab) -> List<Text> { tab.texts(css(".opener strong")) }

pub fn open_name(tab: BrowserTab) -> Text {
  tab.texts(css(".opener[aria-current=true] strong")).join("")
}

// A shot's row in the list.
pub fn shot_row(name: Str) -> Text { css(".opener strong", text: name) }

// The sample, and then Shot 2, which is open. It's UHD, with no squeeze.
pub fn open_pair() -> BrowserTab {
  tab = open_tab("/")
  tab.click("Add a shot")
  enter(tab, "Recorded width", "3840")
  enter(tab, "Recorded height", "2160")
  tab.click("None")
  tab
}

pub const first_crops: List<Text> = [
  "4148 × 2308 at 230, 428",
  "1736 × 2308 at 1756, 428",
  "1338 × 3164 at 1634, 0",
]

pub const second_crops: List<Text> = [
  "3456 × 1446 at 192, 356",
  "1446 × 1446 at 1462, 356",
  "1216 × 2160 at 1312, 0",
]

// A white PNG of 64 × 32.
pub const white_png = "iVBORw0KGgoAAAANSUhEUgAAAEAAAAAgAQAAAACK5kMpAAAAEElEQVR42mP4DwUMowxsDAB5gf8BCzqC0wAAAABJRU5ErkJggg=="

pub fn drop(tab: BrowserTab, name: Str, contents: [u8]) {
  tab.add_file(name, "image/png", contents)
  tab.drop_files(css(".stage"), [name])
}

pub fn has_still(tab: BrowserTab) -> Bool { tab.count(css("img.footage")) > 0 }

pub fn drop_still(tab: BrowserTab) {
  drop(tab, "still.png", codec.from_base64(white_png) else [])
  expect becomes_true(5s, () => has_still(tab))
}
