// Helpers that read the page back, for the page tests.
import test_tabs { BrowserTab, css }
import ./geometry { Rect }

// What a version's card says of it.
pub fn checks(tab: BrowserTab, id: Int) -> List<Text> {
  tab.texts(css(".version-{id} .checks p")).map(text => text.replace("\u{a0}", " "))
}

// Where an Overlay is drawn, in the pixels of an image of this size.
pub fn drawn(tab: BrowserTab, selector: Str, width: Int = 4608, height: Int = 3164) -> Rect {
  style = tab.attribute(css(selector), "style") else panic("it should have a style")
  Rect(
    pixels(style, "left", width),
    pixels(style, "top", height),
    pixels(style, "width", width),
    pixels(style, "height", height),
  )
}

fn pixels(style: Str, property: Str, whole: Int) -> Int {
  (percentage(style, property) * F64(whole) / 100.0).round().to_int() else panic("it's finite")
}

pub fn percentage(style: Str, property: Str) -> F64 {
  for declaration in style.split(';') {
    number = declaration.trim().strip_prefix("{property}:") else continue
    return number.trim().strip_suffix("%")?.to_float() else panic("{property} isn't a percentage")
  }

  panic("there's no {property} in {style}")
}

// Each version's crop in the open shot: its size, and then its left and top.
pub fn sheet_crops(tab: BrowserTab) -> List<Text> {
  tab.texts(css(".sheet tbody td")).chunks(10).map(row => "{row[1]} at {row[2]}")
}

pub fn shot_names(tab: BrowserTab) -> List<Text> { tab.texts(css(".opener strong")) }

pub fn open_name(tab: BrowserTab) -> Text {
  tab.texts(css(".opener[aria-current=true] strong")).join("")
}

// A shot's row in the list.
pub fn shot_row(name: Str) -> Text { css(".opener strong", text: name) }

pub fn has_still(tab: BrowserTab) -> Bool { tab.count(css("img.footage")) > 0 }
