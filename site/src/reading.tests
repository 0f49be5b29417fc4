// Helpers that read the page back, for the page tests.
import test_tabs { BrowserTab, css }
import ./geometry { Rect }

pub const odd_warning = "FFmpeg may round an odd picture or bar. A multiple of 2 avoids that."

pub const entry_for_each_field = [
  ("Recorded width", "4000"),
  ("Recorded height", "3000"),
  ("Squeeze", "1,5x"),
  ("Ratio", "1.66"),
  ("Frame size", "80"),
  ("Region left", "2000"),
  ("Region top", "1000"),
  ("Region width", "500"),
  ("Region height", "400"),
  ("Zoom", "150"),
]

pub fn enter(tab: BrowserTab, field: Str, text: Str) {
  tab.type(field, text)
  tab.press("enter")
}

// What a version's card says of it.
pub fn checks(tab: BrowserTab, id: Int) -> List<Text> {
  tab.texts(css(".version-{id} .checks p")).map(text => text.replace("\u{a0}", " "))
}

// Where an Overlay is drawn, in the pixels of an image of this size.
pub fn drawn(tab: BrowserTab, selector: Str, width: Int = 4608, height: Int = 3164) -> Rect {
  style = tab.attribute(css(selector), "style") else panic("it should have a style")
  Rect(
    pixels(style, "left", width),
    pixels(style, "top", height),
    pixels(style, "width", width),
    pixels(style, "height", height),
  )
}

fn pixels(style: Str, property: Str, whole: Int) -> Int {
  (percentage(style, property) * F64(whole) / 100.0).round().to_int() else panic("it's finite")
}

pub fn percentage(style: Str, property: Str) -> F64 {
  for declaration in style.split(';') {
    number = declaration.trim().strip_prefix("{property}:") else continue
    return number.trim().strip_suffix("%")?.to_float() else panic("{property} isn't a percentage")
  }

  panic("there's no {property} in {style}")
}
