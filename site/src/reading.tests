// Helpers that read the page back, for the page tests.
import test_tabs { BrowserTab, css }
import ./geometry { Rect }

// What a version's card says of it.
pub fn checks(tab: BrowserTab, id: Int) -> List<Text> {
  tab.texts(css(".version-{id} .checks p")).map(text => text.replace("\u{a0}", " "))
}

// Where an Overlay is drawn, in the pixels of an image of this size.
pub fn drawn(tab: BrowserTab, selector: Str, width: Int = 4608, height: Int = 3164) -> Rect {
  style = tab.attribute(css(selector), "style") else panic("it should have a style")
  Rect(
    pixels(style, "left", width),
    pixels(style, "top", height),
    pixels(style, "width", width),
    pixels(style, "height", height),
  )
}

fn pixels(style: Str, property: Str, whole: Int) -> Int {
  (percentage(style, property) * F64(whole) / 100.0).round().to_int() else panic("it's finite")
}

pub fn percentage(style: Str, property: Str) -> F64 {
  for declaration in style.split(';') {
    number = declaration.trim().strip_prefix("{property}:") else continue
    return number.trim().strip_suffix("%")?.to_float() else panic("{property} isn't a percentage")
  }

  panic("there's no {property} in {style}")
}

// The text of the sheet's cells, a row at a time.
pub fn sheet_cells(tab: BrowserTab) -> List<List<Text>> {
  tab.texts(css(".sheet tbody td")).chunks(10).map(row => row.list())
}

pub data SheetRow {
  name: Text,
  crop: Text,
  corner: Text,
  scale: Text,
  picture: Text,
  side_bars: Text,
  end_bars: Text,
  delivery: Text,
  stretch: Text,
  flags: Text,
}

pub fn sheet_rows(tab: BrowserTab) -> List<SheetRow> {
  sheet_cells(tab).map(cells => {
    [name, crop, corner, scale, picture, side_bars, end_bars, delivery, stretch, flags] =
      cells else panic("there are ten columns")
    SheetRow { name, crop, corner, scale, picture, side_bars, end_bars, delivery, stretch, flags }
  })
}

// Each version's crop in the open shot: its size, and then its left and top.
pub fn sheet_crops(tab: BrowserTab) -> List<Text> {
  sheet_rows(tab).map(row => "{row.crop} at {row.corner}")
}

// What follows the "#" in the link that's been copied. Each browser has a host of its own, so the
// rest is no use to another.
pub fn copied_fragment(tab: BrowserTab) -> Text? { Text(try (try tab.copied()).cut('#').1) }

pub fn shot_names(tab: BrowserTab) -> List<Text> { tab.texts(css(".opener strong")) }

pub fn open_name(tab: BrowserTab) -> Text {
  tab.texts(css(".opener[aria-current=true] strong")).join("")
}

// A shot's row in the list.
pub fn shot_row(name: Str) -> Text { css(".opener strong", text: name) }

pub fn has_still(tab: BrowserTab) -> Bool { tab.count(css("img.footage")) > 0 }
