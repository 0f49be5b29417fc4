// Text and figures that several page tests share.

pub const odd_warning = "FFmpeg may round an odd picture or bar. A multiple of 2 avoids that."

pub const unreadable_notice = "The saved scene couldn't be read."

pub const entry_for_each_field = [
  ("Shot name", "12A"),
  ("Recorded width", "4000"),
  ("Recorded height", "3000"),
  ("Squeeze", "1,5x"),
  ("Ratio", "1.66"),
  ("Frame size", "80"),
  ("Region left", "2000"),
  ("Region top", "1000"),
  ("Region width", "500"),
  ("Region height", "400"),
  ("Zoom", "150"),
]

// The sheet's crops for the sample, and then for the second shot of `open_pair`.
pub const first_crops: List<Text> = [
  "4148 × 2308 at 230, 428",
  "1736 × 2308 at 1756, 428",
  "1338 × 3164 at 1634, 0",
]

pub const second_crops: List<Text> = [
  "3456 × 1446 at 192, 356",
  "1446 × 1446 at 1462, 356",
  "1216 × 2160 at 1312, 0",
]

// A white PNG of 64 × 32.
pub const white_png = "iVBORw0KGgoAAAANSUhEUgAAAEAAAAAgAQAAAACK5kMpAAAAEElEQVR42mP4DwUMowxsDAB5gf8BCzqC0wAAAABJRU5ErkJggg=="

// The sample at another zoom, as the page saved it before there were scenes.
pub fn as_once_saved(zoom: Str) -> Text {
  [
    `{"shot":{"recorded":{"width":4608,"height":3164},"squeeze":1.33,`,
    `"frame_aspect":{"across":2390,"down":1000},"frame_coverage":90.0,"crop_multiple":2,`,
    `"region":{"across":{"start":2340,"length":880},"down":{"start":1130,"length":620}},`,
    `"is_protecting":true,"zoom":ZOOM},"versions":[`,
    `{"id":0,"name":"Widescreen","delivery":{"width":1920,"height":1080},"multiple":2,`,
    `"picture":"intended","is_opened_up":false,"pan":{"across":0,"down":0}},`,
    `{"id":1,"name":"Square","delivery":{"width":1080,"height":1080},"multiple":2,`,
    `"picture":"full","is_opened_up":false,"pan":{"across":320,"down":0}},`,
    `{"id":2,"name":"Vertical","delivery":{"width":1080,"height":1920},"multiple":2,`,
    `"picture":"full","is_opened_up":true,"pan":{"across":0,"down":0}}]}`,
  ].join("").replace("ZOOM", zoom)
}

// That shot as an earlier scene, once entries had times but before there were scenes.
pub fn as_once_set_aside(zoom: Str) -> Text {
  "\{\"project\":{as_once_saved(zoom)},\"set_aside_at\":\"2027-01-08T10:00:00Z\"}"
}
