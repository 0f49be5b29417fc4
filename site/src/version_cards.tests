import test_tabs { css, open_tab }
import ./acting { enter }
import ./geometry { Rect }
import ./reading { checks, drawn, percentage }

with test_tabs

test "each card says what's kept, what's enlarged and what's stretched" {
  tab = open_tab("/")
  expect checks(tab, 0) == ["Keeps the region", "Not enlarged", "0.095% taller, from rounding"]

  // 1736 × 1.33 is 2308.88, where a true square would have 2308.
  expect checks(tab, 1) == ["Keeps the region", "Not enlarged", "0.039% taller, from rounding"]

  // 1338 × 1.33 is 1779.54, where 9:16 would have 1779.75.
  expect checks(tab, 2)
    == ["Cuts the region by 248 px on the right", "Not enlarged", "0.012% wider, from rounding"]
  expect tab.count(css(".cut-region")) == 1 and tab.count(css(".version-2 .cut-region")) == 1
}

test "a crop with no pixel of the region misses it, with the same alarm, flag and rescue" {
  tab = open_tab("/")
  enter(tab, "Region left", "3600")
  expect [0, 1, 2].map(id => checks(tab, id)[0]) == [
    "Cuts the region by 102 px on the right",
    "Misses the whole region",
    "Misses the whole region",
  ]
  expect tab.texts(css(".alarm button")) == List.filled(3, "Slide to keep it")
  expect tab.texts(css(".sheet .flags")) == List.filled(3, "Cuts the region")
  tab.click("Download CSV")
  expect tab.downloads()[0].text().lines().count(it => it.trim().ends_with(",Cuts the region")) == 3
  tab.click(css(".version-2 .alarm button"))
  expect checks(tab, 2)[0] == "Keeps the region"
}

test "one shared pixel, on any side, makes a miss a cut" {
  tab = open_tab("/")

  // Vertical runs from 1634 to 2972 across, and Widescreen from 428 to 2736 down.
  enter(tab, "Region height", "400")
  for (id, field, missed, grazed, cut) in [
    (2, "Region left", "2972", "2971", "879 px on the right"),
    (2, "Region left", "754", "755", "879 px on the left"),
    (0, "Region top", "28", "29", "399 px at the top"),
    (0, "Region top", "2736", "2735", "399 px at the bottom"),
  ] {
    enter(tab, field, missed)
    expect checks(tab, id)[0] == "Misses the whole region"
    enter(tab, field, grazed)
    expect checks(tab, id)[0] == "Cuts the region by {cut}"
  }
}

test "a preview shows its crop, between its bars" {
  tab = open_tab("/")
  expect drawn(tab, ".version-0 .picture", width: 1920, height: 1080) == Rect(0, 138, 1920, 804)
  style = tab.attribute(css(".version-1 .recording"), "style") else ""
  in_pixels = [("left", 17.36), ("width", 17.36), ("top", 23.08), ("height", 23.08)].map(
    ((property, scale)) => (percentage(style, property) * scale).round()
  )
  expect in_pixels == [-1756.0, 4608.0, -428.0, 3164.0]
}

test "sliding clears the flag, and centering brings it back" {
  tab = open_tab("/")
  expect tab.is_disabled("Center")
  tab.click("Slide to keep it")
  expect checks(tab, 2)[0] == "Keeps the region"
  expect drawn(tab, ".outline.version-2") == Rect(1882, 0, 1338, 3164)
  tab.click("Center")
  expect checks(tab, 2)[0] == "Cuts the region by 248 px on the right"
}

test "where sliding isn't enough, the card offers the zoom that is" {
  tab = open_tab("/")
  tab.click("Open up to the whole recording")
  enter(tab, "Region width", "1100")

  // The crop is 976.1 wide at 100%, and rounds to 1100 from 1099.
  tab.click("Zoom out to 88.8%")
  expect checks(tab, 2)[0] == "Keeps the region"
  expect drawn(tab, ".outline.version-2") == Rect(2340, 282, 1100, 2600)
}

test "a region that's too wide for any zoom can be kept with bars" {
  tab = open_tab("/")
  enter(tab, "Region left", "1500")
  enter(tab, "Region width", "1700")
  expect checks(tab, 2)[..2] == [
    "Cuts the region by 134 px on the left, 228 px on the right",
    "No zoom or move can keep it all.",
  ]
  tab.type("Picture shape", "4:5, with bars")
  expect checks(tab, 2)[0] == "Keeps the region"
  expect drawn(tab, ".version-2 .picture", width: 1080, height: 1920) == Rect(0, 284, 1080, 1350)
}

test "an enlargement gives its factor and its direction" {
  tab = open_tab("/")
  tab.click("Open up to the whole recording")
  expect checks(tab, 2)[1] == "Enlarged ×1.1066 across"
  enter(tab, "Frame size", "45")
  expect checks(tab, 2).has("Enlarged ×2.2131 across, ×1.6638 down")
}

test "the controls are for the selected version alone" {
  tab = open_tab("/")
  tab.click("Select Square")
  expect not tab.is_checked("Open up to the whole recording")
  tab.click("Center")
  expect drawn(tab, ".outline.version-1").across.start == 1436
  expect checks(tab, 1)[0] == "Cuts the region by 48 px on the right"
}

test "with no region, nothing is flagged or said to be kept" {
  tab = open_tab("/")
  tab.click("Protect a region")
  expect checks(tab, 2) == ["Not enlarged", "0.012% wider, from rounding"]
}

test "a cut above and below is measured, and the preview marks the region" {
  tab = open_tab("/")
  enter(tab, "Region top", "400")
  enter(tab, "Region height", "2400")
  expect checks(tab, 0)[0] == "Cuts the region by 28 px at the top, 64 px at the bottom"
  expect drawn(tab, ".version-0 .cut-region") == Rect(2340, 400, 880, 2400)
}

test "each picture shape has the proportions that its name gives" {
  tab = open_tab("/")
  for (shape, picture) in [
    ("Whole frame, with bars", Rect(0, 734, 1080, 452)),
    ("16:9, with bars", Rect(0, 656, 1080, 608)),
    ("4:3, with bars", Rect(0, 554, 1080, 810)),
    ("1:1, with bars", Rect(0, 420, 1080, 1080)),
    ("Fills the screen", Rect(0, 0, 1080, 1920)),
  ] {
    tab.type("Picture shape", shape)
    expect drawn(tab, ".version-2 .picture", width: 1080, height: 1920) == picture
  }
}
