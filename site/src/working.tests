import test_tabs { BrowserTab, css, open_tab, role }
import ./acting { enter, open_desk }
import ./fixtures { odd_warning }
import ./reading { checks, sheet_crops }

with test_tabs

fn step(tab: BrowserTab, number: Int) -> List<Text> {
  tab.texts(css(".step:nth-child({number}) p"))
}

test "the working follows a version from the recording to its bars" {
  tab = open_tab("/")
  tab.click(role(:tab, "Widescreen"))
  enter(tab, "Zoom", "110")
  expect step(tab, 1)[..2] == ["6128.64 × 3164", "4608 × 1.33 = 6128.64"]
  expect step(tab, 2)
    == ["4148 × 2308", "Left 230, top 428", "It's 90% of the largest 2.39:1 frame that fits."]

  // 4148 ÷ 1.1 is 3770.9, and 2308 ÷ 1.1 is 2098.2.
  expect step(tab, 3) == [
    "3770 × 2098",
    "Left 418, top 532",
    "It's cut from the frame at 110% zoom, in multiples of 2.",
  ]

  // 3770 × 1.33 ÷ 2098 is 2.38994, and 1920 ÷ 804 is 2.38806.
  expect step(tab, 4) == [
    "1920 × 804",
    "Across: 1920 ÷ 3770 = 0.5093",
    "Down: 804 ÷ 2098 = 0.3832",
    "0.079% taller, from rounding.",
  ]
  expect step(tab, 5) == [
    "1920 × 1080",
    "Across: 0 + 1920 + 0 = 1920",
    "Down: 138 + 804 + 138 = 1080",
    "The picture and each bar are multiples of 2.",
  ]
  expect step(tab, 6)[1..] == [
    "Left 418, right 420",
    "Up 532, down 534",
    "Keeping the region: left 418, right 420, up 532, down 534.",
  ]
  expect tab.screen()
    .contains("crop=3770:2098:418:532:exact=1,scale=1920:804,setsar=1,pad=1920:1080:0:138")
}

test "the working says when a crop can't grow, and when bars are uneven" {
  tab = open_tab("/")
  expect step(tab, 3)[2..] == [
    "It's cut from the whole recording at 100% zoom, in multiples of 2.",
    "Zooming out can't make it larger.",
  ]
  expect step(tab, 5).last() == "The picture fills the screen."
  tab.type("Picture shape", "4:5, with bars")
  expect step(tab, 5)[2..]
    == ["Down: 284 + 1350 + 286 = 1920", "The bars differ, to keep each a multiple of 2."]
}

test "the room that keeps the region is only given while it's kept" {
  tab = open_tab("/")
  expect step(tab, 6) == ["↔ 3270 · ↕ 0", "Left 1634, right 1636", "Up 0, down 0"]
  tab.click("Slide to keep it")
  expect step(tab, 6).last() == "Keeping the region: left 0, right 458, up 0, down 0."
}

test "README's example gives the filter that it shows" {
  tab = open_desk()
  expect sheet_crops(tab)[2] == "1338 × 3164 at 1634, 0"
  expect checks(tab, 2)[0] == "Cuts the region by 248 px on the right"
  tab.click("Slide to keep it")
  expect checks(tab, 2)[0] == "Keeps the region"
  tab.click("Copy code")
  expect tab.copied() == "crop=1338:3164:1882:0:exact=1,scale=1080:1920,setsar=1,pad=1080:1920:0:0"
}

test "a spherical lens has nothing to unsqueeze" {
  tab = open_tab("/")
  tab.click("None")
  expect step(tab, 1) == ["4608 × 3164", "The lens has no squeeze."]
}

fn give_multiple_of_one(tab: BrowserTab, version: Str, width: Str) {
  tab.click("Edit {version}")
  tab.type("Delivery width", width)
  tab.type("Picture and bars in multiples of", "1 px")
  tab.click("Save")
}

test "the filter has a warning just when the picture or a bar is odd" {
  tab = open_tab("/")
  give_multiple_of_one(tab, "Widescreen", "1920")
  for (ratio, sum, is_odd) in [
    ("2.39:1", "138 + 803 + 139", true),
    ("1.85:1", "21 + 1038 + 21", true),
    ("2:1", "60 + 960 + 60", false),
  ] {
    tab.click(ratio)
    expect (step(tab, 5)[2], tab.is_visible(odd_warning)) == ("Down: {sum} = 1080", is_odd)
  }
}

test "the warning is for the selected version, ignores its crop, and isn't copied" {
  tab = open_tab("/")
  tab.type("Crop in multiples of", "1 px")
  give_multiple_of_one(tab, "Square", "1081")
  tab.type("Picture shape", "1:1, with bars")
  expect step(tab, 5)[1] == "Across: 0 + 1080 + 1 = 1081" and tab.is_visible(odd_warning)
  tab.click("Copy code")
  expect tab.copied()
    == "crop=1735:2308:1756:428:exact=1,scale=1080:1080,setsar=1,pad=1081:1080:0:0"
  tab.click("Select Widescreen")
  expect step(tab, 3)[0] == "4147 × 2308" and not tab.is_visible(odd_warning)
}
