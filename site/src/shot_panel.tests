import test_tabs { css, open_tab }
import ./acting { enter, open_desk }
import ./geometry { Rect }
import ./reading { drawn, sheet_crops }

with test_tabs

test "a camera sets the recorded size, and the region stays on the same part of the picture" {
  tab = open_tab("/")
  tab.type("Camera", "UHD")
  expect (tab.value("Recorded width"), tab.value("Recorded height")) == ("3840", "2160")
  expect drawn(tab, ".region", width: 3840, height: 2160) == Rect(1950, 771, 734, 424)
  enter(tab, "Recorded height", "2000")
  expect tab.value("Camera") == ""
  enter(tab, "Recorded width", "4096")
  enter(tab, "Recorded height", "2160")
  expect tab.value("Camera") == "dci_4k"
}

test "another recorded width and then the old one leave the region and a crop a little out" {
  tab = open_desk()
  tab.click("Slide to keep it")
  for width in ["3840", "4608"] { enter(tab, "Recorded width", width) }
  expect drawn(tab, ".region") == Rect(2340, 1130, 881, 620)
  expect sheet_crops(tab)[2] == "1338 × 3164 at 1880, 0"
  for _ in 0..2 { tab.click("Undo") }
  expect drawn(tab, ".region") == Rect(2340, 1130, 880, 620)
  expect sheet_crops(tab)[2] == "1338 × 3164 at 1882, 0"
}

test "the squeeze, the ratio, the size and the multiple all shape the frame" {
  tab = open_tab("/")
  tab.click("None")
  expect drawn(tab, ".frame") == Rect(230, 714, 4148, 1736)
  enter(tab, "Ratio", "1.5")
  enter(tab, "Frame size", "50")
  expect drawn(tab, ".frame") == Rect(1152, 814, 2304, 1536)
  enter(tab, "Squeeze", "1.25")
  tab.click("2:1")
  tab.type("Crop in multiples of", "16 px")
  expect drawn(tab, ".frame") == Rect(1152, 848, 2304, 1440)
}

test "an entry that can't be used is explained, and changes nothing" {
  set_time_limit(2m)
  (field, entry, reason) = each(
    ("Recorded width", "0", "from 16 to 20,000"),
    ("Recorded height", "99999", "from 16 to 20,000"),
    ("Squeeze", "9", "from 0.5 to 3"),
    ("Ratio", "wide", "such as 2.39 or 16:9"),
    ("Frame size", "101", "from 25 to 100"),
    ("Region width", "0", "from 1 to 20,000"),
  )
  tab = open_tab("/")
  before = tab.value(field)
  tab.type(field, entry)
  tab.press("tab")
  expect tab.screen().contains(reason) and tab.value(field) == before
  expect drawn(tab, ".frame") == Rect(230, 428, 4148, 2308)
}

test "a region can be typed in, and is trimmed at the edge" {
  tab = open_tab("/")
  enter(tab, "Region top", "10")
  enter(tab, "Region height", "300")
  enter(tab, "Region width", "700")
  expect not tab.screen().contains("trimmed")
  enter(tab, "Region left", "4000")
  expect drawn(tab, ".region") == Rect(4000, 10, 608, 300)
  expect tab.screen().contains("trimmed") and tab.value("Region width") == "608"
}

test "a region that's switched off comes back where it was" {
  tab = open_tab("/")
  tab.click("Protect a region")
  expect tab.count(css(".region")) == 0 and tab.is_disabled("Region left")
  tab.click("Protect a region")
  expect drawn(tab, ".region") == Rect(2340, 1130, 880, 620)
}
