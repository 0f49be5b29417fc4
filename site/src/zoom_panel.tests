import test_tabs { BrowserTab, becomes_true, css, open_tab }
import ./acting { enter }
import ./geometry { Rect }
import ./reading { checks, drawn, percentage }

with test_tabs

fn verdict(tab: BrowserTab) -> Text { tab.texts(css(".verdict")).join("") }

// The zoom at which something is drawn on the gauge.
fn gauged(tab: BrowserTab, selector: Str, property: Str) -> Text {
  style = tab.attribute(css(selector), "style") else ""
  (50.0 + percentage(style, property) * 3.5).to_fixed(1)
}

test "the gauge gives each version's limit, and the verdict the lowest" {
  tab = open_tab("/")
  expect tab.texts(css(".limit")) == ["216.1%", "160.8%", "124.0%"]
  expect verdict(tab) == "You can zoom to 124.0%. Any further, and Vertical has to invent pixels."
  expect gauged(tab, ".version-1 .sharp", "width") == "160.8"
  expect gauged(tab, ".version-1 .needle", "left") == "100.0"

  // The region is 880 wide, and 1338.2 ÷ 879 is 1.5223.
  expect gauged(tab, ".version-2 .region-mark", "left") == "152.2"
}

test "at the limit nothing is enlarged, and just past it something is" {
  tab = open_tab("/")
  tab.click("Protect a region")
  tab.click("Go to 124.0%")
  expect drawn(tab, ".outline.version-2") == Rect(1764, 306, 1080, 2552)
  expect checks(tab, 2)[0] == "Not enlarged" and tab.count(css(".over")) == 0
  expect verdict(tab)
    == "This is the limit, 124.0%. Any further, and Vertical has to invent pixels."
  enter(tab, "Zoom", "124.1%")
  expect checks(tab, 2)[0] == "Enlarged ×1.0019 across"
  expect verdict(tab) == "Vertical has to invent pixels. No version does at 124.0% or less."
}

test "the slider zooms every version, as one step to undo" {
  tab = open_tab("/")
  tab.type("Zoom slider", "200")
  expect tab.value("Zoom") == "200"
  expect drawn(tab, ".outline.version-0") == Rect(1266, 1004, 2074, 1154)
  expect verdict(tab)
    == "Square and Vertical have to invent pixels. No version does at 124.0% or less."
  tab.click("Undo")
  expect tab.value("Zoom slider") == "100" and tab.is_disabled("Undo")
}

test "a recording that's too small has no zoom to offer" {
  tab = open_tab("/")
  enter(tab, "Recorded height", "1800")

  // The frame is now 2912 × 1620, and the square's crop is 1218.0 wide.
  expect tab.texts(css(".limit")) == ["151.7%", "112.8%", "none"]
  expect verdict(tab) == "Vertical has to invent pixels at any zoom from 50% up."
  expect tab.count(css(".zoom header button")) == 0
}

test "the keyboard can reach the last zoom that has room for the region" {
  tab = open_tab("/")
  tab.press_in("Zoom slider", "tab")
  expect becomes_true(2s, () => tab.is_visible("Room for the region up to 372.8%"))
}
