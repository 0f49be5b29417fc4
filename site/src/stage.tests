import test_tabs { css, open_tab }
import ./geometry { Rect }
import ./reading { drawn }

with test_tabs

test "each outline is drawn where its crop is" {
  tab = open_tab("/")
  expect drawn(tab, ".frame") == Rect(230, 428, 4148, 2308)
  expect drawn(tab, ".outline.version-0") == Rect(230, 428, 4148, 2308)
  expect drawn(tab, ".outline.version-1") == Rect(1756, 428, 1736, 2308)
  expect drawn(tab, ".outline.version-2") == Rect(1634, 0, 1338, 3164)
  expect drawn(tab, ".region") == Rect(2340, 1130, 880, 620)
}

test "a ruler selects its version" {
  tab = open_tab("/")
  expect tab.texts(css(".ruler[aria-pressed=true]")) == ["Vertical"]
  tab.click("Square crop")
  expect tab.texts(css(".ruler[aria-pressed=true]")) == ["Square"]
  expect drawn(tab, ".shade") == Rect(1756, 428, 1736, 2308)
}

test "each ruler lies under its outline" {
  tab = open_tab("/")
  for id in 0..3 {
    outline = tab.bounding_box(css(".outline.version-{id}"))
    ruler = tab.bounding_box(css(".ruler.version-{id}"))
    expect (ruler.x - outline.x).abs() < 0.5 and (ruler.width - outline.width).abs() < 0.5
  }
}
