import test_tabs { css, open_tab }
import ./reading { enter }

with test_tabs

test "nothing runs off the side, from a phone to a wide screen" {
  tab = open_tab("/")
  tab.click("Edit Square")
  tab.type("Name", "International square cut")
  tab.click("Save")
  tab.type("Zoom slider", "400")
  for width in [360, 768, 1024, 1280, 1920] {
    tab.resize(width, 900)
    expect not tab.overflows_horizontally(css("html"))
  }
}

test "the smallest and the largest shots can be drawn" {
  tab = open_tab("/")
  for (width, height, squeeze) in [
    ("16", "20000", "0.5"), ("20000", "16", "3"), ("16", "16", "1"),
  ] {
    enter(tab, "Recorded width", width)
    enter(tab, "Recorded height", height)
    enter(tab, "Squeeze", squeeze)
    expect tab.count(css(".step")) == 6 and tab.count(css(".screen")) == 3
    expect not tab.overflows_horizontally(css("html"))
  }
}

test "random use never breaks the page" {
  set_time_limit(3m)
  open_tab("/").run_random_steps(150)
}
