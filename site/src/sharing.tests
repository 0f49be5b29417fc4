import test_tabs { css, open_tab }
import ./acting { copy_link, enter }
import ./cases { page_shots }
import ./lone_shot
import ./reading { checks }

with test_tabs

test "a link opens the same figures elsewhere, once, and can be undone" {
  mine = open_tab("/")
  mine.click("Slide to keep it")
  enter(mine, "Zoom", "112.5")
  packed = copy_link(mine)

  theirs = open_tab("/", browser: "colleague")
  theirs.click("2×")
  theirs.visit("/#{packed}")
  expect (theirs.value("Zoom"), theirs.value("Squeeze")) == ("112.5", "1.33")
  expect checks(theirs, 2) == checks(mine, 2)
  theirs.click("Undo")
  theirs.reload()
  expect (theirs.value("Zoom"), theirs.value("Squeeze")) == ("100", "2")
}

test "my own shot outlasts a link that's opened in a new tab, looked at and closed" {
  mine = open_tab("/")
  enter(mine, "Zoom", "112.5")
  open_tab("/#{pack(Scene.of(page_shots[1]))}").close()
  expect mine.value("Zoom") == "137.2" and mine.is_disabled("Undo")
  mine.click("Earlier scenes")
  mine.click(
    css("[role=menuitem] small", text: "4608 × 3164 at 112.5%: Widescreen, Square, Vertical")
  )
  expect mine.value("Zoom") == "112.5"
}

test "a link that's been cut short changes nothing" {
  tab = open_tab("/#eyJzaG90Ijp7InJlY29yZGVk")
  expect tab.is_visible("That link is damaged, so nothing was changed.") and tab.is_disabled("Undo")
}

test "a shot is the same once it's been opened, saved and copied again" {
  set_time_limit(3m)
  sent = page_shots[each(0..page_shots.size)]
  tab = open_tab("/#{pack(Scene.of(sent))}")
  tab.reload()
  expect unpack(copy_link(tab)) == Scene.of(sent)
}

test "an unusual multiple from a link is shown, and isn't left blank" {
  var sent = lone_shot.sample
  sent.shot.crop_multiple = 7
  sent.versions[1].multiple = 3
  tab = open_tab("/#{pack(Scene.of(sent))}")
  expect tab.value("Crop in multiples of") == "7"
  tab.click("Edit Square")
  expect tab.value("Picture and bars in multiples of") == "3"
}
