import test_tabs { css, open_blank_tab, open_tab, wait }
import ./acting { enter }
import ./cases { page_shots }
import ./fixtures { unreadable_notice }
import ./link { pack }
import ./reading { checks }

with test_tabs

test "the scene outlasts a reload, and starting over can be undone" {
  tab = open_tab("/")
  tab.click("Slide to keep it")
  enter(tab, "Frame size", "95.5")
  tab.reload()
  expect tab.value("Frame size") == "95.5" and checks(tab, 2)[0] == "Keeps the region"
  tab.click("Start over")
  expect tab.value("Frame size") == "90"
  tab.click("Undo")
  expect tab.value("Frame size") == "95.5"
}

test "a saved scene that breaks a rule gives way to the sample" {
  (right, wrong) = each(
    (`"start":2340`, `"start":4600`),
    (`"width":1920`, `"width":1921`),
    (`"id":1`, `"id":0`),
    (`"id":1`, `"id":6`),
  )
  tab = open_tab("/")
  tab.click("2×")
  text = tab.stored(:local, "scene") else ""
  expect text.contains(right)
  tab.store(:local, "scene", text.replace(right, wrong))
  tab.reload()
  expect tab.value("Squeeze") == "1.33" and tab.is_visible(unreadable_notice)
}

test "a saved scene that can't be read has a notice, which stays until it's dismissed" {
  tab = open_tab("/")
  expect tab.count(css(".toast")) == 0
  enter(tab, "Zoom", "110")
  tab.store(:local, "scene", (tab.stored(:local, "scene") else "").first_bytes(40))
  tab.reload()
  wait(1m)
  expect tab.value("Zoom") == "100" and tab.is_visible(unreadable_notice)
  expect tab.count(css(".toast")) == 1

  // Neither a new save nor other notices take it away.
  for step in ["2×", "Copy link", "Start over", "4:3", "Copy link", "Start over"] {
    tab.click(step)
  }

  wait(1m)
  expect tab.is_visible(unreadable_notice)
  tab.click("Dismiss")
  wait(1s)
  expect not tab.is_visible(unreadable_notice)
}

test "if the earlier scenes can't be read either, the saved scene's notice is on top" {
  tab = open_blank_tab()
  for key in ["scene", "earlier"] { tab.store(:local, key, "damaged") }
  tab.visit("/")
  expect tab.texts(css(".toast")).map(it => it.contains(unreadable_notice)) == [true, false]
}

test "a saved scene that can't be read has its notice even if a link replaces it at once" {
  tab = open_blank_tab()
  tab.store(:local, each("scene", "project"), "damaged")
  tab.visit("/#{pack(Scene.of(page_shots[1]))}")
  expect tab.value("Zoom") == "137.2" and tab.is_visible(unreadable_notice)
}
