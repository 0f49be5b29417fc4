import test_tabs { BrowserTab, css, open_blank_tab, open_tab, wait }
import ./acting { begin_removing, enter, list_entries, open_entry, set_aside_with }
import ./cases { page_shots }
import ./fixtures { as_once_saved, as_once_set_aside }
import ./link { pack }
import ./scene { Scene }

with test_tabs

fn described(zoom: Int) -> Text {
  "Shot 1 · 1 shot 4608 × 3164 at {zoom}%: Widescreen, Square, Vertical"
}

fn open_with_two_old_shots() -> BrowserTab {
  tab = open_blank_tab()
  tab.store(:local, "earlier", "[{as_once_saved("130.0")},{as_once_saved("120.0")}]")
  tab.visit("/")
  tab
}

test "each entry has its local time, and one that's set aside again moves to the top" {
  tab = open_blank_tab()
  tab.set_time_zone("Pacific/Honolulu")
  tab.visit("/")
  set_aside_with(tab, "1.5")
  wait(5s)
  set_aside_with(tab, "1.8")
  line = described(100)
  expect list_entries(tab)
    == ["Feb 28, 2027, 11:00:05 PM {line}", "Feb 28, 2027, 11:00:00 PM {line}"]
  open_entry(tab, "11:00:00")
  expect tab.value("Squeeze") == "1.5"
  wait(1h)
  tab.click("Start over")
  tab.reload()
  expect list_entries(tab)
    == ["Mar 1, 2027, 12:00:05 AM {line}", "Feb 28, 2027, 11:00:05 PM {line}"]
  expect tab.stored_keys(:local).count(it => it.starts_with("earlier-scene/")) == 2
  open_entry(tab, "12:00:05")
  expect tab.value("Squeeze") == "1.5"

  // That took the place of the sample, which isn't kept.
  expect list_entries(tab) == ["Feb 28, 2027, 11:00:05 PM {line}"]
}

test "scenes that are set aside within one tick of the clock are still in order" {
  tab = open_tab("/")
  for zoom in 101..=105 {
    enter(tab, "Zoom", "{zoom}")
    tab.click("Start over")
  }

  tab.reload()
  expect list_entries(tab)
    == [105, 104, 103, 102, 101].map(it => "Mar 1, 2027, 9:00:00 AM {described(it)}")
}

test "entries from before there were times come last, in their old order, and still open" {
  tab = open_with_two_old_shots()
  enter(tab, "Zoom", "110")
  tab.click("Start over")
  expect list_entries(tab)
    == ["Mar 1, 2027, 9:00:00 AM {described(110)}", described(130), described(120)]
  for zoom in ["120", "130", "110"] {
    wait(1s)
    open_entry(tab, "at {zoom}%")
    expect tab.value("Zoom") == zoom
  }

  expect list_entries(tab)
    == ["Mar 1, 2027, 9:00:03 AM {described(130)}", "Mar 1, 2027, 9:00:02 AM {described(120)}"]
}

type Replacement = link_here | link_in_a_new_tab | starting_over

test "however her work is replaced, all of it can be brought back in a later visit" {
  set_time_limit(3m)
  tab = open_tab("/")
  for index, way in [each(Replacement.all), each(Replacement.all)] {
    enter(tab, "Zoom", "{201 + index}")
    address = "/#{pack(Scene.of(page_shots[index]))}"
    match way {
      :link_here => tab.visit(address)
      :link_in_a_new_tab => open_tab(address).close()
      :starting_over => tab.click("Start over")
    }

    expect tab.value("Zoom") != "{201 + index}"
  }

  // Bringing one back replaces her work too.
  enter(tab, "Zoom", "203")
  for zoom in ["201", "202", "203", "201"] {
    tab.reload()
    open_entry(tab, " at {zoom}%")
    expect tab.value("Zoom") == zoom
  }
}

test "a tab loses nothing that another set aside at the same moment" {
  (other, tab) = (open_tab("/", browser: "other"), open_tab("/"))
  set_aside_with(other, "1.5")
  wait(1s)
  for key in other.stored_keys(:local).filter(it => it.starts_with("earlier")) {
    tab.store(:local, key, other.stored(:local, key), is_heard: false)
  }

  set_aside_with(tab, "1.8")
  tab.reload()
  for (time, squeeze) in [("9:00:01", "1.8"), ("9:00:00", "1.5")] {
    open_entry(tab, time)
    expect tab.value("Squeeze") == squeeze
  }
}

test "a saved scene isn't replaced while there's no room to set it aside" {
  tab = open_tab("/")
  tab.click("2×")
  tab.set_storage_full(true)
  if each(true, false) {
    tab.click("Start over")
  } else {
    tab.visit("/#{pack(Scene.of(page_shots[1]))}")
  }

  expect tab.count(css(".toast")) == 1 and tab.has_text(css(".toast"), "no room to set your scene")
  tab.reload()
  expect (tab.value("Squeeze"), tab.value("Zoom")) == ("2", "100")
}

test "in a browser that saves nothing, the list lasts as long as the page" {
  tab = open_tab("/")
  tab.set_storage_full(true)
  set_aside_with(tab, "2")
  expect tab.value("Squeeze") == "1.33"
  open_entry(tab, "at 100%")
  expect tab.value("Squeeze") == "2"
}

test "an entry is removed once that's confirmed, for good and in every tab" {
  (tab, other) = (open_tab("/"), open_tab("/"))
  set_aside_with(tab, "1.5")
  wait(5s)
  set_aside_with(tab, "1.8")
  both = ["9:00:05", "9:00:00"].map(time => "Mar 1, 2027, {time} AM {described(100)}")
  begin_removing(tab, 1)
  expect tab.has_text(css("dialog"), "9:00:05")
  tab.click("Cancel")
  expect list_entries(tab) == both and list_entries(other) == both
  begin_removing(tab, 1)
  tab.click("Remove")
  tab.reload()
  expect list_entries(tab) == both[1..] and list_entries(other) == both[1..]
  open_entry(other, "9:00:00")
  expect other.value("Squeeze") == "1.5"
}

test "an old entry can be removed, and doesn't come back if it was set aside again first" {
  tab = open_with_two_old_shots()
  if each(true, false) {
    open_entry(tab, "at 130%")
    tab.click("Start over")
  }

  begin_removing(tab, 1)
  tab.click("Remove")
  tab.reload()
  expect list_entries(tab) == [described(120)]
}

test "a removal takes just the entry that she was asked about, whatever another tab has added" {
  (tab, other) = (open_with_two_old_shots(), open_tab("/"))
  tab.press_in("Earlier scenes", "enter")
  for key in ["down", "enter"] { tab.press(key) }
  set_aside_with(other, "1.5")
  tab.click("Remove")
  left: List<Text> = ["Mar 1, 2027, 9:00:00 AM {described(100)}", described(120)]
  expect list_entries(tab) == left and list_entries(other) == left
}

test "damage to the list has a notice that stays, and costs no other entry" {
  notice = "The list of earlier scenes couldn't be read in full, so some are missing from it."
  tab = open_with_two_old_shots()
  set_aside_with(tab, "1.5")
  dated = tab.stored_keys(:local).filter(it => it.starts_with("earlier-scene/"))[0]
  (key, left): (Text, Int) = if each(true, false) { ("earlier", 1) } else { (dated, 2) }
  damaged = Text((tab.stored(:local, key) else "").first_bytes(40))
  tab.store(:local, key, damaged)
  tab.reload()
  wait(1m)
  expect tab.is_visible(notice) and tab.count(css(".toast")) == 1 and list_entries(tab).size == left

  set_aside_with(tab, "1.8")
  expect tab.is_visible(notice)
  tab.reload()
  expect not tab.is_visible(notice) and list_entries(tab).size == left + 1
  expect tab.stored(:local, "unread/{key}") == damaged
}

test "a dated entry from before there were scenes keeps its time, and is listed and removed as one" {
  tab = open_blank_tab()
  tab.store(:local, "earlier/1", as_once_set_aside("110.0"))
  tab.visit("/")
  expect list_entries(tab) == ["Jan 8, 2027, 10:00:00 AM {described(110)}"]
  if each(true, false) {
    enter(tab, "Zoom", "110")
    tab.click("Start over")
    expect list_entries(tab) == ["Mar 1, 2027, 9:00:00 AM {described(110)}"]
  }

  begin_removing(tab, 1)
  tab.click("Remove")
  tab.reload()
  expect list_entries(tab) == []
}
