import test_tabs { BrowserTab, css, open_tab }
import ./acting { enter }
import ./fixtures { entry_for_each_field }
import ./reading { sheet_crops }

with test_tabs

test "changes are undone and redone one at a time" {
  tab = open_tab("/")
  expect tab.is_disabled("Undo") and tab.is_disabled("Redo")
  tab.click("2×")
  tab.click("2×")
  tab.click("16:9")
  tab.click("Undo")
  expect (tab.value("Squeeze"), tab.value("Ratio")) == ("2", "2.39:1")
  tab.press("ctrl+z")
  expect tab.value("Squeeze") == "1.33" and tab.is_disabled("Undo")
  tab.press("ctrl+shift+z")
  tab.click("Redo")
  expect (tab.value("Squeeze"), tab.value("Ratio")) == ("2", "16:9")
}

test "Undo keeps 200 steps" {
  set_time_limit(3m)
  tab = open_tab("/")
  tab.focus("Vertical crop")
  for _ in 0..201 { tab.press("right") }
  for _ in 0..200 { tab.press("ctrl+z") }
  expect sheet_crops(tab)[2] == "1338 × 3164 at 1636, 0" and tab.is_disabled("Undo")
}

test "Ctrl+Z undoes an entry while the caret is still in its field" {
  tab = open_tab("/")
  enter(tab, "Zoom", "200")
  tab.press("ctrl+z")
  expect (tab.value("Zoom"), tab.value("Zoom slider")) == ("100", "100")
}

test "from any field, the keys undo what's half typed, and then undo and redo the whole page" {
  set_time_limit(2m)
  tab = open_tab("/")
  expect tab.count(css("input:not([type])")) == entry_for_each_field.size
  for (field, entry) in entry_for_each_field {
    before = figures(tab)
    enter(tab, field, entry)
    after = figures(tab)
    expect after != before
    tab.type(field, "7")
    for (keys, shown) in [("ctrl+z", after), ("ctrl+z", before), ("ctrl+shift+z", after)] {
      tab.press(keys)
      expect figures(tab) == shown
    }
  }
}

// All that the page shows below its masthead, with what's in the fields.
fn figures(tab: BrowserTab) -> Text {
  tab.screen().cut_text("[Copy link]").1 else panic("the masthead ends with that button")
}

test "typing that runs on from an entry is undone back to that entry, and no further" {
  tab = open_tab("/")
  tab.focus("Region left")
  for key in ["ctrl+a", "2", "0", "0", "enter", "5"] { tab.press(key) }
  expect tab.value("Region left") == "2005"
  tab.press("ctrl+z")
  expect tab.value("Region left") == "200"
  tab.press("ctrl+z")
  tab.press("tab")
  expect tab.value("Region left") == "2340" and tab.is_disabled("Undo")
}

test "two tabs build on each other's changes, and can't undo them" {
  (first, second) = (open_tab("/"), open_tab("/"))
  first.click("2×")
  second.click("4:3")
  expect (first.value("Squeeze"), first.value("Ratio")) == ("2", "4:3")
  expect first.is_disabled("Undo") and second.is_enabled("Undo")
}
