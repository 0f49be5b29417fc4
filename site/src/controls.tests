import test_tabs { BrowserTab, open_tab, wait }

with test_tabs

// Clicks as a person does, so that the page has time to move under the pointer.
fn click_slowly(tab: BrowserTab, target: Str) {
  tab.hover(target)
  tab.pointer_down()
  wait(100ms)
  tab.pointer_up()
}

fn open_wide() -> BrowserTab {
  tab = open_tab("/")
  tab.resize(1920, 1080)
  tab
}

test "a click on Copy, straight from Zoom, copies the new filter" {
  tab = open_wide()
  tab.click("Copy code")
  tab.type("Zoom", "110")
  click_slowly(tab, "Copy code")
  expect tab.copied()
    == "crop=1216:2876:1696:144:exact=1,scale=1080:1920,setsar=1,pad=1080:1920:0:0"
  tab.click("Undo")
  expect tab.value("Zoom") == "100" and tab.is_disabled("Undo")
}

test "a click on Download CSV, straight from Squeeze, gives one file with the new figures" {
  tab = open_wide()
  tab.type("Squeeze", "2")
  click_slowly(tab, "Download CSV")
  expect tab.downloads().size == 1
  file = tab.downloads()[0].text()
  vertical = file.lines()[3].trim()
  expect vertical.starts_with("Vertical,4608,3164,2.00,100.0,1858,0,890,3164,")
  expect vertical.ends_with(`,"Cuts the region, Enlarged"`)
}

test "a click straight from an entry that's refused goes by the figures as they were" {
  tab = open_wide()
  tab.type("Zoom", "999")
  click_slowly(tab, "Download CSV")
  expect tab.screen().contains("Zoom can't be “999”.") and tab.value("Zoom") == "100"
  expect tab.downloads().size == 1
  expect tab.downloads()[0].text().contains("Vertical,4608,3164,1.33,100.0,1634,0,1338,3164,")
}
