// Helpers that open the page and act on it, for the page tests.
import codec
import test_tabs { BrowserTab, becomes_true, css, open_blank_tab, open_tab }
import ./fixtures { white_png }
import ./reading { copied_fragment, has_still }

pub type Pointer = mouse | finger

pub table Screen | width: Int | height: Int {
  laptop         | 1440       | 900
  wide           | 1920       | 1080
}

pub fn open_desk(screen: Screen = :laptop) -> BrowserTab {
  tab = open_tab("/")
  tab.resize(screen.width, screen.height)
  tab
}

pub fn open_phone() -> BrowserTab {
  tab = open_blank_tab()
  tab.add_touch_screen()
  tab.resize(390, 800)
  tab.visit("/")
  tab
}

// The sample, and then Shot 2, which is open. It's UHD, with no squeeze.
pub fn open_pair() -> BrowserTab {
  tab = open_tab("/")
  tab.click("Add a shot")
  enter(tab, "Recorded width", "3840")
  enter(tab, "Recorded height", "2160")
  tab.click("None")
  tab
}

pub fn enter(tab: BrowserTab, field: Str, text: Str) {
  tab.type(field, text)
  tab.press("enter")
}

// Returns the part of the link that follows its "#".
pub fn copy_link(tab: BrowserTab) -> Text {
  tab.click("Copy link")
  copied_fragment(tab) else panic("a link should have been copied")
}

pub fn set_aside_with(tab: BrowserTab, squeeze: Str) {
  enter(tab, "Squeeze", squeeze)
  tab.click("Start over")
}

// This opens the menu of earlier scenes to read it, and then closes it.
pub fn list_entries(tab: BrowserTab) -> List<Text> {
  if tab.is_disabled("Earlier scenes") { return [] }

  tab.click("Earlier scenes")
  found = tab.texts(css(".earlier-scene")).map(it => it.replace("\u{202f}", " "))
  tab.press("escape")
  found
}

pub fn open_entry(tab: BrowserTab, showing: Str) {
  tab.click("Earlier scenes")
  tab.click(css(".earlier-scene", showing: showing))
}

pub fn begin_removing(tab: BrowserTab, position: Int) {
  tab.click("Earlier scenes")
  tab.click(css(".entry:nth-child({position}) [aria-label^=Remove]"))
}

pub fn drop(tab: BrowserTab, name: Str, contents: [u8]) {
  tab.add_file(name, "image/png", contents)
  tab.drop_files(css(".stage"), [name])
}

pub fn drop_still(tab: BrowserTab) {
  drop(tab, "still.png", codec.from_base64(white_png) else [])
  expect becomes_true(5s, () => has_still(tab))
}
