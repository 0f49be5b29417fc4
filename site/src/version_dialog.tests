import test_tabs { BrowserTab, css, open_tab }
import ./geometry { Rect }
import ./reading { checks, drawn }

with test_tabs

const multiple = "Picture and bars in multiples of"

fn names(tab: BrowserTab) -> List<Text> { tab.texts(css(".versions h2")) }

fn add(tab: BrowserTab, preset: Str) {
  tab.click("Add a version")
  tab.type("Usual sizes", preset)
  tab.click("Save")
}

test "a version is added from a usual size, and counts toward the limit" {
  tab = open_tab("/")
  add(tab, "UHD, 3840 × 2160")
  expect names(tab) == ["Widescreen", "Square", "Vertical", "UHD"]

  // 2308 × 16 ÷ 9 ÷ 1.33 is 3085.0, and that over 3839 is 0.8036.
  expect drawn(tab, ".outline.selected") == Rect(760, 428, 3086, 2308)
  expect tab.texts(css(".verdict"))
    == ["UHD has to invent pixels. No version does at 80.3% or less."]
}

test "a new size and multiple change the bars, and the framing stays" {
  tab = open_tab("/")
  tab.click("Edit Widescreen")
  tab.type("Name", " Broadcast ")
  tab.type("Delivery height", "1088")
  tab.type(multiple, "16 px")
  tab.click("Save")
  expect names(tab)[0] == "Broadcast"
  expect drawn(tab, ".version-0 .picture", width: 1920, height: 1088) == Rect(0, 144, 1920, 800)

  // 2.4 ÷ 2.39031 is 1.00405.
  expect checks(tab, 0).last() == "0.406% wider, from rounding"
}

test "a mistake is explained, and a form that's left changes nothing" {
  tab = open_tab("/")
  for (field, entry, advice) in [
    (
      multiple,
      "16 px",
      "A height of 1080 isn't a multiple of 16. Use 1072 or 1088, or a smaller multiple.",
    ),
    ("Delivery width", "", "The width can't be “”. Enter a whole number from 16 to 20,000."),
    ("Name", "  ", "Give it a name of 1 to 24 characters."),
    ("Name", "square", "There's already a version called square."),
  ] {
    tab.click("Edit Widescreen")
    expect tab.value("Name") == "Widescreen" and tab.value("Delivery width") == "1920"
    tab.type(field, entry)
    tab.click("Save")
    expect tab.texts(css("dialog .alert")) == [advice]
    tab.click("Cancel")
  }

  expect tab.is_disabled("Undo")
}

test "there are from one to six versions, and a removal can be undone" {
  tab = open_tab("/")
  tab.click("Remove Vertical")
  expect tab.texts(css(".ruler[aria-pressed=true]")) == ["Widescreen"]
  tab.click("Remove Widescreen")
  expect names(tab) == ["Square"] and tab.is_disabled("Remove Square")
  tab.click("Undo")
  for preset in [
    "HD, 1920 × 1080",
    "UHD, 3840 × 2160",
    "Portrait, 1080 × 1350",
    "DCI 2K Flat, 1998 × 1080",
  ] {
    add(tab, preset)
  }

  expect names(tab) == ["Widescreen", "Square", "HD", "UHD", "Portrait", "DCI 2K Flat"]
  expect tab.is_disabled("Add a version")
}

test "a version that's added while another tab adds one doesn't replace it" {
  (first, second) = (open_tab("/"), open_tab("/"))
  first.click("Add a version")
  add(second, "UHD, 3840 × 2160")
  first.click("Save")
  expect names(second) == ["Widescreen", "Square", "Vertical", "UHD", "Portrait"]
}

test "a dialog closes for good when another tab removes its version" {
  (first, second) = (open_tab("/"), open_tab("/"))
  first.click("Edit Square")
  expect first.count(css("dialog")) == 1
  second.click("Remove Square")
  expect first.count(css("dialog")) == 0
  second.click("Undo")
  expect first.count(css("dialog")) == 0 and names(first).has("Square")
}

test "renaming a version doesn't take back the size that another tab has given it" {
  (first, second) = (open_tab("/"), open_tab("/"))
  first.click("Edit Square")
  first.type("Name", "Social")
  second.click("Edit Square")
  second.type("Delivery width", "2160")
  second.click("Save")
  first.click("Save")
  expect second.texts(css("article.version-1 header")) == ["Social 2160 × 1080"]
}

test "an open dialog keeps what was typed in it, and follows another tab in all the rest" {
  set_time_limit(2m)
  fields = ["Name", "Delivery width", "Delivery height", multiple]
  typed = each(0..fields.size)
  (first, second) = (open_tab("/"), open_tab("/"))
  first.click("Edit Square")
  first.type(fields[typed], ["Mine", "800", "600", "4 px"][typed])
  second.click("Edit Square")
  for index, entry in ["Theirs", "1600", "1200", "8 px"] { second.type(fields[index], entry) }
  second.click("Save")

  var wanted: List<Text> = ["Theirs", "1600", "1200", "8"]
  wanted[typed] = ["Mine", "800", "600", "4"][typed]
  expect fields.map(it => first.value(it)) == wanted
  first.click("Save")
  second.click("Edit {wanted[0]}")
  expect fields.map(it => second.value(it)) == wanted
}
