// "Add its shots" on the page. merging.tests has the rule by itself.
import test_tabs { BrowserTab, css, open_blank_tab, open_tab, wait }
import ./acting { copy_link, drop_still, enter, list_entries, open_entry, open_pair }
import ./cases { usual_scene }
import ./fixtures { as_once_saved, first_crops, second_crops }
import ./link { pack }
import ./reading { has_still, open_name, sheet_crops, shot_names, shot_row }
import ./scene { Scene, SceneShot }
import ./sheet { check_download }

with test_tabs

// This is of the latest entry.
fn add_its_shots(tab: BrowserTab) {
  tab.click("Earlier scenes")
  tab.click(css(".entry:first-child .add-shots", text: "Add its shots"))
}

const vertical_at_110 = "1216 × 2876 at 1696, 144"

test "an entry's shots go at the end as they were left, and the entry stays" {
  set_time_limit(2m)
  tab = open_pair()
  tab.click("Start over")
  enter(tab, "Zoom", "110")
  entries = list_entries(tab)
  wait(1m)
  add_its_shots(tab)
  expect tab.is_visible("Added 2 shots.")
  expect shot_names(tab) == ["Shot 1", "Shot 1 (2)", "Shot 2"] and open_name(tab) == "Shot 1 (2)"
  expect sheet_crops(tab) == first_crops
  tab.click(shot_row("Shot 2"))
  expect sheet_crops(tab) == second_crops
  tab.click(shot_row("Shot 1"))
  expect sheet_crops(tab)[2] == vertical_at_110
  wait(1m)
  tab.click("Download CSV")
  expect tab.downloads()[0].text().lines().size == 1 + 9
  expect entries.size == 1 and list_entries(tab) == entries
}

test "each addition is one step of Undo, and is saved" {
  set_time_limit(2m)
  tab = open_pair()
  tab.click("Start over")
  enter(tab, "Zoom", "110")
  for _ in 0..2 { add_its_shots(tab) }
  all: List<Text> = ["Shot 1", "Shot 1 (2)", "Shot 2", "Shot 1 (3)", "Shot 2 (2)"]
  expect shot_names(tab) == all and open_name(tab) == "Shot 1 (3)"
  tab.click("Undo")
  expect shot_names(tab) == all[..3]
  tab.click("Undo")
  expect shot_names(tab) == ["Shot 1"] and tab.value("Zoom") == "110"
  for _ in 0..2 { tab.click("Redo") }
  tab.reload()
  expect shot_names(tab) == all
}

test "a colleague's half comes by a link, with the crops where they were slid" {
  set_time_limit(2m)
  theirs = open_tab("/", browser: "colleague")
  enter(theirs, "Shot name", "14B")
  enter(theirs, "Region left", "3600")
  theirs.click("Slide all")
  address = "/#{copy_link(theirs)}"
  tab = open_pair()
  tab.visit(address)
  open_entry(tab, "2 shots")
  add_its_shots(tab)
  expect tab.is_visible("Added 1 shot.") and shot_names(tab) == ["Shot 1", "Shot 2", "14B"]
  expect sheet_crops(tab)
    == ["4148 × 2308 at 332, 428", "1736 × 2308 at 2744, 428", "1338 × 3164 at 3142, 0"]
  expect tab.texts(css(".opener"))[2] == "14B Nothing cut or enlarged"
}

test "the keys add a shot with all that's its own, and with no still" {
  set_time_limit(2m)
  tab = open_tab("/")
  drop_still(tab)
  for (field, text) in [("Shot name", "Close"), ("Zoom", "130"), ("Frame size", "100")] {
    enter(tab, field, text)
  }

  tab.type("Crop in multiples of", "8 px")
  for button in ["Protect a region", "Open up to the whole recording", "Start over"] {
    tab.click(button)
  }

  drop_still(tab)
  tab.press_in("Earlier scenes", "enter")
  for key in ["down", "down", "enter"] { tab.press(key) }
  expect sheet_crops(tab)
    == ["3544 × 1976 at 528, 592", "1488 × 1976 at 1880, 592", "832 × 1976 at 1888, 592"]
  expect tab.texts(css(".opener"))[1] == "Close Enlarged: Vertical"
  expect not has_still(tab) and tab.is_focused("Earlier scenes")
  tab.click(shot_row("Shot 1"))
  expect has_still(tab)
}

test "a name that's taken, in any case, gets a number and is cut to fit" {
  tab = open_tab("/")
  enter(tab, "Shot name", "SHOT 1")
  for is_hers in [false, true] {
    tab.click("Add a shot")
    enter(tab, "Shot name", "Kitchen wide, take three")
    if not is_hers { tab.click("Start over") }
  }

  add_its_shots(tab)
  expect shot_names(tab)
    == ["Shot 1", "Kitchen wide, take three", "SHOT 1 (2)", "Kitchen wide, take t (2)"]
}

test "shots that would make more than a hundred are refused, which isn't a step" {
  set_time_limit(5m)
  tab = open_pair()
  tab.click("Start over")
  for _ in 1..99 { tab.click("Add a shot") }
  hers = List.filled_by(99, i => "Shot {i + 1}")
  add_its_shots(tab)
  expect tab.is_visible("Nothing was added. That would make 101 shots, and a scene can have 100.")
  expect shot_names(tab) == hers and open_name(tab) == "Shot 99"
  tab.click("Undo")
  expect shot_names(tab) == hers[..98]
  add_its_shots(tab)
  expect shot_names(tab) == hers[..98].list() + ["Shot 1 (2)", "Shot 2 (2)"]
}

test "an entry from before there were scenes is added in every tab, and opened in just the one" {
  first = open_blank_tab()
  first.store(:local, "earlier", "[{as_once_saved("110.0")}]")
  first.visit("/")
  second = open_tab("/")
  add_its_shots(first)
  expect shot_names(first) == ["Shot 1", "Shot 1 (2)"] and shot_names(second) == shot_names(first)
  expect (open_name(first), open_name(second)) == ("Shot 1 (2)", "Shot 1")
  second.click(shot_row("Shot 1 (2)"))
  expect sheet_crops(first)[2] == vertical_at_110 and sheet_crops(second)[2] == vertical_at_110
}

test "shots that need another ratio or version are refused with what they need, until she has it" {
  set_time_limit(2m)
  (change, need) = each(
    ("2:1", "a ratio of 2.39:1"),
    ("Remove Square", "Square as it was: 1080 × 1080, “Fills the screen”, in multiples of 2"),
  )
  tab = open_pair()
  for button in ["Start over", change] { tab.click(button) }
  crops = sheet_crops(tab)
  add_its_shots(tab)
  expect tab.is_visible("Nothing was added. To keep their figures, those shots need {need}.")
  expect shot_names(tab) == ["Shot 1"] and sheet_crops(tab) == crops
  tab.click("Undo")
  add_its_shots(tab)
  expect shot_names(tab).size == 3 and sheet_crops(tab) == first_crops
}

test "each version's framing follows it to its place among hers, and her other versions are centered" {
  set_time_limit(2m)
  tab = open_pair()
  for button in ["Start over", "Remove Square", "Add a version", "Save", "Add a version"] {
    tab.click(button)
  }

  tab.type("Usual sizes", "Square, 1080 × 1080")
  tab.click("Save")
  add_its_shots(tab)
  expect tab.is_visible(
    "Added 2 shots. Any version that the earlier scene didn't have starts centered."
  )
  expect sheet_crops(tab)
    == [first_crops[0], first_crops[2], "1388 × 2308 at 1610, 428", first_crops[1]]
}

test "the largest entry that fits is added whole, and handed on with its figures" {
  set_time_limit(3m)
  (hers, theirs) = (usual_scene(0, 1), usual_scene(0, 99))
  expect theirs.versions.size == 6
  tab = open_tab("/#{pack(theirs)}")
  tab.visit("/#{pack(hers)}")
  add_its_shots(tab)
  expect tab.is_visible("Added 99 shots.")

  first = SceneShot { ..theirs.shots[0], id: "added", name: "Scope, 2K 0 (2)" }
  whole = Scene { ..hers, shots: hers.shots + [first] + theirs.shots[1..] }
  tab.reload()
  tab.click("Download CSV")
  check_download(tab.downloads()[0].text(), whole)
}
