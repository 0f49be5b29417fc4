import test_tabs { BrowserTab, css, open_tab }
import ./acting { enter }
import ./cases { page_shots }
import ./fixtures { odd_warning }
import ./link { pack }
import ./plan { Plan }
import ./reading { SheetRow, checks, drawn, sheet_rows }
import ./scene { Scene }
import ./sheet { check_download, check_limit, check_row }
import ./steps { check_filter }
import ./wording { cut_text, enlargement_text, stretch_text }

with test_tabs

test "nothing runs off the side, from a phone to a wide screen" {
  tab = open_tab("/")
  tab.click("Edit Square")
  tab.type("Name", "International square cut")
  tab.click("Save")
  tab.type("Zoom slider", "400")
  enter(tab, "Shot name", "W".repeat(24))
  for width in [360, 768, 1024, 1280, 1920] {
    tab.resize(width, 900)
    expect not tab.overflows_horizontally(css("html"))
  }
}

test "whatever has a tooltip can take the keyboard's focus" {
  tab = open_tab("/")
  expect tab.count(css("[data-tip]")) > 0
  expect tab.count(css(`[data-tip]:not(button):not([tabindex="0"])`)) == 0
}

test "the smallest and the largest shots can be drawn" {
  tab = open_tab("/")
  for (width, height, squeeze) in [
    ("16", "20000", "0.5"), ("20000", "16", "3"), ("16", "16", "1"),
  ] {
    enter(tab, "Recorded width", width)
    enter(tab, "Recorded height", height)
    enter(tab, "Squeeze", squeeze)
    expect tab.count(css(".step")) == 6 and tab.count(css(".screen")) == 3
    expect not tab.overflows_horizontally(css("html"))
  }
}

// The page runs as JavaScript, and this side of the test as native code.
test "all that the page shows and hands on is right for each version" {
  set_time_limit(3m)
  opened = page_shots[each(0..page_shots.size)]
  tab = open_tab("/#{pack(Scene.of(opened))}")
  tab.click("Download CSV")
  check_download(tab.downloads()[0].text(), Scene.of(opened))

  rows =
    sheet_rows(tab).map(it => if it.flags == "None" { SheetRow { ..it, flags: "" } } else { it })
  expect rows.size == opened.versions.size
  for index, version in opened.versions {
    check_row(rows[index], opened.shot, version)
    check_limit(tab.texts(css(".lane.version-{version.id} .limit"))[0], opened.shot, version)
    check_card_and_outline(tab, Plan(opened.shot, version))
    tab.click(css(".version-{version.id} .thumbnail"))
    check_filter(shown_filter(tab), opened.shot, version)
    expect tab.is_visible(odd_warning) == Plan(opened.shot, version).has_odd_picture_or_bar()
  }
}

fn check_card_and_outline(tab: BrowserTab, plan: Plan) {
  (id, recorded, delivery) = (plan.version.id, plan.shot.recorded, plan.version.delivery)
  expect drawn(tab, ".outline.version-{id}", width: recorded.width, height: recorded.height)
    == plan.crop
  expect drawn(tab, ".version-{id} .picture", width: delivery.width, height: delivery.height)
    == plan.layout.place()

  said = checks(tab, id)
  expect said[said.size - 2..] == [enlargement_text(plan), stretch_text(plan.stretch)]
  expect said.has("Keeps the region") == (plan.shot.is_protecting and plan.cut() is none)
  if plan.misses_region() {
    expect said[0] == "Misses the whole region"
  } else if plan.cut() is some(cut) {
    expect said[0] == cut_text(cut).replace("\u{a0}", " ")
  }

  for flag in [".ruler.version-{id} svg", ".version-{id} .cut-region", ".version-{id} .alarm"] {
    expect tab.count(css(flag)) == if plan.cut() is none { 0 } else { 1 }
  }
}

fn shown_filter(tab: BrowserTab) -> Text {
  (_, some(rest)) = tab.texts(css(".working"))[0].cut_text("crop=") else panic("there's a filter")
  "crop={rest.cut_text(odd_warning).0.trim()}"
}

test "random use never breaks the page" {
  set_time_limit(3m)
  open_tab("/").run_random_steps(150)
}
