import test_tabs { BrowserTab, css, open_tab }
import ./acting { enter }
import ./cases { LoneShotCase, usual_scene }
import ./reading { open_name, sheet_crops, sheet_rows, shot_names, shot_row }

// She goes through the cards, and presses each button that says "Slide to keep it".
fn by_hand(take alone: LoneShot) -> (LoneShot, Int) {
  var presses = 0
  for plan in alone.plans() {
    if plan.cut() is none or zoom_to_keep_region(plan.shot, plan.version) != plan.shot.zoom {
      continue
    }

    alone.rescue(plan.version.id)
    presses += 1
  }

  (alone, presses)
}

fn check_against_hand(before: Scene) {
  var after = copy before, presses = 0
  slide_all(edit after)
  for index in 0..before.shots.size {
    (wanted, count) = by_hand(before.alone(index))
    expect after.alone(index) == wanted
    presses += count
  }

  expect before.plans().count(can_slide) == presses and not after.plans().any(can_slide)
}

test "sliding a scene is the same as sliding each card by hand" (seed: u32, case: LoneShotCase) {
  check_against_hand(usual_scene(seed, 5))
  check_against_hand(Scene.of(case.alone()))
}

fn lefts(tab: BrowserTab, name: Str) -> List<Text> {
  tab.click(shot_row(name))
  sheet_rows(tab).map(row => Text(row.corner.cut(',').0))
}

test "Slide all mends what it can, says how many, and is one step to undo" with test_tabs {
  set_time_limit(2m)
  tab = open_tab("/")
  tab.click("Add a shot")
  enter(tab, "Region left", "3600")
  tab.click(shot_row("Shot 1"))
  tab.click("Add a shot")
  enter(tab, "Zoom", "160")
  expect shot_names(tab) == ["Shot 1", "Shot 3", "Shot 2"]
  tab.click("Slide all")
  expect tab.is_visible("Slid 5 crops. 1 still cuts the region.") and tab.is_disabled("Slide all")
  expect lefts(tab, "Shot 1") == ["230", "1756", "1882"]
  expect lefts(tab, "Shot 2") == ["332", "2744", "3142"]
  expect lefts(tab, "Shot 3") == ["1008", "2136", "1886"]
  expect tab.value("Zoom") == "160" and tab.is_visible("Zoom out to 152.2%")
  tab.click("Undo")
  expect tab.texts(css(".opener .alarm"))
    == ["Vertical", "Square, Vertical", "Widescreen, Square, Vertical"].map(
      it => "Cuts the region: {it}"
    )
  expect open_name(tab) == "Shot 3"
}

test "Slide all reaches a shot that isn't open, which its Undo then opens" with test_tabs {
  tab = open_tab("/")
  tab.click("Add a shot")
  tab.click("Protect a region")
  tab.click("Slide all")
  expect tab.is_visible("Slid 1 crop. 0 still cut the region.") and open_name(tab) == "Shot 2"
  expect sheet_crops(tab)[2] == "1338 × 3164 at 1634, 0"
  tab.click("Undo")
  expect open_name(tab) == "Shot 1" and tab.is_enabled("Slide all")
}
