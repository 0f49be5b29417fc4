import codec
import test_tabs { BrowserTab, becomes_true, css, open_tab }
import ./acting { drop, drop_still, enter }
import ./fixtures { white_png }
import ./reading { has_still, open_name, shot_row }

with test_tabs

fn stage_ratio(tab: BrowserTab) -> Text {
  stage = tab.bounding_box(css(".stage"))
  (stage.width / stage.height).to_fixed(2)
}

test "the picture is shown unsqueezed, or as it was recorded" {
  tab = open_tab("/")
  expect stage_ratio(tab) == "1.94"
  tab.click("As recorded")
  expect stage_ratio(tab) == "1.46"
}

test "a still takes the sample picture's place everywhere, and can give the recorded size" {
  tab = open_tab("/")
  drop(tab, "still.png", codec.from_base64(white_png) else [])
  expect becomes_true(5s, () => tab.count(css("img.footage")) == 4)
  expect tab.screen().contains("This still is 64 × 32")
  tab.click("Make that the recorded size")
  expect (tab.value("Recorded width"), tab.value("Recorded height")) == ("64", "32")
  expect not tab.screen().contains("This still is")
  tab.click("Remove the still")
  expect tab.count(css("img.footage")) == 0 and tab.count(css("svg.footage")) == 4
}

test "a file that isn't a picture is turned down" {
  tab = open_tab("/")
  drop(tab, "notes.png", "These are notes.")
  expect becomes_true(5s, () => tab.screen().contains("That couldn't be opened."))
  expect tab.count(css("svg.footage")) == 4
}

test "a still stays with its shot through a new name, a move and a removal that's undone" {
  tab = open_tab("/")
  drop_still(tab)
  tab.click("Add a shot")
  expect not has_still(tab)
  drop_still(tab)
  tab.click("Remove the still")
  tab.click(shot_row("Shot 1"))
  enter(tab, "Shot name", "Wide")
  tab.click("Move the shot later")
  expect has_still(tab)
  tab.click("Remove the shot")
  expect not has_still(tab)
  tab.click("Undo")
  expect open_name(tab) == "Wide" and has_still(tab)
  tab.reload()
  tab.click(shot_row("Wide"))
  expect not has_still(tab)
}

test "a shot that takes the name and place of one with a still has none" {
  tab = open_tab("/")
  drop_still(tab)
  tab.click("Add a shot")
  drop_still(tab)
  tab.click(each("Undo", "Remove the shot"))
  tab.click("Add a shot")
  expect open_name(tab) == "Shot 2" and not has_still(tab)
  tab.click("Start over")
  expect open_name(tab) == "Shot 1" and not has_still(tab)
  tab.click("Undo")
  expect open_name(tab) == "Shot 1" and has_still(tab)
}
