// What the page wrote before there were scenes still opens.
import codec
import test_tabs { open_blank_tab }
import ./acting { open_entry }
import ./fixtures { as_once_saved, as_once_set_aside, unreadable_notice }
import ./reading { sheet_crops, shot_names }

with test_tabs

type OldForm = save | link | entry | undated_entry

test "a save, a link or an entry from before there were scenes opens with its figures" {
  (tab, written) = (open_blank_tab(), as_once_saved("110.0"))
  form = each(OldForm.all)
  match form {
    :save => tab.store(:local, "project", written)
    :link => {}
    :entry => tab.store(:local, "earlier/1", as_once_set_aside("110.0"))
    :undated_entry => tab.store(:local, "earlier", "[{written}]")
  }

  tab.visit(if form == :link { "/#{codec.base64_url(written)}" } else { "/" })
  if form is :entry | :undated_entry { open_entry(tab, " at 110%") }
  expect sheet_crops(tab)[2] == "1216 × 2876 at 1696, 144" and tab.value("Zoom") == "110"
  expect shot_names(tab) == ["Shot 1"]
}

test "a tab that still runs the one-shot page can't write over a scene" {
  tab = open_blank_tab()
  tab.store(:local, "project", as_once_saved("110.0"))
  tab.visit("/")
  tab.click("2×")
  tab.store(:local, "project", as_once_saved("120.0"))
  expect tab.is_enabled("Undo")
  tab.reload()
  expect (tab.value("Zoom"), tab.value("Squeeze")) == ("110", "2")

  // That old shot isn't her latest work, so it doesn't stand in for a damaged scene.
  tab.store(:local, "scene", "damaged")
  tab.reload()
  expect tab.value("Zoom") == "100" and tab.is_visible(unreadable_notice)
}
