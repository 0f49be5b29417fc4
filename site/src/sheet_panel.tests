import csv
import test_tabs { css, open_tab }
import ./acting { enter, open_pair }
import ./link { pack }
import ./lone_shot
import ./reading { sheet_cells, sheet_rows }
import ./scene { Scene }

with test_tabs

test "the sheet has each version's figures and flags" {
  tab = open_tab("/")
  tab.type("Picture shape", "4:5, with bars")
  enter(tab, "Zoom", "220")
  expect tab.texts(css(".sheet tbody tr")).size == 3
  cells = sheet_cells(tab).map(row => row.join(" | "))
  expect cells == [
    "Widescreen | 1886 × 1050 | 1360, 1056 | 1.0180, 0.7657 | 1920 × 804 | 0, 0 | 138, 138 | 1920 × 1080 | 0.037% taller | Enlarged",
    "Square | 788 × 1050 | 2230, 1056 | 1.3706, 1.0286 | 1080 × 1080 | 0, 0 | 0, 0 | 1080 × 1080 | 0.188% wider | Cuts the region, Enlarged",
    "Vertical | 866 × 1438 | 1870, 862 | 1.2471, 0.9388 | 1080 × 1350 | 0, 0 | 284, 286 | 1080 × 1920 | 0.120% taller | Cuts the region, Enlarged",
  ]
}

test "the download has a line for each version, with a cell for each number" {
  tab = open_tab("/")
  tab.type("Picture shape", "4:5, with bars")
  tab.click("Download CSV")
  rows = csv.rows(tab.downloads()[0].text(), ',')
  expect rows.size == 4 and rows[1][..2] == ["Shot 1", "Widescreen"]
  vertical = List.filled_by(rows[0].size, i => "{rows[0][i]}={rows[3][i]}")
  expect vertical[2..] == [
    "Recorded width=4608", "Recorded height=3164", "Squeeze=1.33", "Zoom %=100.0",
    "Crop left=1352", "Crop top=0", "Crop width=1904", "Crop height=3164",
    "Scale across=0.5672", "Scale down=0.4267", "Picture width=1080", "Picture height=1350",
    "Left bar=0", "Right bar=0", "Top bar=284", "Bottom bar=286",
    "Delivery width=1080", "Delivery height=1920",
    "Stretch=0.045% taller, from rounding", "Sharp to=176.3%", "Flags=",
  ]
}

test "uneven bars are given the same way round in the sheet, the download and the filter" {
  tab = open_tab("/")
  tab.click("Edit Square")
  tab.type("Picture and bars in multiples of", "8 px")
  tab.click("Save")
  tab.type("Picture shape", "4:5, with bars")
  row = sheet_rows(tab)[1]
  expect (row.picture, row.side_bars, row.end_bars) == ("864 × 1080", "104, 112", "0, 0")
  expect tab.screen().contains("scale=864:1080,setsar=1,pad=1080:1080:104:0")
  tab.click("Download CSV")
  expect tab.downloads()[0].text().contains(",864,1080,104,112,0,0,1080,1080,")
}

test "a spreadsheet is told that the download is UTF-8, and that a name is only a name" {
  var sent = lone_shot.sample
  sent.versions[1].name = "Carré"
  sent.versions[2].name = "9:16"
  tab = open_tab("/#{pack(Scene.of(sent))}")
  tab.click("Download CSV")
  file = tab.downloads()[0]
  expect (file.body.starts_with("\u{feff}"), csv.rows(file.text(), ',')[1..].map(row => row[1]))
    == (true, ["Widescreen", "Carré", "'9:16"])
}

test "the download covers the scene in the list's order, and guards a shot's name too" {
  tab = open_pair()
  enter(tab, "Shot name", "007")
  tab.click("Move the shot earlier")
  tab.click("Edit Vertical")
  tab.type("Name", "9:16")
  tab.click("Save")
  expect tab.is_visible("This is 007. The CSV has every shot.")
  tab.click("Download CSV")
  file = tab.downloads()[0].text()
  expect file.lines()[0].contains("Shot,Version,Recorded width")
  expect csv.rows(file, ',').map(row => "{row[0]} | {row[1]} | {row[8]}")[1..] == [
    "'007 | Widescreen | 3456",
    "'007 | Square | 1446",
    "'007 | '9:16 | 1216",
    "Shot 1 | Widescreen | 4148",
    "Shot 1 | Square | 1736",
    "Shot 1 | '9:16 | 1338",
  ]
}
