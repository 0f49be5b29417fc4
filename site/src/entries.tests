import ./cases { Case }
import ./wording { short }

test "each entry reads back as its field shows it" (case: Case) {
  expect (side.read)("{case.recorded.width}") == case.recorded.width
  expect (side.read)(case.recorded.width.with_commas()) == case.recorded.width
  expect (offset.read)("{case.region.across.start}") == case.region.across.start
  expect (length.read)("{case.region.across.length}") == case.region.across.length
  expect (squeeze.read)(short(case.squeeze)) == case.squeeze
  expect (coverage.read)(short(case.frame_coverage)) == case.frame_coverage
  expect (zoom.read)(short(case.zoom)) == case.zoom
}

test "the limits are the ones that the advice gives" {
  expect ["15", "16", "20000", "20001"].filter(it => read_side(it) is not none) == ["16", "20000"]
  expect ["0.49", "0.5", "3", "3.01"].filter(it => read_squeeze(it) is not none) == ["0.5", "3"]
  expect ["24.9", "25", "100", "100.1"].filter(it => read_coverage(it) is not none) == ["25", "100"]
  expect ["49.9", "50", "400", "400.1"].filter(it => read_zoom(it) is not none) == ["50", "400"]
  expect ["0.199", "1:5", "5:1", "5.001"].filter(it => read_ratio(it) is not none) == ["1:5", "5:1"]
}
