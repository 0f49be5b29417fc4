import ./cases { LoneShotCase }
import ./figures { integers_in, numbers_in }
import ./shot { Percentage, Zoom }

// The names of the versions that are enlarged at this zoom, from their plans and not their limits.
fn enlarged_at(zoom: Zoom, shot: Shot, versions: [Version]) -> List<Text> {
  versions.filter(it => Plan(Shot { ..shot, zoom }, it).is_enlarged()).map(it => it.name)
}

fn check_verdict(shot: Shot, versions: [Version]) {
  verdict = zoom_verdict(shot, versions)
  named = versions.map(it => it.name).filter(name => verdict.contains(name))
  stated = Zoom.of(Percentage.read(numbers_in(verdict)[0]) else 0) else panic("it gives a zoom")

  if verdict.contains("at any zoom") {
    expect stated == 50 and named == enlarged_at(50, shot, versions) and not named.is_empty()
    return
  }

  expect enlarged_at(stated, shot, versions).is_empty()
  if verdict.starts_with("No version has to") {
    expect stated == 400 and named.is_empty()
    return
  }

  next = Zoom.of(stated + 0.1) else panic("there's a closer zoom")
  expect not enlarged_at(next, shot, versions).is_empty()
  expect named == enlarged_at(max(next, shot.zoom), shot, versions)
  expect verdict.starts_with("You can zoom to") == (shot.zoom < stated)
  expect verdict.starts_with("This is the limit") == (shot.zoom == stated)
}

test "the verdict gives the true limit, and names the versions at fault" (case: LoneShotCase) {
  alone = case.alone()
  versions = alone.versions.map(it => Version { ..it, name: "<{Char('A' + it.id)}>" })
  check_verdict(alone.shot, versions)

  // A generated zoom is seldom just at a version's limit.
  for zoom in versions.filter_map(it => Zoom.of(sharp_limit(alone.shot, it))) {
    check_verdict(Shot { ..alone.shot, zoom }, versions)
  }
}

test "a cut names each side that loses pixels, and no other" {
  (left, right, top, bottom) = (each(0, 1), each(0, 20), each(0, 300), each(0, 4000))
  text = cut_text(Margins { left, right, top, bottom }).replace("\u{a0}", " ")
  expect integers_in(text) == [left, right, top, bottom].filter(it => it > 0)
  expect text.contains("1 px on the left") == (left > 0)
  expect text.contains("20 px on the right") == (right > 0)
  expect text.contains("300 px at the top") == (top > 0)
  expect text.contains("4000 px at the bottom") == (bottom > 0)
}

test "an enlargement is stated for just the directions that have one" (case: LoneShotCase) {
  for plan in case.alone().plans() {
    (text, crop, picture) = (enlargement_text(plan), plan.crop.extent(), plan.layout.picture())
    expect text.contains("×{plan.scale_across()} across") == (picture.width > crop.width)
    expect text.contains("×{plan.scale_down()} down") == (picture.height > crop.height)
    expect (text == "Not enlarged")
      == (picture.width <= crop.width and picture.height <= crop.height)
  }
}
