import ./bars { Layout }
import ./cases { LoneShotCase, usual_scene }
import ./figures { Figures, decimals_in, integers_in, strip }
import ./geometry { Extent, Rect }
import ./reading { SheetRow }
import ./shot { Percentage, Shot, Zoom }
import ./version { Version }

pub fn check_row(row: SheetRow, shot: Shot, version: Version) {
  SheetRow { name, crop, corner, scale, picture, side_bars, end_bars, delivery, stretch, flags } =
    row
  [width, height, x, y] = integers_in("{crop} {corner}") else panic("a crop has four figures")
  [across, down, left, right, top, bottom] =
    integers_in("{picture} {side_bars} {end_bars}") else panic("a layout has six figures")
  [full_width, full_height] = integers_in(delivery) else panic("a size has two figures")
  figures = Figures {
    crop: Rect(x, y, width, height),
    layout: Layout { across: strip(left, across, right), down: strip(top, down, bottom) },
    delivery: Extent { width: full_width, height: full_height },
  }

  figures.check(shot, version)
  figures.check_scales(decimals_in(scale))
  figures.check_stretch(stretch, shot)
  expect (name, flags) == (version.name, figures.flags(shot))
}

pub fn check_download(text: Str, scene: Scene) {
  var reader = csv.named_reader(text, ',')
  for index, shot in scene.shots {
    alone = scene.alone(index)
    for version in alone.versions {
      expect reader.next()
      check_line(reader, alone.shot, version)
      name = cell(reader, "Shot")
      expect csv.unescape_formula(name) == shot.name and not name.starts_with("=")
    }
  }

  expect not reader.next()
}

fn check_line(line: csv.Reader, shot: Shot, version: Version) {
  figures = Figures {
    crop: Rect(
      pixels(line, "Crop left"),
      pixels(line, "Crop top"),
      pixels(line, "Crop width"),
      pixels(line, "Crop height"),
    ),
    layout: Layout {
      across: strip(
        pixels(line, "Left bar"),
        pixels(line, "Picture width"),
        pixels(line, "Right bar"),
      ),
      down: strip(
        pixels(line, "Top bar"),
        pixels(line, "Picture height"),
        pixels(line, "Bottom bar"),
      ),
    },
    delivery: Extent {
      width: pixels(line, "Delivery width"),
      height: pixels(line, "Delivery height"),
    },
  }

  figures.check(shot, version)
  figures.check_scales(decimals_in("{cell(line, "Scale across")} {cell(line, "Scale down")}"))
  figures.check_stretch(cell(line, "Stretch"), shot)
  expect cell(line, "Flags") == figures.flags(shot)
  expect pixels(line, "Recorded width") == shot.recorded.width
  expect pixels(line, "Recorded height") == shot.recorded.height
  expect shot.Hundredths.read(cell(line, "Squeeze")) == shot.squeeze
  expect Percentage.read(cell(line, "Zoom %")) == shot.zoom
  check_limit(cell(line, "Sharp to"), shot, version)

  // A spreadsheet would run a name such as "=1+1".
  name = cell(line, "Version")
  expect csv.unescape_formula(name) == version.name and not name.starts_with("=")
}

// The version is tried at the ends of the zoom's range, and on each side of the limit that's
// stated.
pub fn check_limit(stated: Str, shot: Shot, version: Version) {
  limit: Percentage = match stated {
    "none" => 0
    "any" => 400
    else => Percentage.read(stated.strip_suffix("%") else "") else panic("{stated} isn't a limit")
  }

  for zoom in [Zoom.of(50), Zoom.of(limit), Zoom.of(limit + 0.1), Zoom.of(400)].filter_map(
    it => it
  ) {
    expect Plan(Shot { ..shot, zoom }, version).is_enlarged() == (zoom > limit)
  }
}

fn cell(line: csv.Reader, column: Str) -> Text {
  line.get(column) else panic("there's no {column}")
}

fn pixels(line: csv.Reader, column: Str) -> Int {
  cell(line, column).to_int() else panic("{column} isn't a whole number")
}

test "a row of the sheet adds up, stays inside the recording and has the right flags" (
  case: LoneShotCase,
) {
  alone = case.alone()
  for version in alone.versions {
    Row { id, name, crop, corner, scale, picture, side_bars, end_bars, delivery, stretch, flags } =
      row_of(Plan(alone.shot, version))
    row = SheetRow {
      name,
      crop,
      corner,
      scale,
      picture,
      side_bars,
      end_bars,
      delivery,
      stretch,
      flags,
    }

    check_row(row, alone.shot, version)
    expect id == version.id
  }
}

test "a line of the download adds up, stays inside the recording and has the right flags" (
  case: LoneShotCase,
) {
  scene = Scene.of(case.alone())
  check_download(csv_of(scene), scene)
}

test "the download has every shot's lines, in order" (seed: u32) {
  scene = usual_scene(seed, 4)
  check_download(csv_of(scene), scene)
}
