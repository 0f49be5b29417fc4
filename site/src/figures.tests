// Judges the figures that are handed on, once they've been read back from text. It works from
// SPEC.md and those figures, and only asks the proved Plan where the crop and the picture should
// be.
import ./bars { Layout, Strip }
import ./geometry { Extent, Rect }
import ./plan { Plan }
import ./scaling { StretchPercentage }
import ./shot { Shot }
import ./version { Version }

pub data Figures { crop: Rect, layout: Layout, delivery: Extent }

// The numbers in a text, as they're written.
pub fn numbers_in(text: Str) -> List<Text> {
  var spaced = ""
  for byte in text.bytes {
    spaced.push(if byte is '0'..='9' | '.' | '-' { byte } else { ' ' })
  }

  spaced.words().list().map(it => Text(it.strip_suffix(".") else it)).filter(it => it != "")
}

pub fn integers_in(text: Str) -> List<Int> {
  numbers_in(text).map(it => it.to_int() else panic("{it} isn't a whole number"))
}

pub fn decimals_in(text: Str) -> List<F64> {
  numbers_in(text).map(it => it.to_float() else panic("{it} isn't a number"))
}

pub fn strip(before: Int, picture: Int, after: Int) -> Strip { Strip { before, picture, after } }

pub fn Figures.check(self, shot: Shot, version: Version) {
  expect (@delivery.width, @delivery.height) == (version.delivery.width, version.delivery.height)
  for (parts, side) in [(@layout.across, @delivery.width), (@layout.down, @delivery.height)] {
    expect parts.before + parts.picture + parts.after == side
    expect [parts.before, parts.picture, parts.after].all(it => it % version.multiple == 0)
    expect 0 <= parts.after - parts.before <= version.multiple
  }

  for (span, side) in [(@crop.across, shot.recorded.width), (@crop.down, shot.recorded.height)] {
    expect span.start + span.length <= side
    expect span.start % shot.crop_multiple == 0 and span.length % shot.crop_multiple == 0
  }

  plan = Plan(shot, version)
  expect (@crop, @layout) == (plan.crop, plan.layout)
}

pub fn Figures.cuts(self, shot: Shot) -> Bool {
  shot.is_protecting
    and [(@crop.across, shot.region.across), (@crop.down, shot.region.down)].any(
      ((crop, region)) => region.start < crop.start
        or region.start + region.length > crop.start + crop.length
    )
}

pub fn Figures.enlarges(self) -> Bool {
  @layout.across.picture > @crop.across.length or @layout.down.picture > @crop.down.length
}

pub fn Figures.flags(self, shot: Shot) -> Text {
  match (@cuts(shot), @enlarges()) {
    (true, true) => "Cuts the region, Enlarged"
    (true, false) => "Cuts the region"
    (false, true) => "Enlarged"
    (false, false) => ""
  }
}

// A factor has four decimals.
pub fn Figures.check_scales(self, scales: [F64]) {
  expect scales.size == 2
  expect (scales[0] - F64(@layout.across.picture) / F64(@crop.across.length)).abs() < 0.000_050_1
  expect (scales[1] - F64(@layout.down.picture) / F64(@crop.down.length)).abs() < 0.000_050_1
}

// A stretch is never understated, and is overstated by less than its last decimal.
pub fn Figures.check_stretch(self, stated: Str, shot: Shot) {
  across = @layout.across.picture * @crop.down.length * 100
  down = @layout.down.picture * @crop.across.length * shot.squeeze.units
  if across == down {
    expect stated.starts_with("No stretch")
    return
  }

  expect stated.contains(if across > down { "% wider" } else { "% taller" })
  thousandths = StretchPercentage.read(numbers_in(stated)[0])?.units else panic("it has a figure")
  (excess, less) = ((across - down).abs() * 100_000, min(across, down))
  expect (thousandths - 1) * less < excess <= thousandths * less
}
