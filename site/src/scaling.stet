// What happens to a crop as it's unsqueezed and scaled to its picture.
import ./geometry { Extent, Length }
import ./shot { Squeeze, no_squeeze }

// Delivered pixels for each recorded one.
pub type Factor = Decimal(4)

// A stretch is counted in thousandths of a percent.
pub type StretchPercentage = Decimal(3)

const stretch_units = 100_000

// How the delivered picture differs from true proportions.
pub type Stretch = exact | wider(StretchPercentage) | taller(StretchPercentage)

pub fn scale_factor(crop: Length, picture: Length) -> Factor {
  claim 2 * (result.units * crop - picture * 10_000).abs() <= crop

  // Rounding never hides an enlargement.
  claim (result > 1) == (picture > crop)

  Factor.units((picture * 20_000 + crop) / (2 * crop))
}

// Whether `stated` is how much `more` exceeds `less`, rounded up to the next unit.
spec fn is_excess(stated: StretchPercentage, more: Int, less: Int) -> Bool {
  more > less and (stated.units - 1) * less < (more - less) * 100_000 <= stated.units * less
}

// A circle in front of the lens comes out with these diameters, once both are multiplied by the
// crop's width and height and by the squeeze, to leave whole numbers.
pub spec fn states_stretch(
  stretch: Stretch,
  crop: Extent,
  squeeze: Squeeze,
  picture: Extent,
) -> Bool {
  across = picture.width * crop.height * 100
  down = picture.height * crop.width * squeeze.units
  match stretch {
    :exact => across == down
    :wider(stated) => stated > 0 and is_excess(stated, across, down)
    :taller(stated) => stated > 0 and is_excess(stated, down, across)
  }
}

pub fn stretch_of(crop: Extent, squeeze: Squeeze, picture: Extent) -> Stretch {
  claim states_stretch(result, crop, squeeze, picture)

  across = picture.width * crop.height * no_squeeze
  down = picture.height * crop.width * squeeze.units
  if across > down { return :wider(excess(across, down)) }
  if down > across { return :taller(excess(down, across)) }
  :exact
}

// This rounds up, so that the smallest stretch is still stated.
fn excess(more: Int, less: Int) -> StretchPercentage {
  require more > less > 0
  claim result > 0 and is_excess(result, more, less)

  StretchPercentage.units(((more - less) * stretch_units).ceil_div(less))
}

expect scale_factor(4148, 1920) == 0.4629 and scale_factor(19_999, 20_000) == 1.0001

test "unsqueezing isn't a stretch, but anything beyond it is" {
  crop = Extent { width: 1000, height: 1000 }
  expect stretch_of(crop, 2, Extent { width: 800, height: 400 }) == :exact
  expect stretch_of(crop, 2, Extent { width: 808, height: 400 }) == :wider(1)
  expect stretch_of(crop, 2, Extent { width: 800, height: 402 }) == :taller(0.5)
}

test "a stretch of one part in millions is still stated" {
  crop = Extent { width: 4001, height: 4000 }
  expect stretch_of(crop, 1, Extent { width: 4000, height: 3999 }) == :wider(0.001)
}
