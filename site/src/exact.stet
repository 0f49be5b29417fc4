// Sizes that haven't been rounded yet. They're fractions of whole numbers, so that a size is only
// rounded once, and nothing depends on floating point.
import ./asked { Ratio, are_equal, is_nearest, tallest, widest }
import ./geometry { Extent, Length, Multiple, most_pixels }

// There's room for the longest side times the strongest squeeze, in hundredths.
const largest_term = most_pixels * 300

pub type Term = Int where 1 <= it <= largest_term

// A shape, as its width to its height.
pub data Shape { across: Term, down: Term }

// A length of `over / under` pixels. The limits leave room to scale it once and then round it.
pub data Fraction {
  over: Int where 1 <= it <= largest_term * most_pixels * 1000,
  under: Int where 1 <= it <= largest_term * 10_000,
}

// A length that hasn't been scaled yet, as `largest_in` gives.
pub type Unscaled = Fraction
  where it.over <= largest_term * most_pixels and it.under <= largest_term

pub data ExactSize { width: Fraction, height: Fraction }

pub spec fn Shape.ratio(self) -> Ratio { Ratio { over: @across, under: @down } }

pub spec fn Fraction.ratio(self) -> Ratio { Ratio { over: @over, under: @under } }

pub fn Shape.of(size: Extent) -> Shape { Shape { across: size.width, down: size.height } }

// The largest rectangle of this shape that fits in the box.
pub fn Shape.largest_in(self, box: Extent) -> ExactSize {
  spec width = result.width
  spec height = result.height
  claim width.under == height.under and width.over * @down == height.over * @across
  claim width.over <= box.width * width.under and height.over <= box.height * height.under
  claim width.over == box.width * width.under or height.over == box.height * height.under
  claim are_equal(width.ratio(), widest(@ratio(), box.width, box.height))
  claim are_equal(height.ratio(), tallest(@ratio(), box.width, box.height))

  (side, under) = if @across * box.height >= @down * box.width {
    (box.width, @across)
  } else {
    (box.height, @down)
  }

  ExactSize {
    width: Fraction { over: side * @across, under },
    height: Fraction { over: side * @down, under },
  }
}

pub fn Fraction.times(self, over: Int, under: Int) -> Fraction {
  Fraction { over: @over * over, under: @under * under }
}

pub fn ExactSize.times(self, over: Int, under: Int) -> ExactSize {
  ExactSize { width: @width.times(over, under), height: @height.times(over, under) }
}

// The nearest multiple, where a tie goes up. It's never 0, and never more than `most`.
pub fn Fraction.rounded(self, multiple: Multiple, most: Length) -> Length {
  require multiple <= most
  claim result % multiple == 0 and multiple <= result <= most

  // It's only more than half a multiple out where the next multiple is ruled out.
  claim 2 * (result * @under - @over) <= multiple * @under or result == multiple
  claim 2 * (@over - result * @under) < multiple * @under or result + multiple > most
  claim if @over == most * @under and most % multiple == 0 { result == most }

  steps = (2 * @over + multiple * @under) / (2 * multiple * @under)
  steps.clamp(1, most / multiple) * multiple
}

pub fn ExactSize.rounded(self, multiple: Multiple, most: Extent) -> Extent {
  require multiple <= most.width and multiple <= most.height

  Extent {
    width: @width.rounded(multiple, most.width),
    height: @height.rounded(multiple, most.height),
  }
}

// Rounding goes by what a fraction is worth, and not by how it's written.
pub proof fn rounds_to_nearest(length: Fraction, exact: Ratio, multiple: Multiple, most: Length) {
  require multiple <= most and are_equal(length.ratio(), exact)
  claim is_nearest(length.rounded(multiple, most), exact, multiple, most)

  pixels = length.rounded(multiple, most)
  compare_alike(length.ratio(), exact, 2 * pixels - multiple)
  compare_alike(length.ratio(), exact, 2 * pixels + multiple)
}

proof fn compare_alike(a: Ratio, b: Ratio, halves: Int) {
  require are_equal(a, b)
  claim (halves * a.under <= 2 * a.over) == (halves * b.under <= 2 * b.over)
}

// A length reaches a multiple just when it's within half a multiple of it.
pub proof fn rounds_up_to(length: Fraction, multiple: Multiple, most: Length, steps: Int) {
  require steps >= 2 and steps * multiple <= most
  claim (length.rounded(multiple, most) >= steps * multiple)
    == (length.under * (2 * steps - 1) * multiple <= 2 * length.over)
}

test "2.39:1 in HD is 803.3 pixels high, which goes to the nearest multiple" {
  hd = Extent { width: 1920, height: 1080 }
  scope = Shape { across: 239, down: 100 }.largest_in(hd)
  expect scope.rounded(1, hd) == Extent { width: 1920, height: 803 }
  expect scope.rounded(2, hd) == Extent { width: 1920, height: 804 }
  expect scope.rounded(8, hd) == Extent { width: 1920, height: 800 }
}

test "rounding stays between one multiple and the limit" {
  expect Fraction { over: 1, under: 10 }.rounded(4, 100) == 4
  expect Fraction { over: 1080, under: 1 }.rounded(16, 1080) == 1072
}
