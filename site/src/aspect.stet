// Aspect ratios, as people write them.
import json { Json }
import ./geometry { Length }

type Thousandths = Decimal(3)

// How much wider than tall, or taller than wide, a frame can be.
const most_extreme = 5

// A shape as it's seen on a screen. A decimal to 1 is kept in thousandths, so 2.39:1 is 2390 to
// 1000. Any other with decimals is kept in its lowest terms, so 19.5:9 is 13 to 6.
pub data Aspect is Json { across: Length, down: Length }
  where across <= down * most_extreme and down <= across * most_extreme

pub const scope = Aspect { across: 2390, down: 1000 }

// Reads "2.39", "2.39:1", "16:9", "16/9" or "2048x858".
pub fn Aspect.parse(text: Str) -> Aspect? {
  (first, second) = text.replace("×", ":").replace("x", ":").replace("/", ":").cut(':')
  across = try parse_term(first)
  down = try parse_term(second else "1")
  if across <= 0 or down <= 0 { return none }

  are_whole = across % 1000 == 0 and down % 1000 == 0
  per_term = if are_whole { 1000 } else if down == 1000 { 1 } else { across.gcd(down) }
  Aspect.between(try Length.of(across / per_term), try Length.of(down / per_term))
}

fn parse_term(text: Str) -> Int? { Thousandths.read(text.trim().replace(",", "."))?.units }

fn Aspect.between(across: Length, down: Length) -> Aspect? {
  if across > down * most_extreme or down > across * most_extreme { return none }
  Aspect { across, down }
}

pub fn Aspect.text(self) -> Text {
  if @down != 1000 { return "{@across}:{@down}" }

  decimal = "{Thousandths.units(@across)}"
  "{decimal.strip_suffix("0") else decimal}:1"
}

test "a ratio can be written in the usual ways" {
  expect Aspect.parse("2.39") == scope and Aspect.parse(" 2,39 : 1 ") == scope
  expect Aspect.parse("16/9") == Aspect { across: 16, down: 9 }
  expect Aspect.parse("2048 × 858")?.text() == "2048:858"
  expect Aspect.parse("1.778")?.text() == "1.778:1"
  expect Aspect.parse("2")?.text() == "2:1"
  expect scope.text() == "2.39:1"
}

test "both terms may have decimals" {
  expect Aspect.parse("20.5:9")?.text() == "41:18"
  expect Aspect.parse("19.5:9")?.text() == "13:6"
  expect Aspect.parse("24.89 x 18.66")?.text() == "2489:1866"
}

test "what isn't a usable ratio is refused" {
  text = each("", "wide", "0", "16:0", "-2", "-16:-9", "16:9:1", "5.001", "1:6", "90000:90000")
  expect Aspect.parse(text) is none
}

test "a ratio reads back as the same shape" (aspect: Aspect) {
  again = Aspect.parse(aspect.text()) else panic("it should read")
  expect again.across * aspect.down == again.down * aspect.across
}

test "any ratio of terms up to 200.00 is read exactly, unless it's past 5:1 or 1:5" (
  across: Length,
  down: Length,
) {
  parsed = Aspect.parse("{Thousandths.units(across * 10)}:{Thousandths.units(down * 10)}")
  expect (parsed is none) == (across > 5 * down or down > 5 * across)
  if parsed is some(aspect) { expect aspect.across * down == aspect.down * across }
}
