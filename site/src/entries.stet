// Reads numbers and names as people type them.
import unicode
import ./aspect { Aspect }
import ./geometry { Length, Offset, Side }
import ./names { Name, longest_name }
import ./shot { Coverage, Hundredths, Percentage, Squeeze, Zoom }

// How to read one kind of entry, and what to say if that can't be done.
pub data Reader<T> { read: fn(Str) -> T?, advice: Text }

pub const side = Reader<Side> { read: read_side, advice: "Enter a whole number from 16 to 20,000." }

pub const length = Reader<Length> {
  read: read_length,
  advice: "Enter a whole number from 1 to 20,000.",
}

pub const offset = Reader<Offset> {
  read: read_offset,
  advice: "Enter a whole number from 0 to 20,000.",
}

pub const squeeze = Reader<Squeeze> {
  read: read_squeeze,
  advice: "Enter a number from 0.5 to 3, with up to two decimals.",
}

pub const coverage = Reader<Coverage> {
  read: read_coverage,
  advice: "Enter a percentage from 25 to 100, with up to one decimal.",
}

pub const zoom = Reader<Zoom> {
  read: read_zoom,
  advice: "Enter a percentage from 50 to 400, with up to one decimal.",
}

pub const ratio = Reader<Aspect> {
  read: read_ratio,
  advice: "Enter a ratio from 1:5 to 5:1, such as 2.39 or 16:9, with up to three decimals.",
}

pub const name = Reader<Name> {
  read: read_name,
  advice: "Enter a name of 1 to {longest_name} characters.",
}

fn read_name(text: Str) -> Name? { Name.of(unicode.trim(text)) }
fn read_side(text: Str) -> Side? { Side.of(try read_pixels(text)) }
fn read_length(text: Str) -> Length? { Length.of(try read_pixels(text)) }
fn read_offset(text: Str) -> Offset? { Offset.of(try read_pixels(text)) }
fn read_squeeze(text: Str) -> Squeeze? { Squeeze.of(try Hundredths.read(bare_decimal(text))) }
fn read_coverage(text: Str) -> Coverage? { Coverage.of(try Percentage.read(bare_decimal(text))) }
fn read_zoom(text: Str) -> Zoom? { Zoom.of(try Percentage.read(bare_decimal(text))) }
fn read_ratio(text: Str) -> Aspect? { Aspect.parse(text) }

// A comma has to set off the thousands, so that "46,5" isn't taken for 465.
fn read_pixels(text: Str) -> Int? {
  match without_unit(text, ["px"]).cut(',') {
    (digits, none) => digits.to_int()
    (thousands, some(rest)) if rest.size == 3 => "{thousands}{rest}".to_int()
    else => none
  }
}

fn bare_decimal(text: Str) -> Text { without_unit(text, ["%", "x", "×"]).replace(",", ".") }

fn without_unit(text: Str, units: [Str]) -> Text {
  for unit in units {
    if text.trim().strip_suffix(unit) is some(number) { return number.trim() }
  }

  text.trim()
}

test "a number may have its unit, and a comma" {
  expect read_side(" 4,608 px") == 4608 and read_offset("0") == 0
  expect read_squeeze("1,33x") == 1.33 and read_zoom("112.5 %") == 112.5
}

test "nothing is rounded or guessed" {
  expect read_side("46,5") is none and read_side("1920.5") is none and read_side("") is none
  expect read_squeeze("1.333") is none and read_zoom("100.05") is none
}
