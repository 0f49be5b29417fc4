// Puts figures into words.
import ./shot

// A decimal with no zeros at its end.
pub fn short<D: Decimal>(number: D) -> Text {
  var text = "{number}"
  while text.has('.') and (text.ends_with("0") or text.ends_with(".")) {
    text.truncate(text.size - 1)
  }

  text
}

test "only the zeros after the point are dropped" {
  expect short(shot.Percentage.units(1000)) == "100" and short(shot.Hundredths.units(150)) == "1.5"
}
