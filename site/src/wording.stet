// Puts figures into words.
import ./geometry { Extent }
import ./plan { Plan }
import ./protection { Margins }
import ./scaling { Stretch }
import ./shot

// A decimal with no zeros at its end.
pub fn short<D: Decimal>(number: D) -> Text {
  var text = "{number}"
  while text.has('.') and (text.ends_with("0") or text.ends_with(".")) {
    text.truncate(text.size - 1)
  }

  text
}

pub fn size_text(size: Extent) -> Text { "{size.width} × {size.height}" }

pub fn cut_text(cut: Margins) -> Text {
  sides = [
    (cut.left, "on the left"),
    (cut.right, "on the right"),
    (cut.top, "at the top"),
    (cut.bottom, "at the bottom"),
  ]
  parts = sides.filter(((pixels, _)) => pixels > 0).map(((pixels, side)) => "{pixels} px {side}")
  "Cuts the region by {parts.join(", ")}"
}

pub fn enlargement_text(plan: Plan) -> Text {
  if not plan.is_enlarged() { return "Not enlarged" }

  factors = [(plan.scale_across(), "across"), (plan.scale_down(), "down")]
  parts = factors.filter(((factor, _)) => factor > 1).map(((factor, way)) => "×{factor} {way}")
  "Enlarged {parts.join(", ")}"
}

pub fn stretch_text(stretch: Stretch) -> Text {
  match stretch {
    :exact => "No stretch"
    :wider(percentage) => "{percentage}% wider, from rounding"
    :taller(percentage) => "{percentage}% taller, from rounding"
  }
}

test "only the zeros after the point are dropped" {
  expect short(shot.Percentage.units(1000)) == "100" and short(shot.Hundredths.units(150)) == "1.5"
}
