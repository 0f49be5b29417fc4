// Puts figures into words.
import ./geometry { Extent }
import ./lone_shot { LoneShot }
import ./merging { Refusal }
import ./plan { Plan }
import ./protection { Margins }
import ./scaling { Stretch }
import ./scene { Scene, most_shots }
import ./shot { Shot, closest_zoom, widest_zoom }
import ./version { Version }
import ./zoom_limit { Limit, shared_sharp_limit, sharp_limit, unlimited, unreachable }

// A decimal with no zeros at its end.
pub fn short<D: Decimal>(number: D) -> Text {
  var text = "{number}"
  while text.has('.') and (text.ends_with("0") or text.ends_with(".")) {
    text.truncate(text.size - 1)
  }

  text
}

pub fn size_text(size: Extent) -> Text { "{size.width} × {size.height}" }

pub fn scene_text(scene: Scene) -> Text {
  "{scene.shots[0].name} · {scene.shots.size.with_noun("shot", "shots")}"
}

// Enough to tell one shot from another, in a list.
pub fn shot_text(alone: LoneShot) -> Text {
  names = alone.versions.map(it => it.name).join(", ")
  "{size_text(alone.shot.recorded.extent())} at {short(alone.shot.zoom)}%: {names}"
}

// The space before "px" doesn't break.
pub fn cut_text(cut: Margins) -> Text {
  sides = [
    (cut.left, "on the left"),
    (cut.right, "on the right"),
    (cut.top, "at the top"),
    (cut.bottom, "at the bottom"),
  ]
  parts =
    sides.filter(((pixels, _)) => pixels > 0).map(((pixels, side)) => "{pixels}\u{a0}px {side}")
  "Cuts the region by {parts.join(", ")}"
}

pub fn sliding_text(slid: Int, still_cutting: Int) -> Text {
  verb = if still_cutting == 1 { "cuts" } else { "cut" }
  "Slid {slid.with_noun("crop", "crops")}. {still_cutting} still {verb} the region."
}

pub fn added_text(other: Scene, scene: Scene) -> Text {
  added = "Added {other.shots.size.with_noun("shot", "shots")}."
  if scene.versions.size == other.versions.size { return added }

  "{added} Any version that the earlier scene didn't have starts centered."
}

pub fn refusal_text(refusal: Refusal) -> Text {
  reason = match refusal {
    :too_many(total) => "That would make {total} shots, and a scene can have {most_shots}."
    :needs_ratio(ratio) => "To keep their figures, those shots need a ratio of {ratio.text()}."
    :needs_version(it) => {
      settings =
        "{size_text(it.delivery.extent())}, “{it.picture.label}”, in multiples of {it.multiple}"
      "To keep their figures, those shots need {it.name} as it was: {settings}."
    }
  }

  "Nothing was added. {reason}"
}

pub fn enlargement_text(plan: Plan) -> Text {
  if not plan.is_enlarged() { return "Not enlarged" }

  factors = [(plan.scale_across(), "across"), (plan.scale_down(), "down")]
  parts = factors.filter(((factor, _)) => factor > 1).map(((factor, way)) => "×{factor} {way}")
  "Enlarged {parts.join(", ")}"
}

pub fn short_stretch_text(stretch: Stretch) -> Text {
  match stretch {
    :exact => "No stretch"
    :wider(percentage) => "{percentage}% wider"
    :taller(percentage) => "{percentage}% taller"
  }
}

pub fn stretch_text(stretch: Stretch) -> Text {
  amount = short_stretch_text(stretch)
  if stretch == :exact { amount } else { "{amount}, from rounding" }
}

pub fn limit_text(limit: Limit) -> Text {
  if limit == unreachable { "none" } else if limit >= unlimited { "any" } else { "{limit}%" }
}

pub fn zoom_verdict(shot: Shot, versions: [Version]) -> Text {
  limit = shared_sharp_limit(shot, versions)
  if limit < widest_zoom {
    hopeless = versions.filter(it => sharp_limit(shot, it) < widest_zoom)
    return "{must_invent(hopeless)} at any zoom from {short(widest_zoom)}% up."
  }

  if shot.zoom > limit {
    enlarged = versions.filter(it => sharp_limit(shot, it) < shot.zoom)
    return "{must_invent(enlarged)}. No version does at {limit}% or less."
  }

  if limit >= closest_zoom {
    return "No version has to invent pixels, even at {short(closest_zoom)}%."
  }

  first_to_go = versions.filter(it => sharp_limit(shot, it) == limit)
  opening = if shot.zoom == limit { "This is the limit," } else { "You can zoom to" }
  "{opening} {limit}%. Any further, and {must_invent(first_to_go)}."
}

fn must_invent(versions: [Version]) -> Text {
  names = versions.map(it => it.name)
  last = names.last() else panic("a verdict names at least one version")
  if names.size == 1 { return "{last} has to invent pixels" }

  "{names[..names.size - 1].join(", ")} and {last} have to invent pixels"
}

test "a verdict names every version that shares the limit" {
  versions = ["A", "B", "C"].map(name => Version { ..version.square, name })
  expect zoom_verdict(shot.sample, versions).ends_with("and A, B and C have to invent pixels.")
}

test "a limit beyond the closest zoom isn't offered as one" {
  thumbnail = Version { ..version.square, delivery: geometry.Raster { width: 200, height: 200 } }
  expect zoom_verdict(shot.sample, [thumbnail]) == "No version has to invent pixels, even at 400%."
}

test "only the zeros after the point are dropped" {
  expect short(shot.Percentage.units(1000)) == "100" and short(shot.Hundredths.units(150)) == "1.5"
}
