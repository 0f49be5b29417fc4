// Every version's figures side by side, to read or to hand on.
import csv
import fields
import ./plan { Plan }
import ./scene { Scene }
import ./wording { limit_text, short_stretch_text, size_text, stretch_text }
import ./zoom_limit { sharp_limit }

pub data Row {
  id: Int,
  name: Text,
  delivery: Text,
  crop: Text,
  corner: Text,
  scale: Text,
  picture: Text,
  side_bars: Text,
  end_bars: Text,
  stretch: Text,
  flags: Text,
}

pub Row is fields.Fields

pub fn row_of(plan: Plan) -> Row {
  (across, down) = (plan.layout.across, plan.layout.down)
  Row {
    id: plan.version.id,
    name: plan.version.name,
    delivery: size_text(plan.version.delivery.extent()),
    crop: size_text(plan.crop.extent()),
    corner: "{plan.crop.across.start}, {plan.crop.down.start}",
    scale: "{plan.scale_across()}, {plan.scale_down()}",
    picture: size_text(plan.layout.picture()),
    side_bars: "{across.before}, {across.after}",
    end_bars: "{down.before}, {down.after}",
    stretch: short_stretch_text(plan.stretch),
    flags: flags_of(plan),
  }
}

fn flags_of(plan: Plan) -> Text {
  claim result.starts_with("Cuts the region") == (plan.cut() is not none)
  claim result.ends_with("Enlarged") == plan.is_enlarged()

  var flags = List<Text>()
  if plan.cut() is not none { flags.push("Cuts the region") }
  if plan.is_enlarged() { flags.push("Enlarged") }
  flags.join(", ")
}

// A line has the shot's figures too, so that it makes sense by itself. Each number has its own
// cell.
fn cells_of(shot_name: Str, plan: Plan) -> List<(Text, Text)> {
  (shot, crop, across, down) = (plan.shot, plan.crop, plan.layout.across, plan.layout.down)
  [
    ("Shot", shot_name),
    ("Version", plan.version.name),
    ("Recorded width", "{shot.recorded.width}"),
    ("Recorded height", "{shot.recorded.height}"),
    ("Squeeze", "{shot.squeeze}"),
    ("Zoom %", "{shot.zoom}"),
    ("Crop left", "{crop.across.start}"),
    ("Crop top", "{crop.down.start}"),
    ("Crop width", "{crop.across.length}"),
    ("Crop height", "{crop.down.length}"),
    ("Scale across", "{plan.scale_across()}"),
    ("Scale down", "{plan.scale_down()}"),
    ("Picture width", "{across.picture}"),
    ("Picture height", "{down.picture}"),
    ("Left bar", "{across.before}"),
    ("Right bar", "{across.after}"),
    ("Top bar", "{down.before}"),
    ("Bottom bar", "{down.after}"),
    ("Delivery width", "{plan.version.delivery.width}"),
    ("Delivery height", "{plan.version.delivery.height}"),
    ("Stretch", stretch_text(plan.stretch)),
    ("Sharp to", limit_text(sharp_limit(shot, plan.version))),
    ("Flags", flags_of(plan)),
  ]
}

// The first two columns have names, which a spreadsheet mustn't take for times or dates. The
// byte-order mark tells Excel that they're in UTF-8.
pub fn csv_of(scene: Scene) -> Text {
  var writer = csv.Writer.for_people(',', [:words, :words])
  for position, shot in scene.shots {
    for index, plan in scene.alone(position).plans() {
      cells = cells_of(shot.name, plan)
      if position == 0 and index == 0 { writer.write_row(cells.map(cell => cell.0)) }
      writer.write_row(cells.map(cell => cell.1))
    }
  }

  "\u{feff}{writer.take_text()}"
}
