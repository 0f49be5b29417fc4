// The working for one version, in words and sums that can be checked by hand.
import ./bars { Strip }
import ./geometry { Rect }
import ./plan { Plan }
import ./protection { Margins }
import ./shot { Hundredths, Shot }
import ./window { Window }
import ./wording { short, size_text, stretch_text }

pub data Step { key title: Text, outcome: Text, sums: List<Text> = [], notes: List<Text> = [] }

pub fn steps_of(plan: Plan) -> List<Step> {
  [
    unsqueezing(plan.shot),
    framing(plan.shot),
    cropping(plan),
    scaling(plan),
    padding(plan),
    reframing(plan),
  ]
}

fn unsqueezing(shot: Shot) -> Step {
  (width, height) = (shot.recorded.width, shot.recorded.height)
  if shot.squeeze == 1 {
    return Step {
      title: "Unsqueeze",
      outcome: "{width} × {height}",
      notes: ["The lens has no squeeze."],
    }
  }

  unsqueezed = short(Hundredths.units(width * shot.squeeze.units))
  Step {
    title: "Unsqueeze",
    outcome: "{unsqueezed} × {height}",
    sums: ["{width} × {short(shot.squeeze)} = {unsqueezed}"],
    notes: [
      "That's how it looks. Crops are cut from the recorded pixels, and are only scaled once.",
    ],
  }
}

fn corner_text(rect: Rect) -> Text { "Left {rect.across.start}, top {rect.down.start}" }

fn framing(shot: Shot) -> Step {
  frame = shot.frame()
  Step {
    title: "Frame",
    outcome: size_text(frame.extent()),
    sums: [corner_text(frame)],
    notes: [
      "It's {short(shot.frame_coverage)}% of the largest {shot.frame_aspect.text()} frame that fits.",
    ],
  }
}

fn cropping(plan: Plan) -> Step {
  (shot, version) = (plan.shot, plan.version)
  source = if version.is_opened_up { "the whole recording" } else { "the frame" }
  var notes: List<Text> = [
    "It's cut from {source} at {short(shot.zoom)}% zoom, in multiples of {shot.crop_multiple}.",
  ]
  if plan.crop.extent() == Window(shot, version).largest() {
    notes.push("Zooming out can't make it larger.")
  }

  Step {
    title: "Crop",
    outcome: size_text(plan.crop.extent()),
    sums: [corner_text(plan.crop)],
    notes,
  }
}

fn scaling(plan: Plan) -> Step {
  (crop, picture) = (plan.crop.extent(), plan.layout.picture())
  Step {
    title: "Scale",
    outcome: size_text(picture),
    sums: [
      "Across: {picture.width} ÷ {crop.width} = {plan.scale_across()}",
      "Down: {picture.height} ÷ {crop.height} = {plan.scale_down()}",
    ],
    notes: ["{stretch_text(plan.stretch)}."],
  }
}

fn padding(plan: Plan) -> Step {
  (across, down, delivery) = (plan.layout.across, plan.layout.down, plan.version.delivery)
  multiple = plan.version.multiple
  note = if across.before != across.after or down.before != down.after {
    "The bars differ, to keep each a multiple of {multiple}."
  } else if across.has_bars() or down.has_bars() {
    "The picture and each bar are multiples of {multiple}."
  } else {
    "The picture fills the screen."
  }

  Step {
    title: "Bars",
    outcome: size_text(delivery.extent()),
    sums: [
      "Across: {sum_text(across)} = {delivery.width}",
      "Down: {sum_text(down)} = {delivery.height}",
    ],
    notes: [note],
  }
}

fn sum_text(strip: Strip) -> Text { "{strip.before} + {strip.picture} + {strip.after}" }

fn reframing(plan: Plan) -> Step {
  room = plan.room()
  Step {
    title: "Room to reframe",
    outcome: "↔ {room.left + room.right} · ↕ {room.top + room.bottom}",
    sums: ["Left {room.left}, right {room.right}", "Up {room.top}, down {room.bottom}"],
    notes: if plan.safe_room() is some(safe) { [safe_room_text(safe)] } else { [] },
  }
}

fn safe_room_text(room: Margins) -> Text {
  "Keeping the region: left {room.left}, right {room.right}, up {room.top}, down {room.bottom}."
}

// The same steps, as a value for FFmpeg's -vf. Without `exact`, it would round an odd crop.
pub fn ffmpeg_filter(plan: Plan) -> Text {
  (crop, layout, delivery) = (plan.crop, plan.layout, plan.version.delivery)
  [
    "crop={crop.across.length}:{crop.down.length}:{crop.across.start}:{crop.down.start}:exact=1",
    "scale={layout.across.picture}:{layout.down.picture}",
    "setsar=1",
    "pad={delivery.width}:{delivery.height}:{layout.across.before}:{layout.down.before}",
  ].join(",")
}
